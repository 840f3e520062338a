#!/bin/sh
# Checks that histories give their memory back.
exec sh test/limits/run.sh short_histories
