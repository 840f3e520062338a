#!/bin/sh
# Checks the limits on time after drawn pasts, which takes about a minute.
exec sh test/limits/run.sh any_past
