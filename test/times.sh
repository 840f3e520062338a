#!/bin/sh
# Checks the limits on time.
exec sh test/limits/run.sh long_edits emptied_heap
