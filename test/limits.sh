#!/bin/sh
# Checks the limits on time and memory. They're for an optimized build, which a script isn't given.
set -eu

built=$(mktemp -d)
trap 'rm -rf "$built"' EXIT

for name in long_edits emptied_heap short_histories; do
  stet build "test/limits/$name.stet" -o "$built/$name"
  "$built/$name"
done
