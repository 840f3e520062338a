#!/bin/sh
# Builds and runs the named programs of this folder, from the project's top. The limits that they
# check are for an optimized build, which a script isn't given.
set -eu

built=$(mktemp -d)
trap 'rm -rf "$built"' EXIT

for name in "$@"; do
  stet build "test/limits/$name.stet" -o "$built/$name"
  "$built/$name"
done
