#!/bin/sh
# test/memory.py at full size. It takes over an hour, or ten minutes for just `most_series`. Run it
# from the project's top, after a build.
set -e
DATA=$(mktemp -d)
trap 'rm -r "$DATA"' EXIT
DATA=$DATA PROGRAM=tmp/main PORT=${PORT:-18091} SHRINK=1 test/memory.py "$@"
