#!/bin/sh
# The most readings that one request may cover. It takes a few minutes. Run it from the project's
# top, after a build.
set -e
DATA=$(mktemp -d)
trap 'rm -r "$DATA"' EXIT
DATA=$DATA PROGRAM=tmp/main PORT=${PORT:-18090} READINGS=10000000 test/link.py
