#!/bin/sh
set -e

# Checks that large products take no needless copy of an operand, or of themselves.
for name in deep shallow wide scaled thin short; do
  stet build tests/memory/$name.stet -o tmp/$name
  tmp/$name
done

# This one's limit is for four cores.
stet build tests/memory/kept.stet -o tmp/kept
STET_CORES=4 tmp/kept
