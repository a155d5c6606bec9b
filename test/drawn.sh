#!/bin/sh
set -e

# Checks the memory that drawn products take on four cores, by every call and for every width of entry.
stet build tests/memory/drawn.stet -o tmp/drawn
for kind in deep thin; do
  for number in $(seq 0 31); do
    STET_CORES=4 tmp/drawn $kind $number
  done
done
