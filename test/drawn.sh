#!/bin/sh
set -e

# Checks the memory that drawn products take on four cores, by every call and for each width of
# entry.
stet build tests/memory/drawn.stet -o tmp/drawn
export STET_CORES=4
for number in $(seq 0 31); do tmp/drawn deep $number; done
for number in $(seq 0 31); do tmp/drawn thin $number; done
for number in $(seq 0 95); do tmp/drawn wide $number; done
