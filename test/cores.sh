#!/bin/sh
set -e

# Checks that short, wide products are shared among four cores.
stet build tests/cores/main.stet -o tmp/cores
STET_CORES=4 tmp/cores
