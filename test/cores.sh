#!/bin/sh
set -e

# Checks that short, wide products are shared among four cores.
stet build tests/cores/main.stet -o tmp/cores
STET_CORES=4 tmp/cores

# Checks that scaled products take little longer there than plain ones.
stet build tests/cores/scaled.stet -o tmp/cores_scaled
STET_CORES=4 tmp/cores_scaled
