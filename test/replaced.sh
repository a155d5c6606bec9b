#!/bin/sh
set -e

# Checks optimized replacements and their times, with this machine's widest vectors and then without
# AVX-512.
stet build tests/optimized/replaced.stet -o tmp/optimized_replaced
STET_CORES=4 tmp/optimized_replaced
stet build tests/optimized/replaced.stet --no-avx512 -o tmp/optimized_replaced
STET_CORES=4 tmp/optimized_replaced
