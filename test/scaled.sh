#!/bin/sh
set -e

# Checks optimized scaled products, with this machine's widest vectors and then without AVX-512.
stet build tests/optimized/scaled.stet -o tmp/optimized_scaled
tmp/optimized_scaled
stet build tests/optimized/scaled.stet --no-avx512 -o tmp/optimized_scaled
tmp/optimized_scaled
