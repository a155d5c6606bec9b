#!/bin/sh
set -e

# Checks the optimized code, with this machine's widest vectors and then without AVX-512.
stet build tests/optimized/main.stet -o tmp/optimized
tmp/optimized
stet build tests/optimized/main.stet --no-avx512 -o tmp/optimized
tmp/optimized
