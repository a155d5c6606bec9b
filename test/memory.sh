#!/bin/sh
set -e

# Checks that deep products of overlapping views don't need a copy of either operand.
stet build tests/memory/main.stet -o tmp/memory
tmp/memory
