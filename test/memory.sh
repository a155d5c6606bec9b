#!/bin/sh
set -e

# Checks that large products take no needless copy of an operand, or of themselves.
for name in deep shallow wide scaled kept; do
  stet build tests/memory/$name.stet -o tmp/$name
  tmp/$name
done
