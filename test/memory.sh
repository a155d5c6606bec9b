#!/bin/sh
set -e

# Checks each rule of working memory on four cores, in a process of its own.
stet build tests/memory/main.stet -o tmp/memory
checks=$(tmp/memory)
for check in $checks; do STET_CORES=4 tmp/memory $check; done
