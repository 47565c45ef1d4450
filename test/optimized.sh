#!/bin/sh
set -e

# The benchmark fails if the optimized build's stream differs from the plain version's.
stet build tests/benchmark.stet -o tmp/benchmark
tmp/benchmark
