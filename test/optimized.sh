#!/bin/sh
set -e

# The benchmark fails if the optimized build's stream differs from the plain version's.
stet build tests/benchmark.stet -o tmp/benchmark
tmp/benchmark

# Most processors run the code for AVX2, which a processor with AVX-512 would otherwise skip.
stet build tests/benchmark.stet --no-avx512 -o tmp/benchmark-avx2
tmp/benchmark-avx2
