#!/bin/sh
set -e

# The benchmark fails if the optimized build's stream differs from the plain version's.
stet build tests/benchmark.stet -o tmp/benchmark
tmp/benchmark

# Most processors run the code for AVX2, which a processor with AVX-512 would otherwise skip.
stet build tests/benchmark.stet --no-avx512 -o tmp/benchmark-avx2
tmp/benchmark-avx2

# The benchmark has no stalls, so these try the handovers on the processor's real shuffles.
stet test --optimized tests/stream.tests src/weaver.tests src/combiner.tests src/retimer.tests
