#!/bin/sh
set -e

# A whole day, from calibration on, has to give the stream that it did before there was a weaver.
stet build tests/day.stet -o tmp/day
test "$(tmp/day check)" = "digest 5414817190454065028"

# Nothing else tries stalls on the code for AVX2, if this processor has AVX-512.
stet build tests/day.stet --no-avx512 -o tmp/day-avx2
test "$(tmp/day-avx2 check)" = "digest 5414817190454065028"
