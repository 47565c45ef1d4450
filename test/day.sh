#!/bin/sh
set -e

# A whole day, from calibration on, has to give the stream that it did before there was a weaver.
stet build tests/day.stet -o tmp/day
test "$(tmp/day check)" = "digest 5414817190454065028"
