#!/bin/sh
# Runs timings.stet a second time, in a development build. That makes copies which an optimized
# build leaves out, so a caller's own runs and tests can stall where a release wouldn't.
set -eu

stet run test/timings.stet
