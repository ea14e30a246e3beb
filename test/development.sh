#!/bin/sh
# A development build makes copies that an optimized one leaves out, so this times one as well.
set -eu

stet run test/large_split.stet
