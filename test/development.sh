#!/bin/sh
# A development build makes copies that an optimized one leaves out, so this times checks in one.
set -eu

stet run test/growth.stet
stet run test/large_split.stet -- --check-only
