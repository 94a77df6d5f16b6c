#!/bin/sh
# The other tests run vector code a lane at a time. This runs the real instructions and threads, at
# full size, with and without AVX-512.
set -e
. checks/build.sh
build_both_ways checks/full_size.stet check-full-size
tmp/check-full-size
tmp/check-full-size-no-avx512
