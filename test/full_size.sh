#!/bin/sh
# The other tests run vector code a lane at a time. This runs the real instructions and threads, at
# full size, with and without AVX-512.
set -e
mkdir -p tmp
stet build bench/main.stet -o tmp/bench
tmp/bench
stet build bench/main.stet --no-avx512 -o tmp/bench-narrow
tmp/bench-narrow
