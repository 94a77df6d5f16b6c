#!/bin/sh
# Runs the built vector code on drawn loads, with and without AVX-512, and compares every score and
# verdict with the plain version's, with steps and without. For up to 1,000 rules it compares both
# lists too. To search further, run tmp/odd-loads with other seeds.
set -e
mkdir -p tmp
stet build bench/odd_loads.stet -o tmp/odd-loads
stet build bench/odd_loads.stet --no-avx512 -o tmp/odd-loads-narrow

check() {
  if ! "$@" 2>tmp/odd-loads.log; then
    tail tmp/odd-loads.log
    exit 1
  fi
}

check tmp/odd-loads 0 400
check tmp/odd-loads-narrow 400 400
