#!/bin/sh
# Runs the built vector code on drawn loads, with and without AVX-512, and compares every score and
# verdict with the plain version's, with steps and without. For up to 1,000 rules it compares both
# lists too. To search further, run tmp/check-odd-loads with other seeds.
set -e
. checks/build.sh
build_both_ways checks/odd_loads.stet check-odd-loads

check() {
  if ! "$@" 2>tmp/check-odd-loads.log; then
    tail tmp/check-odd-loads.log
    exit 1
  fi
}

check tmp/check-odd-loads 0 400
check tmp/check-odd-loads-no-avx512 400 400
