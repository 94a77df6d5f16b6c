#!/bin/sh
# Runs the built vector code on each of the benchmark's loads, with and without AVX-512. The
# digests cover all that the two trials return, and slow/digests.sh works them out from the plain
# version. Only a trial with a budget prints the part after the semicolon.
set -e
. checks/build.sh
build_both_ways bench/library.stet library

check() {
  wanted=$1
  shift
  for program in tmp/library tmp/library-no-avx512; do
    found=$("$program" "$@")
    if [ "$found" != "$wanted" ]; then
      echo "$program $* printed '$found', and should have printed '$wanted'"
      exit 1
    fi
  done
}

while read -r load expected; do
  check "${expected%%;*}" "$load"
  check "$expected" "$load" budget
done <test/digests.txt
