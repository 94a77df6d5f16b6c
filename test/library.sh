#!/bin/sh
# Runs the built vector code on each of bench/library.stet's loads, with and without AVX-512. The
# digests cover every score and kept rule, and slow/digests.sh works them out from the plain version.
set -e
mkdir -p tmp
stet build bench/library.stet -o tmp/library
stet build bench/library.stet --no-avx512 -o tmp/library-narrow

check() {
  for program in tmp/library tmp/library-narrow; do
    found=$("$program" "$1")
    if [ "$found" != "$2" ]; then
      echo "$program $1 printed '$found', and should have printed '$2'"
      exit 1
    fi
  done
}

while read -r load expected; do
  check "$load" "$expected"
done <test/digests.txt
