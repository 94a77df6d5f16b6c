#!/bin/sh
# Runs the built vector code on each of bench/library.stet's loads, with and without AVX-512. The
# digests cover every score and kept rule, and come from the package as it was before it was tuned.
set -e
mkdir -p tmp
stet build bench/library.stet -o tmp/library
stet build bench/library.stet --no-avx512 -o tmp/library-narrow

check() {
  for program in tmp/library tmp/library-narrow; do
    found=$("$program" "$1")
    if [ "$found" != "$2" ]; then
      echo "$program $1 printed '$found', and should have printed '$2'"
      exit 1
    fi
  done
}

check traces '754500 frames, 2490 of 34992 rules kept: 4832800899047643973'
check clips '750000 frames, 2488 of 34992 rules kept: 4867732792105645807'
check tiny '60 frames, 4 of 4 rules kept: 7395672635092936709'
check scattered '75000 frames, 640 of 35000 rules kept: -656106145589943644'
check cpu_bound '75000 frames, 4240 of 34992 rules kept: -8888336628454649327'
check fast_display '75000 frames, 2139 of 34992 rules kept: 6744303844365704391'
