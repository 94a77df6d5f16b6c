#!/bin/sh
# Works out test/digests.txt from the plain version alone, which takes about six minutes on four
# cores, and fails if it differs. When a score is meant to change, run this with `renew`.
set -e
mkdir -p tmp
stet build checks/plain_digest.stet -o tmp/plain-digest
for load in traces clips tiny scattered cpu_bound fast_display; do
  digest=$(tmp/plain-digest "$load")
  echo "$load $digest"
done >tmp/digests.txt

if [ "$1" = renew ]; then
  cp tmp/digests.txt test/digests.txt
else
  diff test/digests.txt tmp/digests.txt
fi
