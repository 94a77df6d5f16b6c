#!/bin/sh
# Runs the built demo, which has to print its steps and both lists, and to name any file that it
# can't use.
set -e
mkdir -p tmp/traces
stet build demo/main.stet -o tmp/demo
tmp/demo >tmp/demo.log
grep 'steps of 1 repeat for each 1,000 frames, 1,000 microseconds of delay and 1% sharp' tmp/demo.log
grep '^Kept 56 of' tmp/demo.log
grep '^Shortlisted 14 of' tmp/demo.log

# The kept rules go by queue and then by repeats. A row has repeats, delay, sharpness, pulsing and
# queue, in that order.
sed -n '4,59p' tmp/demo.log >tmp/demo-kept.log
sort -c -s -k5,5n -k1,1n tmp/demo-kept.log
head -n 1 tmp/demo-kept.log | grep -E '^ +53 +16\.72 +69\.50 +334 +1 '
tail -n 1 tmp/demo-kept.log | grep -E '^ +53( +[0-9.]+){3} +3 '
sed -n '/^Shortlisted/{n;n;p;}' tmp/demo.log | grep -E '^ +112 +33\.54 +96\.06 +1083 '

# In a light game with one half-second burst, hundreds of rules round alike.
cd tmp/traces
awk 'BEGIN {
  print "cpu_us,gpu_us"
  for (at = 0; at < 18000; at++) print "4000," (at >= 9000 && at < 9030 ? 18000 : 9000)
}' >burst.csv
../demo burst.csv >burst.log
grep '^Kept 56 of' burst.log
grep '^Shortlisted 56 of' burst.log

printf 'cpu_us,gpu_us\n4000,9000\n' >good.csv
../demo good.csv | grep 'rules meet it on good.csv'

printf '' >empty.csv
printf 'cpu_us,gpu_us\n' >no-frames.csv
printf 'cpu_us,gpu_us\n4000,fast\n' >malformed.csv
printf '\377\n' >binary.csv
for file in missing.csv empty.csv no-frames.csv malformed.csv binary.csv; do
  status=0
  ../demo good.csv "$file" 2>error.log || status=$?
  if [ "$status" != 1 ] || ! grep -F "$file" error.log; then
    echo "the demo should have exited with 1 and named $file"
    exit 1
  fi
done
