#!/bin/sh
# Times the built trials on a full-size trace with long pauses, which mustn't slow them down.
set -e
mkdir -p tmp
stet build checks/pauses.stet -o tmp/check-pauses
tmp/check-pauses
