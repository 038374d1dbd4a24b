#!/bin/sh
# Plays every tour of the demo gallery, with shorter pauses.
set -eu
. "$(dirname "$0")/helpers.sh"

copy_demo
sed -i 's/"pause": [0-9]*/"pause": 0.2/g' gallery.json
start_host gallery.json
for tour in 'the old sea' 'signing in' 'horses and brine' 'signing in'; do
  wait_for shows "demonstration: $tour"
done
check test ! -s log
