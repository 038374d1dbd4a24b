#!/bin/sh
# A tour whose program is killed by a signal is retired, and gets another chance after a restart.
set -eu
. "$(dirname "$0")/helpers.sh"

cat > gallery.json <<'END'
{
  "retire_after": 1,
  "exhibits": [{
    "name": "Pump", "command": ["sh", "-c", "echo Welcome; read _; kill -9 $$"],
    "welcome": "Welcome", "tours": [{"name": "start", "steps": [{"press": "enter"}]}]
  }]
}
END

for _ in 1 2; do
  echo 'tour start of Pump crashed: its program was killed by signal 9' >> expected
  echo 'tour start of Pump is retired' >> expected
  start_host gallery.json
  wait_for cmp -s log expected

  # A tour that hadn't been retired would have crashed again by now.
  sleep 4
  stop_host
  check cmp log expected
done
