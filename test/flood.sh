#!/bin/sh
# An exhibit that writes random text at full speed, on a very large terminal, neither shuts out the
# keyboard nor keeps its session.
set -eu
. "$(dirname "$0")/helpers.sh"

cat > gallery.json <<'END'
{
  "reading": {
    "base_seconds": 1, "words_per_minute": 1000000, "warning_seconds": 3, "follow_seconds": 3
  },
  "exhibits": [{
    "name": "Flood", "welcome": "Welcome in",
    "command": ["sh", "-c", "echo Welcome in; read _; base64 -w 0 /dev/urandom"],
    "tours": [{"name": "flood", "steps": [{"press": "enter"}, {"pause": 600}]}]
  }]
}
END

start_host gallery.json 400 120
wait_for shows +
press Space
wait_for shows 'Welcome in'
press Enter
wait_for shows 'Are you still there?'
wait_for shows 'Press any key to begin'
check test ! -s log
