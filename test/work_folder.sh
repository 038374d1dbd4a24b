#!/bin/sh
# A cleanup job removes the work folder while the host runs.
set -eu
. "$(dirname "$0")/helpers.sh"

cat > gallery.json <<'END'
{
  "exhibits": [{
    "name": "Cat", "command": ["sh", "-c", "echo Welcome; cat"], "welcome": "Welcome",
    "tours": [{"name": "hashes", "steps": [{"type": "###"}]}]
  }]
}
END

start_host gallery.json
wait_for shows Welcome
rm -r work
wait_for shows 'demonstration: hashes'

echo 'The new folder is locked too.'
check not flock -n work/docent-homes true
