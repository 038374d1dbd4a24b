#!/bin/sh
# Runs the host with a file for its work folder, and with a folder that a cleanup job removes.
set -eu
. "$(dirname "$0")/helpers.sh"

cat > gallery.json <<'END'
{
  "exhibits": [{
    "name": "Cat", "command": ["sh", "-c", "echo Welcome; cat"], "welcome": "Welcome",
    "tours": [{"name": "hashes", "steps": [{"type": "###"}]}]
  }]
}
END

echo 'A file is refused, and left as it was.'
echo salt > work
launcher="sh -c '\"\$@\"; echo \$? > exit_code' -"
start_host gallery.json
wait_for test -s exit_code
check test "$(cat exit_code)" = 1
check test "$(cat log)" = "docent: \"work/docent-homes\": it isn't a folder"
check test "$(cat work)" = salt
rm work log
launcher=

echo 'A folder that is removed is made again.'
start_host gallery.json
wait_for shows Welcome
rm -r work
wait_for shows 'demonstration: hashes'

echo 'The new folder is locked too.'
check not flock -n work/docent-homes true
