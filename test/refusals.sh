#!/bin/sh
# Tests how the built program, $PROGRAM, refuses to start. It runs in an empty folder.
set -eu

# expect CODE TEXT ARGUMENT...
expect() {
  expected_code=$1 text=$2
  shift 2
  code=0
  "$PROGRAM" "$@" < /dev/null > out 2>&1 || code=$?
  if [ "$code" != "$expected_code" ] || ! grep -qF -- "$text" out; then
    echo "$*: expected $expected_code and '$text', but got $code: $(cat out)"
    exit 1
  fi
}

echo '{"exhibits": []}' > empty.json
echo '{"exhibits": [{"name": "Cat", "command": ["cat"], "welcome": "Hello"}]}' > cat.json

expect 0 usage --help
expect 2 missing.json missing.json --work work
expect 2 'needs at least one exhibit' empty.json --work work
expect 1 terminal cat.json --work work
