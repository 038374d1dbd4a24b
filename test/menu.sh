#!/bin/sh
# Tests the menu with the demo's real exhibits, and with 40 exhibits on a short terminal.
set -eu
. "$(dirname "$0")/helpers.sh"

copy_demo

sign() {
  press "$1" Enter
  wait_for shows "( No. $2 )  $1"
}

echo 'Ada interrupts a tour, and chooses the lamp room.'
start_host gallery.json
wait_for shows 'demonstration: the old sea'
open_menu
check shows '> Back to Down the shaft'
press Down Down Down Enter
wait_for shows 'Your name:'
check shows 'F1: finish or change exhibit'
sign Ada 1

echo 'She opens the menu, and goes back.'
open_menu
check not shows Ada
press Cecil F1 Up Escape
wait_for shows Ada
sign Bo 2

echo 'She finishes with two presses of Enter, and nothing of hers stays.'
check is_saved Ada
open_menu
press Down Enter Enter
wait_for shows 'Choose a level'
wait_for not is_saved Ada
check shows 'Press any key to begin'

echo 'The next party begins at No. 1, and again when they choose the same exhibit.'
for name in Cy Di; do
  open_menu
  press Down Down Down Down Down Enter Enter
  wait_for shows 'Your name:'
  sign "$name" 1
done
wait_for not is_saved Cy
check test ! -s log
stop_host

echo 'A long menu scrolls, and one that is left goes back to the tours.'
python3 - > long.json <<'END'
import json
print(json.dumps({
    "menu_key": "home",
    "reading": {"base_seconds": 3, "words_per_minute": 6000, "warning_seconds": 2},
    "exhibits": [
        {"name": f"Level {n}", "command": ["sh", "-c", f"echo Depth {n}; cat"], "welcome": "Depth"}
        for n in range(1, 41)
    ],
}))
END
start_host long.json 80 10
wait_for shows Depth
press Home
press -N 41 Down
wait_for shows '> Level 40'
check shows '(more above)'
wait_for not shows '(not ready)'
press Enter
wait_for shows 'Depth 40'
check shows 'Home: finish or change exhibit'
press Home
wait_for shows 'Are you still there?'
wait_for shows 'Press any key to begin'
check test ! -s log
