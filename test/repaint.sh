#!/bin/sh
# Writes to the host's terminal from outside, and resets it, with the demo's real exhibits.
set -eu
. "$(dirname "$0")/helpers.sh"

copy_demo

write_outside() { printf "$1" > "$(terminal_device)"; }
broadcast() { write_outside '\r\nBroadcast message from root:\r\n\r\nUPS on battery\r\n'; }
picture() { terminal capture-pane -p; }
looks_like() { picture | cmp -s - "$1"; }

# Saves the picture in a file, once it has this text.
remember() {
  wait_for shows "$1"
  wait_for not shows '(not ready)'
  sleep 0.5
  picture > "$2"
}

start_host gallery.json
wait_for shows 'Choose a level'
press Space
remember 'F1: finish' shaft
open_menu
press Down Down Down Enter F1
remember 'Back to The lamp room' menu
press Enter Ada Enter Bo Enter Cy Enter Di Enter Ed Enter
remember '( No. 5 )  Ed' party

echo "A party's screen is mended after a message, and after a reset."
broadcast
wait_for looks_like party
terminal send-keys -R
wait_for looks_like party

echo 'Neither their names nor a message is left on the menu, or in the next visit.'
broadcast
press F1
remember 'Where next?' shown
check cmp shown menu
broadcast
press Down Enter Space
remember 'Choose a level' shown
check cmp shown shaft

echo 'Nor is a name left when Docent stops, on a terminal that has gone back to its main screen.'
open_menu
press Down Down Down Enter Flo Enter
wait_for shows 'Flo is on shift'
write_outside '\033[?1049l'
press Gus Enter
wait_for shows 'Gus is on shift'
stop_host_and_keep_screen
check not shows 'on shift'
check test ! -s log
