#!/bin/sh
# Tests keep_first_key with the demo's real exhibits.
set -eu
. "$(dirname "$0")/helpers.sh"

export LC_ALL=C.UTF-8
copy_demo
sed -i 's/"pause": 12/"pause": 0.2/' gallery.json

# Finishes a visit once both exhibits are ready, which puts the other one on show.
finish() {
  open_menu
  press Down Enter
}

go_to_lamp_room() {
  finish
  wait_for shows 'Press any key to begin'
  finish
  wait_for shows 'Start typing to begin'
}

echo 'Bo types during the tour, once Kinga has signed in.'
start_host gallery.json
wait_for shows '( No. 1 )  Kinga'
check shows 'Start typing to begin'
press Bo Enter
wait_for shows '( No. 1 )  Bo is on shift.'
check not shows Kinga

echo 'Each name signs in whole.'
for name in Ada Łucja aaron 7B; do
  go_to_lamp_room
  press "$name" Enter
  wait_for shows "( No. 1 )  $name is on shift."
done

echo 'Other keys only wake the terminal.'
for key in Space Enter Down C-d M-x; do
  go_to_lamp_room
  # Any sooner, Enter would be dropped as a repeat of the one that finished the last visit.
  if [ "$key" = Enter ]; then sleep 1.5; fi
  press "$key" Ada Enter
  wait_for shows '( No. 1 )  Ada is on shift.'
done

echo 'A first 3 chooses no level.'
finish
wait_for shows 'Press any key to begin'
press 3
wait_for shows 'F1: finish or change exhibit'
sleep 0.5
check shows 'Choose a level'
stop_host

echo 'With keep_first_key it does, just once.'
sed -i 's/"welcome": "Choose a level",/& "keep_first_key": true,/' gallery.json
start_host gallery.json
wait_for shows 'Start typing to begin'
press 3
wait_for shows 'A liter of this lake'
sleep 2
check shows 'A liter of this lake'
check shows 'F1: finish or change exhibit'
check test ! -s log
