#!/bin/sh
# Makes the terminal too short for a while, with the demo's real exhibits.
set -eu
. "$(dirname "$0")/helpers.sh"

copy_demo

shrink_and_restore() {
  terminal resize-window -x 80 -y 10
  sleep 0.5
  terminal resize-window -x 80 -y 24
}

# The bar has the title too, so this looks at the top rows.
shows_whole_shaft() {
  shows 'Choose a level' && terminal capture-pane -p -E 1 | grep -q 'Down the shaft'
}

echo 'The welcome screen is whole again, on show and for the next visitor.'
start_host gallery.json
wait_for shows_whole_shaft
shrink_and_restore
wait_for shows_whole_shaft
press Space
wait_for shows 'F1: finish'
check shows_whole_shaft

echo 'A visitor keeps their session, and the exhibit that they then choose is whole.'
open_menu
press Down Down Down Enter Ada Enter
wait_for shows '( No. 1 )  Ada'
shrink_and_restore
sleep 2
press Bo Enter
wait_for shows '( No. 2 )  Bo'
open_menu
press Down Down Enter
wait_for shows 'Choose a level'
check shows_whole_shaft
check test ! -s log
