#!/bin/bash
# A sample exhibit that reads lines, and saves them in its home folder.
printf '\n   \033[1;33mThe lamp room\033[0m\n\n'
printf '   Every miner left a brass tally here, to show who was below.\n'
printf '   Sign in each member of your party.\n\n'
while read -rp '   Your name: ' name; do
  printf '%s\n' "$name" >> "$HOME/shift"
  printf '   \033[33m( No. %d )\033[0m  %s is on shift.\n\n' "$(wc -l < "$HOME/shift")" "$name"
done
