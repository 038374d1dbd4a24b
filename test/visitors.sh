#!/bin/sh
# Tests visits with real processes, files and signals.
set -eu
. "$(dirname "$0")/helpers.sh"

# The operator's own folders, which no copy may inherit.
mkdir operator
for name in TMPDIR XDG_CACHE_HOME XDG_CONFIG_HOME XDG_DATA_HOME XDG_STATE_HOME XDG_RUNTIME_DIR; do
  export "$name=$PWD/operator"
done
export HISTFILE="$PWD/operator/history"

# This exhibit does its best to leak: it saves each line in all the usual places, shows what it
# finds there as it starts, and leaves a daemon behind.
cat > book.sh <<'END'
#!/bin/sh
trap '' TERM HUP
gallery=$1
set -- book "$HOME/home" "$TMPDIR/temp" \
  "${XDG_CACHE_HOME:-$HOME}/cache" "${XDG_CONFIG_HOME:-$HOME}/config" \
  "${XDG_DATA_HOME:-$HOME}/data" "${XDG_STATE_HOME:-$HOME}/state" \
  "${XDG_RUNTIME_DIR:-$HOME}/runtime" "${HISTFILE:-$HOME/history}"
cat "$@" 2> /dev/null
echo "largest core dump: $(ulimit -Hc)"
echo Welcome
while read -r line; do
  echo "$line" | tee -a "$@" > /dev/null
  (setsid sleep 120 & echo $! > "$gallery/daemon")
  echo "signed $line on $(stty size)"
done
END
chmod +x book.sh
cat > gallery.json <<'END'
{
  "reading": {"base_seconds": 3, "words_per_minute": 6000, "warning_seconds": 3},
  "exhibits": [{
    "name": "Book", "command": ["./book.sh", "./"], "welcome": "Welcome",
    "tours": [{"name": "hashes", "steps": [{"type": "########################################"}]}]
  }]
}
END

sign() {
  press Space "$1" Enter
  wait_for shows "signed $1"
  daemon=$(cat daemon)
}

# flow TCOOFF|TCOON: stops or restarts the host's output, as a serial terminal may.
flow() {
  python3 -c "import termios; termios.tcflow(0, termios.$1)" < "$(terminal_device)"
}

echo 'A visitor interrupts a tour as it types.'
start_host gallery.json
wait_for shows '##'
sign Ada
check not shows '#'
check shows 'largest core dump: 0'
check is_saved Ada
check is_running "$daemon"

echo 'They leave, and nothing of theirs stays.'
wait_for shows 'Are you still there?'
wait_for shows 'Press any key to begin'
wait_for not is_running "$daemon"
wait_for not is_saved Ada

echo 'Nor does a copy that starts later find it. Ctrl-D ends this one.'
sign Bo
check not shows Ada
press C-d
wait_for shows 'Press Enter to start again'
press Enter Cy Enter
wait_for shows 'signed Cy on 23 80'
check not shows Ada

echo 'Control keys neither kill nor freeze an exhibit, and a resize reaches it.'
terminal resize-window -x 100 -y 30
signs_at_new_size() { press C-c C-z C-s 'C-\' C-u Di Enter; shows 'signed Di on 29 100'; }
wait_for signs_at_new_size

echo "A warning that can't be shown doesn't run out."
flow TCOOFF
sleep 9
flow TCOON
wait_for shows 'Are you still there?'
press 1
wait_for shows 'signed Di'

echo 'Someone else arrives at the warning, and starts a new visit.'
daemon=$(cat daemon)
wait_for shows 'Are you still there?'
press Space
check not shows Di
sleep 1.5
press 2
wait_for shows Welcome
check not shows 'Press any key to begin'
wait_for not is_running "$daemon"
wait_for not is_saved Di
press Gus Enter
wait_for shows 'signed Gus'
check not shows Di

echo 'A killed host takes its copies with it, and the next one clears their files.'
kill -KILL "$host"
wait_for not is_running "$(cat daemon)"
check is_saved Gus
start_host gallery.json
wait_for shows Welcome
check not is_saved Gus

echo 'SIGTERM leaves nothing behind.'
sign Ed
stop_host
check not is_running "$daemon"
check not is_saved Ed

echo 'Nor does losing the terminal.'
start_host gallery.json
wait_for shows Welcome
sign Flo
terminal kill-server
wait_for not is_running "$host"
check not is_running "$daemon"
check not is_saved Flo

echo 'The log has nothing but a note on the daemon that Ctrl-D left behind.'
check not grep -v 'the processes that it left running were killed' log
