# Helpers for the scripts that run the built program, $PROGRAM, with tmux as its terminal.
if ! command -v tmux > /dev/null; then
  echo 'tmux is not installed' > "$SKIP_FILE"
  exit 0
fi

terminal() { tmux -f /dev/null -S "./socket$starts" "$@"; }
starts=0
trap 'terminal kill-server 2> /dev/null || true' EXIT

copy_demo() { cp "$(dirname "$0")"/../demo/* .; }

# start_host GALLERY [COLUMNS ROWS]: sets $host to its process ID. Any $launcher starts it.
start_host() {
  starts=$((starts + 1))
  terminal new-session -d -x "${2:-80}" -y "${3:-24}" \
    "exec ${launcher:-} '$PROGRAM' $1 --work work 2>> log"
  host=$(terminal display-message -p '#{pane_pid}')
}

# Sends the next host's standard error here, in place of the file named log.
log_to() { launcher="sh -c 'exec \"\$@\" 2>$1' -"; }

press() { terminal send-keys "$@"; }
shows() { terminal capture-pane -p -S - | grep -qF -- "$1"; }
not() { ! "$@"; }
is_running() { grep -qs '^State:.[^Z]' "/proc/$1/status"; }
terminal_device() { terminal display-message -p '#{pane_tty}'; }

# Whether this text is in a copy's home, or in operator/, where a script may put the operator's own
# folders.
is_saved() { grep -rqs "$1" work operator; }

check() {
  if "$@"; then return; fi
  echo "not true: $*"
  cat log
  terminal capture-pane -p | head -n 30
  exit 1
}

# Waits up to 30 seconds for a test to pass.
wait_for() {
  for _ in $(seq 300); do
    if "$@"; then return; fi
    sleep 0.1
  done
  check "$@"
}

# Opens the menu, and waits until every exhibit can be chosen.
open_menu() {
  press F1
  wait_for shows 'Where next?'
  wait_for not shows '(not ready)'
}

# stop_host [SIGNAL]: signals the host, and waits until it has ended.
stop_host() {
  kill -"${1:-TERM}" "$host"
  wait_for not is_running "$host"
}

is_terminal_closed() { [ "$(terminal display-message -p '#{pane_dead}')" = 1 ]; }

stop_host_and_keep_screen() {
  terminal set-option remain-on-exit on
  stop_host
  wait_for is_terminal_closed
}
