#!/bin/sh
# Runs the host with its log on a full pipe, on a stopped terminal and on its own terminal.
set -eu
. "$(dirname "$0")/helpers.sh"

copy_demo
cat > gallery.json <<'END'
{
  "reading": {"base_seconds": 2, "words_per_minute": 6000, "warning_seconds": 3},
  "exhibits": [
    {"name": "The lamp room", "command": ["./tally.sh"], "welcome": "Your name:"},
    {"name": "Pump", "command": ["sh", "-c", "echo Welcome; sleep 1.5"], "welcome": "Welcome"}
  ]
}
END

mkfifo pipe
exec 3<> pipe

# Each of these goes on until it would have to wait, and then fails.
fill_pipe() { dd if=/dev/zero of=pipe bs=1 oflag=nonblock 2> /dev/null || true; }
read_pipe() { dd if=pipe iflag=nonblock 2> /dev/null || true; }

abandon_a_visit() {
  start_host gallery.json
  wait_for shows 'Your name:'
  press Space Ada Enter
  wait_for shows 'Ada is on shift'
  wait_for shows 'Are you still there?'
  wait_for shows 'Press any key to begin'
}

echo "Ada's session is warned and reset, though the pump's waiting copy keeps ending."
log_to pipe
fill_pipe
abandon_a_visit

echo 'Once the pipe has been emptied, lines arrive whole.'
has_new_line() { read_pipe | tr -d '\0' > lines; test -s lines; }
wait_for has_new_line
check not grep -vxE 'the waiting copy of Pump exited with code 0; starting another in [0-9]+s' lines
stop_host

echo 'SIGTERM stops the host at once, and leaves no homes.'
fill_pipe
start_host gallery.json
wait_for shows 'Your name:'
sleep 2
signaled=$(date +%s)
stop_host
check test $(($(date +%s) - signaled)) -le 3
check test -z "$(ls work/docent-homes)"

echo "Nor does the host wait for another terminal, whose output has been stopped."
launcher="python3 -c 'import os, sys, termios
reader, writer = os.openpty()
os.set_inheritable(reader, True)
termios.tcflow(writer, termios.TCOOFF)
os.dup2(writer, 2)
os.execv(sys.argv[1], sys.argv[1:])'"
abandon_a_visit
stop_host

echo "On the host's own terminal, lines are kept until it stops."
log_to '&1'
abandon_a_visit
stop_host_and_keep_screen
check shows 'the waiting copy of Pump exited with code 0; starting another in 1s'
