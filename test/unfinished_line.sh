#!/bin/sh
# The host's log takes only the first part of a line. The rest follows as soon as there's room,
# although nothing new is logged. A pipe takes a line whole or not at all, so this uses a terminal.
set -eu
. "$(dirname "$0")/helpers.sh"

cat > fail_once.sh <<'END'
#!/bin/sh
if mkdir "$1" 2> /dev/null; then exit 1; fi
touch "$1/restarted"
echo Welcome
exec cat
END
chmod +x fail_once.sh
has_every_exhibit_restarted() { [ "$(ls failed*/restarted 2> /dev/null | wc -l)" -eq 90 ]; }

# Makes a terminal, and doesn't read it until the file named go appears. Its output is stopped while
# it's emptied, so that what it held can be told from what follows in the next half second.
cat > reader.py <<'END'
import os, select, termios, time, tty
reader, writer = os.openpty()
tty.setraw(writer)
os.symlink(os.ttyname(writer), "other_terminal")

def save_output(name):
    termios.tcflow(writer, termios.TCOOFF)
    with open(name, "wb") as file:
        while select.select([reader], [], [], 0.2)[0]:
            file.write(os.read(reader, 4096))
    termios.tcflow(writer, termios.TCOON)

deadline = time.monotonic() + 60
while not os.path.exists("go") and time.monotonic() < deadline:
    time.sleep(0.1)

save_output("held")
time.sleep(0.5)
save_output("rest")
END

# Runs 90 exhibits that each fail once, with names of this many letters.
overfill_log() {
  rm -rf failed* other_terminal go
  python3 - "$1" > gallery.json <<'END'
import json, sys
name = "n" * int(sys.argv[1])
print(json.dumps({"exhibits": [
    {"name": name, "command": ["./fail_once.sh", f"./failed{n}"], "welcome": "Welcome"}
    for n in range(90)
]}))
END
  python3 reader.py &
  reader=$!
  wait_for test -e other_terminal
  log_to other_terminal
  start_host gallery.json
  wait_for has_every_exhibit_restarted
  touch go
  wait "$reader"
  stop_host
}

# A terminal's room varies, and now and then it runs out just at the end of a line.
has_held_part_of_a_line() { [ -n "$(tail -c 1 held)" ]; }
for letters in 900 870 840 810 780; do
  overfill_log "$letters"
  if has_held_part_of_a_line; then break; fi
done

check has_held_part_of_a_line
check test "$(wc -l < rest)" -eq 1
cat held rest > lines
line="the waiting copy of \"n{$letters}\" exited with code 1; starting another in 1s"
check not grep -qvxE "$line" lines
