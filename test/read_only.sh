#!/bin/sh
# An exhibit takes away the permissions in its home, and links from there to what's outside it.
set -eu
. "$(dirname "$0")/helpers.sh"

# Root may ignore a file's mode, and a gallery's user may not. So root's host gives up that power.
if [ "$(id -u)" = 0 ]; then
  launcher='setpriv --bounding-set=-all --inh-caps=-all'
  if ! $launcher "$PROGRAM" --help > /dev/null; then
    echo "setpriv can't run the program without root's capabilities" > "$SKIP_FILE"
    exit 0
  fi
fi

mkdir -p outside/inner
echo salt > outside/inner/artwork
chmod 444 outside/inner/artwork
chmod 555 outside/inner outside
describe_outside() { stat -c '%n %a %Y' outside outside/* outside/inner/*; cat outside/inner/*; }
describe_outside > before

cat > lock.sh <<'END'
#!/bin/sh
set -e
echo Welcome
read -r name
mkdir saved shut
echo "$name" | tee saved/name > shut/name
ln -s "$1" saved/link
ln "$1/inner/artwork" saved/artwork
chmod 555 saved .
chmod 000 shut
pwd > "$2"
ls shut 2> /dev/null || echo "locked $name"
cat
END
chmod +x lock.sh
cat > gallery.json <<'END'
{
  "reading": {"base_seconds": 3, "words_per_minute": 6000, "warning_seconds": 1},
  "exhibits": [{
    "name": "Lock", "command": ["./lock.sh", "./outside", "./home"], "welcome": "Welcome"
  }]
}
END

sign() {
  wait_for shows 'Press any key to begin'
  press Space "$1" Enter
  wait_for shows "locked $1"
  home=$(cat home)
  check test -d "$home"
}

echo 'The home goes at a reset.'
start_host gallery.json
sign Ada
wait_for not test -e "$home"

echo 'After SIGKILL, it goes at the next start.'
sign Bo
stop_host KILL
check test -d "$home"

echo 'So does one whose paths are longer than Linux allows, with names that are not UTF-8.'
python3 - <<'END'
import os
os.chdir("work/docent-homes")
for _ in range(500):
    os.mkdir(b"level\xff-of-many")
    os.chdir(b"level\xff-of-many")
    for name in ["before", "past"]:
        os.makedirs(name + "/saved")
        os.chmod(name, 0)
for _ in range(500):
    os.chdir("..")
    os.chmod(b"level\xff-of-many", 0)
END
start_host gallery.json
wait_for shows Welcome
check not test -e "$home"
check not test -e work/docent-homes/level*

echo 'It goes at SIGTERM.'
sign Cy
stop_host
check not test -e "$home"

echo 'Nothing was logged, and nothing outside has changed.'
check test ! -s log
check test "$(describe_outside)" = "$(cat before)"
chmod -R u+w outside
