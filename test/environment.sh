#!/bin/sh
# Any variable may name a place to save in, so this lists all that a copy gets.
set -eu
. "$(dirname "$0")/helpers.sh"

for name in $(env | sed -n 's/^\(LC_[A-Z]*\)=.*/\1/p'); do unset "$name"; done
export LANG=C.UTF-8 LANGUAGE=pl LC_TIME=C TZ=CET
export "GUESTBOOK_$$=$PWD/guestbook" HISTFILE="$PWD/history" TMP="$PWD" COLUMNS=7

cat > list.sh <<'END'
#!/bin/sh
tr '\0' '\n' < "/proc/$$/environ" | sed "s|=$PWD\$|=its home|" | sort > "$1"
echo Welcome
cat
END
chmod +x list.sh
cat > gallery.json <<'END'
{
  "exhibits": [{
    "name": "List", "command": ["env", "SOUND=on", "./list.sh", "./found"], "welcome": "Welcome"
  }]
}
END

sort > expected <<END
HOME=its home
LANG=C.UTF-8
LANGUAGE=pl
LC_TIME=C
PATH=$PATH
SOUND=on
TERM=xterm-256color
TMPDIR=its home
TZ=CET
END

start_host gallery.json
wait_for shows Welcome

# A failure prints only names, since a value that leaked may be a secret.
check test "$(comm -3 expected found | cut -d = -f 1)" = ''
