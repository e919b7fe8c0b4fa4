#!/bin/sh
# Tests the output and exit codes of the built program, $PROGRAM. It runs in an empty folder.
set -eu

# Runs a command, saves what it prints in the files out and err, and checks its exit code.
expect_exit() {
  expected_code=$1
  shift
  code=0
  "$@" > out 2> err || code=$?
  if [ "$code" != "$expected_code" ]; then
    echo "$*: expected exit code $expected_code, but got $code: $(cat err)"
    exit 1
  fi
}

expect_text() {
  grep -qF -- "$2" "$1" || { echo "expected '$2' in $1, but got: $(cat "$1")"; exit 1; }
}

example=$(dirname "$0")/../example

expect_exit 1 "$PROGRAM" "$example/jar.png" "$example/jar.txt" "$example/labels" pictures
diff - out <<END
de.png: warning: "Feuchtigkeitscreme" is squeezed to 37%, and the limit is 50%
el.png: all of the marked wording is readable
en.png: all of the marked wording is readable
END
cp out report
test "$(ls -A pictures | tr '\n' ' ')" = 'de.png el.png en.png '

# One core makes the same files as several do.
expect_exit 0 env STET_CORES=1 \
  "$PROGRAM" "$example/jar.png" "$example/jar.txt" "$example/labels" again --limit 35
diff -r pictures again

# The tilted example makes the same files on one core too.
expect_exit 1 "$PROGRAM" "$example/tilted.png" "$example/tilted.txt" "$example/labels" tilted
sed 's/37%/38%/' report | diff - out
expect_exit 1 env STET_CORES=1 \
  "$PROGRAM" "$example/tilted.png" "$example/tilted.txt" "$example/labels" tilted-again
diff -r tilted tilted-again

# The photo can come through a pipe, which can only be read once.
mkfifo pipe
cat "$example/jar.png" > pipe &
expect_exit 1 "$PROGRAM" pipe "$example/jar.txt" "$example/labels" piped
diff -r pictures piped

# A misnamed file of boxes is reported, but the bottle's file and a Mac's notes aren't.
cp -R "$example/labels" labels
mv labels/de.txt labels/dee.txt
expect_exit 2 "$PROGRAM" "$example/jar.png" "$example/jar.txt" labels misnamed
test "$(ls -A misnamed | tr '\n' ' ')" = 'de.png el.png en.png '
expect_text out 'de.png: no wording is marked'
echo 'labelwrap: labels/dee.txt: there is no dee.png for these boxes' | diff - err

mv labels/dee.txt labels/de.txt
cp labels/de.txt labels/._de.txt
cp "$example/jar.txt" labels
expect_exit 1 "$PROGRAM" "$example/jar.png" labels/jar.txt labels renamed
diff report out
diff /dev/null err

# Those lines come first even if one is for a link that leads outside, and BOTTLE may be such a link.
mv labels/jar.txt jar.txt
ln -s ../jar.txt labels/jar.txt
ln -s ../report labels/it.txt
expect_exit 2 "$PROGRAM" "$example/jar.png" labels/jar.txt labels linked
test "$(head -n 1 err)" = 'labelwrap: labels/it.txt: there is no it.png for these boxes'
test "$(grep -c '^labelwrap' err)" = 1
diff report out

expect_exit 2 "$PROGRAM" "$example/jar.png" "$example/jar.txt" missing pictures
expect_text err 'no such file or folder'

expect_exit 0 "$PROGRAM" --help
expect_text out usage
expect_text out 'tilt DEGREES'
expect_text out '--bleed PIXELS'
