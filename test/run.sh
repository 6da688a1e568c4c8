#!/bin/sh
# Tests the output and exit codes of the built program, $PROGRAM. It runs in an empty folder.
set -eu

# Runs a command, saves what it prints in the files out and err, and checks its exit code.
expect_exit() {
  expected_code=$1
  shift
  code=0
  "$@" > out 2> err || code=$?
  if [ "$code" != "$expected_code" ]; then
    echo "$*: expected exit code $expected_code, but got $code: $(cat err)"
    exit 1
  fi
}

expect_text() {
  grep -qF -- "$2" "$1" || { echo "expected '$2' in $1, but got: $(cat "$1")"; exit 1; }
}

printf 'SFX S Y 1\nSFX S 0 s .\nPFX U Y 1\nPFX U 0 un .\n' > en.aff
printf '1\nlock/SU\n' > en.dic
expect_exit 0 "$PROGRAM" expand en.aff en.dic
printf 'lock\nlocks\nunlock\nunlocks\n' | diff - out

expect_exit 0 "$PROGRAM" pack en.aff en.dic --remove-word unlocks -o en.dic
printf '2\nlock/S\nunlock\n' | diff - en.dic
expect_exit 0 "$PROGRAM" explain en.aff en.dic locks
expect_exit 1 "$PROGRAM" explain en.aff en.dic unlocks

# Of many runs that create one file at once, just one succeeds, and the others leave nothing behind.
mkdir race
for word in a b c d e f g h; do
  { "$PROGRAM" pack en.aff --add-word "$word" -o race/new.dic 2>> race.err && echo "$word"; } &
done > winners
wait
expect_exit 0 "$PROGRAM" expand en.aff race/new.dic
diff winners out
[ "$(grep -c -- --replace race.err)" = 7 ]
[ "$(ls -A race)" = new.dic ]

expect_exit 2 "$PROGRAM" pack en.aff --add-word "$(printf 'caf\351')"
expect_text err 'a word has to be UTF-8'

expect_exit 2 "$PROGRAM" expand en.aff missing
expect_text err 'no such file or folder'

expect_exit 0 "$PROGRAM" --help
expect_text out usage
