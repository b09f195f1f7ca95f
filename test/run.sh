#!/bin/sh
# Tests the output and exit codes of the built program, $PROGRAM. It runs in an empty folder.
set -eu

# Runs a command, saves what it prints in the files out and err, and checks its exit code.
expect_exit() {
  expected_code=$1
  shift
  code=0
  "$@" > out 2> err || code=$?
  if [ "$code" != "$expected_code" ]; then
    echo "$*: expected exit code $expected_code, but got $code: $(cat err)"
    exit 1
  fi
}

expect_text() {
  grep -qF -- "$2" "$1" || { echo "expected '$2' in $1, but got: $(cat "$1")"; exit 1; }
}

printf 'a\nb\n' > in
printf 'a\nb\n' > expected
expect_exit 0 "$PROGRAM" in
diff expected out

expect_exit 2 "$PROGRAM" missing
expect_text err 'no such file or folder'

expect_exit 0 "$PROGRAM" --help
expect_text out usage

# A search's text is bytes, so one in Latin-1 finds the same in a log, and not its UTF-8.
printf 'caf\351\ncaf\303\251\n' > mixed
expect_exit 0 "$PROGRAM" --grep "$(printf 'caf\351')" mixed
printf 'caf\351\n' | cmp - out
expect_exit 0 "$PROGRAM" --grep "$(printf 'caf\303\251')" mixed
printf 'caf\303\251\n' | cmp - out

if [ -w /dev/full ]; then
  expect_exit 3 sh -c '"$PROGRAM" in > /dev/full'
  expect_text err 'the output is incomplete'
fi

# A log that's truncated while it's read, as by a rotation, is an error and not a silence. The tool
# is held up by its full pipe until the truncation is done.
seq 1000000 > rotated
{ code=0; "$PROGRAM" rotated 2> err || code=$?; echo "$code" > code; } |
  { read -r _; : > rotated; cat > out; }
expect_text code 2
expect_text err rotated

# What had been read by then came out, to the byte.
[ -s out ]
seq 2 1000000 | head -c "$(wc -c < out)" | cmp - out

# The last trace of a live log comes out while its pipe is still open.
mkfifo live folded
"$PROGRAM" --wait 100ms live > folded &
exec 4< folded 3> live
printf 'a.Timeout\n\tat a.S.load(S.java:7)\n' >&3
read -r label <&4
[ "$label" = '[trace #1]' ]
exec 3>&-
wait $!
