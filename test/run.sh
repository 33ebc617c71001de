#!/bin/sh
# Tests the output and exit codes of the built program, $PROGRAM. It runs in an empty folder.
set -eu

# Runs a command, saves what it prints in the files out and err, and checks its exit code.
expect_exit() {
  expected_code=$1
  shift
  code=0
  "$@" > out 2> err || code=$?
  if [ "$code" != "$expected_code" ]; then
    echo "$*: expected exit code $expected_code, but got $code: $(cat err)"
    exit 1
  fi
}

expect_text() {
  grep -qF -- "$2" "$1" || { echo "expected '$2' in $1, but got: $(cat "$1")"; exit 1; }
}

printf 'ok = OK\n' > in
printf 'ok = [ÖĶ~~]\n' > expected
expect_exit 0 "$PROGRAM" in
diff expected out

printf '= OK\n' > bad
expect_exit 1 "$PROGRAM" bad
expect_text err 'bad:1:1: expected a key'

if [ -c /dev/full ]; then
  expect_exit 3 sh -c '"$PROGRAM" in > /dev/full'
  expect_text err 'the output is incomplete'
fi

expect_exit 2 "$PROGRAM" missing
expect_text err 'no such file or folder'

# A byte that isn't UTF-8 is no character, though the runtime passes it on as U+10FEFF. That
# character itself is as good as any.
expect_exit 2 "$PROGRAM" --pad "$(printf '\377')" in
expect_text err --pad
[ ! -s out ]
private=$(printf '\364\217\273\277')
expect_exit 0 "$PROGRAM" --pad "$private" in
echo "ok = [ÖĶ$private$private]" | cmp - out

expect_exit 0 "$PROGRAM" --help
expect_text out usage
expect_text out '--pad C'
