#!/bin/sh
# Tests the output and exit codes of the built program, $PROGRAM. It runs in an empty folder.
set -eu

# Runs a command, saves what it prints in the files out and err, and checks its exit code.
expect_exit() {
  expected_code=$1
  shift
  code=0
  "$@" > out 2> err || code=$?
  if [ "$code" != "$expected_code" ]; then
    echo "$*: expected exit code $expected_code, but got $code: $(cat err)"
    exit 1
  fi
}

expect_text() {
  grep -qF -- "$2" "$1" || { echo "expected '$2' in $1, but got: $(cat "$1")"; exit 1; }
}

cat > plan <<PLAN
device glue output 0 delay 10
device grip output 1 delay 0
pulse glue 350 20
pulse grip 23 90
forbid glue grip
band 0 100
PLAN
expect_exit 0 "$PROGRAM" write plan tables
expect_exit 0 "$PROGRAM" show tables/0-100rpm.cam
expect_text out '347.0  0000000000000001'

expect_exit 3 "$PROGRAM" write plan tables
expect_text err 'already exists'

echo 'band 0 400' >> plan
mkdir faster
expect_exit 1 "$PROGRAM" write plan faster
expect_text err 'no table for 0-400 rpm'
cmp tables/0-100rpm.cam faster/0-100rpm.cam
test "$(ls -A faster | tr '\n' ' ')" = '0-100rpm.cam 0-100rpm.svg '

# If every band is refused, the folder is made, and is empty.
grep -v 'band 0 100' plan > unsafe
expect_exit 1 "$PROGRAM" write unsafe none
rmdir none

# An empty folder is replaced, so it can't be named by a link or a dot. Nothing is written then.
mkdir empty
ln -s empty link
expect_exit 3 "$PROGRAM" write plan link
expect_exit 3 "$PROGRAM" write plan empty/.
rmdir empty

echo 'no table at all' > letter
expect_exit 2 "$PROGRAM" show letter
expect_text err "it isn't a cam table"

expect_exit 0 "$PROGRAM" --help
expect_text out usage
