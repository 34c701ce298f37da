#!/bin/sh
# Tries the built program, $PROGRAM, on a real folder that has a group of its own.
set -eu
umask 027

# Root can give a folder any group, and other users only one that they're in.
mkdir shared
for group in $(id -G) 4321; do
  if [ "$group" != "$(id -g)" ] && chgrp "$group" shared 2> /dev/null; then break; fi
  group=
done
if [ -z "$group" ]; then
  echo "this user can't give a folder another group" > "$SKIP_FILE"
  exit 0
fi

chmod 2770 shared
printf 'device glue output 0 delay 10\npulse glue 350 20\nband 0 100\n' > plan

# Its inode, mode, owner, group and the time of any change.
describe() { stat -c "%i %a %u %g %z" shared; }

before=$(describe)
for name in shared shared/ "$PWD/shared"; do
  code=0
  "$PROGRAM" write plan "$name" > out 2> err || code=$?
  test "$code" = 3 || { echo "$name: expected exit code 3, but got $code: $(describe)"; exit 1; }
  test ! -s out
  grep -q 'would lose its group.*new folder inside it' err
  test "$(describe)" = "$before"
  test -z "$(ls -A shared)"
done

# A new folder inside it gets its group, and so do the tables.
"$PROGRAM" write plan shared/tables > out
test -s shared/tables/0-100rpm.cam
test -z "$(find shared ! -group "$group")"
