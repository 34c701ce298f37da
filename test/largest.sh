#!/bin/sh
# Runs the largest plans through the built program, $PROGRAM.
set -eu

# All 16 outputs have the delay $1, and change at each of the first $2 steps. The even outputs
# conflict with the odd ones, and just avoid them, so every pair of their pulses is compared.
dense_devices() {
  awk -v delay="$1" -v steps="$2" 'BEGIN {
    for (d = 0; d < 16; d++) {
      print "device d" d " output " d " delay " delay
      for (a = d % 2; a < steps; a += 2) printf "pulse d%d %.1f %.1f\n", d, a / 10, (a + 1) / 10
      for (other = 1 - d % 2; other < d; other += 2) print "forbid d" d " d" other
    }
  }'
}

# The whole turn, with the longest delay, in the widest band.
{ dense_devices 3600000 3600; echo 'band 0 65535'; } > dense.plan
"$PROGRAM" write dense.plan dense > summary
grep -q '^0-65535rpm.cam: 3,600 rows' summary
"$PROGRAM" show dense/0-65535rpm.cam > rows
test "$(grep -c '[02468]  0101010101010101$' rows)" = 1800
test "$(grep -c '[13579]  1010101010101010$' rows)" = 1800

# No table is larger than that one, so show gives up on a disk image without reading it all.
code=0
{ head -c 100000000 /dev/zero && touch all_read; } | "$PROGRAM" show /dev/stdin 2> err || code=$?
test ! -e all_read || { echo 'show read all 100 MB'; exit 1; }
test "$code" = 2
grep -q "too large to be a cam table" err

# Changing between dense tables takes only seconds. The limit allows for a build that isn't
# optimized, which is ten times slower.
expect_change() {
  { dense_devices "$1" "$2"; printf 'band %s\nband %s\n' "$3" "$4"; } > change.plan
  rm -rf change
  timeout 120 "$PROGRAM" write change.plan change > summary
  tail -n 1 summary | grep -qF "rpm.cam: $5" || { cat summary; exit 1; }
}

# Nothing moves, and then everything moves by millions of turns.
expect_change 3600000 3600 '0 65535' '1 65534' 'safe at any angle'
expect_change 3600000 3600 '0 1' '0 65535' 'no safe angle'

# About the most work there can be. Each signal moves 117°, past hundreds of conflicting pulses,
# and a few angles are still left.
expect_change 39000 2400 '60 60' '60 61' 'safe from 240.1° to 242.9°'

# Each table has half of the devices, so nothing stops the delays of conflicting ones from differing
# by millions of turns.
{
  dense_devices 0 3600 | sed '/^device d[0-9]*[13579] /s/delay 0/delay 3600000/'
  echo 'band 0 65535 without d1 d3 d5 d7 d9 d11 d13 d15'
  echo 'band 1 65535 without d0 d2 d4 d6 d8 d10 d12 d14'
} > halves.plan
timeout 300 "$PROGRAM" write halves.plan halves > summary
tail -n 1 summary | grep -qF 'rpm.cam: no safe angle'
"$PROGRAM" show halves/0-65535rpm.cam > rows
test "$(grep -c '[02468]  0101010101010101$' rows)" = 1800
test "$(grep -c '[13579]  0000000000000000$' rows)" = 1800

# A band for each rpm up to 1000.
awk 'BEGIN {
  print "device glue output 0 on-delay 12 off-delay 8\ndevice grip output 1 delay 30"
  print "pulse glue 350 20\npulse grip 30 200\nforbid glue grip"
  for (rpm = 0; rpm < 1000; rpm++) print "band " rpm " " rpm + 1
}' > fine.plan
"$PROGRAM" write fine.plan fine > summary
test "$(ls fine | wc -l)" -eq 2000
test "$(grep -c '^change between .*: safe ' summary)" -eq 999

# 150 bands that all share a speed, so every two get a line.
awk '!/^band/; END { for (rpm = 1; rpm <= 150; rpm++) print "band 0 " rpm }' fine.plan > nested.plan
"$PROGRAM" write nested.plan nested > summary
test "$(grep -c '^change between .*: safe ' summary)" -eq $((150 * 149 / 2))
