#!/bin/sh
# Runs the largest plans through the built program, $PROGRAM.
set -eu

# All 16 outputs change at every step, with the longest delay, in the widest band. The even outputs
# conflict with the odd ones, and just avoid them, so every pair of their pulses is compared.
awk 'BEGIN {
  for (d = 0; d < 16; d++) {
    print "device d" d " output " d " delay 3600000"
    for (a = d % 2; a < 3600; a += 2) printf "pulse d%d %.1f %.1f\n", d, a / 10, (a + 1) / 10
    for (other = 1 - d % 2; other < d; other += 2) print "forbid d" d " d" other
  }
  print "band 0 65535"
}' > dense.plan
"$PROGRAM" write dense.plan dense > summary
grep -q '^0-65535rpm.cam: 3,600 rows' summary
"$PROGRAM" show dense/0-65535rpm.cam > rows
test "$(grep -c '[02468]  0101010101010101$' rows)" = 1800
test "$(grep -c '[13579]  1010101010101010$' rows)" = 1800

# No table is larger than that one, so show gives up on a disk image without reading it all.
code=0
{ head -c 100000000 /dev/zero && touch all_read; } | "$PROGRAM" show /dev/stdin 2> err || code=$?
test ! -e all_read || { echo 'show read all 100 MB'; exit 1; }
test "$code" = 2
grep -q "too large to be a cam table" err

# A band for each rpm up to 1000.
awk 'BEGIN {
  print "device glue output 0 on-delay 12 off-delay 8\ndevice grip output 1 delay 30"
  print "pulse glue 350 20\npulse grip 30 200\nforbid glue grip"
  for (rpm = 0; rpm < 1000; rpm++) print "band " rpm " " rpm + 1
}' > fine.plan
"$PROGRAM" write fine.plan fine > summary
test "$(ls fine | wc -l)" -eq 2000
