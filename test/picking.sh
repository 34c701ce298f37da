#!/bin/sh
# Picks bands for 16 devices with 100 pulses, through the built program, $PROGRAM.
set -eu

# Checks how many tables the plan on standard input gets, and that each has a safe change to the
# next. The time limit allows for a build that isn't optimized, which is ten times slower.
expect_tables() {
  cat > plan
  test "$(grep -c '^pulse' plan)" -eq 100
  rm -rf tables
  timeout 120 "$PROGRAM" write plan tables > summary
  count=$(ls tables | grep -c 'cam$')
  test "$count" -eq "$1" || { echo "expected $1 tables, but got $count"; exit 1; }
  test "$(grep -c '^change between .*: safe ' summary)" -eq $((count - 1))
}

# Every device conflicts with every other. The last one has the delay $1 where the others have $2,
# and only the last pair of pulses to be compared is close.
conflicting_devices() {
  awk -v last="$1" -v delay="$2" 'BEGIN {
    for (d = 0; d < 16; d++) {
      print "device d" d " output " d " delay " (d == 15 ? last : delay)
      for (other = 0; other < d; other++) print "forbid d" d " d" other
    }
    for (k = 0; k < 98; k++) print "pulse d" k % 15 " " 2 * k " " 2 * k + 1
    print "pulse d14 270 280\npulse d15 280.2 290"
  }'
}

# Bands of a few rpm, because of a conflict and then of a tolerance.
{ conflicting_devices 30 10; echo 'speeds 0 1000 overlap 0'; } | expect_tables 300
{ conflicting_devices 10 10; printf 'tolerance d15 0.1\nspeeds 0 1000 overlap 0\n'; } |
  expect_tables 400

# The whole range of speeds. Trying every top would take many minutes.
{ conflicting_devices 0.5 0; echo 'speeds 0 65535 overlap 5'; } | expect_tables 492

# The slowest plan that a search found. Some 70,000 bands get a table, but have no safe angle. Each
# line is a device's delay, the step of its first pulse, and the steps from one edge to the next.
awk '{
  d = NR - 1
  print "device d" d " output " d " delay " $1
  for (edge = 0; edge < (d < 4 ? 14 : 12); edge += 2) {
    print "pulse d" d " " ($2 + edge * $3) % 3600 / 10 " " ($2 + (edge + 1) * $3) % 3600 / 10
  }
} END { print "tolerance d0 170.2\nspeeds 0 1000 overlap 0" }' <<DEVICES | expect_tables 654
510.542 3590 40
496.255 3586 40
487.805 184 40
470.959 5 39
458.155 37 40
447.726 26 40
436.386 3594 40
423.983 3592 39
411.442 3540 38
398.547 3578 36
385.508 3528 35
380.545 78 33
366.115 26 33
350.095 3450 31
336.582 3450 31
323.894 3570 25
DEVICES
