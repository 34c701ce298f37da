import ./samples { close_pulses, plan_of_devices }
import ./schedule { Schedule }
import ./shaft { Band }

fn limit_of(devices: Str) -> Int { width_limit(plan_of_devices(devices)) }

test "devices that can't get in each other's way set no limit" {
  expect limit_of(close_pulses) == 65_535
  expect limit_of(close_pulses.replace("delay 0", "delay 10") + "forbid glue grip") == 65_535
  expect limit_of(close_pulses + "device idle output 2 on-delay 5 off-delay 0\ntolerance idle 0")
    == 65_535
}

test "a tolerance limits the width, by the longer delay" {
  uneven = each("delay 10", "on-delay 10 off-delay 9", "on-delay 9 off-delay 10")
  expect limit_of(close_pulses.replace("delay 10", uneven) + "tolerance glue 3") == 100
}

test "a conflict limits the width, with a step to spare for rounding" {
  expect limit_of(close_pulses + "forbid glue grip") == 103
  expect limit_of(close_pulses.replace("23 90", "200 347") + "forbid glue grip") == 103
}

test "unequal delays limit the width by the shortest pulse or pause" {
  pulses = each("pulse glue 359 2", "pulse glue 2 359", "pulse glue 10 50\npulse glue 53 90")
  expect limit_of("device glue output 0 on-delay 10 off-delay 20\n{pulses}") == 103
}

type Micros = Int where 0 <= it <= 30_000
type Steps = Int where 1 <= it <= 10

// Whether a band that's too wide gets a table depends on how its advances happen to round.
test "a band that's just past the limit is refused, wherever it starts" (
  micros: [Micros; 4],
  lengths: [Steps; 3],
  tolerance: Steps?,
) {
  stop = lengths[0]
  start = stop + lengths[1] - 1
  plan = plan_of_devices("""
    device a output 0 on-delay {micros[0]}e-3 off-delay {micros[1]}e-3
    device b output 1 on-delay {micros[2]}e-3 off-delay {micros[3]}e-3
    pulse a 0 {stop}e-1
    pulse b {start}e-1 {start + lengths[2]}e-1
    forbid a b
    tolerance a {tolerance else 3600}e-1
    """)

  width = width_limit(plan) + 1
  for slowest in 0..min(100, 65_536 - width) {
    expect Schedule.new(plan, Band { slowest, fastest: slowest + width }) fails _
  }
}
