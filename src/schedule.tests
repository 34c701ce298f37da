import ./samples { with_first_schedule }

fn verdicts(text: Str) -> List<Text> {
  plan = Plan.parse(text)
  plan.bands.keys().map(band => {
    _ = Schedule.new(plan, band) catch refusal { return "{refusal}" }
    "safe"
  })
}

const two_bands = """
  device glue output 3 delay 10
  device grip output 0 delay 0
  pulse grip 200 210
  pulse grip 23 90
  pulse glue 100 110
  pulse glue 350 20
  band 0 100
  band 100 202

  """

test "each band is judged by itself" {
  // The glue drifts by 3 degrees in the first band, and by 3.06 in the second.
  expect verdicts(two_bands + each("forbid glue grip", "forbid grip glue")) == [
    "safe",
    "grip (23.0-90.0) and glue (350.0-20.0) would be active together at about 201.7 rpm",
  ]
}

test "devices that don't conflict may overlap" { expect verdicts(two_bands) == ["safe", "safe"] }

test "of several collisions, the one that the chart would list first is reported" {
  devices = """
    device c output 7 delay 0
    device a output 2 delay 0
    device d output 9 delay 0
    device b output 4 delay 0
    pulse a 10 20
    pulse b 10 20
    pulse c 10 20
    pulse d 10 20
    band 0 60

    """
  (conflicts, first, second) = each(
    ("forbid b a\nforbid d b\nforbid c a\nforbid c d", "c", "d"),
    ("forbid b a\nforbid d b\nforbid c a", "a", "c"),
    ("forbid d b\nforbid b a", "a", "b"),
  )

  expect verdicts(devices + conflicts)
    == ["{first} (10.0-20.0) and {second} (10.0-20.0) would be active together at about 0.0 rpm"]
}

test "it's the devices that mustn't overlap, and not their signals" {
  // The gripper's signal goes on 18 degrees before the glue's goes off.
  expect verdicts("""
    device glue output 0 delay 0
    device grip output 1 delay 30
    pulse glue 10 50
    pulse grip 50 90
    forbid glue grip
    band 100 100
    """)
    == ["safe"]
}

test "a band with a pulse that would be lost is refused" {
  expect verdicts("device glue output 0 on-delay 0 off-delay 10\npulse glue 5 6\nband 90 110")
    == ["the pulse 5.0-6.0 of glue is too short for its delays, and would be lost"]
}

fn deviation_of(text: Str) -> Int { with_first_schedule(text, schedule => schedule.deviation()) }

test "the deviation is that of the worst edge, rounded up" {
  // The glue drifts by 3 degrees in 0-100 rpm, and by 3.06 in 100-202.
  expect deviation_of(two_bands) == 30
  expect deviation_of(two_bands.replace("band 0 100\n", "")) == 31
  expect deviation_of(two_bands.replace("delay 10", "delay 0")) == 0

  uneven = each("on-delay 10 off-delay 1", "on-delay 1 off-delay 10")
  expect deviation_of(two_bands.replace("delay 10", uneven)) == 30
}

test "a device with no pulses doesn't widen the deviation" {
  expect deviation_of(two_bands + "device idle output 9 delay 500") == 30
}

test "a device may be off by just its tolerance, and no more" {
  // The glue drifts by 3 degrees in the first band, and by 3.06 in the second.
  uneven = each("delay 10", "on-delay 10 off-delay 1", "on-delay 1 off-delay 10")
  expect verdicts(two_bands.replace("delay 10", uneven) + "tolerance glue 3")
    == ["safe", "glue would be 3.1° off, and its tolerance is 3.0°"]
}

test "a tolerance covers the rounding of a signal too" {
  // At 5 rpm the glue is 0.3° late, which a table can make up for. At 6 rpm it's 0.36°.
  plan = "device glue output 0 delay 10\npulse glue 5 9\ntolerance glue 0\nband 5 5\nband 6 6"
  expect verdicts(plan) == ["safe", "glue would be 0.1° off, and its tolerance is 0.0°"]
}

test "a device can be off by more than a turn" {
  plan = "device glue output 0 delay 1000\npulse glue 5 9\ntolerance glue 360\n"
  expect verdicts(plan + "band 0 120\nband 0 121")
    == ["safe", "glue would be 363.0° off, and its tolerance is 360.0°"]
}

test "a tolerance limits only its own device, and only if that has pulses" {
  expect verdicts(two_bands + "tolerance grip 0\ndevice idle output 9 delay 500\ntolerance idle 0")
    == ["safe", "safe"]
}

test "the first device to be declared is blamed, with its own figure" {
  press = "device press output 1 delay 50\npulse press 0 10\ntolerance press 1\n"
  expect verdicts(two_bands + press + "tolerance glue 3") == [
    "press would be 15.0° off, and its tolerance is 1.0°",
    "glue would be 3.1° off, and its tolerance is 3.0°",
  ]
}

test "any other fault is reported in place of a broken tolerance" {
  knife = "device knife output 5 on-delay 0 off-delay 10\npulse knife 5 6"
  fault = each("forbid glue grip", knife)
  expect verdicts(two_bands + "tolerance glue 1\n" + fault)[1] == verdicts(two_bands + fault)[1]
  expect verdicts(two_bands + fault)[1] != "safe"
}

// A model of the machine, which looks at every tenth of a degree, at every whole rpm. Delays are
// whole multiples of 50 ms, which is 0.3 degrees for each rpm, so it needs no fractions.

type Tens = Int where 0 <= it < 36
type UpToFour = Int where 0 <= it <= 4
type SlowRpm = Int where 0 <= it <= 60

// A pulse of 40 degrees or more, which starts at `on` tens of degrees.
data Sample { on: Tens, extra_tens: UpToFour, on_delay: UpToFour, off_delay: UpToFour }

fn Sample.lines(self, name: Str, output: Int) -> Text {
  """
    device {name} output {output} on-delay {@on_delay * 50} off-delay {@off_delay * 50}
    pulse {name} {@on * 10} {(@on + 4 + @extra_tens) % 36 * 10}

    """
}

fn Sample.activity(self, band: Band, rpm: Int) -> List<Bool> {
  // The middle speed is half of this, and a half step rounds up.
  speeds = band.slowest + band.fastest
  start = @on * 100 - (3 * @on_delay * speeds + 1) / 2 + 3 * @on_delay * rpm
  stop = (@on + 4 + @extra_tens) * 100 - (3 * @off_delay * speeds + 1) / 2 + 3 * @off_delay * rpm
  var is_active = List.filled(3600, false)
  for at in start..stop { is_active[at.floor_mod(3600)] = true }
  is_active
}

// Whole rpm see every overlap here. An action lasts nearly 4 degrees at the least, and two of them
// pass each other by at most 1.2 degrees for each rpm.
test "a band is refused just when the model sees an overlap" (
  a: Sample,
  b: Sample,
  x: SlowRpm,
  y: SlowRpm,
) {
  band = Band { slowest: min(x, y), fastest: max(x, y) }
  [verdict] = verdicts(
    "{a.lines("a", 0)}{b.lines("b", 1)}forbid a b\nband {band.slowest} {band.fastest}"
  ) else panic("there's one band")

  // At a standstill, a device is active just where its signal is on.
  has_signals = a.activity(band, 0).has(true) and b.activity(band, 0).has(true)
  expect verdict.ends_with("would be lost") == not has_signals
  if not has_signals { return }

  var is_overlap_seen = false
  for rpm in band.slowest..=band.fastest {
    first = a.activity(band, rpm)
    second = b.activity(band, rpm)
    for at in 0..3600 {
      if first[at] and second[at] { is_overlap_seen = true }
    }
  }

  expect (verdict != "safe") == is_overlap_seen
}
