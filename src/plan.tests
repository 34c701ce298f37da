const start = """
  device glue output 0 delay 12
  device grip output 1 delay 0
  pulse glue 350 20
  band 0 60

  """

// Why a line is refused when it follows `start`.
fn mistake_in(line: Str) -> Text {
  _ = Plan.parse(start + line) catch e {
    return if e.line == 5 { e.reason } else { "the wrong line was blamed" }
  }

  "accepted"
}

test "a plan is read, with comments, tabs and the marks of a Windows editor" {
  lines = [
    "\u{feff}# Kartonierer",
    "device Leimdüse\toutput 15 on-delay 12.5 off-delay 0.001  # heiß",
    "device Greifer output 0 delay 30",
    "",
    "pulse Leimdüse 350.5 20",
    "pulse Greifer 300 360",
    "forbid Leimdüse Greifer",
    "forbid Greifer Leimdüse",
    "band 50 120",
    "band 0 60",
  ]

  plan = Plan.parse(lines.join("\r\n"))
  expect plan.devices == [
    Device {
      name: "Leimdüse",
      output: 15,
      delays: Delays { on: 12_500, off: 1 },
      pulses: [Pulse { on: 3505, off: 200 }],
    },
    Device {
      name: "Greifer",
      output: 0,
      delays: Delays { on: 30_000, off: 30_000 },
      pulses: [Pulse { on: 3000, off: 0 }],
    },
  ]

  expect plan.conflicts.keys() == [(0, 15)]
  expect plan.bands.keys() == [Band { slowest: 50, fastest: 120 }, Band { slowest: 0, fastest: 60 }]
}

test "a plan needs a device and a band" {
  expect Plan.parse("") fails InvalidPlan { line: none, reason: "there's no device" }
  expect Plan.parse("device a output 0 delay 0") fails InvalidPlan {
    line: none,
    reason: "there's no speed band",
  }
}

test "a line that isn't understood is never skipped" {
  expect mistake_in("forbit glue grip")
    == "expected device, pulse, forbid, tolerance, band or speeds"
  expect mistake_in("forbid glue grip knife") == "expected forbid NAME NAME"
  expect mistake_in("pulse glue 90") == "expected pulse NAME ON_ANGLE OFF_ANGLE"
  expect mistake_in("tolerance glue") == "expected tolerance NAME DEGREES"
  expect mistake_in(
    each("band 60", "band 60 90 glue", "band 60 90 without", "band 60 90 with glue")
  ) == "expected band SLOWEST_RPM FASTEST_RPM, and then nothing or without NAME..."
  expect mistake_in(each("speeds 0 60", "speeds 0 60 5", "speeds 0 60 lap 5"))
    == "expected speeds LOWEST_RPM HIGHEST_RPM overlap RPM"
  expect mistake_in("device knife output 2").starts_with("expected device NAME output N")
}

test "each device has its own name and output" {
  expect mistake_in("device glue output 2 delay 0") == "there's already a device named glue"
  expect mistake_in("device knife output 1 delay 0") == "output 1 already belongs to grip"
  expect mistake_in("device kn\u{1b}fe output 2 delay 0") == "a name can't have a control character"
}

test "a misspelled name can't lose a pulse or a conflict" {
  expect mistake_in(each("pulse glu 90 100", "forbid glu grip", "forbid grip glu"))
    == "no device above this line is named glu"
  expect mistake_in("forbid glue glue") == "a device can't conflict with itself"
}

test "a comment can't hide a conflict behind a lone carriage return" {
  expect mistake_in(each("# Keep them apart.\rforbid glue grip", "band 60 90 #\rforbid glue grip"))
    == "this comment has the control character U+000D, which could hide a statement. Remove it, or end the line with LF or CR LF"
  expect mistake_in("# Converted twice.\r\r\n") == "accepted"
}

test "a comment can't move its text to where a statement would be" {
  control = each("\u{8}", "\u{1b}[G", "\u{200f}", "\u{202e}")
  expect mistake_in("#{control} forbid glue grip").starts_with("this comment has the control")
}

test "a comment may hold any ordinary text" {
  expect mistake_in("#\tDüse #2 – „heiß“, 180\u{a0}°C, Kleb\u{ad}stoff, 胶水 ⚠\u{fe0f}")
    == "accepted"
}

test "a device's pulses have a length, and a pause between them" {
  expect mistake_in(each("pulse grip 90 90", "pulse grip 0 360"))
    == "a pulse can't go on and off at the same angle"
  expect mistake_in("pulse glue {each("20 30", "340 350", "355 5", "300 60", "350 20")}")
    == "this touches glue's pulse 350.0-20.0, so write the two as one pulse"
  expect mistake_in("pulse glue 20.1 349.9") == "accepted"
}

test "an angle is refused, and never rounded or wrapped" {
  angle = each("360.1", "-0.1", "90.05", "90,5", "x", "99999999999999999999")
  expect mistake_in("pulse grip {angle} 10")
    == "{angle} isn't an angle from 0 to 360, in steps of 0.1"
}

test "a delay is refused, and never rounded" {
  delay = each("3600000.001", "-1", "0.0005", "1,000", "12ms")
  expect mistake_in("device knife output 2 on-delay 3600000 off-delay {delay}")
    == "{delay} isn't a delay from 0 to 3600000 ms, in steps of 0.001"
}

test "a tolerance goes from 0 to 360, and 360 isn't 0" {
  (text, steps) = each(("0", 0), ("1.5", 15), ("360", 3600))
  plan = Plan.parse(start + "tolerance grip {text}")
  expect plan.devices[0].tolerance is none and plan.devices[1].tolerance == steps
}

test "a tolerance is refused, and never rounded" {
  limit = each("360.1", "-0.1", "1.55", "1,5", "1°", "99999999999999999999")
  expect mistake_in("tolerance glue {limit}")
    == "{limit} isn't a tolerance from 0 to 360, in steps of 0.1"
}

test "a device is declared before its tolerance, and has one at most" {
  expect mistake_in("tolerance knife 1\ndevice knife output 2 delay 0")
    == "no device above this line is named knife"
  expect Plan.parse(start + "tolerance glue 0\ntolerance glue {each(0, 1)}") fails InvalidPlan {
    line: 6,
    reason: "there's already a tolerance for glue",
  }
}

test "outputs and bands fit the old format" {
  expect mistake_in("device knife output 16 delay 0") == "16 isn't an output from 0 to 15"
  expect mistake_in("band 0 65536") == "65536 isn't a whole speed from 0 to 65535 rpm"
  expect mistake_in("band 0.5 60") == "0.5 isn't a whole speed from 0 to 65535 rpm"
  expect mistake_in("band 61 60") == "a band's slowest speed comes first"
  expect mistake_in("band 0 60") == "there's already a band 0-60 rpm"
  expect mistake_in("band 65535 65535") == "accepted"
}

test "a band leaves out just the devices on its own line" {
  plan = Plan.parse(start + "band 0 20 without grip glue\nband 0 30 without grip # glue")
  expect plan.bands.keys().map(band => plan.devices.map(device => plan.leaves_out(device, band)))
    == [[false, false], [true, true], [false, true]]
}

test "a device that's left out is declared above, and named once" {
  expect mistake_in("band 0 20 without glue knife\ndevice knife output 2 delay 0")
    == "no device above this line is named knife"
  expect mistake_in("band 0 20 without glue grip glue") == "glue is left out twice"
}

test "a device may be named without" {
  plan = Plan.parse("device without output 3 delay 0\nband 0 20 without without")
  expect plan.left_out.keys() == [(Band { slowest: 0, fastest: 20 }, 3)]
}

test "two bands can't have the same speeds, whatever they leave out" {
  (first, second) =
    each(("", "without glue"), ("without glue", ""), ("without glue", "without grip"))
  expect Plan.parse(start + "band 0 20 {first}\nband 0 20 {second}") fails InvalidPlan {
    line: 6,
    reason: "there's already a band 0-20 rpm",
  }
}

fn with_speeds(lines: Str) -> Plan { Plan.parse("device glue output 0 delay 12\n{lines}") }

test "speeds are whole rpm, with an overlap that's less than their range" {
  expect with_speeds("speeds 0 65535 overlap 65534").speeds
    == Speeds { lowest: 0, highest: 65_535, overlap: 65_534 }
  expect with_speeds("speeds 7 8 overlap 0").speeds == Speeds { lowest: 7, highest: 8, overlap: 0 }

  too_wide = "the overlap has to be less than the highest speed minus the lowest"
  (numbers, why) = each(
    ("10 60 overlap 50", too_wide),
    ("60 60 overlap 0", too_wide),
    ("61 60 overlap 0", "the lowest speed comes first"),
    ("0.5 60 overlap 0", "0.5 isn't a whole speed from 0 to 65535 rpm"),
    ("0 65536 overlap 0", "65536 isn't a whole speed from 0 to 65535 rpm"),
    ("0 60 overlap -1", "-1 isn't a whole speed from 0 to 65535 rpm"),
  )

  expect with_speeds("speeds {numbers}") fails InvalidPlan { line: 2, reason } and reason == why
}

test "a speeds line leaves nothing out" {
  expect with_speeds("speeds 0 60 overlap 5 without glue") fails InvalidPlan {
    line: 2,
    reason: "expected speeds LOWEST_RPM HIGHEST_RPM overlap RPM",
  }
}

test "a plan has either bands or one speeds line" {
  speeds = "speeds 0 60 overlap 5"
  expect with_speeds("{speeds}\n{speeds}") fails InvalidPlan {
    line: 3,
    reason: "there's already a speeds line",
  }

  expect with_speeds(each("{speeds}\nband 0 60", "band 0 60\n{speeds}")) fails InvalidPlan {
    line: 3,
    reason: "a plan has either band lines or a speeds line, and not both",
  }
}

test "a damaged plan is read or refused, with no panic" (position: u16, new_byte: u8?) {
  var bytes = copy (start + "forbid glue grip").bytes
  index = Int(position) % bytes.size
  if new_byte is some(byte) { bytes[index] = byte } else { bytes.truncate(index) }
  _ = Plan.parse(bytes.utf8_lossy()) catch e { expect not e.reason.is_empty() }
}

// The proofs say what an accepted plan holds. This model also says which plans are accepted. It has
// few names, outputs and angles, so that lines often clash.

type Name = glue | grip | knife
type Few = Int where 0 <= it < 4
type Twelfth = Int where 0 <= it <= 12

type Line =
  | device(Name, output: Few)
  | pulse(Name, on: Twelfth, off: Twelfth)
  | forbid(Name, Name)
  | tolerance(Name, Twelfth)
  | band(Few, Few, without: List<Name>)

table Line.text(self) -> Text {
  :device(name, output)   => "device {name} output {output} delay 0"
  :pulse(name, on, off)   => "pulse {name} {on * 30} {off * 30}"
  :forbid(a, b)           => "forbid {a} {b}"
  :tolerance(name, limit) => "tolerance {name} {limit * 30}"
  :band(low, high, names) => "band {low} {high}{ending(names)}"
}

fn ending(names: [Name]) -> Text {
  if names.is_empty() { "" } else { " without " + names.map(name => "{name}").join(" ") }
}

// The multiples of 30 degrees that a pulse reaches, including both of its ends.
fn marks(on: Twelfth, off: Twelfth) -> List<Int> {
  List.filled_by((off - on).floor_mod(12) + 1, i => (on + i) % 12)
}

fn Line.may_follow(self, above: [Line]) -> Bool {
  names = above.filter_map(line => if line is :device(name, _) { some(name) } else { none })
  match self {
    :device(name, output) =>
      not names.has(name) and not above.any(line => line is :device(_, taken) and taken == output)
    :pulse(name, on, off) => names.has(name) and on % 12 != off % 12 and not above.any(line => {
      line is :pulse(owner, from, to)
        and owner == name
        and marks(from, to).any(mark => marks(on, off).has(mark))
    })
    :forbid(a, b) => a != b and names.has(a) and names.has(b)
    :tolerance(name, _) =>
      names.has(name) and not above.any(line => line is :tolerance(owner, _) and owner == name)
    :band(low, high, without) => low <= high
      and not above.any(line => line is :band(from, to, _) and from == low and to == high)
      and without.all(name => names.has(name) and without.count(other => other == name) == 1)
  }
}

test "a line is refused just when it's wrong, or clashes with one above" (lines: List<Line>) {
  var accepted: List<Line> = [:device(:glue, 2), :band(0, 3, [])]
  for line in lines {
    text = (accepted + [line]).map(each_line => each_line.text()).join("\n")
    if line.may_follow(accepted) {
      expect Plan.parse(text) succeeds
      accepted.push(line)
    } else {
      expect Plan.parse(text) fails InvalidPlan { line: some(blamed), .. }
        and blamed == accepted.size + 1
    }
  }
}
