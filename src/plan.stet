// A machine's plan, and the text file that it's read from.
import ./names { are_twins, visible_chars }
import ./shaft { Angle, Band, Output, Pulse, Rpm, Speeds, Tolerance, distance, steps_per_turn }
import ./statement {
  Statement, has_comment_on_one_line, is_same, micros, says, statement_in, tenths,
}
import ./timing { Delay, Delays }

// `pulses` are the angles at which the device itself should be active.
pub data Device {
  name: Text,
  output: Output,
  delays: Delays,
  pulses: List<Pulse> = [],
  tolerance: Tolerance? = none,
}

pub type Plan {
  pub readonly devices: List<Device> = [],
  conflicts: Set<(Output, Output)> = Set(),
  pub readonly bands: Set<Band> = Set(),
  pub readonly left_out: Set<(Band, Output)> = Set(),
  pub readonly speeds: Speeds? = none,
}
  // No two devices share a name or an output.
  claim every i, a in @devices {
    every j, b in @devices { i == j or (a.name != b.name and a.output != b.output) }
  }

  // No device's name is a twin of an earlier one's.
  claim every j, later in @devices {
    every earlier in @devices[..j] {
      if are_twins(earlier.name, later.name) returns answer { not answer }
    }
  }

  claim every device in @devices { has_separate_pulses(device) }

  // A conflict is between two of the plan's devices, with the lower output first.
  claim every conflict in @conflicts {
    conflict.0 < conflict.1
      and @devices.any(device => device.output == conflict.0)
      and @devices.any(device => device.output == conflict.1)
  }

  // The bands are either written by hand or picked.
  claim @bands.is_empty() or @speeds is none

  // Only a band that's written by hand leaves out a device.
  claim every entry in @left_out {
    @bands.has(entry.0) and @devices.any(device => device.output == entry.1)
  }

// Each pulse is over, and has been for a step at least, when another begins.
pub spec fn has_separate_pulses(device: Device) -> Bool {
  every i, a in device.pulses {
    every j, b in device.pulses {
      i == j or (a.off - a.on).floor_mod(3600) < (b.on - a.on).floor_mod(3600)
    }
  }
}

// Whether the two are never to be active together.
pub spec fn Plan.forbids(self, a: Device, b: Device) -> Bool {
  @conflicts.has((a.output, b.output)) or @conflicts.has((b.output, a.output))
}

// Each conflict once, as the indexes of its two devices. Users see this order, in charts and in
// which collision is reported: the device on the lower output is named first, and conflicts go by
// where that one was declared, and then the other.
pub fn Plan.conflict_pairs(self) -> List<(Size, Size)> {
  claim @are_conflict_pairs(result)

  var pairs = List<(Size, Size)>()
  for i, a in @devices {
    invariant every pair: (Size, Size) { pairs.has(pair) == (pair.0 < i and @is_stored(pair)) }

    for j, b in @devices {
      invariant every pair: (Size, Size) {
        pairs.has(pair) == ((pair.0 < i or (pair.0 == i and pair.1 < j)) and @is_stored(pair))
      }

      if a.output < b.output and @conflicts.has((a.output, b.output)) { pairs.push((i, j)) }
    }
  }

  pairs
}

// Every pair is a conflict, and every conflict is among them, one way round or the other.
pub spec fn Plan.are_conflict_pairs(self, pairs: [(Size, Size)]) -> Bool {
  (every pair in pairs {
    pair.0 < @devices.size
      and pair.1 < @devices.size
      and @forbids(@devices[pair.0], @devices[pair.1])
  })
    and every i, a in @devices {
      every j, b in @devices {
        if @forbids(a, b) { pairs.has((i, j)) or pairs.has((j, i)) }
      }
    }
}

spec fn Plan.is_stored(self, pair: (Size, Size)) -> Bool {
  @devices.get(pair.0) is some(a)
    and @devices.get(pair.1) is some(b)
    and @conflicts.has((a.output, b.output))
}

pub fn Plan.leaves_out(self, device: Device, band: Band) -> Bool {
  @left_out.has((band, device.output))
}

// In order of declaration.
pub fn Plan.names_left_out(self, band: Band) -> List<Text> {
  @devices.filter(device => @leaves_out(device, band)).map(device => device.name)
}

pub spec fn Plan.has(self, statement: Statement) -> Bool {
  match statement {
    :device(name, output, on, off) => any device in @devices {
      device.name == name
        and device.output == output
        and device.delays.on == on
        and device.delays.off == off
    }
    :pulse(name, on, off) => any device in @devices {
      device.name == name and any pulse in device.pulses { pulse.on == on and pulse.off == off }
    }
    :forbid(first, second) => any a in @devices {
      any b in @devices { a.name == first and b.name == second and @forbids(a, b) }
    }
    :tolerance(name, limit) => any device in @devices {
      device.name == name and device.tolerance is some(tolerance) and tolerance == limit
    }
    :band(slowest, fastest) => any band in @bands {
      band.slowest == slowest and band.fastest == fastest
    }
    :without(slowest, fastest, name) => any band in @bands {
      band.slowest == slowest
        and band.fastest == fastest
        and any device in @devices { device.name == name and @leaves_out(device, band) }
    }
    :speeds(lowest, highest, overlap) => @speeds is some(speeds)
      and speeds.lowest == lowest
      and speeds.highest == highest
      and speeds.overlap == overlap
  }
}

// `line` is none if the fault is in the plan as a whole.
pub data InvalidPlan { line: Int?, reason: Text }

type Mistake { reason: Text }

const bands_and_speeds = "a plan has either band lines or a speeds line, and not both"

type Degrees = Decimal(1)
pub type Milliseconds = Decimal(3)

pub fn Plan.parse(text: Str) -> Plan {
  // No line is skipped, and the plan has just what its lines say.
  claim if succeeds {
    every line in text.lines() {
      words_of(line).size == 0 or statement_in(words_of(line)) is not none
    }
  }

  claim if succeeds {
    every statement: Statement {
      result.has(statement) == any line in text.lines() { says(words_of(line), statement) }
    }
  }

  // What a person sees as a line of its own is never skipped as part of a comment.
  claim if succeeds {
    every line in text.lines() { has_comment_on_one_line(line) }
  }

  var plan = Plan {}
  lines = text.lines()
  for index, line in lines {
    invariant every done in lines[..index] {
      words_of(done).size == 0 or statement_in(words_of(done)) is not none
    }

    invariant every statement: Statement {
      plan.has(statement) == any done in lines[..index] { says(words_of(done), statement) }
    }

    invariant every done in lines[..index] { has_comment_on_one_line(done) }

    if control_in_comment(line) is some(control) {
      fail InvalidPlan {
        line: index + 1,
        reason: "this comment has the control character {code_point(control)}, which could hide a statement. Remove it, or end the line with LF or CR LF",
      }
    }

    plan.add(words_of(line)) catch mistake {
      fail InvalidPlan { line: index + 1, reason: mistake.reason }
    }
  }

  if plan.devices.is_empty() { fail InvalidPlan { line: none, reason: "there's no device" } }
  if plan.bands.is_empty() and plan.speeds is none {
    fail InvalidPlan { line: none, reason: "there's no speed band" }
  }

  plan
}

fn words_of(line: Str) -> List<Str> {
  claim result == line.cut('#').0.word_list()

  (content, _comment) = line.cut('#')
  content.words().list()
}

// An editor or a terminal may break the line at such a character, or move the text after it. That
// text would look like a statement, such as a `forbid`, and be skipped as part of the comment.
fn control_in_comment(line: Str) -> Char? {
  claim if result is none { has_comment_on_one_line(line) }

  comment = try line.cut('#').1
  comment.trim_end().char_list().first_where(c => c != '\t' and c.is_unsafe_to_print())
}

fn code_point(c: Char) -> Text { "U+{Int(c).hex(4).upper_ascii()}" }

// The plan has one more statement, and is otherwise as it was.
spec fn gains(before: Plan, after: Plan, added: Statement) -> Bool {
  every statement: Statement {
    after.has(statement) == (before.has(statement) or is_same(statement, added))
  }
}

fn Plan.add(edit self, words: [Str]) {
  claim if succeeds { words.size == 0 or statement_in(words) is not none }
  claim if succeeds {
    every statement: Statement {
      @has(statement) == ((old self).has(statement) or says(words, statement))
    }
  }

  match words {
    [] => {}
    ["device", name, "output", output, "delay", delay] => @add_device(name, output, delay, delay)
    ["device", name, "output", output, "on-delay", on, "off-delay", off] =>
      @add_device(name, output, on, off)
    ["pulse", name, on, off] => @add_pulse(name, on, off)
    ["forbid", first, second] => @add_conflict(first, second)
    ["tolerance", name, limit] => @add_tolerance(name, limit)
    ["band", slowest, fastest] => @add_band(slowest, fastest, [])
    ["band", slowest, fastest, "without", _, ..] => @add_band(slowest, fastest, words[4..])
    ["speeds", lowest, highest, "overlap", overlap] => @add_speeds(lowest, highest, overlap)
    [keyword, ..] => fail Mistake { reason: "expected {usage(keyword)}" }
  }
}

table usage(keyword: Str) -> Str {
  "device"    => "device NAME output N, and then delay MS or on-delay MS off-delay MS"
  "pulse"     => "pulse NAME ON_ANGLE OFF_ANGLE"
  "forbid"    => "forbid NAME NAME"
  "tolerance" => "tolerance NAME DEGREES"
  "band"      => "band SLOWEST_RPM FASTEST_RPM, and then nothing or without NAME..."
  "speeds"    => "speeds LOWEST_RPM HIGHEST_RPM overlap RPM"
  else        => "device, pulse, forbid, tolerance, band or speeds"
}

fn Plan.add_device(edit self, name: Str, number: Str, on_delay: Str, off_delay: Str) {
  claim if succeeds {
    number.parse_digits(10) is some(output)
      and micros(on_delay) is some(on)
      and micros(off_delay) is some(off)
      and gains(old self, self, :device(name, output, on, off))
  }

  if name.char_list().any(c => c.is_unsafe_to_print()) {
    fail Mistake { reason: "a name can't have a control character" }
  }

  if @devices.first_where(device => are_twins(device.name, name)) is some(twin) {
    fail Mistake { reason: twin_reason(twin.name, name) }
  }

  output = parse_output(number)
    else fail Mistake { reason: "{number} isn't an output from 0 to 15" }
  if @devices.first_where(device => device.output == output) is some(owner) {
    fail Mistake { reason: "output {output} already belongs to {owner.name}" }
  }

  delays = Delays { on: parse_delay(on_delay), off: parse_delay(off_delay) }
  @devices.push(Device { name, output, delays })
}

fn twin_reason(earlier: Str, name: Str) -> Text {
  reason = "there's already a device named {earlier}"
  if visible_chars(earlier) == visible_chars(name) { return reason }
  "{reason}, and the two names differ only in letters of different alphabets"
}

fn Plan.add_pulse(edit self, name: Str, on_text: Str, off_text: Str) {
  claim if succeeds {
    tenths(on_text) is some(on)
      and tenths(off_text) is some(off)
      and gains(old self, self, :pulse(name, on, off))
  }

  index = @find_device(name)
  on = parse_angle(on_text)
  off = parse_angle(off_text)
  if on == off {
    fail Mistake { reason: "a pulse can't go on and off at the same angle" }
  }

  pulse = Pulse { on, off }
  if @devices[index].pulses.first_where(other => do_touch(pulse, other)) is some(other) {
    fail Mistake { reason: "this touches {name}'s pulse {other}, so write the two as one pulse" }
  }

  @devices[index].pulses.push(pulse)
}

fn do_touch(a: Pulse, b: Pulse) -> Bool {
  distance(a.on, b.on) <= a.length() or distance(b.on, a.on) <= b.length()
}

fn Plan.add_conflict(edit self, first: Str, second: Str) {
  claim if succeeds { gains(old self, self, :forbid(first, second)) }

  a = @devices[@find_device(first)].output
  b = @devices[@find_device(second)].output
  if a == b {
    fail Mistake { reason: "a device can't conflict with itself" }
  }

  _ = @conflicts.add((min(a, b), max(a, b)))
}

fn Plan.add_tolerance(edit self, name: Str, limit_text: Str) {
  claim if succeeds {
    Degrees.read(limit_text) is some(limit) and gains(old self, self, :tolerance(name, limit.units))
  }

  index = @find_device(name)
  tolerance = parse_tolerance(limit_text)
  if @devices[index].tolerance is not none {
    fail Mistake { reason: "there's already a tolerance for {name}" }
  }

  @devices[index].tolerance = tolerance
}

fn Plan.add_band(edit self, slowest_text: Str, fastest_text: Str, without: [Str]) {
  claim if succeeds {
    slowest_text.parse_digits(10) is some(slowest)
      and fastest_text.parse_digits(10) is some(fastest)
      and every statement: Statement {
        @has(statement)
          == ((old self).has(statement)
            or statement == :band(slowest, fastest)
            or any name in without { statement == :without(slowest, fastest, name) })
      }
  }

  slowest = parse_rpm(slowest_text)
  fastest = parse_rpm(fastest_text)
  if slowest > fastest {
    fail Mistake { reason: "a band's slowest speed comes first" }
  }

  if @speeds is not none { fail Mistake { reason: bands_and_speeds } }
  band = Band { slowest, fastest }
  if not @bands.add(band) { fail Mistake { reason: "there's already a band {band}" } }
  for name in without { @leave_out(name, band) }
}

fn Plan.leave_out(edit self, name: Str, band: Band) {
  proved require @bands.has(band)

  claim if succeeds {
    gains(old self, self, :without(band.slowest, band.fastest, name))
  }

  output = @devices[@find_device(name)].output
  if not @left_out.add((band, output)) { fail Mistake { reason: "{name} is left out twice" } }
}

fn Plan.add_speeds(edit self, lowest_text: Str, highest_text: Str, overlap_text: Str) {
  claim if succeeds {
    lowest_text.parse_digits(10) is some(lowest)
      and highest_text.parse_digits(10) is some(highest)
      and overlap_text.parse_digits(10) is some(overlap)
      and gains(old self, self, :speeds(lowest, highest, overlap))
  }

  lowest = parse_rpm(lowest_text)
  highest = parse_rpm(highest_text)
  overlap = parse_rpm(overlap_text)
  if lowest > highest { fail Mistake { reason: "the lowest speed comes first" } }
  if overlap >= highest - lowest {
    fail Mistake { reason: "the overlap has to be less than the highest speed minus the lowest" }
  }

  if @speeds is not none { fail Mistake { reason: "there's already a speeds line" } }
  if not @bands.is_empty() { fail Mistake { reason: bands_and_speeds } }
  @speeds = Speeds { lowest, highest, overlap }
}

fn Plan.find_device(self, name: Str) -> Size {
  @devices.find_where(device => device.name == name)
    else fail Mistake { reason: "no device above this line is named {name}" }
}

fn parse_output(text: Str) -> Output? { Output.of(try text.parse_digits(10)) }

fn parse_rpm(text: Str) -> Rpm {
  if text.parse_digits(10) is some(number) and Rpm.of(number) is some(rpm) { return rpm }
  fail Mistake { reason: "{text} isn't a whole speed from 0 to 65535 rpm" }
}

// 360 is another name for 0.
fn parse_angle(text: Str) -> Angle {
  if Degrees.read(text) is some(angle) and 0 <= angle.units <= steps_per_turn {
    return angle.units % steps_per_turn
  }

  fail Mistake { reason: "{text} isn't an angle from 0 to 360, in steps of 0.1" }
}

// Here 360 is a whole turn, and not 0.
fn parse_tolerance(text: Str) -> Tolerance {
  if Degrees.read(text) is some(limit) and Tolerance.of(limit.units) is some(steps) { return steps }
  fail Mistake { reason: "{text} isn't a tolerance from 0 to 360, in steps of 0.1" }
}

fn parse_delay(text: Str) -> Delay {
  if Milliseconds.read(text) is some(ms) and Delay.of(ms.units) is some(delay) { return delay }
  fail Mistake { reason: "{text} isn't a delay from 0 to 3600000 ms, in steps of 0.001" }
}
