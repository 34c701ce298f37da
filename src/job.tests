import glue
import ./legacy { Legacy }
import ./samples { close_pulses }

// In the first band, the glue drifts into the gripper.
const three_bands = close_pulses + "forbid glue grip\nband 0 400\nband 11 12\nband 1 11"

test "each band gets a refusal, or a table and a chart under its own name" {
  job = Job.new(Plan.parse(three_bands))
  expect job.refused.map(refused => refused.band) == [Band { slowest: 0, fastest: 400 }]
  expect job.files.map(file => file.name)
    == ["11-12rpm.cam", "11-12rpm.svg", "1-11rpm.cam", "1-11rpm.svg"]
  expect job.files[1].bytes.contains("Cam timing for 11-12 rpm")
  expect job.files[3].bytes.contains("Cam timing for 1-11 rpm")
  expect report.summary(job.accepted, job.advice) == """
    11-12rpm.cam: 5 rows, devices within 0.1° of the plan
    1-11rpm.cam: 5 rows, devices within 0.4° of the plan
    change between 1-11rpm.cam and 11-12rpm.cam: safe from 19.7° to 349.2°

    """
}

test "there's no job if the old reader refuses a later band's table" {
  plan = Plan.parse(three_bands)
  Legacy.play.answer_next(Legacy.play(Job.new(plan).files[0].bytes))
  Legacy.play.answer_next(glue.LibraryError { message: "its checksum is wrong" })
  expect Job.new(plan) fails cam_table.Misread { reason: "its checksum is wrong" }
}

test "picked bands get the tables, charts and lines that they would if written by hand" {
  devices = close_pulses + "forbid glue grip\n"
  picked = Job.new(Plan.parse(devices + "speeds 20 250 overlap 10"))
  by_hand = Job.new(Plan.parse(devices + "band 20 120\nband 110 210\nband 200 250"))
  expect picked.files.size == 6 and picked == by_hand
}

// A model of the machine, which runs on nothing but a table's bytes and the devices' delays. Three
// devices take turns around the shaft, with gaps so small that a band is often only just safe.

type Three = Int where 0 <= it < 3
type Gap = Int where 1 <= it <= 60
type SlowRpm = Int where 0 <= it <= 20

// A ninth of the turn. Its owner is active for all but the last `gap` steps of it.
data Slot { owner: Three, gap: Gap }

// In units of 50 ms, in which the shaft turns 3 steps for each rpm.
data Lags { on: Three, off: Three }

const outputs = [9, 15, 0]

// The stretches of steps in which a device is active at this speed, from its output's edges.
fn activity(bits: [u16], output: Int, lags: Lags, rpm: Int) -> List<(Int, Int)> {
  var stretches = List<(Int, Int)>()
  for rise in 0..3600 {
    if (bits[rise] & ~bits[(rise + 3599) % 3600] & (u16(1) << output)) == 0 { continue }
    var fall = rise
    while ((bits[fall % 3600] >> output) & 1) == 1 { fall += 1 }
    stretches.push((rise + 3 * lags.on * rpm, fall + 3 * lags.off * rpm))
  }

  stretches
}

fn is_during(step: Int, stretch: (Int, Int)) -> Bool {
  (step - stretch.0).floor_mod(3600) < stretch.1 - stretch.0
}

fn steps_apart(a: Int, b: Int) -> Int { min((a - b).floor_mod(3600), (b - a).floor_mod(3600)) }

test "a machine that runs a table keeps its conflicts, its pulses and its deviation" (
  slots: [Slot; 9],
  lags: [Lags; 3],
  forbidden: Set<(Three, Three)>,
  offset: shaft.Angle,
  x: SlowRpm,
  y: SlowRpm,
) {
  var text = "band {min(x, y)} {max(x, y)}\n"
  for d, lag in lags {
    text.add("device d{d} output {outputs[d]} on-delay {lag.on * 50} off-delay {lag.off * 50}\n")
  }

  var planned = List.filled(3, List<(Int, Int)>())
  for k, slot in slots {
    (on, off) = ((offset + 400 * k) % 3600, (offset + 400 * (k + 1) - slot.gap) % 3600)
    text.add("pulse d{slot.owner} {on}e-1 {off}e-1\n")
    planned[slot.owner].push((on, off))
  }

  conflicts = forbidden.keys().filter(((a, b)) => a != b)
  for (a, b) in conflicts { text.add("forbid d{a} d{b}\n") }

  job = Job.new(Plan.parse(text))
  [accepted] = job.accepted else {
    expect job.files.is_empty() and job.refused.size == 1
    expect lags.any(lag => lag.on + lag.off > 0)
    return
  }

  bits = Legacy.play(job.files[0].bytes).outputs
  var worst = [0; 3]
  for rpm in min(x, y)..=max(x, y) {
    active = List.filled_by(3, d => activity(bits, outputs[d], lags[d], rpm))
    for (a, b) in conflicts {
      expect not active[a].any(p => active[b].any(q => is_during(p.0, q) or is_during(q.0, p)))
    }

    for d, stretches in active {
      expect stretches.size == planned[d].size
      for (on, off) in planned[d] {
        // The pulse is one stretch, and only that one reaches the places where it starts and stops.
        (start, stop) = stretches.min_by(p => steps_apart(p.0, on)) else panic("there's a stretch")
        expect stretches.count(p => is_during(start, p) or is_during(stop, p)) == 1
        worst[d] = max(worst[d], max(steps_apart(start, on), steps_apart(stop, off)))
      }
    }
  }

  expect accepted.deviation == worst.max()

  // Each device's tolerance can be as tight as the machine really runs, and no tighter.
  for d, steps in worst {
    expect Job.new(Plan.parse(text + "tolerance d{d} {steps}e-1")).files == job.files
    if steps == 0 { continue }
    tighter = Job.new(Plan.parse(text + "tolerance d{d} {steps - 1}e-1"))
    stray = schedule.Stray { device: "d{d}", deviation: steps, tolerance: steps - 1 }
    expect tighter.files.is_empty() and tighter.refused.map(it => it.reason) == [:stray(stray)]
  }
}

data Member { slots: Set<Three>, lags: Lags, tolerance: Gap?, is_left_out: Bool }

test "a band is as if the devices that it leaves out had no pulses, and no other band changes" (
  members: [Member; 3],
  forbidden: Set<(Three, Three)>,
  x: SlowRpm,
  y: SlowRpm,
) {
  var devices = "", kept_pulses = "", other_pulses = "", names = List<Text>()
  for d, member in members {
    (on, off) = (member.lags.on * 50, member.lags.off * 50)
    devices.add("device d{d} output {outputs[d]} on-delay {on} off-delay {off}\n")
    if member.tolerance is some(steps) { devices.add("tolerance d{d} {steps}e-1\n") }
    if member.is_left_out { names.push("d{d}") }
    edit pulses = if member.is_left_out { other_pulses } else { kept_pulses }
    for slot in member.slots {
      pulses.add("pulse d{d} {120 * slot + 5 * d} {120 * slot + 5 * d + 4}\n")
    }
  }

  for (a, b) in forbidden {
    if a != b { devices.add("forbid d{a} d{b}\n") }
  }

  if names.is_empty() { return }
  band = "band {min(x, y)} {max(x, y)}"
  without = "{band} without {names.reversed().join(" ")}\n"
  job = Job.new(Plan.parse(devices + kept_pulses + other_pulses + without))
  model = Job.new(Plan.parse(devices + kept_pulses + band))
  expect job.refused == model.refused and job.files.first() == model.files.first()
  expect job.accepted == model.accepted.map(accepted => Accepted { ..accepted, without: names })

  full = devices + kept_pulses + other_pulses + "band 30 31\n"
  expect Job.new(Plan.parse(full + without)).files == Job.new(Plan.parse(full)).files + job.files
}

type FewRpm = Int where 0 <= it <= 8

data Drawn { x: FewRpm, y: FewRpm, has_glue: Bool }

fn Drawn.band(self) -> Band { Band { slowest: min(@x, @y), fastest: max(@x, @y) } }

// The gripper's tolerance refuses a band that's over 5 rpm wide.
fn job_with(lines: [Drawn]) -> Job {
  var text = """
    device glue output 0 delay 100
    device grip output 1 delay 500
    pulse glue 345 25
    pulse grip 100 210
    tolerance grip 7.5

    """
  for line in lines {
    band = line.band()
    text.add(
      "band {band.slowest} {band.fastest} {if line.has_glue { "" } else { "without glue" }}\n"
    )
  }

  Job.new(Plan.parse(text))
}

test "tables that are written by hand are paired as README.md says, with the advice they'd get alone" (
  drawn: [Drawn; 6],
) {
  by_band = Map.of(drawn, line => (line.band(), line))
  job = job_with(by_band.values())
  tables = job.accepted.map(accepted => accepted.band).sorted_by(it => (it.slowest, it.fastest))
  var expected = List<Advice>()
  for i in 1..tables.size {
    (before, later) = (tables[..i], tables[i])
    sharing = before.filter(it => max(it.slowest, later.slowest) <= min(it.fastest, later.fastest))
    for earlier in sharing {
      expected.extend(job_with([by_band[earlier], by_band[later]]).advice)
    }

    if sharing.is_empty() {
      earlier = before.sorted_by(it => it.fastest)[i - 1]
      expected.push(Advice { pair: Pair { earlier, later }, safe: none })
    }
  }

  expect job.advice == expected
}
