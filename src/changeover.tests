import ./cam_table { CamTable }
import ./samples { lone_glue }
import ./schedule { Schedule }

// The answer for a plan's two bands. Both have to be accepted, and their order mustn't matter.
fn safe_run(text: Str) -> FreeRun? {
  plan = Plan.parse(text)
  [a, b] = plan.bands.keys() else panic("there should be two bands")
  _ = Schedule.new(plan, a)
  _ = Schedule.new(plan, b)
  run = safe_angles(plan, a, b)
  if run != safe_angles(plan, b, a) { panic("the order mattered") }
  run
}

test "bands need a speed in common, and one is enough" {
  expect safe_run(lone_glue("delay 0") + "band 0 60\nband 61 150") is none
  expect safe_run(lone_glue("delay 0") + "band 0 60\nband 60 150") == :whole_turn
  expect safe_run(lone_glue("delay 0") + "band 0 0\nband 0 150") == :whole_turn
}

test "a signal rules out the angles that it moves over, with both ends, also through zero" {
  // The start moves from 11° back to 348.5°, and the stop from 21° to 358.5°.
  expect safe_run(lone_glue() + "band 0 60\nband 60 150") == :between(211, 3484)
}

test "a signal that doesn't move rules out nothing" {
  expect safe_run(lone_glue("on-delay 20 off-delay 0") + "band 0 60\nband 60 150")
    == :between(165, 73)

  // These bands have the same middle.
  expect safe_run(lone_glue() + "band 0 100\nband 40 60") == :whole_turn
}

test "it's the rounded advance that has to differ" {
  // 0.018° and 0.045° both round to nothing, but 0.063° doesn't.
  expect safe_run(lone_glue("delay 0.1") + "band 0 60\nband 60 90") == :whole_turn
  expect safe_run(lone_glue("delay 0.1") + "band 0 60\nband 60 150") == :between(301, 198)
}

test "a move of a full turn or more rules out every angle" {
  // A second is 6° for each rpm, so the tables of the first pair are the same.
  expect safe_run(lone_glue("delay 1000") + "band 0 60\nband 60 {each(120, 130, 65_535)}")
    == :nothing
}

test "a device with no pulses has no signal to move" {
  expect safe_run("device idle output 0 delay 1000\nband 0 60\nband 60 130") == :whole_turn
}

const heater = "device heater output 3 on-delay 700 off-delay 100\nband 50 60\nband 60 70\n"

test "a change may not lose a pulse at the device" {
  // Going up, the old start comes 21° late and the new stop 3° early. Changing between their
  // signals, from 69.1° on, loses a pulse of 24° or less.
  expect safe_run(heater + "pulse heater 300 324") == :between(2911, 269)
  expect safe_run(heater + "pulse heater 300 324.1") == :between(691, 2850)
}

test "a change may not close a pause at the device" {
  cooler = heater.replace("on-delay 700 off-delay 100", "on-delay 100 off-delay 700")

  // These are the same edges as above.
  expect safe_run(cooler + "pulse heater 324 300") == :between(2911, 269)
  expect safe_run(cooler + "pulse heater 324.1 300") == :between(691, 2850)
}

test "a change may not join two pulses" {
  // Going up, an old stop comes 12° late and a new start 3° early. One of the pauses crosses zero.
  cooler = heater.replace("on-delay 700 off-delay 100", "on-delay 100 off-delay 400")
  expect safe_run(cooler + "pulse heater 180 345\npulse heater 0 165") == :between(1471, 1889)
  expect safe_run(cooler + "pulse heater 180 345\npulse heater 0 164.9") == :between(330, 1409)
  expect safe_run(cooler + "pulse heater 180 344.9\npulse heater 0 165") == :between(2130, 3209)
}

// A glue and a gripper that conflict, with these delays and no pulses yet.
fn conflicting(glue: Str, grip: Str, bands: Str = "band 50 60\nband 60 70") -> Text {
  "device glue output 0 {glue}\ndevice grip output 1 {grip}\nforbid glue grip\n{bands}\n"
}

test "a change may not bring conflicting devices together, but one may start as the other stops" {
  // Going up, the old glue stops 15° late and the new gripper starts 3° early.
  plan = conflicting("delay 500", "delay 100") + "pulse glue 150 200\n"
  expect safe_run(plan + "pulse grip 217.9 260") == :between(2271, 3149)
  expect safe_run(plan + "pulse grip 218 260") == :between(351, 1789)
  expect safe_run(plan.replace("forbid glue grip", "") + "pulse grip 217 260")
    == :between(351, 1779)
}

test "a change has to be safe going down too, and at the slowest common speed" {
  // Going down at 58 rpm, a change from 32.1° to 144.5° has them together. At 60 rpm it doesn't.
  pulses = """
    device press output 2 delay 20
    pulse glue 40 183
    pulse grip 200 340
    pulse press 240 310
    """
  plan = conflicting("delay 100", "delay 500", "band 50 62\nband 58 70") + pulses
  expect safe_run(plan) == :between(2334, 3022)
  expect safe_run(plan.replace("glue 40 183", "glue 40 180")) == :between(321, 1415)
}

test "a signal of the old table can meet the new table's, turns later" {
  // The glue is signaled two turns before the gripper. Going up, it stops 9° late, and the gripper
  // starts 3° early.
  plan = conflicting("delay 3000", "delay 1000", "band 59 60\nband 60 61") + "pulse glue 50 100\n"
  expect safe_run(plan + "pulse grip 111.9 150") == :nothing
  expect safe_run(plan + "pulse grip 112 150") == :between(1531, 409)
}

test "a pulse that passes right over another does no harm" {
  // Going up, the old glue acts from 171° to 172°, and the new gripper from 166° to 167°.
  plan = conflicting("delay 700", "delay 100") + "pulse glue 150 151\n"
  expect safe_run(plan + "pulse grip 169 170") == :between(2801, 1299)
  expect safe_run(plan + "pulse grip 169 174.1") == :between(1412, 2369)
}

test "a meeting is found between two whole rpm" {
  // Going up, the glue comes first at 59 rpm, and the gripper at 60 and 61.
  plan = conflicting("delay 700", "delay 100", "band 50 61\nband 59 70")
  expect safe_run(plan + "pulse glue 150 150.5\npulse grip 170.5 171") == :between(1378, 2390)
}

test "a device that both tables leave out rules out nothing" {
  expect safe_run(lone_glue() + "band 0 60 without glue\nband 60 150 without glue") == :whole_turn
}

test "a signal that only one table has is played whole or not at all" {
  // The signal is from 348.5° to 358.5° in the faster table, and from 11° to 21° in the slower.
  expect safe_run(lone_glue() + "band 0 60 without glue\nband 60 150") == :between(3585, 3485)
  expect safe_run(lone_glue() + "band 0 60\nband 60 150 without glue") == :between(210, 110)

  // Here it's from 355° to 5°, in bands that have the same middle.
  expect safe_run(lone_glue() + "band 0 167 without glue\nband 80 87") == :between(49, 3549)
}

test "a signal of one step can't be cut" {
  expect safe_run("device a output 0 delay 0\npulse a 5 5.1\nband 0 9 without a\nband 9 20")
    == :whole_turn
}

test "a device that only one table has may not meet the other table's" {
  // Going up, the old glue stops 15° late and the new gripper starts 3° early. The glue's signal
  // ends at 35°, and the gripper's begins at about 179°.
  plan = conflicting("delay 500", "delay 100", "band 50 60\nband 60 70 without glue")
    + "pulse glue 150 200\n"
  expect safe_run(plan + "pulse grip 217.9 260") == :between(2271, 3450)
  expect safe_run(plan + "pulse grip 218 260") == :between(350, 1789)
}

test "conflicting devices can meet in a change, although no table has both" {
  // Each is planned from 100° to 110°. Going up, a change between their signals plays both.
  bands = "band 60 60 without grip\nband 60 61 without glue"
  plan = conflicting("delay 750", "delay 0", bands) + "pulse glue 100 110\npulse grip 100 110"
  expect safe_run(plan) == :between(1100, 1900)
  expect safe_run(plan.replace("forbid glue grip", "")) == :between(2000, 1000)
}

test "if two such devices can meet in two laps, the further one counts too" {
  // The glue's signal begins at 10°, and it acts up to 354° later. So it can meet the gripper
  // that's signaled at 20°. If it lasts more than 16°, it can also meet the one a turn later.
  (glue, grip) = each((0, 1), (1, 0))
  plan = """
    device glue output {glue} delay 1000
    device grip output {grip} delay 0
    pulse glue 190 206
    pulse grip 20 30
    forbid glue grip
    band 0 60 without grip

    """
  expect safe_run(plan + "band 0 59 without glue") == :between(300, 100)
  expect safe_run(plan.replace("glue 190 206", "glue 190 206.1") + "band 0 59 without glue")
    == :nothing
}

// A model of the controller changing tables. It runs on the two tables as the old reader plays
// them, and on the devices' delays, and tries every angle.

type Few = Int where 0 <= it <= 2
type Tenths = Int where 0 <= it <= 12
type Slack = Int where 0 <= it <= 30
type Tens = Int where 0 <= it <= 100

// A device with one pulse. It starts `tenths` of a second late, and its delay to stop is a tenth
// less, the same or a tenth more. In a tenth of a second the shaft turns 6 steps for each rpm.
data Sample { tenths: Tenths, uneven: Few, extra_tens: Tens }

type LeftOut = nowhere | low | high | both

fn Sample.on_lag(self) -> Int { 6 * @tenths }

fn Sample.off_lag(self) -> Int { 6 * max(@tenths + @uneven - 1, 0) }

// From one place up to another.
data Stretch { on: Int, off: Int }

// The one pulse of an output's signal, or none if it's never on.
fn signal_in(bits: [u16], output: Int) -> Stretch? {
  levels = bits.map(row => ((row >> output) & 1) == 1)
  if not levels.has(true) { return none }
  var on = 0
  while levels[(on + 3599) % 3600] or not levels[on] { on += 1 }
  Stretch { on, off: on + levels.count(is_on => is_on) }
}

// The signal for a few turns, if the controller plays `before` up to `angle` and then `after`.
fn played(old_signal: Stretch?, new_signal: Stretch?, angle: Int) -> List<Stretch> {
  var signals = List<Stretch>()
  for lap in -3..=0 {
    before = old_signal else break
    on = before.on + 3600 * lap
    if on < angle {
      signals.push(Stretch { on, off: min(before.off + 3600 * lap, angle) })
    }
  }

  for lap in -1..=3 {
    after = new_signal else break
    (on, off) = (max(after.on + 3600 * lap, angle), after.off + 3600 * lap)
    if off <= on { continue }
    if signals.last() is some(held) and held.off >= on {
      signals[signals.size - 1].off = off
    } else {
      signals.push(Stretch { on, off })
    }
  }

  signals
}

fn acted(signals: [Stretch], sample: Sample, rpm: Int) -> List<Stretch> {
  signals.map(s => Stretch {
    on: s.on + sample.on_lag() * rpm,
    off: s.off + sample.off_lag() * rpm,
  })
}

fn is_broken(acts: [Stretch]) -> Bool {
  for i, act in acts {
    if act.off <= act.on or (i > 0 and act.on <= acts[i - 1].off) { return true }
  }

  false
}

// Whole rpm see every overlap here, since the pulses are far longer than one rpm's drift.
fn does_harm(x: [Stretch], y: [Stretch], samples: [Sample; 2], rpm: Int) -> Bool {
  (a, b) = (acted(x, samples[0], rpm), acted(y, samples[1], rpm))
  is_broken(a) or is_broken(b) or a.any(p => b.any(q => p.on < q.off and q.on < p.off))
}

// No signal here moves by half a turn, so it took the shorter way.
fn is_swept(from: Int, to: Int, angle: Int) -> Bool {
  (forward, back) = ((to - from).floor_mod(3600), (from - to).floor_mod(3600))
  first = if forward < back { from } else { to }
  forward > 0 and (angle - first).floor_mod(3600) <= min(forward, back)
}

// Whether a device that only one table has gets a pulse of another length than that table's.
fn is_cut(was: Stretch?, now: Stretch?, angle: Int) -> Bool {
  whole = (was else now) else return false
  played(was, now, angle).any(signal => signal.off - signal.on != whole.off - whole.on)
}

fn longest_run(is_safe: [Bool]) -> FreeRun {
  if not is_safe.has(false) { return :whole_turn }
  var best: FreeRun = :nothing, best_length = 0
  for first in 0..3600 {
    if is_safe[(first + 3599) % 3600] { continue }
    var length = 0
    while is_safe[(first + length) % 3600] { length += 1 }
    if length > best_length {
      best = :between(first, (first + length - 1) % 3600)
      best_length = length
    }
  }

  best
}

test "the run is the longest in which a model of the controller sees no harm" (
  samples: [Sample; 2],
  offset: shaft.Angle,
  base: Tens,
  slack: Slack,
  widths: [Few; 3],
) {
  expect_as_modeled(samples, offset, base, slack, widths, [:nowhere, :nowhere])
}

test "the same holds if either table leaves out either device" (
  samples: [Sample; 2],
  offset: shaft.Angle,
  base: Tens,
  slack: Slack,
  widths: [Few; 3],
  left_out: [LeftOut; 2],
) {
  expect_as_modeled(samples, offset, base, slack, widths, left_out)
}

fn band_line(band: Band, which: LeftOut, left_out: [LeftOut]) -> Text {
  var names = ""
  for d, place in left_out {
    if place == which or place == :both { names.add(" d{d}") }
  }

  "band {band.slowest} {band.fastest}{if names.is_empty() { "" } else { " without" }}{names}\n"
}

fn expect_as_modeled(
  samples: [Sample; 2],
  offset: shaft.Angle,
  base: Tens,
  slack: Slack,
  widths: [Few; 3],
  left_out: [LeftOut; 2],
) {
  (slowest, fastest) = (base + 6, base + 6 + widths[1])
  low = Band { slowest: slowest - 3 * widths[0], fastest }
  high = Band { slowest, fastest: fastest + 3 * widths[2] }

  // The second pulse follows the first by about as much as their own bands need.
  drift = (samples[0].off_lag() - samples[1].on_lag()).abs()
  gap = drift * (widths[1] + 3 * max(widths[0], widths[2])) / 2 + slack
  var text = "", on: Int = offset
  for d, sample in samples {
    off = on + 500 + 10 * sample.extra_tens
    (on_ms, off_ms) = (sample.on_lag() / 6 * 100, sample.off_lag() / 6 * 100)
    text.add("device d{d} output {d} on-delay {on_ms} off-delay {off_ms}\n")
    text.add("pulse d{d} {on % 3600}e-1 {off % 3600}e-1\n")
    on = off + gap
  }

  text.add("forbid d0 d1\n" + band_line(low, :low, left_out))
  if high != low { text.add(band_line(high, :high, left_out)) }
  plan = Plan.parse(text)
  var tables = List<List<Stretch?>>()
  for band in [low, high] {
    schedule = Schedule.new(plan, band) catch _ { return }
    bits = CamTable.write(schedule).playback.outputs
    tables.push([signal_in(bits, 0), signal_in(bits, 1)])
  }

  is_safe = List.filled_by(3600, angle => {
    for (before, after) in [(0, 1), (1, 0)] {
      for d, was in tables[before] {
        now = tables[after][d]
        if was is some(a) and now is some(b) {
          if is_swept(a.on, b.on, angle) or is_swept(a.off, b.off, angle) { return false }
        } else if is_cut(was, now, angle) {
          return false
        }
      }

      x = played(tables[before][0], tables[after][0], angle)
      y = played(tables[before][1], tables[after][1], angle)
      for rpm in slowest..=fastest {
        if does_harm(x, y, samples, rpm) { return false }
      }
    }

    true
  })

  expect safe_angles(plan, low, high) == longest_run(is_safe)
}
