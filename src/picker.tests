import ./samples { lone_glue, plan_of_devices }

// The bands that are picked for these devices, and then any refusal.
fn picks(devices: Str, lowest: Rpm, highest: Rpm, overlap: Rpm) -> Text {
  picked = pick_bands(plan_of_devices(devices), Speeds { lowest, highest, overlap })
  bands = picked.bands.map(band => "{band.slowest}-{band.fastest}").join(" ")
  if picked.refused is some(refused) { "{bands}; {refused}" } else { bands }
}

test "with nothing to limit it, one band takes the whole range" {
  expect picks(lone_glue(), 0, 65_535, each(0, 65_534)) == "0-65535"
  expect picks(lone_glue(), 65_534, 65_535, 0) == "65534-65535"
}

test "each band starts at the top of the one before, minus the overlap" {
  expect picks(lone_glue() + "tolerance glue 6", 10, 100, 0) == "10-50 50-90 90-100"
  expect picks(lone_glue() + "tolerance glue 6", 10, 90, 0) == "10-50 50-90"
  expect picks(lone_glue() + "tolerance glue 6", 10, 86, 5) == "10-50 45-85 80-86"
  expect picks(lone_glue() + "tolerance glue 6", 10, 52, 39) == "10-50 11-51 12-52"
}

test "a band has to be wider than the overlap" {
  expect picks(lone_glue() + "tolerance glue 6", 10, 52, 40)
    == "; no table for 10-51 rpm: glue would be 6.2° off, and its tolerance is 6.0°"
}

const cooler = "device cooler output 15 delay 500\npulse cooler 0 90\npulse cooler 180 270\n"

test "an earlier band is never narrowed, so a tighter tolerance can get further" {
  expect picks(cooler + "tolerance cooler 96", 0, 90, 4)
    == "0-64; no table for 60-65 rpm: no safe angle to change from 0-64rpm.cam"
  expect picks(cooler + "tolerance cooler 60", 0, 90, 4) == "0-40 36-63 59-90"
}

test "a band with a fault of its own isn't blamed on the change" {
  // The signal for 122-123 would be lost, and would also have moved by more than a turn.
  heater = "device heater output 3 on-delay 2000 off-delay 2100\npulse heater 0 36.8"
  expect picks(heater, 0, 200, 0)
    == "0-122; no table for 122-123 rpm: the pulse 0.0-36.8 of heater is too short for its delays, and would be lost"
}

// A model that follows the rule for picking word for word, and tries every top. Three devices take
// turns around the shaft. The sizes of their delays and gaps vary widely, so that a band may be
// limited by rounding, a tolerance, a conflict, a pulse, a pause or the change.

type Three = Int where 0 <= it < 3
type Digit = Int where 0 <= it <= 9
type Few = Int where 0 <= it <= 40

// In steps, or tenths of a millisecond.
data Amount { digit: Digit, zeros: Three }

fn Amount.value(self) -> Int { @digit * Int(10).pow(@zeros) }

data Sample { delay: Amount, more_on: Amount?, more_off: Amount?, tolerance: Amount? }

// A quarter of the turn. Its owner is active for `part` of it, or else for all but that.
data Slot { owner: Three, part: Amount, is_short: Bool }

fn plan_of(samples: [Sample; 3], slots: [Slot; 4], offset: Int, is_forbidden: [Bool; 3]) -> Plan {
  var text = ""
  for d, sample in samples {
    on = 10 * sample.delay.value() + (sample.more_on?.value() else 0)
    off = 10 * sample.delay.value() + (sample.more_off?.value() else 0)
    text.add("device d{d} output {d} on-delay {on}e-1 off-delay {off}e-1\n")
    if sample.tolerance is some(limit) { text.add("tolerance d{d} {limit.value() + 1}e-1\n") }
  }

  for k, slot in slots {
    part = slot.part.value() % 899 + 1
    on = offset + 900 * k
    off = on + if slot.is_short { part } else { 900 - part }
    text.add("pulse d{slot.owner} {on % 3600}e-1 {off % 3600}e-1\n")
  }

  for d in 0..3 {
    if is_forbidden[d] { text.add("forbid d{d} d{(d + 1) % 3}\n") }
  }

  plan_of_devices(text)
}

fn reason_by_hand(plan: Plan, band: Band) -> Refusal? {
  _ = Schedule.new(plan, band) catch reason { return reason }
  none
}

fn picked_by_model(plan: Plan, speeds: Speeds) -> Picked {
  var bands = List<Band>()
  while bands.last()?.fastest != speeds.highest {
    start = if bands.last() is some(last) { last.fastest - speeds.overlap } else { speeds.lowest }
    wide_enough = List
      .filled_by(speeds.highest - start + 1, width => Band {
        slowest: start,
        fastest: start + width,
      })
      .filter(band => band.fastest - band.slowest > speeds.overlap)

    qualifying = wide_enough.filter(
      band => reason_by_hand(plan, band) is none and match bands.last() {
        none => true
        some(last) => safe_angles(plan, last, band) is some(:whole_turn | :between(_, _))
      }
    )

    best = qualifying.max_by(band => band.fastest) else {
      reason = reason_by_hand(plan, wide_enough[0]) else :no_safe_angle(bands[bands.size - 1])
      return Picked { bands, refused: Refused { band: wide_enough[0], reason } }
    }

    bands.push(best)
  }

  Picked { bands, refused: none }
}

test "the bands and the refusal are those of a model that tries every top" (
  samples: [Sample; 3],
  slots: [Slot; 4],
  offset: shaft.Angle,
  is_forbidden: [Bool; 3],
  lowest: Few,
  overlap: Three,
  more: Few,
) {
  plan = plan_of(samples, slots, offset, is_forbidden)
  speeds = Speeds { lowest, highest: lowest + overlap + 1 + more, overlap }
  expect pick_bands(plan, speeds) == picked_by_model(plan, speeds)
}
