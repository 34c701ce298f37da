import ./schedule { Schedule }

// The answer for a plan's two bands. Both have to be accepted, and their order mustn't matter.
fn safe_run(text: Str) -> FreeRun? {
  plan = Plan.parse(text)
  [a, b] = plan.bands.keys() else panic("there should be two bands")
  _ = Schedule.new(plan, a)
  _ = Schedule.new(plan, b)
  run = safe_angles(plan, a, b)
  if run != safe_angles(plan, b, a) { panic("the order mattered") }
  run
}

fn glue_with(delays: Str) -> Text { "device glue output 0 {delays}\npulse glue 20 30\n" }

test "bands need a speed in common, and one is enough" {
  expect safe_run(glue_with("delay 0") + "band 0 60\nband 61 150") is none
  expect safe_run(glue_with("delay 0") + "band 0 60\nband 60 150") == :whole_turn
  expect safe_run(glue_with("delay 0") + "band 0 0\nband 0 150") == :whole_turn
}

test "a signal rules out the angles that it moves over, with both ends, also through zero" {
  // The start moves from 11° back to 348.5°, and the stop from 21° to 358.5°.
  expect safe_run(glue_with("delay 50") + "band 0 60\nband 60 150") == :between(211, 3484)
}

test "a signal that doesn't move rules out nothing" {
  expect safe_run(glue_with("on-delay 20 off-delay 0") + "band 0 60\nband 60 150")
    == :between(165, 73)

  // These bands have the same middle.
  expect safe_run(glue_with("delay 50") + "band 0 100\nband 40 60") == :whole_turn
}

test "it's the rounded advance that has to differ" {
  // 0.018° and 0.045° both round to nothing, but 0.063° doesn't.
  expect safe_run(glue_with("delay 0.1") + "band 0 60\nband 60 90") == :whole_turn
  expect safe_run(glue_with("delay 0.1") + "band 0 60\nband 60 150") == :between(301, 198)
}

test "a move of a full turn or more rules out every angle" {
  // A second is 6° for each rpm, so the tables of the first pair are the same.
  expect safe_run(glue_with("delay 1000") + "band 0 60\nband 60 {each(120, 130, 65_535)}")
    == :nothing
}

test "a device with no pulses has no signal to move" {
  expect safe_run("device idle output 0 delay 1000\nband 0 60\nband 60 130") == :whole_turn
}

const heater = "device heater output 3 on-delay 700 off-delay 100\nband 50 60\nband 60 70\n"

test "a change may not lose a pulse at the device" {
  // Going up, the old start comes 21° late and the new stop 3° early. Changing between their
  // signals, from 69.1° on, loses a pulse of 24° or less.
  expect safe_run(heater + "pulse heater 300 324") == :between(2911, 269)
  expect safe_run(heater + "pulse heater 300 324.1") == :between(691, 2850)
}

test "a change may not close a pause at the device" {
  cooler = heater.replace("on-delay 700 off-delay 100", "on-delay 100 off-delay 700")

  // These are the same edges as above.
  expect safe_run(cooler + "pulse heater 324 300") == :between(2911, 269)
  expect safe_run(cooler + "pulse heater 324.1 300") == :between(691, 2850)
}

test "a change may not join two pulses" {
  // Going up, an old stop comes 12° late and a new start 3° early. One of the pauses crosses zero.
  cooler = heater.replace("on-delay 700 off-delay 100", "on-delay 100 off-delay 400")
  expect safe_run(cooler + "pulse heater 180 345\npulse heater 0 165") == :between(1471, 1889)
  expect safe_run(cooler + "pulse heater 180 345\npulse heater 0 164.9") == :between(330, 1409)
  expect safe_run(cooler + "pulse heater 180 344.9\npulse heater 0 165") == :between(2130, 3209)
}

fn sealer(glue: Str, grip: Str, bands: Str = "band 50 60\nband 60 70") -> Text {
  "device glue output 0 {glue}\ndevice grip output 1 {grip}\nforbid glue grip\n{bands}\n"
}

test "a change may not bring conflicting devices together, but one may start as the other stops" {
  // Going up, the old glue stops 15° late and the new gripper starts 3° early.
  plan = sealer("delay 500", "delay 100") + "pulse glue 150 200\n"
  expect safe_run(plan + "pulse grip 217.9 260") == :between(2271, 3149)
  expect safe_run(plan + "pulse grip 218 260") == :between(351, 1789)
  expect safe_run(plan.replace("forbid glue grip", "") + "pulse grip 217 260")
    == :between(351, 1779)
}

test "a change has to be safe going down too, and at the slowest common speed" {
  // Going down at 58 rpm, a change from 32.1° to 144.5° has them together. At 60 rpm it doesn't.
  pulses = """
    device press output 2 delay 20
    pulse glue 40 183
    pulse grip 200 340
    pulse press 240 310
    """
  plan = sealer("delay 100", "delay 500", "band 50 62\nband 58 70") + pulses
  expect safe_run(plan) == :between(2334, 3022)
  expect safe_run(plan.replace("glue 40 183", "glue 40 180")) == :between(321, 1415)
}

test "a signal of the old table can meet the new table's, turns later" {
  // The glue is signaled two turns before the gripper. Going up, it stops 9° late, and the gripper
  // starts 3° early.
  plan = sealer("delay 3000", "delay 1000", "band 59 60\nband 60 61") + "pulse glue 50 100\n"
  expect safe_run(plan + "pulse grip 111.9 150") == :nothing
  expect safe_run(plan + "pulse grip 112 150") == :between(1531, 409)
}

test "a pulse that passes right over another does no harm" {
  // Going up, the old glue acts from 171° to 172°, and the new gripper from 166° to 167°.
  plan = sealer("delay 700", "delay 100") + "pulse glue 150 151\n"
  expect safe_run(plan + "pulse grip 169 170") == :between(2801, 1299)
  expect safe_run(plan + "pulse grip 169 174.1") == :between(1412, 2369)
}

test "a meeting is found between two whole rpm" {
  // Going up, the glue comes first at 59 rpm, and the gripper at 60 and 61.
  plan = sealer("delay 700", "delay 100", "band 50 61\nband 59 70")
  expect safe_run(plan + "pulse glue 150 150.5\npulse grip 170.5 171") == :between(1378, 2390)
}
