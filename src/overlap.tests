import ./shaft { Angle }
import ./timing { Delays }

fn action(on: Angle, off: Angle, micros: u32 = 0) -> Action {
  Action { signal: Pulse { on, off }, delays: Delays { on: Int(micros), off: Int(micros) } }
}

// The rpm of an overlap, rounded down. Whether there is one mustn't depend on the order.
fn overlap_rpm(a: Action, b: Action, slowest: Rpm, fastest: Rpm) -> Int? {
  band = Band { slowest, fastest }
  if not (does_act(a, band) and does_act(b, band)) { panic("both should act") }
  found = find_overlap(a, b, band)
  if (found is none) != (find_overlap(b, a, band) is none) { panic("the order mattered") }
  found.map(overlap => overlap.speed.turns / overlap.speed.minutes)
}

test "one device may start just as the other stops" {
  expect overlap_rpm(action(100, 200), action(200, 100), 0, 500) is none
  expect overlap_rpm(action(100, 200, 9000), action(200, 100, 9000), 0, 500) is none
  expect overlap_rpm(action(100, 201), action(200, 100), 0, 500) == 0
}

test "an overlap is found on either side of zero" {
  expect overlap_rpm(action(3500, 100), action(50, 200), 10, 20) == 10
  expect overlap_rpm(action(3500, 100), action(3400, 3501), 10, 20) == 10
  expect overlap_rpm(action(3500, 100), action(3599, 1), 10, 20) == 10
  expect overlap_rpm(action(3500, 100), action(100, 3500), 10, 20) is none
}

test "a slow device drifts into the next as the speed rises" {
  // 10 ms is 6 degrees at 100 rpm.
  slow = action(100, 200, 10_000)
  expect overlap_rpm(slow, action(260, 400), 0, 100) is none
  expect overlap_rpm(slow, action(260, 400), 0, 101) == 100
}

test "an overlap is found though both ends of the band, and its middle, are clear" {
  slow = action(100, 110, 50_000)
  quick = action(200, 210)
  for rpm in [Rpm(0), 100, 200] { expect overlap_rpm(slow, quick, rpm, rpm) is none }
  expect overlap_rpm(slow, quick, 0, 200) == 30
}

test "an overlap is found between two whole rpm" {
  // A second is 6 degrees for each rpm.
  slow = action(0, 1, 1_000_000)
  quick = action(630, 631)
  for rpm in [Rpm(10), 11] { expect overlap_rpm(slow, quick, rpm, rpm) is none }
  expect overlap_rpm(slow, quick, 10, 11) == 10
}

test "an overlap is found with a pulse of a later turn" {
  // At 60 rpm, 2 seconds are two whole turns.
  expect overlap_rpm(action(100, 200, 2_000_000), action(150, 160), 60, 60) == 60
  expect overlap_rpm(action(100, 200, 2_000_000), action(200, 100), 60, 60) is none
}

test "the largest speed and delay don't overflow" {
  expect overlap_rpm(action(0, 1, 3_600_000_000), action(2, 3), 65_535, 65_535) is none
  expect overlap_rpm(action(0, 1, 3_600_000_000), action(2, 3), 65_534, 65_535) == 65_534
}
