// At 100 rpm, the middle of this band, the shaft turns 0.6 degrees in a millisecond.
const around_100 = Band { slowest: 80, fastest: 120 }

fn signal(on: Angle, off: Angle, on_ms: u16, off_ms: u16) -> (Int, Int) {
  delays = Delays { on: Int(on_ms) * 1000, off: Int(off_ms) * 1000 }
  pulse = signal_for(Pulse { on, off }, delays, around_100)
  (pulse.on, pulse.off)
}

test "each edge comes early by its own delay" {
  expect signal(900, 1200, 10, 10) == (840, 1140)
  expect signal(900, 1200, 20, 5) == (780, 1170)
}

test "a faster band needs earlier signals" {
  expect advance(10_000, Band { slowest: 0, fastest: 0 }) == 0
  expect advance(10_000, Band { slowest: 0, fastest: 100 }) == 30
  expect advance(10_000, Band { slowest: 200, fastest: 300 }) == 150
}

test "an advance is rounded to the nearest step, and a tie goes to the earlier angle" {
  expect advance(249, around_100) == 1
  expect advance(250, around_100) == 2
}

test "a pulse may be moved onto zero, across it or off it" {
  expect signal(60, 300, 10, 10) == (0, 240)
  expect signal(20, 300, 10, 10) == (3560, 240)
  expect signal(3500, 60, 10, 10) == (3440, 0)
  expect signal(3500, 20, 10, 10) == (3440, 3560)
}

test "a delay may be longer than a turn" { expect signal(900, 1200, 1210, 1210) == (840, 1140) }

test "a signal is never turned inside out" {
  expect signal(900, 961, 0, 10) == (900, 901)
  expect signal(900, 960, 0, 10) fails :too_short
  expect signal(900, 910, 0, 10) fails :too_short
  expect signal(900, 839, 10, 0) == (840, 839)
  expect signal(900, 840, 10, 0) fails :too_long
  expect signal(900, 1200, 600, 0) fails :too_long
}

test "the worst error is at one end of the band" {
  expect worst_error(10_000, around_100) == 1_200_000
  expect worst_error(249, Band { slowest: 100, fastest: 100 }) == 49_400
  expect worst_error(250, Band { slowest: 100, fastest: 100 }) == 50_000
}
