part of overlap

// The gap from the stop of `first` to the start of `second` is a straight line in the speed.
spec fn gap_at_rest(first: Action, second: Action, lap: Int) -> Int {
  (second.signal.on + 3600 * lap - first.signal.on - first.signal.length()) * 100_000
}

spec fn gap_per_rpm(first: Action, second: Action) -> Int {
  6 * (second.delays.on - first.delays.off)
}

spec fn gap_at(first: Action, second: Action, lap: Int, rpm: Int) -> Int {
  gap_at_rest(first, second, lap) + gap_per_rpm(first, second) * rpm
}

proof fn gap_is_a_line(first: Action, first_lap: Int, second: Action, lap: Int, speed: Speed) {
  claim starts(second, first_lap + lap, speed) - stops(first, first_lap, speed)
    == gap_at_rest(first, second, lap) * speed.minutes + gap_per_rpm(first, second) * speed.turns
}

proof fn gap_stays_open(
  first: Action,
  first_lap: Int,
  second: Action,
  lap: Int,
  band: Band,
  speed: Speed,
) {
  require is_in_band(speed, band)
  require gap_at(first, second, lap, band.slowest) >= 0,
    gap_at(first, second, lap, band.fastest) >= 0

  claim stops(first, first_lap, speed) <= starts(second, first_lap + lap, speed)

  // The gap is a straight line in the speed.
  gap_is_a_line(first, first_lap, second, lap, speed)

  // So being open at both ends, it's open between them.
  line_stays_up(gap_at_rest(first, second, lap), gap_per_rpm(first, second), band, speed)
}

// It acts for at least a microdegree.
proof fn acts_throughout(action: Action, lap: Int, band: Band, speed: Speed) {
  require is_in_band(speed, band)
  require gap_at(action, action, 0, band.slowest) < 0, gap_at(action, action, 0, band.fastest) < 0

  claim starts(action, lap, speed) + speed.minutes <= stops(action, lap, speed)

  gap_is_a_line(action, lap, action, 0, speed)
}

proof fn acting_at_ends_is_enough(action: Action, band: Band) {
  claim if gap_at(action, action, 0, band.slowest) < 0
      and gap_at(action, action, 0, band.fastest) < 0 {
    always_acts(action, band)
  }
}

proof fn pausing_at_ends_is_enough(first: Action, second: Action, lap: Int, band: Band) {
  claim if gap_at(first, second, lap, 0) > 0 and gap_at(first, second, lap, band.fastest) > 0 {
    always_pauses(first, second, lap, band)
  }

  from_rest = Band { slowest: 0, fastest: band.fastest }
  if gap_at(first, second, lap, 0) > 0 and gap_at(first, second, lap, band.fastest) > 0 {
    prove every speed: Speed {
      if is_in_band(speed, from_rest) { stops(first, 0, speed) < starts(second, lap, speed) }
    } by {
      line_stays_up(
        gap_at_rest(first, second, lap) - 1,
        gap_per_rpm(first, second),
        from_rest,
        speed,
      )
    }
  }
}

// Every `b` from lap `next` on is after `a`, and every earlier one is before it.
proof fn open_gaps_keep_apart(a: Action, b: Action, next: Int, band: Band) {
  require gap_at(a, b, next, band.slowest) >= 0, gap_at(a, b, next, band.fastest) >= 0
  require gap_at(b, a, 1 - next, band.slowest) >= 0, gap_at(b, a, 1 - next, band.fastest) >= 0

  claim stay_apart(a, b, band)

  prove every speed: Speed {
    every lap: Int {
      if is_in_band(speed, band) { not are_together(a, b, lap, speed) }
    }
  } by {
    if lap >= next {
      gap_stays_open(a, 0, b, lap, band, speed)
    } else {
      gap_stays_open(b, lap, a, -lap, band, speed)
    }
  }
}

// At its closing speed, the two have just met, and neither is too brief to be caught.
proof fn meet_at_closing_speed(
  first: Action,
  first_lap: Int,
  second: Action,
  lap: Int,
  band: Band,
  speed: Speed,
) {
  require does_act(first, band), does_act(second, band)
  require gap_at(first, second, lap, band.slowest) >= 0,
    gap_at(first, second, lap, band.fastest) < 0
  require speed.turns == gap_at_rest(first, second, lap) + 1,
    speed.minutes == -gap_per_rpm(first, second)

  claim is_in_band(speed, band)
  claim max(starts(first, first_lap, speed), starts(second, first_lap + lap, speed))
    < min(stops(first, first_lap, speed), stops(second, first_lap + lap, speed))

  prove is_in_band(speed, band)

  prove stops(first, first_lap, speed) == starts(second, first_lap + lap, speed) + speed.minutes

  acts_throughout(first, first_lap, band, speed)
}
