// Whether two actions ever happen together, at any speed in a band.
//
// Testing the band's two ends isn't enough, since one short action can pass right through another
// on the way. But the gaps between them change linearly with the speed. So they stay apart just
// when the *same* two gaps, on either side, are open at both ends.
part proofs/overlap

import ./motion { Speed, at_rpm, is_in_band, line_stays_up, position }
import ./shaft { Band, Pulse, Rpm }
import ./timing { Action, Lap, turn }

// The spec functions say what the machine does, and call none of the code that they judge.

pub spec fn starts(action: Action, lap: Int, speed: Speed) -> Int {
  position(action.signal.on + 3600 * lap, action.delays.on, speed)
}

pub spec fn stops(action: Action, lap: Int, speed: Speed) -> Int {
  end_lap = if action.signal.off < action.signal.on { lap + 1 } else { lap }
  position(action.signal.off + 3600 * end_lap, action.delays.off, speed)
}

// Whether `a` is active at some instant together with the `b` that's signaled `lap` turns later.
pub spec fn are_together(a: Action, b: Action, lap: Int, speed: Speed) -> Bool {
  max(starts(a, 0, speed), starts(b, lap, speed)) < min(stops(a, 0, speed), stops(b, lap, speed))
}

pub spec fn stay_apart(a: Action, b: Action, band: Band) -> Bool {
  every speed: Speed {
    every lap: Int {
      if is_in_band(speed, band) { not are_together(a, b, lap, speed) }
    }
  }
}

pub spec fn always_acts(action: Action, band: Band) -> Bool {
  every speed: Speed {
    if is_in_band(speed, band) { starts(action, 0, speed) < stops(action, 0, speed) }
  }
}

// This goes down to a standstill, where a device is active at just the angles of its signal. So it
// also says that the two signals don't touch in the table.
pub spec fn always_pauses(first: Action, second: Action, lap: Int, band: Band) -> Bool {
  every speed: Speed {
    if is_in_band(speed, Band { slowest: 0, fastest: band.fastest }) {
      stops(first, 0, speed) < starts(second, lap, speed)
    }
  }
}

// Whether the device acts at all. If it does at both ends of the band, it does throughout.
pub fn does_act(action: Action, band: Band) -> Bool {
  claim result == always_acts(action, band)

  proof acting_at_ends_is_enough(action, band)
  prove is_in_band(at_rpm(band.slowest), band) and is_in_band(at_rpm(band.fastest), band)
  action.start(band.slowest) < action.stop(band.slowest)
    and action.start(band.fastest) < action.stop(band.fastest)
}

// Whether `first` is over before the `second` of the given lap begins.
pub fn does_pause(first: Action, second: Action, lap: Lap, band: Band) -> Bool {
  claim result == always_pauses(first, second, lap, band)

  proof pausing_at_ends_is_enough(first, second, lap, band)
  spec from_rest = Band { slowest: 0, fastest: band.fastest }
  prove is_in_band(at_rpm(0), from_rest) and is_in_band(at_rpm(band.fastest), from_rest)
  gap(first, second, lap, 0) > 0 and gap(first, second, lap, band.fastest) > 0
}

pub data Overlap { speed: Speed, lap: Lap }

// From the stop of `first` to the start of `second` in the given lap.
fn gap(first: Action, second: Action, lap: Lap, rpm: Rpm) -> Int {
  claim result == gap_at(first, second, lap, rpm)

  second.start(rpm) + lap * turn - first.stop(rpm)
}

// The speed at which a gap that shrinks has closed, and become an overlap of one microdegree.
fn closing_speed(first: Action, second: Action, lap: Lap) -> Speed {
  require second.delays.on < first.delays.off

  at_rest = gap(first, second, lap, 0)
  Speed { turns: at_rest + 1, minutes: at_rest - gap(first, second, lap, 1) }
}

pub fn find_overlap(a: Action, b: Action, band: Band) -> Overlap? {
  proved require does_act(a, band) and does_act(b, band)

  claim if result is none { stay_apart(a, b, band) }
  claim if result is some(found) {
    is_in_band(found.speed, band) and are_together(a, b, found.lap, found.speed)
  }

  // At the slowest speed, this is the lap of the first `b` to start once `a` has stopped.
  next = -gap(a, b, 0, band.slowest).floor_div(turn)
  previous = next - 1

  if gap(b, a, -previous, band.slowest) < 0 {
    speed = Speed { turns: band.slowest, minutes: 1 }
    return Overlap { speed, lap: previous }
  }

  if gap(b, a, -previous, band.fastest) < 0 {
    speed = closing_speed(b, a, -previous)
    proof meet_at_closing_speed(b, previous, a, -previous, band, speed)
    return Overlap { speed, lap: previous }
  }

  if gap(a, b, next, band.fastest) < 0 {
    speed = closing_speed(a, b, next)
    proof meet_at_closing_speed(a, 0, b, next, band, speed)
    return Overlap { speed, lap: next }
  }

  proof open_gaps_keep_apart(a, b, next, band)
  none
}
