part of width_limit

spec fn width(band: Band) -> Int { band.fastest - band.slowest }

// In microdegrees, from the middle of the band to either end.
spec fn drift(delay: Int, band: Band) -> Int { 3 * delay * width(band) }

spec fn has_room(gap: Int, first: Delay, second: Delay, band: Band) -> Bool {
  drift((first - second).abs(), band) <= (gap + 1) * 100_000
}

spec fn has_room_for_pulses(device: Device, band: Band) -> Bool {
  every pulse in device.pulses {
    has_room(pulse.length(), device.delays.on, device.delays.off, band)
  }
}

spec fn has_room_for_pauses(a: Device, b: Device, band: Band) -> Bool {
  every x in a.pulses {
    every y in b.pulses {
      has_room(distance(x.off, y.on), a.delays.off, b.delays.on, band)
    }
  }
}

// What's left at this rpm of the gap between two edges that are planned `gap` steps apart.
spec fn gap_left(gap: Int, first: Delay, second: Delay, band: Band, rpm: Int) -> Int {
  (gap + advance(first, band) - advance(second, band)) * 100_000 + 6 * (second - first) * rpm
}

proof fn pulse_needs_room(device: Device, pulse: Pulse, band: Band) {
  require not is_lost(pulse, device.delays, band)

  claim has_room(pulse.length(), device.delays.on, device.delays.off, band)
  claim gap_left(pulse.length(), device.delays.on, device.delays.off, band, band.slowest) > 0
  claim gap_left(pulse.length(), device.delays.on, device.delays.off, band, band.fastest) > 0

  prove is_in_band_or_still(at_rpm(band.slowest), band)
    and is_in_band_or_still(at_rpm(band.fastest), band)
}

proof fn pause_needs_room(device: Device, pulse: Pulse, next: Pulse, band: Band) {
  require not runs_into(pulse, next, device.delays, band)

  claim has_room(distance(pulse.off, next.on), device.delays.off, device.delays.on, band)

  prove is_in_band_or_still(at_rpm(band.slowest), band)
    and is_in_band_or_still(at_rpm(band.fastest), band)
}

proof fn pulses_need_room(device: Device, band: Band) {
  require keeps_its_pulses(device, band)

  claim has_room_for_pulses(device, band) and has_room_for_pauses(device, device, band)

  prove every pulse in device.pulses {
    has_room(pulse.length(), device.delays.on, device.delays.off, band)
  } by {
    pulse_needs_room(device, pulse, band)
  }

  prove every x in device.pulses {
    every y in device.pulses {
      has_room(distance(x.off, y.on), device.delays.off, device.delays.on, band)
    }
  } by {
    pause_needs_room(device, x, y, band)
  }
}

// The lap of the first `y` that's planned to start once `x` has stopped.
spec fn next_lap(x: Pulse, y: Pulse) -> Int {
  claim 0 <= result <= 2
  claim y.on + 3600 * result == x.on + x.length() + distance(x.off, y.on)

  (x.on + x.length() + distance(x.off, y.on) - y.on) / 3600
}

// From the stop of `x` to the start of the next `y`.
spec fn pause_at(a: Device, x: Pulse, b: Device, y: Pulse, band: Band, speed: Speed) -> Int {
  begins(y, next_lap(x, y), b.delays, band, speed) - ends(x, 0, a.delays, band, speed)
}

proof fn pause_is_a_line(a: Device, x: Pulse, b: Device, y: Pulse, band: Band, speed: Speed) {
  claim pause_at(a, x, b, y, band, speed)
    == gap_left(distance(x.off, y.on), a.delays.off, b.delays.on, band, 0) * speed.minutes
      + 6 * (b.delays.on - a.delays.off) * speed.turns
}

// A pulse that's never lost lasts for a microdegree at least.
proof fn pulse_lasts(device: Device, pulse: Pulse, lap: Int, band: Band, speed: Speed) {
  require not is_lost(pulse, device.delays, band), is_in_band(speed, band)

  claim begins(pulse, lap, device.delays, band, speed) + speed.minutes
    <= ends(pulse, lap, device.delays, band, speed)

  pulse_needs_room(device, pulse, band)
  at_rest = gap_left(pulse.length(), device.delays.on, device.delays.off, band, 0)
  motion.line_stays_up(at_rest - 1, 6 * (device.delays.off - device.delays.on), band, speed)
}

// Whether the two are active together at some speed in the band.
spec fn do_meet(a: Device, x: Pulse, b: Device, y: Pulse, band: Band) -> Bool {
  any speed: Speed { is_in_band(speed, band) and meet_at(a, x, b, y, band, speed) }
}

// In the middle of the band, rounding is too small to take one pulse right over the other.
proof fn meet_in_the_middle(a: Device, x: Pulse, b: Device, y: Pulse, band: Band) {
  require not is_lost(x, a.delays, band), not is_lost(y, b.delays, band)
  require gap_left(distance(x.off, y.on), a.delays.off, b.delays.on, band, band.slowest) < 0
  require gap_left(distance(x.off, y.on), a.delays.off, b.delays.on, band, band.fastest) < 0

  claim do_meet(a, x, b, y, band)

  middle = Speed { turns: band.slowest + band.fastest, minutes: 2 }
  pause_is_a_line(a, x, b, y, band, middle)
}

// On the way from an open pause to a closed one, the two overlap by one microdegree.
proof fn meet_as_pause_closes(a: Device, x: Pulse, b: Device, y: Pulse, band: Band) {
  require not is_lost(x, a.delays, band), not is_lost(y, b.delays, band)
  require (gap_left(distance(x.off, y.on), a.delays.off, b.delays.on, band, band.slowest) < 0)
    != (gap_left(distance(x.off, y.on), a.delays.off, b.delays.on, band, band.fastest) < 0)

  claim do_meet(a, x, b, y, band)

  at_rest = gap_left(distance(x.off, y.on), a.delays.off, b.delays.on, band, 0)
  slope = 6 * (b.delays.on - a.delays.off)
  motion.line_crosses_zero(at_rest + 1, slope, band)
  speed = Speed { turns: (at_rest + 1).abs(), minutes: slope.abs() }
  pause_is_a_line(a, x, b, y, band, speed)
  pulse_lasts(a, x, 0, band, speed)
}

// A pause that's closed at either end of the band is an overlap. One that's open at both has room.
proof fn pauses_need_room(a: Device, b: Device, band: Band) {
  require keeps_its_pulses(a, band), keeps_its_pulses(b, band), never_meet(a, b, band)

  claim has_room_for_pauses(a, b, band)

  prove every x in a.pulses {
    every y in b.pulses {
      has_room(distance(x.off, y.on), a.delays.off, b.delays.on, band)
    }
  } by {
    gap = distance(x.off, y.on)
    is_closed_at_slowest = gap_left(gap, a.delays.off, b.delays.on, band, band.slowest) < 0
    is_closed_at_fastest = gap_left(gap, a.delays.off, b.delays.on, band, band.fastest) < 0
    if is_closed_at_slowest != is_closed_at_fastest {
      meet_as_pause_closes(a, x, b, y, band)
    } else if is_closed_at_slowest {
      // It's closed all through the band.
      meet_in_the_middle(a, x, b, y, band)
    }
  }
}

proof fn conflict_needs_room(plan: Plan, a: Device, b: Device) {
  require plan.left_out.is_empty(), plan.devices.has(a), plan.devices.has(b), plan.forbids(a, b)

  claim every band: Band {
    if gets_a_table(plan, band) {
      has_room_for_pauses(a, b, band) and has_room_for_pauses(b, a, band)
    }
  } by {
    if gets_a_table(plan, band) {
      pauses_need_room(a, b, band)
      pauses_need_room(b, a, band)
    }
  }
}
