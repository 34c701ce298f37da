part of rules

proof fn prompt_device_keeps_its_pulses(device: Device, band: Band) {
  require is_prompt(device), has_separate_pulses(device)

  claim keeps_its_pulses(device, band)

  prove every pulse in device.pulses {
    every next in device.pulses { not runs_into(pulse, next, device.delays, band) }
  } by {
    prove pulse.on + pulse.length() < next.on + 3600 * if next.on <= pulse.on { 1 } else { 0 }
  }
}

// With no delays, the speed makes no difference.
proof fn prompt_pulses_meet_in_steps(
  a: Device,
  x: Pulse,
  b: Device,
  y: Pulse,
  lap: Int,
  band: Band,
  speed: Speed,
) {
  require is_prompt(a), is_prompt(b)

  claim (max(begins(x, 0, a.delays, band, speed), begins(y, lap, b.delays, band, speed))
      < min(ends(x, 0, a.delays, band, speed), ends(y, lap, b.delays, band, speed)))
    == (max(x.on, y.on + 3600 * lap) < min(x.on + x.length(), y.on + y.length() + 3600 * lap))
}

proof fn prompt_pulses_meet(a: Device, x: Pulse, b: Device, y: Pulse, band: Band, speed: Speed) {
  require is_prompt(a), is_prompt(b)

  claim meet_at(a, x, b, y, band, speed) == (is_inside(x.on, y) or is_inside(y.on, x))

  prompt_pulses_meet_in_steps(a, x, b, y, -1, band, speed)
  prompt_pulses_meet_in_steps(a, x, b, y, 0, band, speed)
  prompt_pulses_meet_in_steps(a, x, b, y, 1, band, speed)
  prove every lap: Int {
    if max(begins(x, 0, a.delays, band, speed), begins(y, lap, b.delays, band, speed))
        < min(ends(x, 0, a.delays, band, speed), ends(y, lap, b.delays, band, speed)) {
      is_inside(x.on, y) or is_inside(y.on, x)
    }
  } by {
    prompt_pulses_meet_in_steps(a, x, b, y, lap, band, speed)
  }
}

proof fn prompt_devices_meet_as_planned(a: Device, b: Device, band: Band) {
  require is_prompt(a), is_prompt(b)

  claim never_meet(a, b, band) == not share_an_angle(a, b)

  if never_meet(a, b, band) {
    prove every angle in 0..3600 {
      every x in a.pulses {
        every y in b.pulses { not (is_inside(angle, x) and is_inside(angle, y)) }
      }
    } by {
      prove is_in_band(at_rpm(band.slowest), band)
    }
  }

  if not share_an_angle(a, b) {
    prove every x in a.pulses {
      every y in b.pulses {
        every speed: Speed { not meet_at(a, x, b, y, band, speed) }
      }
    } by {
      prompt_pulses_meet(a, x, b, y, band, speed)
    }
  }
}

// An edge's error is a straight line in the speed, so it's worst at one end of the band.
proof fn error_is_bounded(delay: Delay, band: Band, speed: Speed, limit: Int) {
  require is_in_band(speed, band), worst_error(delay, band) <= limit

  claim lands(0, delay, band, speed).abs() <= limit * speed.minutes

  ahead = advance(delay, band) * 100_000

  // It's never too late.
  motion.line_stays_up(limit + ahead, -6 * delay, band, speed)

  // And never too early.
  motion.line_stays_up(limit - ahead, 6 * delay, band, speed)
}

pub proof fn worst_error_is_the_limit(device: Device, band: Band, limit: Int) {
  claim stays_within(device, band, limit)
    == (device.pulses.is_empty()
      or (worst_error(device.delays.on, band) <= limit
        and worst_error(device.delays.off, band) <= limit))

  if worst_error(device.delays.on, band) <= limit
      and worst_error(device.delays.off, band) <= limit {
    prove every speed: Speed {
      if is_in_band(speed, band) {
        lands(0, device.delays.on, band, speed).abs() <= limit * speed.minutes
          and lands(0, device.delays.off, band, speed).abs() <= limit * speed.minutes
      }
    } by {
      error_is_bounded(device.delays.on, band, speed, limit)
      error_is_bounded(device.delays.off, band, speed, limit)
    }
  } else if not device.pulses.is_empty() {
    prove is_in_band(at_rpm(band.slowest), band) and is_in_band(at_rpm(band.fastest), band)
  }
}
