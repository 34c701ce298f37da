// A width beyond which no band gets a table, so that picking needn't try the wider ones.
//
// A table is timed for the middle of its band. So at one end or the other, the delays close the gap
// between two edges by an amount that depends only on the band's width. Rounding can give back less
// than a step of that.
part proofs/width_limit

import ./motion { Speed, at_rpm, is_in_band }
import ./plan { Device, Plan }
import ./rules {
  begins, ends, gets_a_table, is_in_band_or_still, is_lost, keeps_its_pulses, keeps_its_tolerance,
  meet_at, never_meet, runs_into,
}
import ./shaft { Angle, Band, Pulse, Rpm, distance }
import ./timing { Delay, advance, step }

const no_limit = 65_535

// In rpm. A band that's within this may still be refused.
pub fn width_limit(plan: Plan) -> Rpm {
  proved require plan.left_out.is_empty()

  claim every band: Band {
    if gets_a_table(plan, band) { width(band) <= result }
  }

  var limit: Rpm = no_limit
  for device in plan.devices {
    // The limit never drops below a band that gets a table.
    invariant every band: Band {
      if gets_a_table(plan, band) { width(band) <= limit }
    }

    limit = min(limit, device_limit(device))
  }

  for (i, j) in plan.conflict_pairs() {
    (a, b) = (plan.devices[i], plan.devices[j])
    proof conflict_needs_room(plan, a, b)
    limit = min(limit, min(pause_limit(a, b), pause_limit(b, a)))
  }

  limit
}

// A device has to keep its tolerance, its pauses and its pulses.
fn device_limit(device: Device) -> Rpm {
  claim every band: Band {
    if keeps_its_pulses(device, band) and keeps_its_tolerance(device, band) {
      width(band) <= result
    }
  }

  prove every band: Band {
    if keeps_its_pulses(device, band) {
      has_room_for_pulses(device, band) and has_room_for_pauses(device, device, band)
    }
  } by {
    if keeps_its_pulses(device, band) { pulses_need_room(device, band) }
  }

  var limit = min(tolerance_limit(device), pause_limit(device, device))
  for pulse in device.pulses {
    limit = min(limit, gap_limit(pulse.length(), device.delays.on, device.delays.off))
  }

  limit
}

fn tolerance_limit(device: Device) -> Rpm {
  claim every band: Band {
    if keeps_its_tolerance(device, band) { width(band) <= result }
  }

  if device.pulses.is_empty() { return no_limit }
  tolerance = device.tolerance else return no_limit
  prove every band: Band {
    if keeps_its_tolerance(device, band) {
      drift(max(device.delays.on, device.delays.off), band) <= tolerance * step
    }
  } by {
    rules.worst_error_is_the_limit(device, band, tolerance * step)
  }

  drift_limit(tolerance * step, max(device.delays.on, device.delays.off))
}

// Each pulse of `a` has to stop by the time that the next of `b` starts.
fn pause_limit(a: Device, b: Device) -> Rpm {
  claim every band: Band {
    if has_room_for_pauses(a, b, band) { width(band) <= result }
  }

  var limit: Rpm = no_limit
  for x in a.pulses {
    for y in b.pulses {
      limit = min(limit, gap_limit(distance(x.off, y.on), a.delays.off, b.delays.on))
    }
  }

  limit
}

// In any wider band, two edges that are planned `gap` steps apart would pass each other.
fn gap_limit(gap: Angle, first: Delay, second: Delay) -> Rpm {
  claim every band: Band {
    if has_room(gap, first, second, band) { width(band) <= result }
  }

  drift_limit((gap + 1) * step, (first - second).abs())
}

// The widest band in which a delay drifts by at most `room` microdegrees from the middle to an end.
fn drift_limit(room: Size, delay: Delay) -> Rpm {
  claim every band: Band {
    if drift(delay, band) <= room { width(band) <= result }
  }

  if delay == 0 { no_limit } else { min(room / (3 * delay), no_limit) }
}
