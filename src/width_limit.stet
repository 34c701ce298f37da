// A width beyond which no band gets a table, so that picking needn't try the wider ones.
//
// A table is timed for the middle of its band. So at one end or the other, the delays close the gap
// between two edges by an amount that depends only on the band's width. Rounding can give back less
// than a step of that.
import ./plan { Device, Plan }
import ./shaft { Angle, Rpm, distance }
import ./timing { Delay, step }

const no_limit = 65_535

// In rpm. A band that's within this may still be refused.
pub fn width_limit(plan: Plan) -> Rpm {
  var limit: Rpm = no_limit
  for a in plan.devices {
    limit = min(limit, device_limit(a))
    for b in plan.devices {
      if plan.conflicts.has((a.output, b.output)) {
        limit = min(limit, min(pause_limit(a, b), pause_limit(b, a)))
      }
    }
  }

  limit
}

// A device has to keep its tolerance, its pauses and its pulses.
fn device_limit(device: Device) -> Rpm {
  var limit = min(tolerance_limit(device), pause_limit(device, device))
  for pulse in device.pulses {
    limit = min(limit, gap_limit(pulse.length(), device.delays.on, device.delays.off))
  }

  limit
}

fn tolerance_limit(device: Device) -> Rpm {
  if device.pulses.is_empty() { return no_limit }
  tolerance = device.tolerance else return no_limit
  drift_limit(tolerance * step, max(device.delays.on, device.delays.off))
}

// Each pulse of `a` has to stop by the time that the next of `b` starts.
fn pause_limit(a: Device, b: Device) -> Rpm {
  var limit: Rpm = no_limit
  for x in a.pulses {
    for y in b.pulses {
      limit = min(limit, gap_limit(distance(x.off, y.on), a.delays.off, b.delays.on))
    }
  }

  limit
}

// In any wider band, two edges that are planned `gap` steps apart would pass each other.
fn gap_limit(gap: Angle, first: Delay, second: Delay) -> Rpm {
  drift_limit((gap + 1) * step, (first - second).abs())
}

// The widest band in which a delay drifts by at most `room` microdegrees from the middle to an end.
fn drift_limit(room: Size, delay: Delay) -> Rpm {
  if delay == 0 { no_limit } else { min(room / (3 * delay), no_limit) }
}
