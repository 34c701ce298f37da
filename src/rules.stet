// When a band has to be refused, and how close its devices keep to the plan. Only claims use this.
// It's worked out from the plan alone, and looks at no signal that the code made.
part proofs/rules

import ./motion { Speed, at_rpm, is_in_band, position }
import ./plan { Device, Plan, has_separate_pulses }
import ./shaft { Band, Pulse }
import ./timing { Delay, Delays, advance, worst_error }

// Where the shaft is when a device reacts to the signal that's timed for the angle `tenths`.
pub spec fn lands(tenths: Int, delay: Delay, band: Band, speed: Speed) -> Int {
  position(tenths - advance(delay, band), delay, speed)
}

pub spec fn begins(pulse: Pulse, lap: Int, delays: Delays, band: Band, speed: Speed) -> Int {
  lands(pulse.on + 3600 * lap, delays.on, band, speed)
}

pub spec fn ends(pulse: Pulse, lap: Int, delays: Delays, band: Band, speed: Speed) -> Int {
  lands(pulse.on + pulse.length() + 3600 * lap, delays.off, band, speed)
}

// At a standstill a device follows its signal exactly, so that speed stands for the table itself.
pub spec fn is_in_band_or_still(speed: Speed, band: Band) -> Bool {
  is_in_band(speed, band) or speed.turns == 0
}

pub spec fn is_lost(pulse: Pulse, delays: Delays, band: Band) -> Bool {
  any speed: Speed {
    is_in_band_or_still(speed, band)
      and ends(pulse, 0, delays, band, speed) <= begins(pulse, 0, delays, band, speed)
  }
}

// Whether `pulse` lasts until `next` begins. That may be the same pulse, a turn later.
pub spec fn runs_into(pulse: Pulse, next: Pulse, delays: Delays, band: Band) -> Bool {
  lap = if next.on <= pulse.on { 1 } else { 0 }
  any speed: Speed {
    is_in_band_or_still(speed, band)
      and begins(next, lap, delays, band, speed) <= ends(pulse, 0, delays, band, speed)
  }
}

pub spec fn is_joined(pulse: Pulse, device: Device, band: Band) -> Bool {
  any next in device.pulses { runs_into(pulse, next, device.delays, band) }
}

pub spec fn keeps_its_pulses(device: Device, band: Band) -> Bool {
  every pulse in device.pulses {
    not is_lost(pulse, device.delays, band) and not is_joined(pulse, device, band)
  }
}

// Whether `a` is active for its pulse `x` at some instant when `b` is for its `y`, in any turn.
pub spec fn meet_at(a: Device, x: Pulse, b: Device, y: Pulse, band: Band, speed: Speed) -> Bool {
  any lap: Int {
    max(begins(x, 0, a.delays, band, speed), begins(y, lap, b.delays, band, speed))
      < min(ends(x, 0, a.delays, band, speed), ends(y, lap, b.delays, band, speed))
  }
}

pub spec fn never_meet(a: Device, b: Device, band: Band) -> Bool {
  every x in a.pulses {
    every y in b.pulses {
      every speed: Speed {
        if is_in_band(speed, band) { not meet_at(a, x, b, y, band, speed) }
      }
    }
  }
}

// The plan's devices, as this band has them. One that's left out has no pulses.
pub spec fn devices_in(plan: Plan, band: Band) -> List<Device> {
  claim result.size == plan.devices.size
  claim every i, device in plan.devices {
    result[i]
      == if plan.leaves_out(device, band) { Device { ..device, pulses: [] } } else { device }
  }

  plan.devices.map(device => {
    if plan.leaves_out(device, band) { Device { ..device, pulses: [] } } else { device }
  })
}

pub spec fn is_safe(plan: Plan, band: Band) -> Bool {
  devices = devices_in(plan, band)
  devices.all(device => keeps_its_pulses(device, band)) and every a in devices {
    every b in devices {
      if plan.forbids(a, b) { never_meet(a, b, band) }
    }
  }
}

// Whether, at every speed in the band, each pulse begins and ends no further than `limit`
// microdegrees from its planned angles.
pub spec fn stays_within(device: Device, band: Band, limit: Int) -> Bool {
  every pulse in device.pulses {
    every speed: Speed {
      if is_in_band(speed, band) {
        start_error = begins(pulse, 0, device.delays, band, speed) - position(pulse.on, 0, speed)
        stop_error =
          ends(pulse, 0, device.delays, band, speed) - position(pulse.on + pulse.length(), 0, speed)
        max(start_error.abs(), stop_error.abs()) <= limit * speed.minutes
      }
    }
  }
}

pub spec fn keeps_its_tolerance(device: Device, band: Band) -> Bool {
  if device.tolerance is some(steps) { stays_within(device, band, steps * 100_000) }
}

pub spec fn gets_a_table(plan: Plan, band: Band) -> Bool {
  is_safe(plan, band)
    and every device in devices_in(plan, band) { keeps_its_tolerance(device, band) }
}

// Whether `steps` is the tightest whole number of steps that all the devices stay within.
pub spec fn is_deviation(steps: Int, plan: Plan, band: Band) -> Bool {
  devices = devices_in(plan, band)
  steps >= 0
    and devices.all(device => stays_within(device, band, steps * 100_000))
    and (steps == 0
      or any device in devices { not stays_within(device, band, (steps - 1) * 100_000) })
}

pub spec fn is_prompt(device: Device) -> Bool { device.delays.on == 0 and device.delays.off == 0 }

pub spec fn has_no_delays(plan: Plan) -> Bool {
  every device in plan.devices { is_prompt(device) }
}

pub spec fn is_inside(angle: Int, pulse: Pulse) -> Bool {
  (angle - pulse.on).floor_mod(3600) < (pulse.off - pulse.on).floor_mod(3600)
}

pub spec fn is_planned_at(device: Device, angle: Int) -> Bool {
  any pulse in device.pulses { is_inside(angle, pulse) }
}

pub spec fn share_an_angle(a: Device, b: Device) -> Bool {
  any angle in 0..3600 { is_planned_at(a, angle) and is_planned_at(b, angle) }
}

// With no delays, a plan is accepted in every band, unless it puts conflicting devices on together.
pub proof fn only_a_planned_overlap_is_refused(plan: Plan, band: Band) {
  require has_no_delays(plan)

  spec devices = devices_in(plan, band)
  claim gets_a_table(plan, band) == every a in devices {
    every b in devices { not (plan.forbids(a, b) and share_an_angle(a, b)) }
  }

  prove every device in devices { keeps_its_pulses(device, band) } by {
    prompt_device_keeps_its_pulses(device, band)
  }

  prove every a in devices {
    every b in devices { never_meet(a, b, band) == not share_an_angle(a, b) }
  } by {
    prompt_devices_meet_as_planned(a, b, band)
  }
}
