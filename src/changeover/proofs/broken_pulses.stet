part of broken_pulses

// What the search finds. The lemmas below show that it's just the changes that break a pulse.

spec fn finds_disorder(change: Change, first: Edge, second: Edge, angle: Int) -> Bool {
  opaque

  change.least_gap(first, second, second.before) <= 0
    and is_passed(angle, first.before + 1, second.before)
}

spec fn finds_join(change: Change, role: Role, pulse: Pulse, next: Pulse, angle: Int) -> Bool {
  finds_disorder(
    change,
    role.stop(pulse, 0),
    role.start(next, if next.on <= pulse.on { 1 } else { 0 }),
    angle,
  )
}

spec fn finds_break(change: Change, role: Role, pulse: Pulse, angle: Int) -> Bool {
  finds_disorder(change, role.start(pulse, 0), role.stop(pulse, 0), angle)
    or any next in role.device.pulses { finds_join(change, role, pulse, next, angle) }
}

spec fn finds_any_break(change: Change, plan: Plan, device: Device, angle: Int) -> Bool {
  role = change.role_of(plan, device)
  role.is_moved() and any pulse in device.pulses { finds_break(change, role, pulse, angle) }
}

// Whether `first` takes effect before `second` in each table by itself.
spec fn keeps_order(first: Edge, second: Edge, speed: Speed) -> Bool {
  first.before < second.before
    and position(first.before, first.delay, speed) < position(second.before, second.delay, speed)
    and position(first.after, first.delay, speed) < position(second.after, second.delay, speed)
}

proof fn found_disorder_is_real(first: Edge, second: Edge, change: Change, angle: Angle) {
  require finds_disorder(change, first, second, angle)

  spec event = change.event(place_from(first.before + 1, angle), change.tightest(first, second))
  claim change.includes(event), event.at.floor_mod(3600) == angle
  claim effect_of(second, event) <= effect_of(first, event)
}

proof fn real_disorder_is_found(first: Edge, second: Edge, change: Change, event: Event) {
  require change.includes(event), effect_of(second, event) <= effect_of(first, event)
  require keeps_order(first, second, event.speed)

  claim finds_disorder(change, first, second, event.at.floor_mod(3600))
  claim second.before != second.after

  // The first edge has to be the old table's, and the second the new one's.
  prove first.before < event.at <= second.before

  drift_is_least(first.before, first, second.after, second, change, event.speed)
}

proof fn tables_keep_order(role: Role, pulse: Pulse, next: Pulse, speed: Speed) {
  require keeps_its_pulses(role.device, role.from), keeps_its_pulses(role.device, role.to)
  require role.device.pulses.has(pulse), role.device.pulses.has(next)
  require is_in_band(speed, role.from), is_in_band(speed, role.to)

  spec stop = role.stop(pulse, 0)
  claim keeps_order(role.start(pulse, 0), stop, speed)
  claim keeps_order(stop, role.start(next, if next.on <= pulse.on { 1 } else { 0 }), speed)

  delays = role.device.delays
  prove is_in_band_or_still(at_rpm(0), role.from)
  prove not is_lost(pulse, delays, role.from) and not runs_into(pulse, next, delays, role.from)
  prove not is_lost(pulse, delays, role.to) and not runs_into(pulse, next, delays, role.to)
}

proof fn real_break_is_found(role: Role, change: Change, event: Event) {
  require keeps_its_pulses(role.device, role.from), keeps_its_pulses(role.device, role.to)
  require is_in_band(event.speed, role.from), is_in_band(event.speed, role.to)
  require change.includes(event), role.sees(event).breaks_a_pulse(role.device)

  spec angle = event.at.floor_mod(3600)
  claim role.is_moved()
    and any pulse in role.device.pulses { finds_break(change, role, pulse, angle) }

  seen = role.sees(event)
  prove every pulse in role.device.pulses {
    every next in role.device.pulses {
      if seen.ends(role.device, pulse, 0) <= seen.begins(role.device, pulse, 0)
          or seen.begins(role.device, next, if next.on <= pulse.on { 1 } else { 0 })
            <= seen.ends(role.device, pulse, 0) {
        role.is_moved() and finds_break(change, role, pulse, angle)
      }
    }
  } by {
    tables_keep_order(role, pulse, next, event.speed)
    stop = role.stop(pulse, 0)
    if seen.ends(role.device, pulse, 0) <= seen.begins(role.device, pulse, 0) {
      real_disorder_is_found(role.start(pulse, 0), stop, change, event)
    } else {
      real_disorder_is_found(
        stop,
        role.start(next, if next.on <= pulse.on { 1 } else { 0 }),
        change,
        event,
      )
    }
  }
}

proof fn found_break_is_real(plan: Plan, role: Role, pulse: Pulse, change: Change, angle: Angle) {
  require role.is_in(plan, change),
    role.device.pulses.has(pulse),
    finds_break(change, role, pulse, angle)

  claim can_break(change, plan, angle)

  (start, stop) = (role.start(pulse, 0), role.stop(pulse, 0))
  if finds_disorder(change, start, stop, angle) {
    found_disorder_is_real(start, stop, change, angle)
    event = change.event(place_from(start.before + 1, angle), change.tightest(start, stop))
    prove is_broken_by(event, plan, role.device)
  } else if role.device.pulses.first_where(next => finds_join(change, role, pulse, next, angle))
      is some(next) {
    later = role.start(next, if next.on <= pulse.on { 1 } else { 0 })
    found_disorder_is_real(stop, later, change, angle)
    event = change.event(place_from(stop.before + 1, angle), change.tightest(stop, later))
    prove is_broken_by(event, plan, role.device)
  }
}

proof fn just_the_breaks_are_found(plan: Plan, change: Change) {
  require is_safe(plan, change.from), is_safe(plan, change.to)

  claim every angle in 0..3600 {
    can_break(change, plan, angle)
      == any device in plan.devices { finds_any_break(change, plan, device, angle) }
  }

  prove every event: Event {
    every device in plan.devices {
      if change.includes(event) and is_broken_by(event, plan, device) {
        finds_any_break(change, plan, device, event.at.floor_mod(3600))
      }
    }
  } by {
    real_break_is_found(change.role_of(plan, device), change, event)
  }

  prove every angle in 0..3600 {
    every device in plan.devices {
      every pulse in device.pulses {
        role = change.role_of(plan, device)
        if role.is_moved() and finds_break(change, role, pulse, angle) {
          can_break(change, plan, angle)
        }
      }
    }
  } by {
    found_break_is_real(plan, change.role_of(plan, device), pulse, change, angle)
  }
}
