part of change

// Whether it's the role of one of the plan's devices, which at least one of the two tables has.
pub spec fn Role.is_in(self, plan: Plan, change: Change) -> Bool {
  role = change.role_of(plan, @device)
  plan.devices.has(@device)
    and @presence != :neither
    and (@presence, @from, @to) == (role.presence, role.from, role.to)
}

pub spec fn Change.event(self, at: Int, speed: Speed) -> Event {
  Event { from: @from, to: @to, at, speed }
}

// It only takes one event to show harm.
pub proof fn harm_is_shown(plan: Plan, change: Change, angle: Int, event: Event) {
  require change.includes(event), event.at.floor_mod(3600) == angle, event.does_harm(plan)

  claim change.can_harm(plan, angle)
}

// The speed at which `least_drift` is reached.
pub spec fn Change.tightest(self, first: Edge, second: Edge) -> Speed {
  at_rpm(if second.delay >= first.delay { @speeds.slowest } else { @speeds.fastest })
}

// No speed leaves a smaller gap between the effects of signals at `here` and `there`.
pub proof fn drift_is_least(
  here: Int,
  first: Edge,
  there: Int,
  second: Edge,
  change: Change,
  speed: Speed,
) {
  require is_in_band(speed, change.speeds)

  spec gap = position(there, second.delay, speed) - position(here, first.delay, speed)
  spec least = (there - here) * 100_000 + change.least_drift(first, second)
  claim if least >= 0 { gap >= 0 }
  claim if least > 0 { gap > 0 }

  slope = 6 * (second.delay - first.delay)
  if least >= 0 {
    motion.line_stays_up((there - here) * 100_000, slope, change.speeds, speed)
  }

  if least > 0 {
    motion.line_stays_up((there - here) * 100_000 - 1, slope, change.speeds, speed)
  }
}

// What `Event.seen_by` gives for this role's device.
pub spec fn Role.sees(self, event: Event) -> Event { Event { ..event, from: @from, to: @to } }

pub spec fn effect_of(edge: Edge, event: Event) -> Int {
  position(if edge.before < event.at { edge.before } else { edge.after }, edge.delay, event.speed)
}

pub proof fn least_gap_is_reached(first: Edge, second: Edge, change: Change, at: Place) {
  spec event = change.event(at, change.tightest(first, second))
  claim change.includes(event)
  claim effect_of(second, event) - effect_of(first, event) == change.least_gap(first, second, at)
}

// The place at this angle, in the turn from `first` on.
pub spec fn place_from(first: Int, angle: Int) -> Int { first + (angle - first).floor_mod(3600) }
