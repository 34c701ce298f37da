part of collisions

// What the search finds. The lemmas below show that it's every collision, and nothing harmless.

spec fn finds_meeting(change: Change, x: Span, y: Span, angle: Int) -> Bool {
  opaque

  signals = signals_in_order(x, y)
  any i in 1..4 {
    can_meet(change, x, y, signals[i]) and is_passed(angle, signals[i - 1] + 1, signals[i])
  }
}

spec fn finds_collision(change: Change, a: Role, x: Pulse, b: Role, y: Pulse, angle: Int) -> Bool {
  opaque

  (first, last) = laps_to_try(change, a, x, b, y)
  any lap in first..last + 1 {
    finds_meeting(change, span_of(a, x, 0), span_of(b, y, lap), angle)
  }
}

spec fn finds_conflict(change: Change, plan: Plan, a: Device, b: Device, angle: Int) -> Bool {
  (first, second) = (change.role_of(plan, a), change.role_of(plan, b))
  may_collide(first, second) and any x in a.pulses {
    any y in b.pulses { finds_collision(change, first, x, second, y, angle) }
  }
}

spec fn is_played(span: Span, event: Event) -> Bool {
  match span.presence {
    :both => true
    :old_only => span.start.before < event.at
    :new_only => span.start.before >= event.at
    :neither => false
  }
}

// A role's pulses are timed and played as the rules say.
proof fn role_is_true(
  plan: Plan,
  role: Role,
  pulse: Pulse,
  lap: Lap,
  change: Change,
  event: Event,
) {
  require role.is_in(plan, change), change.includes(event)

  spec (span, seen) = (span_of(role, pulse, lap), event.seen_by(plan, role.device))
  claim seen == role.sees(event)
  claim effect_of(span.start, event) == seen.begins(role.device, pulse, lap)
  claim effect_of(span.stop, event) == seen.ends(role.device, pulse, lap)
  claim event.plays(plan, role.device, pulse, lap) == is_played(span, event)
}

// Whether both are played, and they overlap or one of them is lost.
spec fn clash(x: Span, y: Span, event: Event) -> Bool {
  is_played(x, event)
    and is_played(y, event)
    and (effect_of(x.stop, event) <= effect_of(x.start, event)
      or effect_of(y.stop, event) <= effect_of(y.start, event)
      or (effect_of(y.start, event) < effect_of(x.stop, event)
        and effect_of(x.start, event) < effect_of(y.stop, event)))
}

// If neither pulse comes first at every speed, then on the way from one end of the band to the
// other, their middles pass each other.
proof fn meeting_has_a_speed(x: Span, y: Span, change: Change, at: Place) {
  require can_meet(change, x, y, at)

  claim any speed: Speed {
    is_in_band(speed, change.speeds) and clash(x, y, change.event(at, speed))
  }

  least_gap_is_reached(x.stop, y.start, change, at)
  least_gap_is_reached(y.stop, x.start, change, at)
  (one, other) = (change.tightest(x.stop, y.start), change.tightest(y.stop, x.start))
  if not clash(x, y, change.event(at, one)) and not clash(x, y, change.event(at, other)) {
    at_rest =
      100_000 * (y.start.signal(at) + y.stop.signal(at) - x.start.signal(at) - x.stop.signal(at))
    slope = 6 * (y.start.delay + y.stop.delay - x.start.delay - x.stop.delay)
    middles_are_a_line(x, y, change, at, one)
    middles_are_a_line(x, y, change, at, other)
    motion.line_crosses_zero(at_rest, slope, change.speeds)

    // At this speed the two have the same middle, so they overlap.
    middles_are_a_line(x, y, change, at, Speed { turns: at_rest.abs(), minutes: slope.abs() })
  }
}

proof fn middles_are_a_line(x: Span, y: Span, change: Change, at: Place, speed: Speed) {
  spec event = change.event(at, speed)
  claim effect_of(y.start, event)
      + effect_of(y.stop, event)
      - effect_of(x.start, event)
      - effect_of(x.stop, event)
    == 100_000 * (y.start.signal(at) + y.stop.signal(at) - x.start.signal(at) - x.stop.signal(at))
        * speed.minutes
      + 6 * (y.start.delay + y.stop.delay - x.start.delay - x.stop.delay) * speed.turns
}

spec fn is_pulse(span: Span) -> Bool { span.start.before < span.stop.before }

proof fn signal_is_a_pulse(role: Role, pulse: Pulse, lap: Lap) {
  require keeps_its_pulses(role.device, role.from), role.device.pulses.has(pulse)

  claim is_pulse(span_of(role, pulse, lap))

  prove is_in_band_or_still(at_rpm(0), role.from)
    and not is_lost(pulse, role.device.delays, role.from)
}

// Every place in a stretch is as good as its last.
proof fn stretches_are_even(x: Span, y: Span, change: Change, i: Int, at: Place) {
  require is_pulse(x), is_pulse(y), 1 <= i < 4
  require signals_in_order(x, y)[i - 1] < at <= signals_in_order(x, y)[i]

  claim can_meet(change, x, y, at) == can_meet(change, x, y, signals_in_order(x, y)[i])
}

proof fn found_meeting_is_real(x: Span, y: Span, change: Change, angle: Angle) {
  require is_pulse(x), is_pulse(y), finds_meeting(change, x, y, angle)

  claim any event: Event {
    change.includes(event) and event.at.floor_mod(3600) == angle and clash(x, y, event)
  }

  signals = signals_in_order(x, y)
  prove every i in 1..4 {
    if can_meet(change, x, y, signals[i]) and is_passed(angle, signals[i - 1] + 1, signals[i]) {
      any event: Event {
        change.includes(event) and event.at.floor_mod(3600) == angle and clash(x, y, event)
      }
    }
  } by {
    at = place_from(signals[i - 1] + 1, angle)

    // What the search found at the end of this stretch holds here too.
    stretches_are_even(x, y, change, i, at)
    meeting_has_a_speed(x, y, change, at)
  }
}

proof fn clash_is_harm(
  plan: Plan,
  a: Role,
  x: Pulse,
  b: Role,
  y: Pulse,
  lap: Lap,
  change: Change,
  event: Event,
) {
  require a.is_in(plan, change), b.is_in(plan, change), change.includes(event)
  require plan.forbids(a.device, b.device), a.device.pulses.has(x), b.device.pulses.has(y)
  require clash(span_of(a, x, 0), span_of(b, y, lap), event)

  claim event.does_harm(plan) or seen_from(lap, event).does_harm(plan)

  role_is_true(plan, a, x, 0, change, event)
  role_is_true(plan, b, y, lap, change, event)
  (for_a, for_b) = (event.seen_by(plan, a.device), event.seen_by(plan, b.device))
  laps_are_alike(plan, b.device, y, lap, lap, event)

  // Either of the two may be lost, which is harm too. Otherwise they overlap.
  if for_a.ends(a.device, x, 0) <= for_a.begins(a.device, x, 0) {
    prove for_a.breaks_a_pulse(a.device)
  } else if for_b.ends(b.device, y, lap) <= for_b.begins(b.device, y, lap) {
    prove seen_from(lap, event).seen_by(plan, b.device).breaks_a_pulse(b.device)
  } else {
    prove event.overlaps(plan, a.device, x, b.device, y, lap)
  }
}

// The same change, with its laps counted from `lap`.
spec fn seen_from(lap: Int, event: Event) -> Event { Event { ..event, at: event.at - 3600 * lap } }

proof fn laps_are_alike(
  plan: Plan,
  device: Device,
  pulse: Pulse,
  lap: Int,
  origin: Int,
  event: Event,
) {
  spec shift = position(3600 * origin, 0, event.speed)
  spec here = event.seen_by(plan, device)
  spec there = seen_from(origin, event).seen_by(plan, device)
  claim here.begins(device, pulse, lap) == there.begins(device, pulse, lap - origin) + shift
  claim here.ends(device, pulse, lap) == there.ends(device, pulse, lap - origin) + shift
  claim event.plays(plan, device, pulse, lap)
    == seen_from(origin, event).plays(plan, device, pulse, lap - origin)
}

proof fn found_collision_is_real(
  plan: Plan,
  a: Role,
  x: Pulse,
  b: Role,
  y: Pulse,
  change: Change,
  angle: Angle,
) {
  require a.is_in(plan, change),
    b.is_in(plan, change),
    plan.forbids(a.device, b.device),
    a.device.pulses.has(x),
    b.device.pulses.has(y)
  require keeps_its_pulses(a.device, a.from), keeps_its_pulses(b.device, b.from)
  require finds_collision(change, a, x, b, y, angle)

  claim change.can_harm(plan, angle)

  (first, last) = laps_to_try(change, a, x, b, y)
  prove every lap in first..last + 1 {
    if finds_meeting(change, span_of(a, x, 0), span_of(b, y, lap), angle) {
      change.can_harm(plan, angle)
    }
  } by {
    signal_is_a_pulse(a, x, 0)
    found_meeting_is_real(span_of(a, x, 0), span_of(b, y, lap), change, angle)
    prove every event: Event {
      if change.includes(event)
          and event.at.floor_mod(3600) == angle
          and clash(span_of(a, x, 0), span_of(b, y, lap), event) {
        change.can_harm(plan, angle)
      }
    } by {
      clash_is_harm(plan, a, x, b, y, lap, change, event)
      harm_is_shown(
        plan,
        change,
        angle,
        if event.does_harm(plan) { event } else { seen_from(lap, event) },
      )
    }
  }
}

// Whether each of `x` and the `y` of this lap could start before the other stops.
spec fn is_near(change: Change, a: Role, x: Pulse, b: Role, y: Pulse, lap: Int) -> Bool {
  (own, other) = (span_of(a, x, 0), span_of(b, y, 0))
  worst_gap(change, own.stop, other.start) + lap * turn < 0
    and worst_gap(change, other.stop, own.start) - lap * turn < 0
}

proof fn only_near_laps_meet(
  plan: Plan,
  a: Role,
  x: Pulse,
  b: Role,
  y: Pulse,
  lap: Int,
  change: Change,
  event: Event,
) {
  require a.is_in(plan, change), b.is_in(plan, change)
  require change.includes(event), event.overlaps(plan, a.device, x, b.device, y, lap)

  claim is_near(change, a, x, b, y, lap)

  (own, other) = (span_of(a, x, 0), span_of(b, y, 0))
  (for_a, for_b) = (event.seen_by(plan, a.device), event.seen_by(plan, b.device))
  (x_on, x_off) = (for_a.goes_on(a.device, x, 0), for_a.goes_off(a.device, x, 0))
  (y_on, y_off) = (for_b.goes_on(b.device, y, lap), for_b.goes_off(b.device, y, lap))
  drift_is_least(x_off, own.stop, y_on, other.start, change, event.speed)
  drift_is_least(y_off, other.stop, x_on, own.start, change, event.speed)
}

// Whether a change at `at` comes after one of the four signals, and in time for another.
spec fn is_among_signals(at: Int, x: Span, y: Span) -> Bool {
  signals_in_order(x, y)[0] < at <= signals_in_order(x, y)[3]
}

// An overlap takes an edge from each table.
proof fn overlap_is_mixed(
  plan: Plan,
  a: Role,
  x: Pulse,
  b: Role,
  y: Pulse,
  lap: Lap,
  change: Change,
  event: Event,
) {
  require is_safe(plan, change.from), is_safe(plan, change.to), plan.forbids(a.device, b.device)
  require a.is_in(plan, change), b.is_in(plan, change)
  require a.device.pulses.has(x), b.device.pulses.has(y)
  require is_pulse(span_of(a, x, 0)), is_pulse(span_of(b, y, lap))
  require change.includes(event), event.overlaps(plan, a.device, x, b.device, y, lap)

  claim is_among_signals(event.at, span_of(a, x, 0), span_of(b, y, lap))
  claim may_collide(a, b)

  table_keeps_apart(plan, a.device, x, b.device, y, lap, change.from, event.speed)
  table_keeps_apart(plan, a.device, x, b.device, y, lap, change.to, event.speed)
}

proof fn table_keeps_apart(
  plan: Plan,
  a: Device,
  x: Pulse,
  b: Device,
  y: Pulse,
  lap: Lap,
  band: Band,
  speed: Speed,
) {
  require is_safe(plan, band), is_in_band(speed, band), plan.forbids(a, b)
  require plan.devices.has(a), plan.devices.has(b), a.pulses.has(x), b.pulses.has(y)

  claim plan.leaves_out(a, band)
    or plan.leaves_out(b, band)
    or max(rules.begins(x, 0, a.delays, band, speed), rules.begins(y, lap, b.delays, band, speed))
      >= min(rules.ends(x, 0, a.delays, band, speed), rules.ends(y, lap, b.delays, band, speed))

  if not plan.leaves_out(a, band) and not plan.leaves_out(b, band) {
    prove not meet_at(a, x, b, y, band, speed)
  }
}

proof fn real_meeting_is_possible(x: Span, y: Span, change: Change, event: Event) {
  require change.includes(event), is_played(x, event), is_played(y, event)
  require is_among_signals(event.at, x, y)
  require effect_of(y.start, event) < effect_of(x.stop, event),
    effect_of(x.start, event) < effect_of(y.stop, event)

  claim can_meet(change, x, y, event.at)

  at = event.at
  drift_is_least(x.stop.signal(at), x.stop, y.start.signal(at), y.start, change, event.speed)
  drift_is_least(y.stop.signal(at), y.stop, x.start.signal(at), x.start, change, event.speed)
}

proof fn possible_meeting_is_found(x: Span, y: Span, change: Change, at: Place) {
  require is_pulse(x), is_pulse(y), can_meet(change, x, y, at)
  require is_among_signals(at, x, y)

  claim finds_meeting(change, x, y, at.floor_mod(3600))

  signals = signals_in_order(x, y)
  i = if at <= signals[1] { 1 } else if at <= signals[2] { 2 } else { 3 }

  // The search tries the last place of this stretch, and gets the same answer.
  stretches_are_even(x, y, change, i, at)
}

// If a near lap isn't tried, each table has one of the two pulses. A change that plays both also
// plays the `y` that's furthest from `x`, and that lap is tried.
proof fn a_tried_lap_meets(
  a: Role,
  x: Pulse,
  b: Role,
  y: Pulse,
  lap: Lap,
  change: Change,
  at: Place,
) {
  spec own = span_of(a, x, 0)

  require is_near(change, a, x, b, y, lap), is_pulse(own), is_pulse(span_of(b, y, lap))
  require can_meet(change, own, span_of(b, y, lap), at),
    is_among_signals(at, own, span_of(b, y, lap))

  claim finds_collision(change, a, x, b, y, at.floor_mod(3600))

  (first, last) = laps_to_try(change, a, x, b, y)
  tried = if first <= lap <= last { lap } else { first }
  prove can_meet(change, own, span_of(b, y, tried), at)
    and is_among_signals(at, own, span_of(b, y, tried))
  possible_meeting_is_found(own, span_of(b, y, tried), change, at)
}

proof fn real_conflict_is_found(
  plan: Plan,
  a: Role,
  x: Pulse,
  b: Role,
  y: Pulse,
  lap: Int,
  change: Change,
  event: Event,
) {
  require is_safe(plan, change.from), is_safe(plan, change.to)
  require a.is_in(plan, change),
    b.is_in(plan, change),
    a.device.pulses.has(x),
    b.device.pulses.has(y)
  require plan.forbids(a.device, b.device),
    change.includes(event),
    event.overlaps(plan, a.device, x, b.device, y, lap)

  claim finds_conflict(change, plan, a.device, b.device, event.at.floor_mod(3600))

  only_near_laps_meet(plan, a, x, b, y, lap, change, event)
  signal_is_a_pulse(a, x, 0)
  signal_is_a_pulse(b, y, lap)
  role_is_true(plan, a, x, 0, change, event)
  role_is_true(plan, b, y, lap, change, event)
  overlap_is_mixed(plan, a, x, b, y, lap, change, event)
  real_meeting_is_possible(span_of(a, x, 0), span_of(b, y, lap), change, event)
  a_tried_lap_meets(a, x, b, y, lap, change, event.at)
}

// A conflict is only searched one way round, and either will do.
proof fn real_conflict_is_found_either_way(
  plan: Plan,
  a: Role,
  b: Role,
  change: Change,
  event: Event,
) {
  require is_safe(plan, change.from), is_safe(plan, change.to)
  require a.is_in(plan, change), b.is_in(plan, change), plan.forbids(a.device, b.device)
  require change.includes(event), event.brings_together(plan, a.device, b.device)

  spec angle = event.at.floor_mod(3600)
  claim finds_conflict(change, plan, a.device, b.device, angle)
    and finds_conflict(change, plan, b.device, a.device, angle)

  prove every x in a.device.pulses {
    every y in b.device.pulses {
      every lap: Int {
        if event.overlaps(plan, a.device, x, b.device, y, lap) {
          finds_conflict(change, plan, a.device, b.device, angle)
            and finds_conflict(change, plan, b.device, a.device, angle)
        }
      }
    }
  } by {
    real_conflict_is_found(plan, a, x, b, y, lap, change, event)
    laps_are_alike(plan, a.device, x, 0, lap, event)
    laps_are_alike(plan, b.device, y, lap, lap, event)
    real_conflict_is_found(plan, b, y, a, x, -lap, change, seen_from(lap, event))
  }
}

proof fn every_collision_is_found(plan: Plan, change: Change, conflicts: [(Size, Size)]) {
  require is_safe(plan, change.from), is_safe(plan, change.to), plan.are_conflict_pairs(conflicts)

  claim every angle in 0..3600 {
    if can_collide(change, plan, angle) {
      any pair in conflicts {
        finds_conflict(change, plan, plan.devices[pair.0], plan.devices[pair.1], angle)
      }
    }
  }

  prove every event: Event {
    every a in plan.devices {
      every b in plan.devices {
        angle = event.at.floor_mod(3600)
        if change.includes(event) and plan.forbids(a, b) and event.brings_together(plan, a, b) {
          finds_conflict(change, plan, a, b, angle) and finds_conflict(change, plan, b, a, angle)
        }
      }
    }
  } by {
    real_conflict_is_found_either_way(
      plan,
      change.role_of(plan, a),
      change.role_of(plan, b),
      change,
      event,
    )
  }
}

proof fn only_harm_is_found(plan: Plan, change: Change) {
  require is_safe(plan, change.from), is_safe(plan, change.to)

  claim every angle in 0..3600 {
    every a in plan.devices {
      every b in plan.devices {
        if plan.forbids(a, b) and finds_conflict(change, plan, a, b, angle) {
          change.can_harm(plan, angle)
        }
      }
    }
  } by {
    (first, second) = (change.role_of(plan, a), change.role_of(plan, b))
    prove every x in a.pulses {
      every y in b.pulses {
        if finds_collision(change, first, x, second, y, angle) { change.can_harm(plan, angle) }
      }
    } by {
      found_collision_is_real(plan, first, x, second, y, change, angle)
    }
  }
}
