part of changeover

// What the search finds. The lemmas below show that it's just the harm in change_rules.stet.

spec fn Change.finds_disorder(self, first: Edge, second: Edge, angle: Int) -> Bool {
  opaque

  @least_gap(first, second, second.before) <= 0
    and is_passed(angle, first.before + 1, second.before)
}

spec fn Change.finds_join(self, role: Role, pulse: Pulse, next: Pulse, angle: Int) -> Bool {
  @finds_disorder(
    role.stop(pulse, 0),
    role.start(next, if next.on <= pulse.on { 1 } else { 0 }),
    angle,
  )
}

spec fn Change.finds_break(self, role: Role, pulse: Pulse, angle: Int) -> Bool {
  @finds_disorder(role.start(pulse, 0), role.stop(pulse, 0), angle)
    or any next in role.device.pulses { @finds_join(role, pulse, next, angle) }
}

spec fn Change.finds_meeting(self, x: Span, y: Span, angle: Int) -> Bool {
  opaque

  signals = signals_in_order(x, y)
  any i in 1..4 {
    @can_meet(x, y, signals[i]) and is_passed(angle, signals[i - 1] + 1, signals[i])
  }
}

spec fn Change.finds_collision(self, a: Role, x: Pulse, b: Role, y: Pulse, angle: Int) -> Bool {
  opaque

  (first, last) = @laps_to_try(a, x, b, y)
  any lap in first..last + 1 { @finds_meeting(a.span(x, 0), b.span(y, lap), angle) }
}

spec fn Change.finds_conflict(self, plan: Plan, a: Role, device: Device, angle: Int) -> Bool {
  b = @role_of(plan, device)
  plan.conflicts.has((a.device.output, device.output))
    and may_collide(a, b)
    and any x in a.device.pulses {
      any y in b.device.pulses { @finds_collision(a, x, b, y, angle) }
    }
}

spec fn Change.finds_harm(self, plan: Plan, device: Device, angle: Int) -> Bool {
  a = @role_of(plan, device)
  (a.is_moved() and any pulse in device.pulses { @finds_break(a, pulse, angle) })
    or any b in plan.devices { @finds_conflict(plan, a, b, angle) }
}

// Whether it's the role of one of the plan's devices, which at least one of the two tables has.
spec fn Role.is_in(self, plan: Plan, change: Change) -> Bool {
  role = change.role_of(plan, @device)
  plan.devices.has(@device)
    and @presence != :neither
    and (@presence, @from, @to) == (role.presence, role.from, role.to)
}

// The events that a Change stands for.

spec fn Change.includes(self, event: Event) -> Bool {
  event.from == @from and event.to == @to and is_in_band(event.speed, @speeds)
}

spec fn Change.event(self, at: Int, speed: Speed) -> Event {
  Event { from: @from, to: @to, at, speed }
}

spec fn Change.can_harm(self, plan: Plan, angle: Int) -> Bool {
  opaque

  any event: Event {
    @includes(event) and event.at.floor_mod(3600) == angle and event.does_harm(plan)
  }
}

pub proof fn common_speeds(a: Band, b: Band) {
  claim share_a_speed(a, b) == (max(a.slowest, b.slowest) <= min(a.fastest, b.fastest))

  slowest = at_rpm(max(a.slowest, b.slowest))
  prove if slowest.turns <= min(a.fastest, b.fastest) {
    is_in_band(slowest, a) and is_in_band(slowest, b)
  }
}

proof fn harm_is_in_one_direction(plan: Plan, a: Band, b: Band, speeds: Band, angle: Int) {
  require speeds.slowest == max(a.slowest, b.slowest), speeds.fastest == min(a.fastest, b.fastest)

  spec there = Change { from: a, to: b, speeds }
  spec back = Change { from: b, to: a, speeds }
  claim (there.can_harm(plan, angle) or back.can_harm(plan, angle))
    == any event: Event { event.is_allowed(a, b, angle) and event.does_harm(plan) }
}

// Gaps between two edges.

// The speed at which `least_drift` is reached.
spec fn Change.tightest(self, first: Edge, second: Edge) -> Speed {
  at_rpm(if second.delay >= first.delay { @speeds.slowest } else { @speeds.fastest })
}

// No speed leaves a smaller gap between the effects of signals at `here` and `there`.
proof fn drift_is_least(
  here: Int,
  first: Edge,
  there: Int,
  second: Edge,
  change: Change,
  speed: Speed,
) {
  require is_in_band(speed, change.speeds)

  spec gap = position(there, second.delay, speed) - position(here, first.delay, speed)
  spec least = (there - here) * 100_000 + change.least_drift(first, second)
  claim if least >= 0 { gap >= 0 }
  claim if least > 0 { gap > 0 }

  slope = 6 * (second.delay - first.delay)
  if least >= 0 {
    overlap.line_stays_up((there - here) * 100_000, slope, change.speeds, speed)
  }

  if least > 0 {
    overlap.line_stays_up((there - here) * 100_000 - 1, slope, change.speeds, speed)
  }
}

// What `Event.seen_by` gives for this role's device.
spec fn Role.sees(self, event: Event) -> Event { Event { ..event, from: @from, to: @to } }

spec fn effect_of(edge: Edge, event: Event) -> Int {
  position(if edge.before < event.at { edge.before } else { edge.after }, edge.delay, event.speed)
}

proof fn least_gap_is_reached(first: Edge, second: Edge, change: Change, at: Place) {
  spec event = change.event(at, change.tightest(first, second))
  claim change.includes(event)
  claim effect_of(second, event) - effect_of(first, event) == change.least_gap(first, second, at)

  slope = 6 * (second.delay - first.delay)
  prove change.least_drift(first, second) == slope * event.speed.turns
}

// The place at this angle, in the turn from `first` on.
spec fn place_from(first: Int, angle: Int) -> Int { first + (angle - first).floor_mod(3600) }

// Lost pulses and closed pauses.

// Whether `first` takes effect before `second` in each table by itself.
spec fn keeps_order(first: Edge, second: Edge, speed: Speed) -> Bool {
  first.before < second.before
    and position(first.before, first.delay, speed) < position(second.before, second.delay, speed)
    and position(first.after, first.delay, speed) < position(second.after, second.delay, speed)
}

proof fn found_disorder_is_real(first: Edge, second: Edge, change: Change, angle: Angle) {
  require change.finds_disorder(first, second, angle)

  spec event = change.event(place_from(first.before + 1, angle), change.tightest(first, second))
  claim change.includes(event), event.at.floor_mod(3600) == angle
  claim effect_of(second, event) <= effect_of(first, event)

  least_gap_is_reached(first, second, change, event.at)
}

proof fn real_disorder_is_found(first: Edge, second: Edge, change: Change, event: Event) {
  require change.includes(event), effect_of(second, event) <= effect_of(first, event)
  require keeps_order(first, second, event.speed)

  claim change.finds_disorder(first, second, event.at.floor_mod(3600))
  claim second.before != second.after

  prove first.before < event.at <= second.before

  drift_is_least(first.before, first, second.after, second, change, event.speed)
}

proof fn tables_keep_order(role: Role, pulse: Pulse, next: Pulse, speed: Speed) {
  require keeps_its_pulses(role.device, role.from), keeps_its_pulses(role.device, role.to)
  require role.device.pulses.has(pulse), role.device.pulses.has(next)
  require is_in_band(speed, role.from), is_in_band(speed, role.to)

  spec stop = role.stop(pulse, 0)
  claim keeps_order(role.start(pulse, 0), stop, speed)
  claim keeps_order(stop, role.start(next, if next.on <= pulse.on { 1 } else { 0 }), speed)

  delays = role.device.delays
  prove is_in_band_or_still(at_rpm(0), role.from)
  prove not is_lost(pulse, delays, role.from) and not runs_into(pulse, next, delays, role.from)
  prove not is_lost(pulse, delays, role.to) and not runs_into(pulse, next, delays, role.to)
}

proof fn real_break_is_found(role: Role, change: Change, event: Event) {
  require keeps_its_pulses(role.device, role.from), keeps_its_pulses(role.device, role.to)
  require is_in_band(event.speed, role.from), is_in_band(event.speed, role.to)
  require change.includes(event), role.sees(event).breaks_a_pulse(role.device)

  spec angle = event.at.floor_mod(3600)
  claim role.is_moved()
    and any pulse in role.device.pulses { change.finds_break(role, pulse, angle) }

  seen = role.sees(event)
  prove every pulse in role.device.pulses {
    every next in role.device.pulses {
      if seen.ends(role.device, pulse, 0) <= seen.begins(role.device, pulse, 0)
          or seen.begins(role.device, next, if next.on <= pulse.on { 1 } else { 0 })
            <= seen.ends(role.device, pulse, 0) {
        role.is_moved() and change.finds_break(role, pulse, angle)
      }
    }
  } by {
    tables_keep_order(role, pulse, next, event.speed)
    stop = role.stop(pulse, 0)
    if seen.ends(role.device, pulse, 0) <= seen.begins(role.device, pulse, 0) {
      real_disorder_is_found(role.start(pulse, 0), stop, change, event)
    } else {
      real_disorder_is_found(
        stop,
        role.start(next, if next.on <= pulse.on { 1 } else { 0 }),
        change,
        event,
      )
    }
  }
}

// It only takes one event to show harm.
proof fn harm_is_shown(plan: Plan, change: Change, angle: Int, event: Event) {
  require change.includes(event), event.at.floor_mod(3600) == angle, event.does_harm(plan)

  claim change.can_harm(plan, angle)
}

proof fn found_break_is_real(plan: Plan, role: Role, pulse: Pulse, change: Change, angle: Angle) {
  require role.is_in(plan, change),
    role.device.pulses.has(pulse),
    change.finds_break(role, pulse, angle)

  claim change.can_harm(plan, angle)

  (start, stop) = (role.start(pulse, 0), role.stop(pulse, 0))
  if change.finds_disorder(start, stop, angle) {
    found_disorder_is_real(start, stop, change, angle)
    event = change.event(place_from(start.before + 1, angle), change.tightest(start, stop))
    prove event.seen_by(plan, role.device).breaks_a_pulse(role.device)
  } else if role.device.pulses.first_where(next => change.finds_join(role, pulse, next, angle))
      is some(next) {
    later = role.start(next, if next.on <= pulse.on { 1 } else { 0 })
    found_disorder_is_real(stop, later, change, angle)
    event = change.event(place_from(stop.before + 1, angle), change.tightest(stop, later))
    prove event.seen_by(plan, role.device).breaks_a_pulse(role.device)
  }
}

// Conflicts.

spec fn is_played(span: Span, event: Event) -> Bool {
  match span.presence {
    :both => true
    :old_only => span.start.before < event.at
    :new_only => span.start.before >= event.at
    :neither => false
  }
}

// A role's pulses are timed and played as the rules say.
proof fn role_is_true(
  plan: Plan,
  role: Role,
  pulse: Pulse,
  lap: Lap,
  change: Change,
  event: Event,
) {
  require role.is_in(plan, change), change.includes(event)

  spec (span, seen) = (role.span(pulse, lap), event.seen_by(plan, role.device))
  claim seen == role.sees(event)
  claim effect_of(span.start, event) == seen.begins(role.device, pulse, lap)
  claim effect_of(span.stop, event) == seen.ends(role.device, pulse, lap)
  claim event.plays(plan, role.device, pulse, lap) == is_played(span, event)
}

// Whether both are played, and they overlap or one of them is lost.
spec fn clash(x: Span, y: Span, event: Event) -> Bool {
  is_played(x, event)
    and is_played(y, event)
    and (effect_of(x.stop, event) <= effect_of(x.start, event)
      or effect_of(y.stop, event) <= effect_of(y.start, event)
      or (effect_of(y.start, event) < effect_of(x.stop, event)
        and effect_of(x.start, event) < effect_of(y.stop, event)))
}

// If neither pulse comes first at every speed, then on the way from one end of the band to the
// other, their middles pass each other.
proof fn meeting_has_a_speed(x: Span, y: Span, change: Change, at: Place) {
  require change.can_meet(x, y, at)

  claim any speed: Speed {
    is_in_band(speed, change.speeds) and clash(x, y, change.event(at, speed))
  }

  least_gap_is_reached(x.stop, y.start, change, at)
  least_gap_is_reached(y.stop, x.start, change, at)
  (one, other) = (change.tightest(x.stop, y.start), change.tightest(y.stop, x.start))
  if not clash(x, y, change.event(at, one)) and not clash(x, y, change.event(at, other)) {
    at_rest =
      100_000 * (y.start.signal(at) + y.stop.signal(at) - x.start.signal(at) - x.stop.signal(at))
    slope = 6 * (y.start.delay + y.stop.delay - x.start.delay - x.stop.delay)
    middles_are_a_line(x, y, change, at, one)
    middles_are_a_line(x, y, change, at, other)
    prove at_rest + slope * one.turns < 0 and at_rest + slope * other.turns > 0
    overlap.line_crosses_zero(at_rest, slope, change.speeds)
    speed = Speed { turns: at_rest.abs(), minutes: slope.abs() }
    middles_are_a_line(x, y, change, at, speed)
  }
}

proof fn middles_are_a_line(x: Span, y: Span, change: Change, at: Place, speed: Speed) {
  spec event = change.event(at, speed)
  claim effect_of(y.start, event)
      + effect_of(y.stop, event)
      - effect_of(x.start, event)
      - effect_of(x.stop, event)
    == 100_000 * (y.start.signal(at) + y.stop.signal(at) - x.start.signal(at) - x.stop.signal(at))
        * speed.minutes
      + 6 * (y.start.delay + y.stop.delay - x.start.delay - x.stop.delay) * speed.turns
}

spec fn is_pulse(span: Span) -> Bool { span.start.before < span.stop.before }

proof fn signal_is_a_pulse(role: Role, pulse: Pulse, lap: Lap) {
  require keeps_its_pulses(role.device, role.from), role.device.pulses.has(pulse)

  claim is_pulse(role.span(pulse, lap))

  prove is_in_band_or_still(at_rpm(0), role.from)
    and not is_lost(pulse, role.device.delays, role.from)
}

// Every place in a stretch is as good as its last.
proof fn stretches_are_even(x: Span, y: Span, change: Change, i: Int, at: Place) {
  require is_pulse(x), is_pulse(y), 1 <= i < 4
  require signals_in_order(x, y)[i - 1] < at <= signals_in_order(x, y)[i]

  claim change.can_meet(x, y, at) == change.can_meet(x, y, signals_in_order(x, y)[i])
}

proof fn found_meeting_is_real(x: Span, y: Span, change: Change, angle: Angle) {
  require is_pulse(x), is_pulse(y), change.finds_meeting(x, y, angle)

  claim any event: Event {
    change.includes(event) and event.at.floor_mod(3600) == angle and clash(x, y, event)
  }

  signals = signals_in_order(x, y)
  prove every i in 1..4 {
    if change.can_meet(x, y, signals[i]) and is_passed(angle, signals[i - 1] + 1, signals[i]) {
      any event: Event {
        change.includes(event) and event.at.floor_mod(3600) == angle and clash(x, y, event)
      }
    }
  } by {
    at = place_from(signals[i - 1] + 1, angle)

    // What the search found at the end of this stretch holds here too.
    stretches_are_even(x, y, change, i, at)
    meeting_has_a_speed(x, y, change, at)
  }
}

proof fn clash_is_harm(
  plan: Plan,
  a: Role,
  x: Pulse,
  b: Role,
  y: Pulse,
  lap: Lap,
  change: Change,
  event: Event,
) {
  require a.is_in(plan, change), b.is_in(plan, change), change.includes(event)
  require plan.forbids(a.device, b.device), a.device.pulses.has(x), b.device.pulses.has(y)
  require clash(a.span(x, 0), b.span(y, lap), event)

  claim event.does_harm(plan) or seen_from(lap, event).does_harm(plan)

  role_is_true(plan, a, x, 0, change, event)
  role_is_true(plan, b, y, lap, change, event)
  (for_a, for_b) = (event.seen_by(plan, a.device), event.seen_by(plan, b.device))
  laps_are_alike(plan, b.device, y, lap, lap, event)

  // Either of the two may be lost, which is harm too. Otherwise they overlap.
  if for_a.ends(a.device, x, 0) <= for_a.begins(a.device, x, 0) {
    prove for_a.breaks_a_pulse(a.device)
  } else if for_b.ends(b.device, y, lap) <= for_b.begins(b.device, y, lap) {
    prove seen_from(lap, event).seen_by(plan, b.device).breaks_a_pulse(b.device)
  } else {
    prove event.overlaps(plan, a.device, x, b.device, y, lap)
  }
}

// The same change, with its laps counted from `lap`.
spec fn seen_from(lap: Int, event: Event) -> Event { Event { ..event, at: event.at - 3600 * lap } }

proof fn laps_are_alike(
  plan: Plan,
  device: Device,
  pulse: Pulse,
  lap: Int,
  origin: Int,
  event: Event,
) {
  spec shift = position(3600 * origin, 0, event.speed)
  spec here = event.seen_by(plan, device)
  spec there = seen_from(origin, event).seen_by(plan, device)
  claim here.begins(device, pulse, lap) == there.begins(device, pulse, lap - origin) + shift
  claim here.ends(device, pulse, lap) == there.ends(device, pulse, lap - origin) + shift
  claim event.plays(plan, device, pulse, lap)
    == seen_from(origin, event).plays(plan, device, pulse, lap - origin)
}

proof fn found_collision_is_real(
  plan: Plan,
  a: Role,
  x: Pulse,
  b: Role,
  y: Pulse,
  change: Change,
  angle: Angle,
) {
  require a.is_in(plan, change),
    b.is_in(plan, change),
    plan.forbids(a.device, b.device),
    a.device.pulses.has(x),
    b.device.pulses.has(y)
  require keeps_its_pulses(a.device, a.from), keeps_its_pulses(b.device, b.from)
  require change.finds_collision(a, x, b, y, angle)

  claim change.can_harm(plan, angle)

  (first, last) = change.laps_to_try(a, x, b, y)
  prove every lap in first..last + 1 {
    if change.finds_meeting(a.span(x, 0), b.span(y, lap), angle) { change.can_harm(plan, angle) }
  } by {
    signal_is_a_pulse(a, x, 0)
    signal_is_a_pulse(b, y, lap)
    found_meeting_is_real(a.span(x, 0), b.span(y, lap), change, angle)
    prove every event: Event {
      if change.includes(event)
          and event.at.floor_mod(3600) == angle
          and clash(a.span(x, 0), b.span(y, lap), event) {
        change.can_harm(plan, angle)
      }
    } by {
      clash_is_harm(plan, a, x, b, y, lap, change, event)
      harm_is_shown(
        plan,
        change,
        angle,
        if event.does_harm(plan) { event } else { seen_from(lap, event) },
      )
    }
  }
}

// Whether each of `x` and the `y` of this lap could start before the other stops.
spec fn Change.is_near(self, a: Role, x: Pulse, b: Role, y: Pulse, lap: Int) -> Bool {
  (own, other) = (a.span(x, 0), b.span(y, 0))
  @worst_gap(own.stop, other.start) + lap * turn < 0
    and @worst_gap(other.stop, own.start) - lap * turn < 0
}

proof fn only_near_laps_meet(
  plan: Plan,
  a: Role,
  x: Pulse,
  b: Role,
  y: Pulse,
  lap: Int,
  change: Change,
  event: Event,
) {
  require a.is_in(plan, change), b.is_in(plan, change)
  require change.includes(event), event.overlaps(plan, a.device, x, b.device, y, lap)

  claim change.is_near(a, x, b, y, lap)

  (own, other) = (a.span(x, 0), b.span(y, 0))
  (for_a, for_b) = (event.seen_by(plan, a.device), event.seen_by(plan, b.device))
  (x_on, x_off) = (for_a.goes_on(a.device, x, 0), for_a.goes_off(a.device, x, 0))
  (y_on, y_off) = (for_b.goes_on(b.device, y, lap), for_b.goes_off(b.device, y, lap))
  drift_is_least(x_off, own.stop, y_on, other.start, change, event.speed)
  drift_is_least(y_off, other.stop, x_on, own.start, change, event.speed)
}

// Whether a change at `at` comes after one of the four signals, and in time for another.
spec fn is_among_signals(at: Int, x: Span, y: Span) -> Bool {
  signals_in_order(x, y)[0] < at <= signals_in_order(x, y)[3]
}

// An overlap takes an edge from each table.
proof fn overlap_is_mixed(
  plan: Plan,
  a: Role,
  x: Pulse,
  b: Role,
  y: Pulse,
  lap: Lap,
  change: Change,
  event: Event,
) {
  require is_safe(plan, change.from), is_safe(plan, change.to), plan.forbids(a.device, b.device)
  require a.is_in(plan, change), b.is_in(plan, change)
  require a.device.pulses.has(x), b.device.pulses.has(y)
  require is_pulse(a.span(x, 0)), is_pulse(b.span(y, lap))
  require change.includes(event), event.overlaps(plan, a.device, x, b.device, y, lap)

  claim is_among_signals(event.at, a.span(x, 0), b.span(y, lap))
  claim may_collide(a, b)

  table_keeps_apart(plan, a.device, x, b.device, y, lap, change.from, event.speed)
  table_keeps_apart(plan, a.device, x, b.device, y, lap, change.to, event.speed)
}

proof fn table_keeps_apart(
  plan: Plan,
  a: Device,
  x: Pulse,
  b: Device,
  y: Pulse,
  lap: Lap,
  band: Band,
  speed: Speed,
) {
  require is_safe(plan, band), is_in_band(speed, band), plan.forbids(a, b)
  require plan.devices.has(a), plan.devices.has(b), a.pulses.has(x), b.pulses.has(y)

  claim plan.leaves_out(a, band)
    or plan.leaves_out(b, band)
    or max(rules.begins(x, 0, a.delays, band, speed), rules.begins(y, lap, b.delays, band, speed))
      >= min(rules.ends(x, 0, a.delays, band, speed), rules.ends(y, lap, b.delays, band, speed))

  if not plan.leaves_out(a, band) and not plan.leaves_out(b, band) {
    prove not meet_at(a, x, b, y, band, speed)
  }
}

proof fn real_meeting_is_possible(x: Span, y: Span, change: Change, event: Event) {
  require change.includes(event), is_played(x, event), is_played(y, event)
  require is_among_signals(event.at, x, y)
  require effect_of(y.start, event) < effect_of(x.stop, event),
    effect_of(x.start, event) < effect_of(y.stop, event)

  claim change.can_meet(x, y, event.at)

  at = event.at
  drift_is_least(x.stop.signal(at), x.stop, y.start.signal(at), y.start, change, event.speed)
  drift_is_least(y.stop.signal(at), y.stop, x.start.signal(at), x.start, change, event.speed)
}

proof fn possible_meeting_is_found(x: Span, y: Span, change: Change, at: Place) {
  require is_pulse(x), is_pulse(y), change.can_meet(x, y, at)
  require is_among_signals(at, x, y)

  claim change.finds_meeting(x, y, at.floor_mod(3600))

  signals = signals_in_order(x, y)
  i = if at <= signals[1] { 1 } else if at <= signals[2] { 2 } else { 3 }

  // The search tries the last place of this stretch, and gets the same answer.
  stretches_are_even(x, y, change, i, at)
}

// If a near lap isn't tried, each table has one of the two pulses. A change that plays both also
// plays the `y` that's furthest from `x`, and that lap is tried.
proof fn a_tried_lap_meets(
  a: Role,
  x: Pulse,
  b: Role,
  y: Pulse,
  lap: Lap,
  change: Change,
  at: Place,
) {
  spec own = a.span(x, 0)

  require change.is_near(a, x, b, y, lap), is_pulse(own), is_pulse(b.span(y, lap))
  require change.can_meet(own, b.span(y, lap), at), is_among_signals(at, own, b.span(y, lap))

  claim change.finds_collision(a, x, b, y, at.floor_mod(3600))

  (first, last) = change.laps_to_try(a, x, b, y)
  tried = if first <= lap <= last { lap } else { first }
  prove change.can_meet(own, b.span(y, tried), at) and is_among_signals(at, own, b.span(y, tried))
  possible_meeting_is_found(own, b.span(y, tried), change, at)
  collision_is_shown(a, x, b, y, tried, change, at.floor_mod(3600))
}

// It only takes one of the laps that are tried.
proof fn collision_is_shown(
  a: Role,
  x: Pulse,
  b: Role,
  y: Pulse,
  lap: Lap,
  change: Change,
  angle: Int,
) {
  require change.laps_to_try(a, x, b, y).0 <= lap <= change.laps_to_try(a, x, b, y).1
  require change.finds_meeting(a.span(x, 0), b.span(y, lap), angle)

  claim change.finds_collision(a, x, b, y, angle)
}

proof fn real_conflict_is_found(
  plan: Plan,
  a: Role,
  x: Pulse,
  b: Role,
  y: Pulse,
  lap: Int,
  change: Change,
  event: Event,
) {
  require is_safe(plan, change.from), is_safe(plan, change.to)
  require a.is_in(plan, change),
    b.is_in(plan, change),
    a.device.pulses.has(x),
    b.device.pulses.has(y)
  require plan.conflicts.has((a.device.output, b.device.output)),
    change.includes(event),
    event.overlaps(plan, a.device, x, b.device, y, lap)

  claim change.finds_conflict(plan, a, b.device, event.at.floor_mod(3600))

  only_near_laps_meet(plan, a, x, b, y, lap, change, event)
  signal_is_a_pulse(a, x, 0)
  signal_is_a_pulse(b, y, lap)
  role_is_true(plan, a, x, 0, change, event)
  role_is_true(plan, b, y, lap, change, event)
  overlap_is_mixed(plan, a, x, b, y, lap, change, event)
  real_meeting_is_possible(a.span(x, 0), b.span(y, lap), change, event)
  a_tried_lap_meets(a, x, b, y, lap, change, event.at)
}

// A conflict is only searched from the side of its lower output.
proof fn real_conflict_is_found_either_way(
  plan: Plan,
  a: Role,
  b: Role,
  change: Change,
  event: Event,
) {
  require is_safe(plan, change.from), is_safe(plan, change.to)
  require a.is_in(plan, change), b.is_in(plan, change), plan.forbids(a.device, b.device)
  require change.includes(event), event.brings_together(plan, a.device, b.device)

  spec angle = event.at.floor_mod(3600)
  claim change.finds_conflict(plan, a, b.device, angle)
    or change.finds_conflict(plan, b, a.device, angle)

  prove every x in a.device.pulses {
    every y in b.device.pulses {
      every lap: Int {
        if event.overlaps(plan, a.device, x, b.device, y, lap) {
          change.finds_conflict(plan, a, b.device, angle)
            or change.finds_conflict(plan, b, a.device, angle)
        }
      }
    }
  } by {
    if plan.conflicts.has((a.device.output, b.device.output)) {
      real_conflict_is_found(plan, a, x, b, y, lap, change, event)
    } else {
      laps_are_alike(plan, a.device, x, 0, lap, event)
      laps_are_alike(plan, b.device, y, lap, lap, event)
      real_conflict_is_found(plan, b, y, a, x, -lap, change, seen_from(lap, event))
    }
  }
}

// The whole search.

proof fn real_harm_is_found(plan: Plan, change: Change, event: Event) {
  require is_safe(plan, change.from), is_safe(plan, change.to)
  require change.includes(event), event.does_harm(plan)

  spec angle = event.at.floor_mod(3600)
  claim any a in plan.devices { change.finds_harm(plan, a, angle) }

  prove every a in plan.devices {
    if is_in_either(plan, a, event.from, event.to) and event.seen_by(plan, a).breaks_a_pulse(a) {
      change.finds_harm(plan, a, angle)
    }
  } by {
    real_break_is_found(change.role_of(plan, a), change, event)
  }

  prove every a in plan.devices {
    every b in plan.devices {
      if plan.forbids(a, b) and event.brings_together(plan, a, b) {
        change.finds_harm(plan, a, angle) or change.finds_harm(plan, b, angle)
      }
    }
  } by {
    real_conflict_is_found_either_way(
      plan,
      change.role_of(plan, a),
      change.role_of(plan, b),
      change,
      event,
    )
  }
}

proof fn found_harm_is_real(plan: Plan, device: Device, change: Change, angle: Angle) {
  require is_safe(plan, change.from), is_safe(plan, change.to)
  require plan.devices.has(device), change.finds_harm(plan, device, angle)

  claim change.can_harm(plan, angle)

  a = change.role_of(plan, device)
  prove every pulse in device.pulses {
    if a.is_moved() and change.finds_break(a, pulse, angle) { change.can_harm(plan, angle) }
  } by {
    found_break_is_real(plan, a, pulse, change, angle)
  }

  prove every other in plan.devices {
    if change.finds_conflict(plan, a, other, angle) { change.can_harm(plan, angle) }
  } by {
    b = change.role_of(plan, other)
    prove every x in device.pulses {
      every y in other.pulses {
        if change.finds_collision(a, x, b, y, angle) { change.can_harm(plan, angle) }
      }
    } by {
      found_collision_is_real(plan, a, x, b, y, change, angle)
    }
  }
}

proof fn just_the_harm_is_found(plan: Plan, change: Change) {
  require is_safe(plan, change.from), is_safe(plan, change.to)

  claim every angle in 0..3600 {
    change.can_harm(plan, angle) == any a in plan.devices { change.finds_harm(plan, a, angle) }
  }

  prove every event: Event {
    if change.includes(event) and event.does_harm(plan) {
      any a in plan.devices { change.finds_harm(plan, a, event.at.floor_mod(3600)) }
    }
  } by {
    real_harm_is_found(plan, change, event)
  }

  prove every angle in 0..3600 {
    every a in plan.devices {
      if change.finds_harm(plan, a, angle) { change.can_harm(plan, angle) }
    }
  } by {
    found_harm_is_real(plan, a, change, angle)
  }
}
