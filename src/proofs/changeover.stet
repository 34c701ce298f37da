part of changeover

// What the search finds. The lemmas below show that it's just the harm in change_rules.stet.

spec fn Change.finds_disorder(self, first: Edge, second: Edge, angle: Int) -> Bool {
  opaque

  @least_gap(first, second, second.signal(@from)) <= 0
    and is_passed(angle, first.signal(@from) + 1, second.signal(@from))
}

spec fn Change.finds_join(self, role: Role, pulse: Pulse, next: Pulse, angle: Int) -> Bool {
  @finds_disorder(
    stop_of(pulse, 0, role),
    start_of(next, if next.on <= pulse.on { 1 } else { 0 }, role),
    angle,
  )
}

spec fn Change.finds_break(self, role: Role, pulse: Pulse, angle: Int) -> Bool {
  @finds_disorder(start_of(pulse, 0, role), stop_of(pulse, 0, role), angle)
    or any next in role.device.pulses { @finds_join(role, pulse, next, angle) }
}

spec fn Change.finds_meeting(self, x: Span, y: Span, angle: Int) -> Bool {
  opaque

  signals = signals_in_order(x, y, @from)
  any i in 1..4 {
    @can_meet(x, y, signals[i]) and is_passed(angle, signals[i - 1] + 1, signals[i])
  }
}

spec fn Change.finds_collision(self, a: Role, x: Pulse, b: Role, y: Pulse, angle: Int) -> Bool {
  opaque

  (first, last) = @search_for(a, b).narrow(@near_laps(a, x, b, y))
  any lap in first..last + 1 { @finds_meeting(span_of(x, 0, a), span_of(y, lap, b), angle) }
}

spec fn Change.finds_conflict(self, plan: Plan, a: Role, device: Device, angle: Int) -> Bool {
  plan.conflicts.has((a.device.output, device.output))
    and role_of(plan, device, @from, @to) is some(b)
    and (@affects(a) or @affects(b))
    and any x in a.device.pulses {
      any y in b.device.pulses { @finds_collision(a, x, b, y, angle) }
    }
}

spec fn Change.finds_harm(self, plan: Plan, device: Device, angle: Int) -> Bool {
  a = role_of(plan, device, @from, @to) else return false
  (@moves(a) and any pulse in device.pulses { @finds_break(a, pulse, angle) })
    or any b in plan.devices { @finds_conflict(plan, a, b, angle) }
}

spec fn Role.is_in(self, plan: Plan, a: Band, b: Band) -> Bool {
  plan.devices.has(@device) and role_of(plan, @device, a, b) is some(role) and role.only == @only
}

// The events that a Change stands for.

spec fn Change.includes(self, event: Event) -> Bool {
  event.from == @from and event.to == @to and is_in_band(event.speed, @speeds)
}

spec fn Change.event(self, at: Int, speed: Speed) -> Event {
  Event { from: @from, to: @to, at, speed }
}

spec fn Change.can_harm(self, plan: Plan, angle: Int) -> Bool {
  opaque

  any event: Event {
    @includes(event) and event.at.floor_mod(3600) == angle and event.does_harm(plan)
  }
}

pub proof fn common_speeds(a: Band, b: Band) {
  claim share_a_speed(a, b) == (max(a.slowest, b.slowest) <= min(a.fastest, b.fastest))

  slowest = at_rpm(max(a.slowest, b.slowest))
  prove if slowest.turns <= min(a.fastest, b.fastest) {
    is_in_band(slowest, a) and is_in_band(slowest, b)
  }
}

proof fn harm_is_in_one_direction(plan: Plan, a: Band, b: Band, speeds: Band, angle: Int) {
  require speeds.slowest == max(a.slowest, b.slowest), speeds.fastest == min(a.fastest, b.fastest)

  spec there = Change { from: a, to: b, speeds }
  spec back = Change { from: b, to: a, speeds }
  claim (there.can_harm(plan, angle) or back.can_harm(plan, angle))
    == any event: Event { event.is_allowed(a, b, angle) and event.does_harm(plan) }
}

// Gaps between two edges.

// The speed at which `least_drift` is reached.
spec fn Change.tightest(self, first: Edge, second: Edge) -> Speed {
  at_rpm(if second.delay >= first.delay { @speeds.slowest } else { @speeds.fastest })
}

// No speed leaves a smaller gap between the effects of signals at `here` and `there`.
proof fn drift_is_least(
  here: Int,
  first: Edge,
  there: Int,
  second: Edge,
  change: Change,
  speed: Speed,
) {
  require is_in_band(speed, change.speeds)

  spec gap = position(there, second.delay, speed) - position(here, first.delay, speed)
  spec least = (there - here) * 100_000 + change.least_drift(first, second)
  claim if least >= 0 { gap >= 0 }
  claim if least > 0 { gap > 0 }

  slope = 6 * (second.delay - first.delay)
  if least >= 0 {
    overlap.line_stays_up((there - here) * 100_000, slope, change.speeds, speed)
  }

  if least > 0 {
    overlap.line_stays_up((there - here) * 100_000 - 1, slope, change.speeds, speed)
  }
}

// What `Event.seen_by` gives, for a device that's in just the table `only`, or else in both.
spec fn timed_for(only: Band?, event: Event) -> Event {
  Event { ..event, from: only else event.from, to: only else event.to }
}

spec fn effect_of(edge: Edge, event: Event) -> Int {
  timed_for(edge.only, event).lands(edge.planned, edge.delay)
}

proof fn least_gap_is_reached(first: Edge, second: Edge, change: Change, at: Place) {
  spec event = change.event(at, change.tightest(first, second))
  claim change.includes(event)
  claim effect_of(second, event) - effect_of(first, event) == change.least_gap(first, second, at)

  slope = 6 * (second.delay - first.delay)
  prove change.least_drift(first, second) == slope * event.speed.turns
}

// The place at this angle, in the turn from `first` on.
spec fn place_from(first: Int, angle: Int) -> Int { first + (angle - first).floor_mod(3600) }

// Lost pulses and closed pauses.

spec fn keeps_order(first: Edge, second: Edge, band: Band, speed: Speed) -> Bool {
  lands(first.planned, first.delay, first.only else band, speed)
    < lands(second.planned, second.delay, second.only else band, speed)
}

proof fn found_disorder_is_real(first: Edge, second: Edge, change: Change, angle: Angle) {
  require change.finds_disorder(first, second, angle)

  spec event =
    change.event(place_from(first.signal(change.from) + 1, angle), change.tightest(first, second))
  claim change.includes(event), event.at.floor_mod(3600) == angle
  claim effect_of(second, event) <= effect_of(first, event)

  least_gap_is_reached(first, second, change, event.at)
}

proof fn real_disorder_is_found(first: Edge, second: Edge, change: Change, event: Event) {
  require change.includes(event), effect_of(second, event) <= effect_of(first, event)
  require keeps_order(first, second, change.from, at_rpm(0))
  require keeps_order(first, second, change.from, event.speed)
  require keeps_order(first, second, change.to, event.speed)

  claim change.finds_disorder(first, second, event.at.floor_mod(3600))
  claim second.signal(change.from) != second.signal(change.to)

  prove first.signal(change.from) < event.at <= second.signal(change.from)

  drift_is_least(
    first.signal(change.from),
    first,
    second.signal(change.to),
    second,
    change,
    event.speed,
  )
}

proof fn table_keeps_order(role: Role, pulse: Pulse, next: Pulse, band: Band, speed: Speed) {
  require keeps_its_pulses(role.device, role.only else band),
    role.device.pulses.has(pulse),
    role.device.pulses.has(next)
  require is_in_band_or_still(speed, role.only else band)

  spec stop = stop_of(pulse, 0, role)
  claim keeps_order(start_of(pulse, 0, role), stop, band, speed)
  claim keeps_order(
    stop,
    start_of(next, if next.on <= pulse.on { 1 } else { 0 }, role),
    band,
    speed,
  )

  prove not is_lost(pulse, role.device.delays, role.only else band)
    and not runs_into(pulse, next, role.device.delays, role.only else band)
}

proof fn real_break_is_found(role: Role, change: Change, event: Event) {
  require keeps_its_pulses(role.device, role.only else change.from),
    keeps_its_pulses(role.device, role.only else change.to)
  require role.only is none or role.only == change.from or role.only == change.to
  require change.includes(event), timed_for(role.only, event).breaks_a_pulse(role.device)

  spec angle = event.at.floor_mod(3600)
  claim change.moves(role)
    and any pulse in role.device.pulses { change.finds_break(role, pulse, angle) }

  seen = timed_for(role.only, event)
  prove every pulse in role.device.pulses {
    every next in role.device.pulses {
      if seen.ends(role.device, pulse, 0) <= seen.begins(role.device, pulse, 0)
          or seen.begins(role.device, next, if next.on <= pulse.on { 1 } else { 0 })
            <= seen.ends(role.device, pulse, 0) {
        change.moves(role) and change.finds_break(role, pulse, angle)
      }
    }
  } by {
    table_keeps_order(role, pulse, next, change.from, at_rpm(0))
    table_keeps_order(role, pulse, next, change.from, event.speed)
    table_keeps_order(role, pulse, next, change.to, event.speed)
    stop = stop_of(pulse, 0, role)
    if seen.ends(role.device, pulse, 0) <= seen.begins(role.device, pulse, 0) {
      real_disorder_is_found(start_of(pulse, 0, role), stop, change, event)
    } else {
      real_disorder_is_found(
        stop,
        start_of(next, if next.on <= pulse.on { 1 } else { 0 }, role),
        change,
        event,
      )
    }
  }
}

// It only takes one event to show harm.
proof fn harm_is_shown(plan: Plan, change: Change, angle: Int, event: Event) {
  require change.includes(event), event.at.floor_mod(3600) == angle, event.does_harm(plan)

  claim change.can_harm(plan, angle)
}

proof fn found_break_is_real(plan: Plan, role: Role, pulse: Pulse, change: Change, angle: Angle) {
  require role.is_in(plan, change.from, change.to),
    role.device.pulses.has(pulse),
    change.finds_break(role, pulse, angle)

  claim change.can_harm(plan, angle)

  (start, stop) = (start_of(pulse, 0, role), stop_of(pulse, 0, role))
  if change.finds_disorder(start, stop, angle) {
    found_disorder_is_real(start, stop, change, angle)
    event =
      change.event(place_from(start.signal(change.from) + 1, angle), change.tightest(start, stop))
    prove event.seen_by(plan, role.device).breaks_a_pulse(role.device)
  } else if role.device.pulses.first_where(next => change.finds_join(role, pulse, next, angle))
      is some(next) {
    later = start_of(next, if next.on <= pulse.on { 1 } else { 0 }, role)
    found_disorder_is_real(stop, later, change, angle)
    event =
      change.event(place_from(stop.signal(change.from) + 1, angle), change.tightest(stop, later))
    prove event.seen_by(plan, role.device).breaks_a_pulse(role.device)
  }
}

// Conflicts.

spec fn is_played(span: Span, event: Event) -> Bool {
  only = span.start.only else return true
  only == if span.start.signal(only) < event.at { event.from } else { event.to }
}

// A role's pulses are timed and played as the rules say.
proof fn role_is_true(plan: Plan, role: Role, pulse: Pulse, lap: Lap, event: Event) {
  require role.is_in(plan, event.from, event.to)

  claim event.seen_by(plan, role.device) == timed_for(role.only, event)
  claim event.plays(plan, role.device, pulse, lap) == is_played(span_of(pulse, lap, role), event)
}

// Whether both are played, and they overlap or one of them is lost.
spec fn clash(x: Span, y: Span, event: Event) -> Bool {
  is_played(x, event)
    and is_played(y, event)
    and (effect_of(x.stop, event) <= effect_of(x.start, event)
      or effect_of(y.stop, event) <= effect_of(y.start, event)
      or (effect_of(y.start, event) < effect_of(x.stop, event)
        and effect_of(x.start, event) < effect_of(y.stop, event)))
}

// If neither pulse comes first at every speed, then on the way from one end of the band to the
// other, their middles pass each other.
proof fn meeting_has_a_speed(x: Span, y: Span, change: Change, at: Place) {
  require change.can_meet(x, y, at)

  claim any speed: Speed {
    is_in_band(speed, change.speeds) and clash(x, y, change.event(at, speed))
  }

  least_gap_is_reached(x.stop, y.start, change, at)
  least_gap_is_reached(y.stop, x.start, change, at)
  (one, other) = (change.tightest(x.stop, y.start), change.tightest(y.stop, x.start))
  if not clash(x, y, change.event(at, one)) and not clash(x, y, change.event(at, other)) {
    at_rest = 100_000 * (
      change.signal(y.start, at) + change.signal(y.stop, at) - change.signal(x.start, at)
        - change.signal(x.stop, at)
    )
    slope = 6 * (y.start.delay + y.stop.delay - x.start.delay - x.stop.delay)
    middles_are_a_line(x, y, change, at, one)
    middles_are_a_line(x, y, change, at, other)
    prove at_rest + slope * one.turns < 0 and at_rest + slope * other.turns > 0
    overlap.line_crosses_zero(at_rest, slope, change.speeds)
    speed = Speed { turns: at_rest.abs(), minutes: slope.abs() }
    middles_are_a_line(x, y, change, at, speed)
  }
}

proof fn middles_are_a_line(x: Span, y: Span, change: Change, at: Place, speed: Speed) {
  spec event = change.event(at, speed)
  claim effect_of(y.start, event)
      + effect_of(y.stop, event)
      - effect_of(x.start, event)
      - effect_of(x.stop, event)
    == 100_000
        * (
          change.signal(y.start, at) + change.signal(y.stop, at) - change.signal(x.start, at)
            - change.signal(x.stop, at)
        ) * speed.minutes
      + 6 * (y.start.delay + y.stop.delay - x.start.delay - x.stop.delay) * speed.turns
}

spec fn is_pulse(span: Span, band: Band) -> Bool {
  span.start.signal(band) < span.stop.signal(band)
}

proof fn signal_is_a_pulse(role: Role, pulse: Pulse, lap: Lap, band: Band) {
  require keeps_its_pulses(role.device, role.only else band), role.device.pulses.has(pulse)

  claim is_pulse(span_of(pulse, lap, role), band)

  table_keeps_order(role, pulse, pulse, band, at_rpm(0))
}

// Every place in a stretch is as good as its last.
proof fn stretches_are_even(x: Span, y: Span, change: Change, i: Int, at: Place) {
  require is_pulse(x, change.from), is_pulse(y, change.from), 1 <= i < 4
  require signals_in_order(x, y, change.from)[i - 1] < at <= signals_in_order(x, y, change.from)[i]

  claim change.can_meet(x, y, at) == change.can_meet(x, y, signals_in_order(x, y, change.from)[i])
}

proof fn found_meeting_is_real(x: Span, y: Span, change: Change, angle: Angle) {
  require is_pulse(x, change.from), is_pulse(y, change.from), change.finds_meeting(x, y, angle)

  claim any event: Event {
    change.includes(event) and event.at.floor_mod(3600) == angle and clash(x, y, event)
  }

  signals = signals_in_order(x, y, change.from)
  prove every i in 1..4 {
    if change.can_meet(x, y, signals[i]) and is_passed(angle, signals[i - 1] + 1, signals[i]) {
      any event: Event {
        change.includes(event) and event.at.floor_mod(3600) == angle and clash(x, y, event)
      }
    }
  } by {
    at = place_from(signals[i - 1] + 1, angle)

    // What the search found at the end of this stretch holds here too.
    stretches_are_even(x, y, change, i, at)
    meeting_has_a_speed(x, y, change, at)
  }
}

proof fn clash_is_harm(plan: Plan, a: Role, x: Pulse, b: Role, y: Pulse, lap: Lap, event: Event) {
  require a.is_in(plan, event.from, event.to), b.is_in(plan, event.from, event.to)
  require plan.forbids(a.device, b.device), a.device.pulses.has(x), b.device.pulses.has(y)
  require clash(span_of(x, 0, a), span_of(y, lap, b), event)

  claim event.does_harm(plan) or seen_from(lap, event).does_harm(plan)

  role_is_true(plan, a, x, 0, event)
  role_is_true(plan, b, y, lap, event)
  (for_a, for_b) = (event.seen_by(plan, a.device), event.seen_by(plan, b.device))
  laps_are_alike(plan, b.device, y, lap, lap, event)

  // Either of the two may be lost, which is harm too. Otherwise they overlap.
  if for_a.ends(a.device, x, 0) <= for_a.begins(a.device, x, 0) {
    prove for_a.breaks_a_pulse(a.device)
  } else if for_b.ends(b.device, y, lap) <= for_b.begins(b.device, y, lap) {
    prove seen_from(lap, event).seen_by(plan, b.device).breaks_a_pulse(b.device)
  } else {
    prove event.overlaps(plan, a.device, x, b.device, y, lap)
  }
}

// The same change, with its laps counted from `lap`.
spec fn seen_from(lap: Int, event: Event) -> Event { Event { ..event, at: event.at - 3600 * lap } }

proof fn laps_are_alike(
  plan: Plan,
  device: Device,
  pulse: Pulse,
  lap: Int,
  origin: Int,
  event: Event,
) {
  spec shift = position(3600 * origin, 0, event.speed)
  spec here = event.seen_by(plan, device)
  spec there = seen_from(origin, event).seen_by(plan, device)
  claim here.begins(device, pulse, lap) == there.begins(device, pulse, lap - origin) + shift
  claim here.ends(device, pulse, lap) == there.ends(device, pulse, lap - origin) + shift
  claim event.plays(plan, device, pulse, lap)
    == seen_from(origin, event).plays(plan, device, pulse, lap - origin)
}

proof fn found_collision_is_real(
  plan: Plan,
  a: Role,
  x: Pulse,
  b: Role,
  y: Pulse,
  change: Change,
  angle: Angle,
) {
  require a.is_in(plan, change.from, change.to),
    b.is_in(plan, change.from, change.to),
    plan.forbids(a.device, b.device),
    a.device.pulses.has(x),
    b.device.pulses.has(y)
  require keeps_its_pulses(a.device, a.only else change.from),
    keeps_its_pulses(b.device, b.only else change.from)
  require change.finds_collision(a, x, b, y, angle)

  claim change.can_harm(plan, angle)

  (first, last) = change.search_for(a, b).narrow(change.near_laps(a, x, b, y))
  prove every lap in first..last + 1 {
    if change.finds_meeting(span_of(x, 0, a), span_of(y, lap, b), angle) {
      change.can_harm(plan, angle)
    }
  } by {
    signal_is_a_pulse(a, x, 0, change.from)
    signal_is_a_pulse(b, y, lap, change.from)
    found_meeting_is_real(span_of(x, 0, a), span_of(y, lap, b), change, angle)
    prove every event: Event {
      if change.includes(event)
          and event.at.floor_mod(3600) == angle
          and clash(span_of(x, 0, a), span_of(y, lap, b), event) {
        change.can_harm(plan, angle)
      }
    } by {
      clash_is_harm(plan, a, x, b, y, lap, event)
      harm_is_shown(
        plan,
        change,
        angle,
        if event.does_harm(plan) { event } else { seen_from(lap, event) },
      )
    }
  }
}

proof fn only_near_laps_meet(
  plan: Plan,
  a: Role,
  x: Pulse,
  b: Role,
  y: Pulse,
  lap: Int,
  change: Change,
  event: Event,
) {
  require a.is_in(plan, change.from, change.to), b.is_in(plan, change.from, change.to)
  require change.includes(event), event.overlaps(plan, a.device, x, b.device, y, lap)

  claim change.near_laps(a, x, b, y).0 <= lap <= change.near_laps(a, x, b, y).1

  (own, other) = (span_of(x, 0, a), span_of(y, 0, b))
  (for_a, for_b) = (event.seen_by(plan, a.device), event.seen_by(plan, b.device))
  (x_on, x_off) = (
    for_a.signal(own.start.planned, a.device.delays.on),
    for_a.signal(own.stop.planned, a.device.delays.off),
  )
  y_on = for_b.signal(other.start.planned + 3600 * lap, b.device.delays.on)
  y_off = for_b.signal(other.stop.planned + 3600 * lap, b.device.delays.off)
  drift_is_least(x_off, own.stop, y_on, other.start, change, event.speed)
  drift_is_least(y_off, other.stop, x_on, own.start, change, event.speed)

  // Each has to be able to start before the other stops.
  prove change.worst_gap(own.stop, other.start) + lap * turn < 0
    and change.worst_gap(other.stop, own.start) - lap * turn < 0
}

// An overlap takes an edge from each table.
proof fn overlap_is_mixed(
  plan: Plan,
  a: Role,
  x: Pulse,
  b: Role,
  y: Pulse,
  lap: Lap,
  change: Change,
  event: Event,
) {
  require is_safe(plan, change.from), is_safe(plan, change.to), plan.forbids(a.device, b.device)
  require a.is_in(plan, change.from, change.to), b.is_in(plan, change.from, change.to)
  require a.device.pulses.has(x), b.device.pulses.has(y)
  require is_pulse(span_of(x, 0, a), change.from), is_pulse(span_of(y, lap, b), change.from)
  require change.includes(event), event.overlaps(plan, a.device, x, b.device, y, lap)

  spec signals = signals_in_order(span_of(x, 0, a), span_of(y, lap, b), change.from)
  claim signals[0] < event.at <= signals[3]
  claim change.affects(a) or change.affects(b)

  table_keeps_apart(plan, a.device, x, b.device, y, lap, change.from, event.speed)
  table_keeps_apart(plan, a.device, x, b.device, y, lap, change.to, event.speed)
}

proof fn table_keeps_apart(
  plan: Plan,
  a: Device,
  x: Pulse,
  b: Device,
  y: Pulse,
  lap: Lap,
  band: Band,
  speed: Speed,
) {
  require is_safe(plan, band), is_in_band(speed, band), plan.forbids(a, b)
  require plan.devices.has(a), plan.devices.has(b), a.pulses.has(x), b.pulses.has(y)

  claim plan.leaves_out(a, band)
    or plan.leaves_out(b, band)
    or max(rules.begins(x, 0, a.delays, band, speed), rules.begins(y, lap, b.delays, band, speed))
      >= min(rules.ends(x, 0, a.delays, band, speed), rules.ends(y, lap, b.delays, band, speed))

  if not plan.leaves_out(a, band) and not plan.leaves_out(b, band) {
    prove not meet_at(a, x, b, y, band, speed)
  }
}

proof fn real_meeting_is_possible(x: Span, y: Span, change: Change, event: Event) {
  require change.includes(event), is_played(x, event), is_played(y, event)
  require signals_in_order(x, y, change.from)[0]
    < event.at
    <= signals_in_order(x, y, change.from)[3]
  require effect_of(y.start, event) < effect_of(x.stop, event),
    effect_of(x.start, event) < effect_of(y.stop, event)

  claim change.can_meet(x, y, event.at)

  at = event.at
  drift_is_least(
    change.signal(x.stop, at),
    x.stop,
    change.signal(y.start, at),
    y.start,
    change,
    event.speed,
  )
  drift_is_least(
    change.signal(y.stop, at),
    y.stop,
    change.signal(x.start, at),
    x.start,
    change,
    event.speed,
  )
}

proof fn possible_meeting_is_found(x: Span, y: Span, change: Change, at: Place) {
  require is_pulse(x, change.from), is_pulse(y, change.from), change.can_meet(x, y, at)
  require signals_in_order(x, y, change.from)[0] < at <= signals_in_order(x, y, change.from)[3]

  claim change.finds_meeting(x, y, at.floor_mod(3600))

  signals = signals_in_order(x, y, change.from)
  i = if at <= signals[1] { 1 } else if at <= signals[2] { 2 } else { 3 }

  // The search tries the last place of this stretch, and gets the same answer.
  stretches_are_even(x, y, change, i, at)
}

// A change that plays one pulse from each table also plays the one that's furthest from `x`.
proof fn furthest_lap_meets(
  a: Role,
  x: Pulse,
  b: Role,
  y: Pulse,
  lap: Lap,
  change: Change,
  at: Place,
) {
  require change.search_for(a, b) != :every_lap, change.from != change.to
  require change.near_laps(a, x, b, y).0 <= lap <= change.near_laps(a, x, b, y).1
  require is_pulse(span_of(x, 0, a), change.from), is_pulse(span_of(y, lap, b), change.from)
  require change.can_meet(span_of(x, 0, a), span_of(y, lap, b), at)

  spec furthest = span_of(y, change.search_for(a, b).narrow(change.near_laps(a, x, b, y)).0, b)
  spec signals = signals_in_order(span_of(x, 0, a), furthest, change.from)
  claim change.can_meet(span_of(x, 0, a), furthest, at)
  claim signals[0] < at <= signals[3]
}

// It only takes one of the laps that are tried.
proof fn collision_is_shown(
  a: Role,
  x: Pulse,
  b: Role,
  y: Pulse,
  lap: Lap,
  change: Change,
  angle: Int,
) {
  require change.search_for(a, b).narrow(change.near_laps(a, x, b, y)).0
    <= lap
    <= change.search_for(a, b).narrow(change.near_laps(a, x, b, y)).1
  require change.finds_meeting(span_of(x, 0, a), span_of(y, lap, b), angle)

  claim change.finds_collision(a, x, b, y, angle)
}

proof fn real_conflict_is_found(
  plan: Plan,
  a: Role,
  x: Pulse,
  b: Role,
  y: Pulse,
  lap: Int,
  change: Change,
  event: Event,
) {
  require is_safe(plan, change.from), is_safe(plan, change.to)
  require a.is_in(plan, change.from, change.to),
    b.is_in(plan, change.from, change.to),
    a.device.pulses.has(x),
    b.device.pulses.has(y)
  require plan.conflicts.has((a.device.output, b.device.output)),
    change.includes(event),
    event.overlaps(plan, a.device, x, b.device, y, lap)

  claim change.finds_conflict(plan, a, b.device, event.at.floor_mod(3600))

  only_near_laps_meet(plan, a, x, b, y, lap, change, event)
  signal_is_a_pulse(a, x, 0, change.from)
  signal_is_a_pulse(b, y, lap, change.from)
  role_is_true(plan, a, x, 0, event)
  role_is_true(plan, b, y, lap, event)
  overlap_is_mixed(plan, a, x, b, y, lap, change, event)
  real_meeting_is_possible(span_of(x, 0, a), span_of(y, lap, b), change, event)
  search = change.search_for(a, b)
  if search != :every_lap { furthest_lap_meets(a, x, b, y, lap, change, event.at) }
  tried = if search == :every_lap { lap } else { search.narrow(change.near_laps(a, x, b, y)).0 }
  signal_is_a_pulse(b, y, tried, change.from)
  possible_meeting_is_found(span_of(x, 0, a), span_of(y, tried, b), change, event.at)
  collision_is_shown(a, x, b, y, tried, change, event.at.floor_mod(3600))
}

// A conflict is only searched from the side of its lower output.
proof fn real_conflict_is_found_either_way(
  plan: Plan,
  a: Role,
  b: Role,
  change: Change,
  event: Event,
) {
  require is_safe(plan, change.from), is_safe(plan, change.to)
  require a.is_in(plan, change.from, change.to),
    b.is_in(plan, change.from, change.to),
    plan.forbids(a.device, b.device)
  require change.includes(event), event.brings_together(plan, a.device, b.device)

  spec angle = event.at.floor_mod(3600)
  claim change.finds_conflict(plan, a, b.device, angle)
    or change.finds_conflict(plan, b, a.device, angle)

  prove every x in a.device.pulses {
    every y in b.device.pulses {
      every lap: Int {
        if event.overlaps(plan, a.device, x, b.device, y, lap) {
          change.finds_conflict(plan, a, b.device, angle)
            or change.finds_conflict(plan, b, a.device, angle)
        }
      }
    }
  } by {
    if plan.conflicts.has((a.device.output, b.device.output)) {
      real_conflict_is_found(plan, a, x, b, y, lap, change, event)
    } else {
      laps_are_alike(plan, a.device, x, 0, lap, event)
      laps_are_alike(plan, b.device, y, lap, lap, event)
      real_conflict_is_found(plan, b, y, a, x, -lap, change, seen_from(lap, event))
    }
  }
}

// The whole search.

proof fn real_harm_is_found(plan: Plan, change: Change, event: Event) {
  require is_safe(plan, change.from), is_safe(plan, change.to)
  require change.includes(event), event.does_harm(plan)

  spec angle = event.at.floor_mod(3600)
  claim any a in plan.devices { change.finds_harm(plan, a, angle) }

  prove every a in plan.devices {
    if is_in_either(plan, a, event.from, event.to) and event.seen_by(plan, a).breaks_a_pulse(a) {
      change.finds_harm(plan, a, angle)
    }
  } by {
    if role_of(plan, a, change.from, change.to) is some(role) {
      real_break_is_found(role, change, event)
    }
  }

  prove every a in plan.devices {
    every b in plan.devices {
      if plan.forbids(a, b) and event.brings_together(plan, a, b) {
        change.finds_harm(plan, a, angle) or change.finds_harm(plan, b, angle)
      }
    }
  } by {
    if role_of(plan, a, change.from, change.to) is some(role)
        and role_of(plan, b, change.from, change.to) is some(other) {
      real_conflict_is_found_either_way(plan, role, other, change, event)
    }
  }
}

proof fn found_harm_is_real(plan: Plan, device: Device, change: Change, angle: Angle) {
  require is_safe(plan, change.from), is_safe(plan, change.to)
  require plan.devices.has(device), change.finds_harm(plan, device, angle)

  claim change.can_harm(plan, angle)

  if role_of(plan, device, change.from, change.to) is some(a) {
    prove every pulse in device.pulses {
      if change.finds_break(a, pulse, angle) { change.can_harm(plan, angle) }
    } by {
      found_break_is_real(plan, a, pulse, change, angle)
    }

    prove every other in plan.devices {
      if change.finds_conflict(plan, a, other, angle) { change.can_harm(plan, angle) }
    } by {
      if role_of(plan, other, change.from, change.to) is some(b) {
        prove every x in device.pulses {
          every y in other.pulses {
            if change.finds_collision(a, x, b, y, angle) { change.can_harm(plan, angle) }
          }
        } by {
          found_collision_is_real(plan, a, x, b, y, change, angle)
        }
      }
    }
  }
}

proof fn just_the_harm_is_found(plan: Plan, change: Change) {
  require is_safe(plan, change.from), is_safe(plan, change.to)

  claim every angle in 0..3600 {
    change.can_harm(plan, angle) == any a in plan.devices { change.finds_harm(plan, a, angle) }
  }

  prove every event: Event {
    if change.includes(event) and event.does_harm(plan) {
      any a in plan.devices { change.finds_harm(plan, a, event.at.floor_mod(3600)) }
    }
  } by {
    real_harm_is_found(plan, change, event)
  }

  prove every angle in 0..3600 {
    every a in plan.devices {
      if change.finds_harm(plan, a, angle) { change.can_harm(plan, angle) }
    }
  } by {
    found_harm_is_real(plan, a, change, angle)
  }
}
