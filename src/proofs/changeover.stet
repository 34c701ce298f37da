part of changeover

// What the search finds. The lemmas below show that it's just the harm in change_rules.stet.

spec fn Change.finds_disorder(self, first: Edge, second: Edge, angle: Int) -> Bool {
  opaque

  @least_gap(first, second, second.signal(@from)) <= 0
    and is_passed(angle, first.signal(@from) + 1, second.signal(@from))
}

spec fn Change.finds_join(self, device: Device, pulse: Pulse, next: Pulse, angle: Int) -> Bool {
  @finds_disorder(
    stop_of(pulse, 0, device),
    start_of(next, if next.on <= pulse.on { 1 } else { 0 }, device),
    angle,
  )
}

spec fn Change.finds_break(self, device: Device, pulse: Pulse, angle: Int) -> Bool {
  @finds_disorder(start_of(pulse, 0, device), stop_of(pulse, 0, device), angle)
    or any next in device.pulses { @finds_join(device, pulse, next, angle) }
}

spec fn Change.finds_meeting(self, x: Span, y: Span, angle: Int) -> Bool {
  opaque

  signals = signals_in_order(x, y, @from)
  any i in 1..4 {
    @can_meet(x, y, signals[i]) and is_passed(angle, signals[i - 1] + 1, signals[i])
  }
}

spec fn Change.finds_collision(self, a: Device, x: Pulse, b: Device, y: Pulse, angle: Int) -> Bool {
  opaque

  (first, last) = @near_laps(a, x, b, y)
  any lap in first..last + 1 { @finds_meeting(span_of(x, 0, a), span_of(y, lap, b), angle) }
}

spec fn Change.finds_conflict(self, plan: Plan, a: Device, b: Device, angle: Int) -> Bool {
  plan.conflicts.has((a.output, b.output)) and (@moves(a) or @moves(b)) and any x in a.pulses {
    any y in b.pulses { @finds_collision(a, x, b, y, angle) }
  }
}

spec fn Change.finds_harm(self, plan: Plan, a: Device, angle: Int) -> Bool {
  (@moves(a) and any pulse in a.pulses { @finds_break(a, pulse, angle) })
    or any b in plan.devices { @finds_conflict(plan, a, b, angle) }
}

// The events that a Change stands for.

spec fn Change.includes(self, event: Event) -> Bool {
  event.from == @from and event.to == @to and is_in_band(event.speed, @speeds)
}

spec fn Change.event(self, at: Int, speed: Speed) -> Event {
  Event { from: @from, to: @to, at, speed }
}

spec fn Change.can_harm(self, plan: Plan, angle: Int) -> Bool {
  opaque

  any event: Event {
    @includes(event) and event.at.floor_mod(3600) == angle and event.does_harm(plan)
  }
}

proof fn common_speeds(a: Band, b: Band) {
  claim share_a_speed(a, b) == (max(a.slowest, b.slowest) <= min(a.fastest, b.fastest))

  slowest = at_rpm(max(a.slowest, b.slowest))
  prove if slowest.turns <= min(a.fastest, b.fastest) {
    is_in_band(slowest, a) and is_in_band(slowest, b)
  }
}

proof fn in_both_bands(change: Change, speed: Speed) {
  claim is_in_band(speed, change.speeds)
    == (is_in_band(speed, change.from) and is_in_band(speed, change.to))
}

proof fn harm_is_in_one_direction(plan: Plan, a: Band, b: Band, speeds: Band, angle: Int) {
  require speeds.slowest == max(a.slowest, b.slowest), speeds.fastest == min(a.fastest, b.fastest)

  spec there = Change { from: a, to: b, speeds }
  spec back = Change { from: b, to: a, speeds }
  claim (there.can_harm(plan, angle) or back.can_harm(plan, angle))
    == any event: Event { event.is_allowed(a, b, angle) and event.does_harm(plan) }
}

// Gaps between two edges.

// The speed at which `least_drift` is reached.
spec fn Change.tightest(self, first: Edge, second: Edge) -> Speed {
  at_rpm(if second.delay >= first.delay { @speeds.slowest } else { @speeds.fastest })
}

// No speed leaves a smaller gap between the effects of signals at `here` and `there`.
proof fn drift_is_least(
  here: Int,
  first: Edge,
  there: Int,
  second: Edge,
  change: Change,
  speed: Speed,
) {
  require is_in_band(speed, change.speeds)

  spec gap = position(there, second.delay, speed) - position(here, first.delay, speed)
  spec least = (there - here) * 100_000 + change.least_drift(first, second)
  claim if least >= 0 { gap >= 0 }
  claim if least > 0 { gap > 0 }

  slope = 6 * (second.delay - first.delay)
  if least >= 0 {
    overlap.line_stays_up((there - here) * 100_000, slope, change.speeds, speed)
  }

  if least > 0 {
    overlap.line_stays_up((there - here) * 100_000 - 1, slope, change.speeds, speed)
  }
}

spec fn effect_of(edge: Edge, event: Event) -> Int { event.lands(edge.planned, edge.delay) }

proof fn least_gap_is_reached(first: Edge, second: Edge, change: Change, at: Place) {
  spec event = change.event(at, change.tightest(first, second))
  claim change.includes(event)
  claim effect_of(second, event) - effect_of(first, event) == change.least_gap(first, second, at)

  slope = 6 * (second.delay - first.delay)
  prove change.least_drift(first, second) == slope * event.speed.turns
}

// The place at this angle, in the turn from `first` on.
spec fn place_from(first: Int, angle: Int) -> Int { first + (angle - first).floor_mod(3600) }

// Lost pulses and closed pauses.

spec fn keeps_order(first: Edge, second: Edge, band: Band, speed: Speed) -> Bool {
  lands(first.planned, first.delay, band, speed) < lands(second.planned, second.delay, band, speed)
}

proof fn found_disorder_is_real(first: Edge, second: Edge, change: Change, angle: Angle) {
  require change.finds_disorder(first, second, angle)

  spec event =
    change.event(place_from(first.signal(change.from) + 1, angle), change.tightest(first, second))
  claim change.includes(event), event.at.floor_mod(3600) == angle
  claim effect_of(second, event) <= effect_of(first, event)

  least_gap_is_reached(first, second, change, event.at)
}

proof fn real_disorder_is_found(first: Edge, second: Edge, change: Change, event: Event) {
  require change.includes(event), effect_of(second, event) <= effect_of(first, event)
  require keeps_order(first, second, change.from, at_rpm(0))
  require keeps_order(first, second, change.from, event.speed)
  require keeps_order(first, second, change.to, event.speed)

  claim change.finds_disorder(first, second, event.at.floor_mod(3600))
  claim second.signal(change.from) != second.signal(change.to)

  prove first.signal(change.from) < event.at <= second.signal(change.from)

  drift_is_least(
    first.signal(change.from),
    first,
    second.signal(change.to),
    second,
    change,
    event.speed,
  )
}

proof fn table_keeps_order(device: Device, pulse: Pulse, next: Pulse, band: Band, speed: Speed) {
  require keeps_its_pulses(device, band), device.pulses.has(pulse), device.pulses.has(next)
  require is_in_band_or_still(speed, band)

  spec stop = stop_of(pulse, 0, device)
  claim keeps_order(start_of(pulse, 0, device), stop, band, speed)
  claim keeps_order(
    stop,
    start_of(next, if next.on <= pulse.on { 1 } else { 0 }, device),
    band,
    speed,
  )

  prove not is_lost(pulse, device.delays, band) and not runs_into(pulse, next, device.delays, band)
}

proof fn real_break_is_found(device: Device, change: Change, event: Event) {
  require keeps_its_pulses(device, change.from), keeps_its_pulses(device, change.to)
  require change.includes(event), event.breaks_a_pulse(device)

  spec angle = event.at.floor_mod(3600)
  claim change.moves(device)
    and any pulse in device.pulses { change.finds_break(device, pulse, angle) }

  prove every pulse in device.pulses {
    every next in device.pulses {
      if event.ends(device, pulse, 0) <= event.begins(device, pulse, 0)
          or event.begins(device, next, if next.on <= pulse.on { 1 } else { 0 })
            <= event.ends(device, pulse, 0) {
        change.moves(device) and change.finds_break(device, pulse, angle)
      }
    }
  } by {
    table_keeps_order(device, pulse, next, change.from, at_rpm(0))
    table_keeps_order(device, pulse, next, change.from, event.speed)
    table_keeps_order(device, pulse, next, change.to, event.speed)
    stop = stop_of(pulse, 0, device)
    if event.ends(device, pulse, 0) <= event.begins(device, pulse, 0) {
      real_disorder_is_found(start_of(pulse, 0, device), stop, change, event)
    } else {
      real_disorder_is_found(
        stop,
        start_of(next, if next.on <= pulse.on { 1 } else { 0 }, device),
        change,
        event,
      )
    }
  }
}

// It only takes one event to show harm.
proof fn harm_is_shown(plan: Plan, change: Change, angle: Int, event: Event) {
  require change.includes(event), event.at.floor_mod(3600) == angle, event.does_harm(plan)

  claim change.can_harm(plan, angle)
}

proof fn found_break_is_real(
  plan: Plan,
  device: Device,
  pulse: Pulse,
  change: Change,
  angle: Angle,
) {
  require plan.devices.has(device),
    device.pulses.has(pulse),
    change.finds_break(device, pulse, angle)

  claim change.can_harm(plan, angle)

  (start, stop) = (start_of(pulse, 0, device), stop_of(pulse, 0, device))
  if change.finds_disorder(start, stop, angle) {
    found_disorder_is_real(start, stop, change, angle)
    event =
      change.event(place_from(start.signal(change.from) + 1, angle), change.tightest(start, stop))
    prove event.breaks_a_pulse(device)
  } else if device.pulses.first_where(next => change.finds_join(device, pulse, next, angle))
      is some(next) {
    later = start_of(next, if next.on <= pulse.on { 1 } else { 0 }, device)
    found_disorder_is_real(stop, later, change, angle)
    event =
      change.event(place_from(stop.signal(change.from) + 1, angle), change.tightest(stop, later))
    prove event.breaks_a_pulse(device)
  }
}

// Conflicts.

// Whether the two overlap, or one of them is lost.
spec fn clash(x: Span, y: Span, event: Event) -> Bool {
  effect_of(x.stop, event) <= effect_of(x.start, event)
    or effect_of(y.stop, event) <= effect_of(y.start, event)
    or (effect_of(y.start, event) < effect_of(x.stop, event)
      and effect_of(x.start, event) < effect_of(y.stop, event))
}

// If neither pulse comes first at every speed, then on the way from one end of the band to the
// other, their middles pass each other.
proof fn meeting_has_a_speed(x: Span, y: Span, change: Change, at: Place) {
  require change.can_meet(x, y, at)

  claim any speed: Speed {
    is_in_band(speed, change.speeds) and clash(x, y, change.event(at, speed))
  }

  least_gap_is_reached(x.stop, y.start, change, at)
  least_gap_is_reached(y.stop, x.start, change, at)
  (one, other) = (change.tightest(x.stop, y.start), change.tightest(y.stop, x.start))
  if not clash(x, y, change.event(at, one)) and not clash(x, y, change.event(at, other)) {
    at_rest = 100_000 * (
      change.signal(y.start, at) + change.signal(y.stop, at) - change.signal(x.start, at)
        - change.signal(x.stop, at)
    )
    slope = 6 * (y.start.delay + y.stop.delay - x.start.delay - x.stop.delay)
    middles_are_a_line(x, y, change, at, one)
    middles_are_a_line(x, y, change, at, other)
    prove at_rest + slope * one.turns < 0 and at_rest + slope * other.turns > 0
    overlap.line_crosses_zero(at_rest, slope, change.speeds)
    speed = Speed { turns: at_rest.abs(), minutes: slope.abs() }
    middles_are_a_line(x, y, change, at, speed)
  }
}

proof fn middles_are_a_line(x: Span, y: Span, change: Change, at: Place, speed: Speed) {
  spec event = change.event(at, speed)
  claim effect_of(y.start, event)
      + effect_of(y.stop, event)
      - effect_of(x.start, event)
      - effect_of(x.stop, event)
    == 100_000
        * (
          change.signal(y.start, at) + change.signal(y.stop, at) - change.signal(x.start, at)
            - change.signal(x.stop, at)
        ) * speed.minutes
      + 6 * (y.start.delay + y.stop.delay - x.start.delay - x.stop.delay) * speed.turns
}

spec fn is_pulse(span: Span, band: Band) -> Bool {
  span.start.signal(band) < span.stop.signal(band)
}

proof fn signal_is_a_pulse(device: Device, pulse: Pulse, lap: Lap, band: Band) {
  require keeps_its_pulses(device, band), device.pulses.has(pulse)

  claim is_pulse(span_of(pulse, lap, device), band)

  table_keeps_order(device, pulse, pulse, band, at_rpm(0))
}

// Every place in a stretch is as good as its last.
proof fn stretches_are_even(x: Span, y: Span, change: Change, i: Int, at: Place) {
  require is_pulse(x, change.from), is_pulse(y, change.from), 1 <= i < 4
  require signals_in_order(x, y, change.from)[i - 1] < at <= signals_in_order(x, y, change.from)[i]

  claim change.can_meet(x, y, at) == change.can_meet(x, y, signals_in_order(x, y, change.from)[i])
}

proof fn found_meeting_is_real(x: Span, y: Span, change: Change, angle: Angle) {
  require is_pulse(x, change.from), is_pulse(y, change.from), change.finds_meeting(x, y, angle)

  claim any event: Event {
    change.includes(event) and event.at.floor_mod(3600) == angle and clash(x, y, event)
  }

  signals = signals_in_order(x, y, change.from)
  prove every i in 1..4 {
    if change.can_meet(x, y, signals[i]) and is_passed(angle, signals[i - 1] + 1, signals[i]) {
      any event: Event {
        change.includes(event) and event.at.floor_mod(3600) == angle and clash(x, y, event)
      }
    }
  } by {
    at = place_from(signals[i - 1] + 1, angle)
    stretches_are_even(x, y, change, i, at)
    meeting_has_a_speed(x, y, change, at)
    prove at.floor_mod(3600) == angle
  }
}

proof fn clash_is_harm(
  plan: Plan,
  a: Device,
  x: Pulse,
  b: Device,
  y: Pulse,
  lap: Lap,
  event: Event,
) {
  require plan.devices.has(a),
    plan.devices.has(b),
    plan.forbids(a, b),
    a.pulses.has(x),
    b.pulses.has(y)
  require clash(span_of(x, 0, a), span_of(y, lap, b), event)

  claim event.does_harm(plan) or seen_from(lap, event).does_harm(plan)

  laps_are_alike(b, y, lap, lap, event)

  // Either of the two may be lost, which is harm too. Otherwise they overlap.
  if event.ends(a, x, 0) <= event.begins(a, x, 0) {
    prove event.breaks_a_pulse(a)
  } else if event.ends(b, y, lap) <= event.begins(b, y, lap) {
    prove seen_from(lap, event).breaks_a_pulse(b)
  } else {
    prove event.overlaps(a, x, b, y, lap)
  }
}

// The same change, with its laps counted from `lap`.
spec fn seen_from(lap: Int, event: Event) -> Event { Event { ..event, at: event.at - 3600 * lap } }

proof fn laps_are_alike(device: Device, pulse: Pulse, lap: Int, origin: Int, event: Event) {
  spec shift = position(3600 * origin, 0, event.speed)
  claim event.begins(device, pulse, lap)
    == seen_from(origin, event).begins(device, pulse, lap - origin) + shift
  claim event.ends(device, pulse, lap)
    == seen_from(origin, event).ends(device, pulse, lap - origin) + shift
}

proof fn found_collision_is_real(
  plan: Plan,
  a: Device,
  x: Pulse,
  b: Device,
  y: Pulse,
  change: Change,
  angle: Angle,
) {
  require plan.devices.has(a),
    plan.devices.has(b),
    plan.forbids(a, b),
    a.pulses.has(x),
    b.pulses.has(y)
  require keeps_its_pulses(a, change.from), keeps_its_pulses(b, change.from)
  require change.finds_collision(a, x, b, y, angle)

  claim change.can_harm(plan, angle)

  (first, last) = change.near_laps(a, x, b, y)
  prove every lap in first..last + 1 {
    if change.finds_meeting(span_of(x, 0, a), span_of(y, lap, b), angle) {
      change.can_harm(plan, angle)
    }
  } by {
    signal_is_a_pulse(a, x, 0, change.from)
    signal_is_a_pulse(b, y, lap, change.from)
    found_meeting_is_real(span_of(x, 0, a), span_of(y, lap, b), change, angle)
    prove every event: Event {
      if change.includes(event)
          and event.at.floor_mod(3600) == angle
          and clash(span_of(x, 0, a), span_of(y, lap, b), event) {
        change.can_harm(plan, angle)
      }
    } by {
      clash_is_harm(plan, a, x, b, y, lap, event)
      harm_is_shown(
        plan,
        change,
        angle,
        if event.does_harm(plan) { event } else { seen_from(lap, event) },
      )
    }
  }
}

proof fn only_near_laps_meet(
  a: Device,
  x: Pulse,
  b: Device,
  y: Pulse,
  lap: Int,
  change: Change,
  event: Event,
) {
  require change.includes(event), event.overlaps(a, x, b, y, lap)

  claim change.near_laps(a, x, b, y).0 <= lap <= change.near_laps(a, x, b, y).1

  (own, other) = (span_of(x, 0, a), span_of(y, 0, b))
  (x_on, x_off) =
    (event.signal(own.start.planned, a.delays.on), event.signal(own.stop.planned, a.delays.off))
  y_on = event.signal(other.start.planned + 3600 * lap, b.delays.on)
  y_off = event.signal(other.stop.planned + 3600 * lap, b.delays.off)
  drift_is_least(x_off, own.stop, y_on, other.start, change, event.speed)
  drift_is_least(y_off, other.stop, x_on, own.start, change, event.speed)

  // Each has to be able to start before the other stops.
  prove change.worst_gap(own.stop, other.start) + lap * turn < 0
    and change.worst_gap(other.stop, own.start) - lap * turn < 0
}

// An overlap takes an edge from each table.
proof fn overlap_is_mixed(
  a: Device,
  x: Pulse,
  b: Device,
  y: Pulse,
  lap: Lap,
  change: Change,
  event: Event,
) {
  require a.pulses.has(x),
    b.pulses.has(y),
    never_meet(a, b, change.from),
    never_meet(a, b, change.to)
  require is_pulse(span_of(x, 0, a), change.from), is_pulse(span_of(y, lap, b), change.from)
  require change.includes(event), event.overlaps(a, x, b, y, lap)

  spec signals = signals_in_order(span_of(x, 0, a), span_of(y, lap, b), change.from)
  claim signals[0] < event.at <= signals[3]
  claim change.moves(a) or change.moves(b)

  in_both_bands(change, event.speed)
  prove not meet_at(a, x, b, y, change.from, event.speed)
    and not meet_at(a, x, b, y, change.to, event.speed)
  prove max(
    rules.begins(x, 0, a.delays, change.from, event.speed),
    rules.begins(y, lap, b.delays, change.from, event.speed),
  )
    >= min(
      rules.ends(x, 0, a.delays, change.from, event.speed),
      rules.ends(y, lap, b.delays, change.from, event.speed),
    )
  prove max(
    rules.begins(x, 0, a.delays, change.to, event.speed),
    rules.begins(y, lap, b.delays, change.to, event.speed),
  )
    >= min(
      rules.ends(x, 0, a.delays, change.to, event.speed),
      rules.ends(y, lap, b.delays, change.to, event.speed),
    )
}

proof fn real_meeting_is_found(x: Span, y: Span, change: Change, event: Event) {
  require is_pulse(x, change.from), is_pulse(y, change.from), change.includes(event)
  require signals_in_order(x, y, change.from)[0]
    < event.at
    <= signals_in_order(x, y, change.from)[3]
  require effect_of(y.start, event) < effect_of(x.stop, event),
    effect_of(x.start, event) < effect_of(y.stop, event)

  claim change.finds_meeting(x, y, event.at.floor_mod(3600))

  at = event.at
  drift_is_least(
    change.signal(x.stop, at),
    x.stop,
    change.signal(y.start, at),
    y.start,
    change,
    event.speed,
  )
  drift_is_least(
    change.signal(y.stop, at),
    y.stop,
    change.signal(x.start, at),
    x.start,
    change,
    event.speed,
  )
  prove change.can_meet(x, y, at)
  signals = signals_in_order(x, y, change.from)
  i = if at <= signals[1] { 1 } else if at <= signals[2] { 2 } else { 3 }

  // The search tries the last place of this stretch, and gets the same answer.
  stretches_are_even(x, y, change, i, at)
  prove is_passed(at.floor_mod(3600), signals[i - 1] + 1, signals[i])
}

proof fn real_conflict_is_found(
  plan: Plan,
  a: Device,
  x: Pulse,
  b: Device,
  y: Pulse,
  lap: Int,
  change: Change,
  event: Event,
) {
  require is_safe(plan, change.from), is_safe(plan, change.to)
  require plan.devices.has(a), plan.devices.has(b), a.pulses.has(x), b.pulses.has(y)
  require plan.conflicts.has((a.output, b.output)),
    change.includes(event),
    event.overlaps(a, x, b, y, lap)

  claim change.finds_conflict(plan, a, b, event.at.floor_mod(3600))

  only_near_laps_meet(a, x, b, y, lap, change, event)
  signal_is_a_pulse(a, x, 0, change.from)
  signal_is_a_pulse(b, y, lap, change.from)
  overlap_is_mixed(a, x, b, y, lap, change, event)
  real_meeting_is_found(span_of(x, 0, a), span_of(y, lap, b), change, event)
  prove change.finds_collision(a, x, b, y, event.at.floor_mod(3600))
}

// A conflict is only searched from the side of its lower output.
proof fn real_conflict_is_found_either_way(
  plan: Plan,
  a: Device,
  b: Device,
  change: Change,
  event: Event,
) {
  require is_safe(plan, change.from), is_safe(plan, change.to)
  require plan.devices.has(a), plan.devices.has(b), plan.forbids(a, b)
  require change.includes(event), event.brings_together(a, b)

  spec angle = event.at.floor_mod(3600)
  claim change.finds_conflict(plan, a, b, angle) or change.finds_conflict(plan, b, a, angle)

  prove every x in a.pulses {
    every y in b.pulses {
      every lap: Int {
        if event.overlaps(a, x, b, y, lap) {
          change.finds_conflict(plan, a, b, angle) or change.finds_conflict(plan, b, a, angle)
        }
      }
    }
  } by {
    if plan.conflicts.has((a.output, b.output)) {
      real_conflict_is_found(plan, a, x, b, y, lap, change, event)
    } else {
      laps_are_alike(a, x, 0, lap, event)
      laps_are_alike(b, y, lap, lap, event)
      real_conflict_is_found(plan, b, y, a, x, -lap, change, seen_from(lap, event))
    }
  }
}

// The whole search.

proof fn real_harm_is_found(plan: Plan, change: Change, event: Event) {
  require is_safe(plan, change.from), is_safe(plan, change.to)
  require change.includes(event), event.does_harm(plan)

  spec angle = event.at.floor_mod(3600)
  claim any a in plan.devices { change.finds_harm(plan, a, angle) }

  prove every a in plan.devices {
    if event.breaks_a_pulse(a) { change.finds_harm(plan, a, angle) }
  } by {
    real_break_is_found(a, change, event)
  }

  prove every a in plan.devices {
    every b in plan.devices {
      if plan.forbids(a, b) and event.brings_together(a, b) {
        change.finds_harm(plan, a, angle) or change.finds_harm(plan, b, angle)
      }
    }
  } by {
    real_conflict_is_found_either_way(plan, a, b, change, event)
  }
}

proof fn found_harm_is_real(plan: Plan, a: Device, change: Change, angle: Angle) {
  require is_safe(plan, change.from), plan.devices.has(a), change.finds_harm(plan, a, angle)

  claim change.can_harm(plan, angle)

  prove every pulse in a.pulses {
    if change.finds_break(a, pulse, angle) { change.can_harm(plan, angle) }
  } by {
    found_break_is_real(plan, a, pulse, change, angle)
  }

  prove every b in plan.devices {
    every x in a.pulses {
      every y in b.pulses {
        if plan.forbids(a, b) and change.finds_collision(a, x, b, y, angle) {
          change.can_harm(plan, angle)
        }
      }
    }
  } by {
    found_collision_is_real(plan, a, x, b, y, change, angle)
  }
}

proof fn just_the_harm_is_found(plan: Plan, change: Change) {
  require is_safe(plan, change.from), is_safe(plan, change.to)

  claim every angle in 0..3600 {
    change.can_harm(plan, angle) == any a in plan.devices { change.finds_harm(plan, a, angle) }
  }

  prove every event: Event {
    if change.includes(event) and event.does_harm(plan) {
      any a in plan.devices { change.finds_harm(plan, a, event.at.floor_mod(3600)) }
    }
  } by {
    real_harm_is_found(plan, change, event)
  }

  prove every angle in 0..3600 {
    every a in plan.devices {
      if change.finds_harm(plan, a, angle) { change.can_harm(plan, angle) }
    }
  } by {
    found_harm_is_real(plan, a, change, angle)
  }
}
