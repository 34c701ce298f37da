// When it's safe to change between two tables. Only claims use this. It's worked out from the plan
// alone, and looks at no signal that the code made.
part proofs/change_rules

import ./motion { Speed, at_rpm, is_in_band, position }
import ./plan { Device, Plan }
import ./rules {
  gets_a_table, is_in_band_or_still, is_lost, is_safe, keeps_its_pulses, runs_into, stays_within,
}
import ./shaft { Band, Pulse }
import ./table_rules { is_signaled_at }
import ./timing { Delay, advance, signal_length }

// One change of tables, at a steady speed. `at` is its place in steps, from the zero of lap 0. That
// may be any number of turns away, so the rules below need only judge the pulses of lap 0.
pub spec data Event { from: Band, to: Band, at: Int, speed: Speed }

// The change as one device sees it. If a table leaves it out, only the other times its signals.
pub spec fn Event.seen_by(self, plan: Plan, device: Device) -> Event {
  if plan.leaves_out(device, @from) { return Event { ..self, from: @to } }
  if plan.leaves_out(device, @to) { return Event { ..self, to: @from } }
  self
}

// Whether the table that's in use when this pulse's signal is due has the device.
pub spec fn Event.plays(self, plan: Plan, device: Device, pulse: Pulse, lap: Int) -> Bool {
  is_early = @seen_by(plan, device).goes_on(device, pulse, lap) < @at
  not plan.leaves_out(device, if is_early { @from } else { @to })
}

pub spec fn is_in_either(plan: Plan, device: Device, a: Band, b: Band) -> Bool {
  not plan.leaves_out(device, a) or not plan.leaves_out(device, b)
}

// Where the controller gives the signal that's timed for the place `tenths`.
pub spec fn Event.signal(self, tenths: Int, delay: Delay) -> Int {
  old_place = tenths - advance(delay, @from)
  if old_place < @at { old_place } else { tenths - advance(delay, @to) }
}

// Where the shaft is when the device reacts to that signal.
pub spec fn Event.lands(self, tenths: Int, delay: Delay) -> Int {
  position(@signal(tenths, delay), delay, @speed)
}

pub spec fn Event.begins(self, device: Device, pulse: Pulse, lap: Int) -> Int {
  @lands(pulse.on + 3600 * lap, device.delays.on)
}

pub spec fn Event.ends(self, device: Device, pulse: Pulse, lap: Int) -> Int {
  @lands(pulse.on + pulse.length() + 3600 * lap, device.delays.off)
}

// Whether a pulse is lost, or lasts until a later one begins. That may be itself, a turn later.
pub spec fn Event.breaks_a_pulse(self, device: Device) -> Bool {
  any pulse in device.pulses {
    @ends(device, pulse, 0) <= @begins(device, pulse, 0) or any next in device.pulses {
      @begins(device, next, if next.on <= pulse.on { 1 } else { 0 }) <= @ends(device, pulse, 0)
    }
  }
}

pub spec fn Event.overlaps(
  self,
  plan: Plan,
  a: Device,
  x: Pulse,
  b: Device,
  y: Pulse,
  lap: Int,
) -> Bool {
  (for_a, for_b) = (@seen_by(plan, a), @seen_by(plan, b))
  @plays(plan, a, x, 0)
    and @plays(plan, b, y, lap)
    and max(for_a.begins(a, x, 0), for_b.begins(b, y, lap))
      < min(for_a.ends(a, x, 0), for_b.ends(b, y, lap))
}

pub spec fn Event.brings_together(self, plan: Plan, a: Device, b: Device) -> Bool {
  any x in a.pulses {
    any y in b.pulses {
      any lap: Int { @overlaps(plan, a, x, b, y, lap) }
    }
  }
}

pub spec fn Event.does_harm(self, plan: Plan) -> Bool {
  any a in plan.devices {
    (is_in_either(plan, a, @from, @to) and @seen_by(plan, a).breaks_a_pulse(a))
      or any b in plan.devices { plan.forbids(a, b) and @brings_together(plan, a, b) }
  }
}

// Whether the controller could make this change, up or down, if the fitter set `angle`.
pub spec fn Event.is_allowed(self, a: Band, b: Band, angle: Int) -> Bool {
  ((@from == a and @to == b) or (@from == b and @to == a))
    and @at.floor_mod(3600) == angle
    and is_in_band(@speed, a)
    and is_in_band(@speed, b)
}

// Whether the signal for `tenths` moves over the angle, including the two places that it moves
// between.
pub spec fn moves_over(tenths: Int, delay: Delay, a: Band, b: Band, angle: Int) -> Bool {
  (most, least) =
    (max(advance(delay, a), advance(delay, b)), min(advance(delay, a), advance(delay, b)))
  most != least and (angle - (tenths - most)).floor_mod(3600) <= most - least
}

pub spec fn has_move_over(device: Device, a: Band, b: Band, angle: Int) -> Bool {
  any pulse in device.pulses {
    moves_over(pulse.on, device.delays.on, a, b, angle)
      or moves_over(pulse.on + pulse.length(), device.delays.off, a, b, angle)
  }
}

// Whether one of the device's signals in this band is on both just before the angle and at it.
pub spec fn has_signal_across(device: Device, band: Band, angle: Int) -> Bool {
  any pulse in device.pulses {
    (angle - 1 + advance(device.delays.on, band) - pulse.on).floor_mod(3600)
      < signal_length(pulse, device.delays, band) - 1
  }
}

// Whether a change at this angle would skip or repeat one of the device's starts or stops, or give
// it just a part of a pulse.
pub spec fn upsets(plan: Plan, device: Device, a: Band, b: Band, angle: Int) -> Bool {
  match (plan.leaves_out(device, a), plan.leaves_out(device, b)) {
    (false, false) => has_move_over(device, a, b, angle)
    (false, true) => has_signal_across(device, a, angle)
    (true, false) => has_signal_across(device, b, angle)
    (true, true) => false
  }
}

pub spec fn is_safe_angle(plan: Plan, a: Band, b: Band, angle: Int) -> Bool {
  (every device in plan.devices { not upsets(plan, device, a, b, angle) }) and every event: Event {
    if event.is_allowed(a, b, angle) { not event.does_harm(plan) }
  }
}

// For each angle of a turn, whether it's safe.
pub spec fn safety_by_angle(plan: Plan, a: Band, b: Band) -> List<Bool> {
  claim result.size == 3600
  claim every angle in 0..3600 { result[angle] == is_safe_angle(plan, a, b, angle) }

  range_list(0, 3600).map(angle => is_safe_angle(plan, a, b, angle))
}

pub spec fn share_a_speed(a: Band, b: Band) -> Bool {
  any speed: Speed { is_in_band(speed, a) and is_in_band(speed, b) }
}

pub spec fn has_safe_angle(plan: Plan, a: Band, b: Band) -> Bool {
  share_a_speed(a, b) and any angle in 0..3600 { is_safe_angle(plan, a, b, angle) }
}

// What the controller really puts out: the old table before the change, and the new one from then
// on.
pub spec fn Event.is_output_on(self, plan: Plan, device: Device, place: Int) -> Bool {
  band = if place < @at { @from } else { @to }
  not plan.leaves_out(device, band) and is_signaled_at(device, band, place.floor_mod(3600))
}

pub spec fn Event.goes_on(self, device: Device, pulse: Pulse, lap: Int) -> Int {
  @signal(pulse.on + 3600 * lap, device.delays.on)
}

pub spec fn Event.goes_off(self, device: Device, pulse: Pulse, lap: Int) -> Int {
  @signal(pulse.on + pulse.length() + 3600 * lap, device.delays.off)
}

// The rules above follow each planned start and stop. At a safe angle, those are all that the
// output does, so each pulse has one unbroken signal in each lap that plays it. None is skipped,
// repeated, split or cut short.
pub proof fn each_pulse_is_signaled_once(plan: Plan, device: Device, event: Event) {
  require is_safe(plan, event.from), is_safe(plan, event.to), plan.devices.has(device)
  require is_safe_angle(plan, event.from, event.to, event.at.floor_mod(3600))

  claim every place: Int {
    event.is_output_on(plan, device, place) == any pulse in device.pulses {
      any lap: Int { event.is_in_signal(plan, device, pulse, lap, place) }
    }
  }

  // No signal is empty, or touches a later one.
  spec seen = event.seen_by(plan, device)
  claim if is_in_either(plan, device, event.from, event.to) {
    every pulse in device.pulses {
      every next in device.pulses { has_own_signal(device, pulse, next, seen) }
    }
  }

  prove every place: Int {
    event.is_output_on(plan, device, place) == any pulse in device.pulses {
      any lap: Int { event.is_in_signal(plan, device, pulse, lap, place) }
    }
  } by {
    output_follows_the_edges(plan, device, event, place)
  }

  if is_in_either(plan, device, event.from, event.to) {
    prove every pulse in device.pulses {
      every next in device.pulses { has_own_signal(device, pulse, next, seen) }
    } by {
      signals_keep_their_order(device, pulse, next, seen)
    }
  }
}

pub spec fn Event.is_in_signal(
  self,
  plan: Plan,
  device: Device,
  pulse: Pulse,
  lap: Int,
  place: Int,
) -> Bool {
  seen = @seen_by(plan, device)
  @plays(plan, device, pulse, lap)
    and seen.goes_on(device, pulse, lap) <= place < seen.goes_off(device, pulse, lap)
}

pub spec fn has_own_signal(device: Device, pulse: Pulse, next: Pulse, event: Event) -> Bool {
  event.goes_on(device, pulse, 0)
    < event.goes_off(device, pulse, 0)
    < event.goes_on(device, next, if next.on <= pulse.on { 1 } else { 0 })
}

// A change takes each start and stop from one table or the other, so tolerances hold through it. If
// two of them fit in the planned gap from `x` to the `y` of some lap, `x` is over when `y` begins.
pub proof fn tolerances_keep_the_order(
  plan: Plan,
  a: Device,
  x: Pulse,
  b: Device,
  y: Pulse,
  lap: Int,
  event: Event,
) {
  require gets_a_table(plan, event.from), gets_a_table(plan, event.to)
  require is_in_band(event.speed, event.from), is_in_band(event.speed, event.to)
  require plan.devices.has(a), a.pulses.has(x), plan.devices.has(b), b.pulses.has(y)
  require event.plays(plan, a, x, 0), event.plays(plan, b, y, lap)
  require a.tolerance is some(late)
    and b.tolerance is some(early)
    and late + early <= y.on + 3600 * lap - (x.on + x.length())

  claim event.seen_by(plan, a).ends(a, x, 0) <= event.seen_by(plan, b).begins(b, y, lap)

  if a.tolerance is some(late) and b.tolerance is some(early) {
    edges_stay_within(a, x, 0, late * 100_000, event.seen_by(plan, a))
    edges_stay_within(b, y, lap, early * 100_000, event.seen_by(plan, b))
  }
}
