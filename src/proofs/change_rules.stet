part of change_rules

pub proof fn common_speeds(a: Band, b: Band) {
  claim share_a_speed(a, b) == (max(a.slowest, b.slowest) <= min(a.fastest, b.fastest))

  slowest = at_rpm(max(a.slowest, b.slowest))
  prove if slowest.turns <= min(a.fastest, b.fastest) {
    is_in_band(slowest, a) and is_in_band(slowest, b)
  }
}

// A signal that doesn't move over the change is on the same side of it in both tables.
proof fn stays_on_its_side(tenths: Int, lap: Int, delay: Delay, event: Event) {
  require not moves_over(tenths, delay, event.from, event.to, event.at.floor_mod(3600))

  claim (tenths + 3600 * lap - advance(delay, event.from) < event.at)
    == (tenths + 3600 * lap - advance(delay, event.to) < event.at)
}

// A signal that isn't across the change is wholly on one side of it.
proof fn is_not_cut(device: Device, pulse: Pulse, lap: Int, band: Band, at: Int) {
  require device.pulses.has(pulse), not has_signal_across(device, band, at.floor_mod(3600))

  spec on = pulse.on - advance(device.delays.on, band) + 3600 * lap
  claim not (on < at < on + signal_length(pulse, device.delays, band))
}

proof fn pulse_follows_its_edges(
  plan: Plan,
  device: Device,
  pulse: Pulse,
  event: Event,
  place: Int,
) {
  require device.pulses.has(pulse), Int.min_value() <= place <= Int.max_value()
  require not upsets(plan, device, event.from, event.to, event.at.floor_mod(3600))

  spec band = if place < event.at { event.from } else { event.to }
  spec is_in = not plan.leaves_out(device, band)
  claim (is_in
      and (place.floor_mod(3600) + advance(device.delays.on, band) - pulse.on).floor_mod(3600)
        < signal_length(pulse, device.delays, band))
    == any lap: Int { event.is_in_signal(plan, device, pulse, lap, place) }

  on = pulse.on - advance(device.delays.on, band)
  length = signal_length(pulse, device.delays, band)
  prove every lap: Int {
    event.is_in_signal(plan, device, pulse, lap, place)
      == (is_in and on + 3600 * lap <= place < on + 3600 * lap + length)
  } by {
    match (plan.leaves_out(device, event.from), plan.leaves_out(device, event.to)) {
      (false, false) => {
        stays_on_its_side(pulse.on, lap, device.delays.on, event)
        stays_on_its_side(pulse.on + pulse.length(), lap, device.delays.off, event)
      }
      (false, true) => is_not_cut(device, pulse, lap, event.from, event.at)
      (true, false) => is_not_cut(device, pulse, lap, event.to, event.at)
      (true, true) => {}
    }
  }

  latest = (place - on).floor_div(3600)
  prove event.is_in_signal(plan, device, pulse, latest, place)
    == (is_in and (place - on).floor_mod(3600) < length)
}

proof fn output_follows_the_edges(plan: Plan, device: Device, event: Event, place: Int) {
  require Int.min_value() <= place <= Int.max_value()
  require not upsets(plan, device, event.from, event.to, event.at.floor_mod(3600))

  claim event.is_output_on(plan, device, place) == any pulse in device.pulses {
    any lap: Int { event.is_in_signal(plan, device, pulse, lap, place) }
  }

  band = if place < event.at { event.from } else { event.to }
  prove every pulse in device.pulses {
    (not plan.leaves_out(device, band)
        and (place.floor_mod(3600) + advance(device.delays.on, band) - pulse.on).floor_mod(3600)
          < signal_length(pulse, device.delays, band))
      == any lap: Int { event.is_in_signal(plan, device, pulse, lap, place) }
  } by {
    pulse_follows_its_edges(plan, device, pulse, event, place)
  }
}

proof fn signals_keep_their_order(device: Device, pulse: Pulse, next: Pulse, event: Event) {
  require keeps_its_pulses(device, event.from), keeps_its_pulses(device, event.to)
  require device.pulses.has(pulse), device.pulses.has(next)
  require not has_move_over(device, event.from, event.to, event.at.floor_mod(3600))

  claim has_own_signal(device, pulse, next, event)

  prove is_in_band_or_still(at_rpm(0), event.from) and is_in_band_or_still(at_rpm(0), event.to)
  prove not is_lost(pulse, device.delays, event.from)
    and not is_lost(pulse, device.delays, event.to)
  prove not runs_into(pulse, next, device.delays, event.from)
  prove not runs_into(pulse, next, device.delays, event.to)

  stays_on_its_side(pulse.on + pulse.length(), 0, device.delays.off, event)
  stays_on_its_side(next.on, if next.on <= pulse.on { 1 } else { 0 }, device.delays.on, event)
}

// Whichever table an edge is from, it lands within the limit that both tables keep.
proof fn edges_stay_within(device: Device, pulse: Pulse, lap: Int, limit: Int, event: Event) {
  require stays_within(device, event.from, limit), stays_within(device, event.to, limit)
  require is_in_band(event.speed, event.from), is_in_band(event.speed, event.to)
  require device.pulses.has(pulse)

  spec on = pulse.on + 3600 * lap
  claim event.begins(device, pulse, lap)
    >= position(on, 0, event.speed) - limit * event.speed.minutes
  claim event.ends(device, pulse, lap)
    <= position(on + pulse.length(), 0, event.speed) + limit * event.speed.minutes
}
