part of track

proof fn unfit_signal_is_a_fault(pulse: Pulse, delays: Delays, band: Band) {
  claim if signal_length(pulse, delays, band) <= 0 { is_lost(pulse, delays, band) }
  claim if signal_length(pulse, delays, band) >= 3600 { runs_into(pulse, pulse, delays, band) }

  prove is_in_band_or_still(at_rpm(0), band)
}

proof fn acts_unless_lost(action: Action, pulse: Pulse, band: Band) {
  require is_timed_for(action, pulse, band)

  claim always_acts(action, band) == not is_lost(pulse, action.delays, band)

  prove every speed: Speed {
    stops(action, 0, speed) - starts(action, 0, speed)
      == ends(pulse, 0, action.delays, band, speed) - begins(pulse, 0, action.delays, band, speed)
  }
}

proof fn pauses_unless_run_into(
  first: Action,
  pulse: Pulse,
  second: Action,
  next: Pulse,
  band: Band,
) {
  require is_timed_for(first, pulse, band), is_timed_for(second, next, band)
  require first.delays == second.delays

  spec lap = if second.signal.on <= first.signal.on { 1 } else { 0 }
  claim always_pauses(first, second, lap, band) == not runs_into(pulse, next, first.delays, band)

  planned_lap = if next.on <= pulse.on { 1 } else { 0 }
  prove second.signal.on + 3600 * lap - first.signal.on == next.on + 3600 * planned_lap - pulse.on
  prove every speed: Speed {
    starts(second, lap, speed) - stops(first, 0, speed)
      == begins(next, planned_lap, first.delays, band, speed)
        - ends(pulse, 0, first.delays, band, speed)
  }

  prove does_pause(first, second, lap, band) == always_pauses(first, second, lap, band)
  prove is_in_band_or_still(at_rpm(0), band) and is_in_band_or_still(at_rpm(band.fastest), band)
}

proof fn pauses_unless_joined(actions: [Action], i: Int, device: Device, band: Band) {
  require has_separate_pulses(device), actions.size == device.pulses.size, 0 <= i < actions.size
  require every j, action in actions {
    action.delays == device.delays and is_timed_for(action, device.pulses[j], band)
  }

  claim is_followed_by_pause(actions, i, band) == not is_joined(device.pulses[i], device, band)

  prove every j, next in actions {
    always_pauses(
      actions[i],
      next,
      if i == j or next.signal.on < actions[i].signal.on { 1 } else { 0 },
      band,
    ) == not runs_into(device.pulses[i], device.pulses[j], device.delays, band)
  } by {
    pauses_unless_run_into(actions[i], device.pulses[i], next, device.pulses[j], band)
  }
}
