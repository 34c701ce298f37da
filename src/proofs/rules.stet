part of rules

// How many times an advance takes a pulse's start back across zero.
pub spec fn laps_back(pulse: Pulse, delays: Delays, band: Band) -> Int {
  claim 0 <= result <= 4_000_000

  -(pulse.on - advance(delays.on, band)).floor_div(3600)
}

// A signal does what the plan's pulse does, but counts its laps from another turn.
pub proof fn acts_as_planned(action: Action, pulse: Pulse, lap: Int, band: Band, speed: Speed) {
  require is_timed_for(action, pulse, band)

  spec planned_lap = lap + laps_back(pulse, action.delays, band)
  claim starts(action, lap, speed) == begins(pulse, planned_lap, action.delays, band, speed)
  claim stops(action, lap, speed) == ends(pulse, planned_lap, action.delays, band, speed)
}
