part of schedule

// No delay is long enough to bring together two pulses that are this many turns apart. So a lap
// can be negated, or counted from another turn, and still be an Int.
proof fn meeting_lap_is_bounded(x: Action, y: Action, lap: Int, band: Band, speed: Speed) {
  require is_in_band(speed, band), are_together(x, y, lap, speed)

  claim -4_000_000 <= lap <= 4_000_000
}

proof fn actions_apart_either_way(x: Action, y: Action, band: Band) {
  require stay_apart(y, x, band)

  claim stay_apart(x, y, band)

  prove every speed: Speed {
    every lap: Int {
      if is_in_band(speed, band) { not are_together(x, y, lap, speed) }
    }
  } by {
    if are_together(x, y, lap, speed) {
      meeting_lap_is_bounded(x, y, lap, band, speed)
      prove are_together(y, x, -lap, speed)
    }
  }
}

proof fn apart_either_way(a: Track, b: Track) {
  claim if are_apart(b, a, a.band) { are_apart(a, b, a.band) }

  if are_apart(b, a, a.band) {
    prove every x in a.actions {
      every y in b.actions { stay_apart(x, y, a.band) }
    } by {
      actions_apart_either_way(x, y, a.band)
    }
  }
}

// How many times an advance takes a pulse's start back across zero.
spec fn laps_back(pulse: Pulse, delays: Delays, band: Band) -> Int {
  claim 0 <= result <= 4_000_000

  -(pulse.on - advance(delays.on, band)).floor_div(3600)
}

// A signal does what the plan's pulse does, but counts its laps from another turn.
proof fn acts_as_planned(action: Action, pulse: Pulse, lap: Int, band: Band, speed: Speed) {
  require is_timed_for(action, pulse, band)

  spec planned_lap = lap + laps_back(pulse, action.delays, band)
  claim starts(action, lap, speed) == begins(pulse, planned_lap, action.delays, band, speed)
  claim stops(action, lap, speed) == ends(pulse, planned_lap, action.delays, band, speed)
}

// Two signals bring their devices together just when the plan's two pulses do.
proof fn together_as_planned(
  x: Action,
  p: Pulse,
  y: Action,
  q: Pulse,
  lap: Int,
  band: Band,
  speed: Speed,
) {
  require is_timed_for(x, p, band), is_timed_for(y, q, band)

  spec planned_lap = lap + laps_back(q, y.delays, band) - laps_back(p, x.delays, band)
  claim are_together(x, y, lap, speed)
    == (max(begins(p, 0, x.delays, band, speed), begins(q, planned_lap, y.delays, band, speed))
      < min(ends(p, 0, x.delays, band, speed), ends(q, planned_lap, y.delays, band, speed)))

  back = laps_back(p, x.delays, band)
  acts_as_planned(x, p, -back, band, speed)
  acts_as_planned(y, q, lap - back, band, speed)
}

proof fn overlap_is_planned(a: Track, i: Int, b: Track, j: Int, lap: Lap, speed: Speed) {
  require a.band == b.band, 0 <= i < a.actions.size, 0 <= j < b.actions.size
  require are_together(a.actions[i], b.actions[j], lap, speed)

  claim meet_at(a.device, a.device.pulses[i], b.device, b.device.pulses[j], a.band, speed)

  together_as_planned(
    a.actions[i],
    a.device.pulses[i],
    b.actions[j],
    b.device.pulses[j],
    lap,
    a.band,
    speed,
  )
}

proof fn pulses_apart_as_planned(a: Track, i: Int, b: Track, j: Int, speed: Speed) {
  require a.band == b.band, 0 <= i < a.actions.size, 0 <= j < b.actions.size
  require is_in_band(speed, a.band), stay_apart(a.actions[i], b.actions[j], a.band)

  claim not meet_at(a.device, a.device.pulses[i], b.device, b.device.pulses[j], a.band, speed)

  (x, p, y, q) = (a.actions[i], a.device.pulses[i], b.actions[j], b.device.pulses[j])
  band = a.band
  shift = laps_back(q, y.delays, band) - laps_back(p, x.delays, band)
  prove every lap: Int {
    max(begins(p, 0, x.delays, band, speed), begins(q, lap, y.delays, band, speed))
      >= min(ends(p, 0, x.delays, band, speed), ends(q, lap, y.delays, band, speed))
  } by {
    together_as_planned(x, p, y, q, lap - shift, band, speed)
    if are_together(x, y, lap - shift, speed) {
      meeting_lap_is_bounded(x, y, lap - shift, band, speed)
    }
  }
}

proof fn apart_as_planned(a: Track, b: Track) {
  require a.band == b.band

  claim if are_apart(a, b, a.band) { never_meet(a.device, b.device, a.band) }

  if are_apart(a, b, a.band) {
    prove every i, p in a.device.pulses {
      every j, q in b.device.pulses {
        every speed: Speed {
          if is_in_band(speed, a.band) { not meet_at(a.device, p, b.device, q, a.band, speed) }
        }
      }
    } by {
      pulses_apart_as_planned(a, i, b, j, speed)
    }
  }
}

// A conflict is only checked one way round.
proof fn checked_pair_is_safe(plan: Plan, a: Track, b: Track) {
  require a.band == b.band
  require if plan.forbids(a.device, b.device) { are_apart(a, b, a.band) or are_apart(b, a, a.band) }

  claim obeys_conflicts(plan, a, b, a.band)
  claim if plan.forbids(a.device, b.device) { never_meet(a.device, b.device, a.band) }

  apart_either_way(a, b)
  apart_as_planned(a, b)
}

proof fn checked_tracks_are_safe(
  plan: Plan,
  band: Band,
  tracks: [Track],
  conflicts: [(Size, Size)],
) {
  require tracks.size == plan.devices.size
  require every i, track in tracks {
    track.device == devices_in(plan, band)[i] and track.band == band
  }

  require every track in tracks { keeps_its_pulses(track.device, band) }
  require plan.are_conflict_pairs(conflicts)
  require every pair in conflicts { are_apart(tracks[pair.0], tracks[pair.1], band) }

  claim every a in tracks {
    every b in tracks { obeys_conflicts(plan, a, b, band) }
  }

  claim is_safe(plan, band)

  prove every i, a in devices_in(plan, band) {
    every j, b in devices_in(plan, band) {
      obeys_conflicts(plan, tracks[i], tracks[j], band)
        and if plan.forbids(a, b) { never_meet(a, b, band) }
    }
  } by {
    checked_pair_is_safe(plan, tracks[i], tracks[j])
  }
}
