// Every device's signals for one speed band. A Schedule only exists if it's safe to run.
import ./overlap { Speed, find_overlap, stay_apart }
import ./plan { Plan }
import ./shaft { Band, Pulse }
import ./timing { worst_error }
import ./track { Track, UnfitPulse }

pub type Schedule {
  pub readonly plan: read Plan,
  pub readonly band: Band,
  pub readonly tracks: List<Track>,
}
  // Each of the plan's devices has a track for this band.
  claim @tracks.size == @plan.devices.size
  claim every i, track in @tracks { track.device == @plan.devices[i] and track.band == @band }

  // Conflicting devices are never active together, at any speed in the band.
  claim every a in @tracks {
    every b in @tracks { obeys_conflicts(@plan, a, b, @band) }
  }

pub spec fn obeys_conflicts(plan: Plan, a: Track, b: Track, band: Band) -> Bool {
  if plan.conflicts.has((a.device.output, b.device.output)) {
    every x in a.actions {
      every y in b.actions { stay_apart(x, y, band) }
    }
  }
}

pub data Collision {
  first: Text,
  first_pulse: Pulse,
  second: Text,
  second_pulse: Pulse,
  speed: Speed,
}

pub type Refusal = unfit(UnfitPulse) | collision(Collision)

pub Refusal is Shown {
  fn text(self) -> Text {
    match self {
      :unfit(pulse) => pulse.text()
      :collision(c) => "{c.first} ({c.first_pulse}) and {c.second} ({c.second_pulse}) would be active together at about {c.speed}"
    }
  }
}

pub fn Schedule.new(plan: Plan, band: Band) -> Schedule {
  claim if succeeds { identical(result.plan, plan) and result.band == band }

  var tracks = List<Track>()
  for device in plan.devices {
    invariant every k, track in tracks { track.device == plan.devices[k] and track.band == band }

    tracks.push(Track.new(device, band) catch pulse { fail Refusal.unfit(pulse) })
  }

  for a in tracks {
    for b in tracks {
      if plan.conflicts.has((a.device.output, b.device.output))
          and find_collision(a, b) is some(found) {
        fail Refusal.collision(found)
      }
    }
  }

  Schedule { plan, band, tracks }
}

fn find_collision(a: Track, b: Track) -> Collision? {
  proved require a.band == b.band

  claim (result is none) == every x in a.actions {
    every y in b.actions { stay_apart(x, y, a.band) }
  }

  for i, x in a.actions {
    for j, y in b.actions {
      overlap = find_overlap(x, y, a.band) else continue
      return Collision {
        first: a.device.name,
        first_pulse: a.device.pulses[i],
        second: b.device.name,
        second_pulse: b.device.pulses[j],
        speed: overlap.speed,
      }
    }
  }

  none
}

// The furthest that a device starts or stops from its planned angle in this band, in microdegrees.
pub fn Schedule.worst_error(self) -> Int {
  var worst = 0
  for track in @tracks {
    if track.actions.is_empty() { continue }
    for delay in [track.device.delays.on, track.device.delays.off] {
      worst = max(worst, worst_error(delay, @band))
    }
  }

  worst
}
