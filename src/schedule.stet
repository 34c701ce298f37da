// Every device's signals for one speed band. A Schedule only exists if it's safe to run.
part proofs/schedule

import ./change_rules { has_safe_angle }
import ./motion { Speed, is_in_band }
import ./overlap { are_together, find_overlap, starts, stay_apart, stops }
import ./plan { Device, Plan }
import ./rules {
  begins, devices_in, ends, gets_a_table, keeps_its_tolerance, is_safe, is_deviation,
  keeps_its_pulses, meet_at, never_meet, stays_within,
}
import ./shaft { Band, Pulse, Tolerance, degrees }
import ./timing { Action, Delays, Lap, advance, is_timed_for, step, worst_error }
import ./track { Track, UnfitPulse }

pub type Schedule {
  pub readonly plan: read Plan,
  pub readonly band: Band,
  pub readonly tracks: List<Track>,
}
  // Each of the plan's devices has a track for this band. It's empty if the device is left out.
  claim @tracks.size == @plan.devices.size
  claim every i, track in @tracks {
    track.device == devices_in(@plan, @band)[i] and track.band == @band
  }

  // Conflicting devices are never active together, at any speed in the band.
  claim every a in @tracks {
    every b in @tracks { obeys_conflicts(@plan, a, b, @band) }
  }

  // No device strays past its tolerance, at any speed in the band.
  claim every track in @tracks { keeps_its_tolerance(track.device, @band) }

pub spec fn obeys_conflicts(plan: Plan, a: Track, b: Track, band: Band) -> Bool {
  if plan.forbids(a.device, b.device) { are_apart(a, b, band) }
}

pub spec fn are_apart(a: Track, b: Track, band: Band) -> Bool {
  every x in a.actions {
    every y in b.actions { stay_apart(x, y, band) }
  }
}

pub data Collision {
  first: Text,
  first_pulse: Pulse,
  second: Text,
  second_pulse: Pulse,
  speed: Speed,
}

// Whether the two pulses that are named do overlap, at the speed that's named.
pub spec fn Collision.is_true_of(self, a: Device, b: Device, band: Band) -> Bool {
  @first == a.name
    and a.pulses.has(@first_pulse)
    and @second == b.name
    and b.pulses.has(@second_pulse)
    and is_in_band(@speed, band)
    and meet_at(a, @first_pulse, b, @second_pulse, band, @speed)
}

// A device that would be `deviation` steps from its planned angles, rounded up.
pub data Stray { device: Text, deviation: Size, tolerance: Tolerance }

// Whether the two figures are this device's own, and the first is too large.
pub spec fn Stray.is_true_of(self, device: Device, band: Band) -> Bool {
  @device == device.name
    and device.tolerance == @tolerance
    and @deviation > @tolerance
    and stays_within(device, band, @deviation * 100_000)
    and not stays_within(device, band, (@deviation - 1) * 100_000)
}

// Whether it's true of the first device to break its tolerance.
pub spec fn Stray.is_first_in(self, devices: [Device], band: Band) -> Bool {
  any i, device in devices {
    @is_true_of(device, band) and every above in devices[..i] { keeps_its_tolerance(above, band) }
  }
}

pub type Refusal =
  | unfit(UnfitPulse)
  | collision(Collision)
  | stray(Stray)
  | no_safe_angle(from: Band)  // Only a picked band is refused for this.

pub spec fn Refusal.is_true_of(self, plan: Plan, band: Band) -> Bool {
  devices = devices_in(plan, band)
  match self {
    :unfit(pulse) => any device in devices { pulse.is_true_of(device, band) }
    :collision(collision) => any a in devices {
      any b in devices { plan.forbids(a, b) and collision.is_true_of(a, b, band) }
    }
    :stray(stray) => is_safe(plan, band) and stray.is_first_in(devices, band)
    :no_safe_angle(from) => gets_a_table(plan, band) and not has_safe_angle(plan, from, band)
  }
}

pub Refusal is Shown {
  fn text(self) -> Text {
    match self {
      :unfit(pulse) => pulse.text()
      :collision(c) => "{c.first} ({c.first_pulse}) and {c.second} ({c.second_pulse}) would be active together at about {c.speed}"
      :stray(s) => "{s.device} would be {degrees(s.deviation)}° off, and its tolerance is {degrees(s.tolerance)}°"
      :no_safe_angle(from) => "no safe angle to change from {from.file_stem()}.cam"
    }
  }
}

pub data Refused { band: Band, reason: Refusal }

pub Refused is Shown {
  fn text(self) -> Text { "no table for {@band}: {@reason}" }
}

pub fn Schedule.new(plan: Plan, band: Band) -> Schedule {
  claim succeeds == gets_a_table(plan, band)
  claim if fails refusal { refusal.is_true_of(plan, band) }
  claim if succeeds { identical(result.plan, plan) and result.band == band }

  devices = devices_for(plan, band)
  var tracks = List<Track>()
  for device in devices {
    invariant every track in tracks { keeps_its_pulses(track.device, band) }
    invariant every k, track in tracks { track.device == devices[k] and track.band == band }

    tracks.push(Track.new(device, band) catch pulse { fail Refusal.unfit(pulse) })
  }

  conflicts = plan.conflict_pairs()
  for k, (i, j) in conflicts {
    invariant every done in conflicts[..k] { are_apart(tracks[done.0], tracks[done.1], band) }

    if find_collision(tracks[i], tracks[j]) is some(found) { fail Refusal.collision(found) }
  }

  proof checked_tracks_are_safe(plan, band, tracks, conflicts)

  // This comes last, since any other fault is reported in its place.
  for i, device in devices {
    invariant every done in devices[..i] { keeps_its_tolerance(done, band) }

    if find_stray(device, band) is some(stray) { fail Refusal.stray(stray) }
  }

  Schedule { plan, band, tracks }
}

// A device that's left out stays in the list, with no pulses, so that it keeps its lane in the
// chart.
fn devices_for(plan: Plan, band: Band) -> List<Device> {
  claim result == devices_in(plan, band)

  var devices = copy plan.devices
  for edit device in devices {
    if plan.leaves_out(device, band) { device.pulses.clear() }
  }

  devices
}

fn find_stray(device: Device, band: Band) -> Stray? {
  claim (result is none) == keeps_its_tolerance(device, band)
  claim if result is some(stray) { stray.is_true_of(device, band) }

  tolerance = try device.tolerance
  deviation = worst_error_of(device, band).ceil_div(step)
  proof rules.worst_error_is_the_limit(device, band, tolerance * step)
  if deviation <= tolerance { return none }
  Stray { device: device.name, deviation, tolerance }
}

fn find_collision(a: Track, b: Track) -> Collision? {
  proved require a.band == b.band

  claim (result is none) == are_apart(a, b, a.band)
  claim if result is some(found) { found.is_true_of(a.device, b.device, a.band) }

  for i, x in a.actions {
    for j, y in b.actions {
      overlap = find_overlap(x, y, a.band) else continue
      proof overlap_is_planned(a, i, b, j, overlap.lap, overlap.speed)
      return Collision {
        first: a.device.name,
        first_pulse: a.device.pulses[i],
        second: b.device.name,
        second_pulse: b.device.pulses[j],
        speed: overlap.speed,
      }
    }
  }

  none
}

// The furthest that a device starts or stops from its planned angle in this band, in steps. It's
// rounded up, so that it never promises too much.
pub fn Schedule.deviation(self) -> Size {
  claim is_deviation(result, @plan, @band)

  devices = devices_for(@plan, @band)
  var worst = 0
  for i, device in devices {
    invariant worst >= 0, every done in devices[..i] { worst_error_of(done, @band) <= worst }
    invariant worst == 0 or any done in devices[..i] { worst_error_of(done, @band) == worst }

    worst = max(worst, worst_error_of(device, @band))
  }

  steps = worst.ceil_div(step)
  prove every device in devices {
    stays_within(device, @band, steps * step)
      and if steps > 0 and worst_error_of(device, @band) == worst {
        not stays_within(device, @band, (steps - 1) * step)
      }
  } by {
    // These steps are enough for every device, and one fewer isn't for the worst.
    rules.worst_error_is_the_limit(device, @band, steps * step)

    rules.worst_error_is_the_limit(device, @band, (steps - 1) * step)
  }

  steps
}

fn worst_error_of(device: Device, band: Band) -> Int {
  if device.pulses.is_empty() { return 0 }
  max(worst_error(device.delays.on, band), worst_error(device.delays.off, band))
}
