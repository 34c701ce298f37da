// Finds the changes that would lose a pulse at the device, or close the pause after one.
part proofs/broken_pulses

import ../angle_set { AngleSet, is_passed }
import ../change_rules { Event, is_in_either }
import ../motion { Speed, at_rpm, is_in_band, position }
import ../plan { Device, Plan }
import ../rules { is_in_band_or_still, is_lost, is_safe, keeps_its_pulses, runs_into }
import ../shaft { Angle, Pulse }
import ./change { Change, Edge, Role, drift_is_least, effect_of, place_from }

pub spec fn can_break(change: Change, plan: Plan, angle: Int) -> Bool {
  opaque

  any event: Event {
    change.includes(event)
      and event.at.floor_mod(3600) == angle
      and any device in plan.devices { is_broken_by(event, plan, device) }
  }
}

pub spec fn is_broken_by(event: Event, plan: Plan, device: Device) -> Bool {
  is_in_either(plan, device, event.from, event.to)
    and event.seen_by(plan, device).breaks_a_pulse(device)
}

pub fn add_broken_pulses(edit unsafe: AngleSet, plan: Plan, change: Change) {
  proved require is_safe(plan, change.from) and is_safe(plan, change.to)

  claim every angle in 0..3600 {
    unsafe.has(angle) == ((old unsafe).has(angle) or can_break(change, plan, angle))
  }

  for i, device in plan.devices {
    invariant every angle in 0..3600 {
      unsafe.has(angle)
        == ((old unsafe).has(angle)
          or any done in plan.devices[..i] { finds_any_break(change, plan, done, angle) })
    }

    // Each table is safe by itself, so a device that they time alike keeps its pulses.
    role = change.role_of(plan, device)
    if role.is_moved() { add_breaks(edit unsafe, role, change) }
  }

  proof just_the_breaks_are_found(plan, change)
}

// A pulse has to start before it stops, and stop before any later one starts.
fn add_breaks(edit unsafe: AngleSet, role: Role, change: Change) {
  claim every angle in 0..3600 {
    unsafe.has(angle)
      == ((old unsafe).has(angle)
        or any pulse in role.device.pulses { finds_break(change, role, pulse, angle) })
  }

  for pulse in role.device.pulses {
    stop = role.stop(pulse, 0)
    add_disorder(edit unsafe, role.start(pulse, 0), stop, change)
    spec before = unsafe
    for j, next in role.device.pulses {
      invariant every angle in 0..3600 {
        unsafe.has(angle)
          == (before.has(angle)
            or any done in role.device.pulses[..j] { finds_join(change, role, pulse, done, angle) })
      }

      lap = if next.on <= pulse.on { 1 } else { 0 }
      add_disorder(edit unsafe, stop, role.start(next, lap), change)
    }
  }
}

// Adds the changes between two signals, if `second` could then take effect no later than `first`.
fn add_disorder(edit unsafe: AngleSet, first: Edge, second: Edge, change: Change) {
  claim every angle in 0..3600 {
    unsafe.has(angle) == ((old unsafe).has(angle) or finds_disorder(change, first, second, angle))
  }

  if change.least_gap(first, second, second.before) <= 0 {
    unsafe.add(first.before + 1, second.before)
  }
}
