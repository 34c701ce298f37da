// Finds the changes that would have two conflicting devices active together.
//
// Each table is safe by itself, so a collision needs an edge from each. The places of a change are
// counted from the turn of one pulse, and may be many turns from it.
part proofs/collisions

import ../angle_set { AngleSet, Place, is_passed }
import ../change_rules { Event }
import ../motion { Speed, at_rpm, is_in_band, position }
import ../plan { Device, Plan }
import ../rules { is_in_band_or_still, is_lost, is_safe, keeps_its_pulses, meet_at }
import ../shaft { Angle, Band, Pulse }
import ../timing { Lap, step, turn }
import ./change {
  Change, Due, Edge, Presence, Role, drift_is_least, effect_of, harm_is_shown, least_gap_is_reached,
  place_from,
}

pub spec fn can_collide(change: Change, plan: Plan, angle: Int) -> Bool {
  opaque

  any event: Event {
    change.includes(event) and event.at.floor_mod(3600) == angle and any a in plan.devices {
      any b in plan.devices { plan.forbids(a, b) and event.brings_together(plan, a, b) }
    }
  }
}

pub fn add_collisions(edit unsafe: AngleSet, plan: Plan, change: Change) {
  proved require is_safe(plan, change.from) and is_safe(plan, change.to)

  claim every angle in 0..3600 {
    if (old unsafe).has(angle) or can_collide(change, plan, angle) { unsafe.has(angle) }
  }

  // It may also add a change that loses one of two pulses which would otherwise have met.
  claim every angle in 0..3600 {
    if unsafe.has(angle) { (old unsafe).has(angle) or change.can_harm(plan, angle) }
  }

  conflicts = plan.conflict_pairs()
  for k, (i, j) in conflicts {
    invariant every angle in 0..3600 {
      unsafe.has(angle)
        == ((old unsafe).has(angle) or any done in conflicts[..k] {
          finds_conflict(change, plan, plan.devices[done.0], plan.devices[done.1], angle)
        })
    }

    (a, b) = (change.role_of(plan, plan.devices[i]), change.role_of(plan, plan.devices[j]))
    if may_collide(a, b) { add_collisions_of(edit unsafe, a, b, change) }
  }

  proof every_collision_is_found(plan, change, conflicts)
  proof only_harm_is_found(plan, change)
}

// Two devices that both tables have, and time alike, stay as far apart as they are in either.
fn may_collide(a: Role, b: Role) -> Bool {
  match (a.presence, b.presence) {
    (:neither, _) | (_, :neither) => false
    (:both, :both) => a.is_moved() or b.is_moved()
    else => true
  }
}

// One pulse of a device, in one turn.
data Span { start: Edge, stop: Edge, presence: Presence }

fn span_of(role: Role, pulse: Pulse, lap: Lap) -> Span {
  Span { start: role.start(pulse, lap), stop: role.stop(pulse, lap), presence: role.presence }
}

fn add_collisions_of(edit unsafe: AngleSet, a: Role, b: Role, change: Change) {
  claim every angle in 0..3600 {
    unsafe.has(angle)
      == ((old unsafe).has(angle) or any x in a.device.pulses {
        any y in b.device.pulses { finds_collision(change, a, x, b, y, angle) }
      })
  }

  for x in a.device.pulses {
    spec before = unsafe
    for j, y in b.device.pulses {
      invariant every angle in 0..3600 {
        unsafe.has(angle)
          == (before.has(angle)
            or any done in b.device.pulses[..j] { finds_collision(change, a, x, b, done, angle) })
      }

      add_laps(edit unsafe, a, x, b, y, change)
    }
  }
}

// Adds the changes at which `x` meets `y` in any lap.
fn add_laps(edit unsafe: AngleSet, a: Role, x: Pulse, b: Role, y: Pulse, change: Change) {
  claim every angle in 0..3600 {
    unsafe.has(angle) == ((old unsafe).has(angle) or finds_collision(change, a, x, b, y, angle))
  }

  own = span_of(a, x, 0)
  (first, last) = laps_to_try(change, a, x, b, y)
  for lap in first..last + 1 {
    invariant every angle in 0..3600 {
      unsafe.has(angle)
        == ((old unsafe).has(angle)
          or any done in first..lap { finds_meeting(change, own, span_of(b, y, done), angle) })
    }

    add_meetings(edit unsafe, own, span_of(b, y, lap), change)
  }
}

// The first and last laps of `y` in which to look for a meeting with `x`.
fn laps_to_try(change: Change, a: Role, x: Pulse, b: Role, y: Pulse) -> (Lap, Lap) {
  // Outside these, one is over before the other starts, whichever table each edge is from.
  (own, other) = (span_of(a, x, 0), span_of(b, y, 0))
  first = worst_gap(change, other.stop, own.start).floor_div(turn) + 1
  last = -worst_gap(change, own.stop, other.start).floor_div(turn) - 1
  if first >= last { return (first, last) }

  // If each table has just one of the two, their delays may differ by millions of turns. But then a
  // meeting rules out every change between the two signals, so only the furthest lap matters.
  match (a.presence, b.presence) {
    (:old_only, :new_only) => (last, last)
    (:new_only, :old_only) => (first, first)
    else => (first, last)
  }
}

// The least gap that any mix of the two tables could leave.
fn worst_gap(change: Change, first: Edge, second: Edge) -> Int {
  latest = max(first.before, first.after)
  earliest = min(second.before, second.after)
  (earliest - latest) * step + change.least_drift(first, second)
}

// The two pulses' four signals have three stretches between them. All the changes in one stretch
// take the same edges from each table, so its last place stands for all of it.
fn add_meetings(edit unsafe: AngleSet, x: Span, y: Span, change: Change) {
  claim every angle in 0..3600 {
    unsafe.has(angle) == ((old unsafe).has(angle) or finds_meeting(change, x, y, angle))
  }

  signals = signals_in_order(x, y)
  for i in 1..4 {
    if can_meet(change, x, y, signals[i]) { unsafe.add(signals[i - 1] + 1, signals[i]) }
  }
}

fn signals_in_order(x: Span, y: Span) -> [Due; 4] {
  (x_on, x_off) = (x.start.before, x.stop.before)
  (y_on, y_off) = (y.start.before, y.stop.before)
  (later_on, earlier_off) = (max(x_on, y_on), min(x_off, y_off))
  [min(x_on, y_on), min(later_on, earlier_off), max(later_on, earlier_off), max(x_off, y_off)]
}

// Two pulses stay apart just if the same one comes first at every speed. That needn't be the one
// that's planned first, since a change can take one short pulse right over another.
fn can_meet(change: Change, x: Span, y: Span, at: Place) -> Bool {
  change.least_gap(x.stop, y.start, at) < 0
    and change.least_gap(y.stop, x.start, at) < 0
    and x.is_played(at)
    and y.is_played(at)
}

// A pulse is played just if the table that's in use when its signal is due has the device.
fn Span.is_played(self, at: Place) -> Bool {
  match @presence {
    :both => true
    :old_only => @start.before < at
    :new_only => @start.before >= at
    :neither => false
  }
}
