// The angles at which the controller can safely change between two tables.
part proofs/changeover

import ./angle_set { AngleSet, FreeRun, Place, is_passed }
import ./change_rules {
  Event, has_move_over, is_safe_angle, moves_over, safety_by_angle, share_a_speed,
}
import ./overlap { Speed, at_rpm, is_in_band, position }
import ./plan { Device, Plan }
import ./rules {
  is_in_band_or_still, is_joined, is_lost, is_safe, keeps_its_pulses, lands, meet_at, never_meet,
  runs_into,
}
import ./shaft { Angle, Band, Pulse, steps_per_turn }
import ./timing { Delay, advance, step, turn }

// Returns the longest run of safe angles, or none if the bands share no speed.
pub fn safe_angles(plan: Plan, a: Band, b: Band) -> FreeRun? {
  proved require is_safe(plan, a) and is_safe(plan, b)

  claim (result is not none) == share_a_speed(a, b)
  claim if result is some(run) { run.is_longest_in(safety_by_angle(plan, a, b)) }

  (slowest, fastest) = (max(a.slowest, b.slowest), min(a.fastest, b.fastest))
  proof common_speeds(a, b)
  if slowest > fastest { return none }

  var unsafe = AngleSet.new()
  for i, device in plan.devices {
    invariant every angle in 0..3600 {
      unsafe.has(angle) == any done in plan.devices[..i] { has_move_over(done, a, b, angle) }
    }

    add_moves(edit unsafe, device, a, b)
  }

  // This saves time on a dense plan. Signals that move far have the most pulses to meet.
  if unsafe.longest_free_run() is :nothing { return :nothing }

  speeds = Band { slowest, fastest }
  add_harm(edit unsafe, plan, Change { from: a, to: b, speeds })
  add_harm(edit unsafe, plan, Change { from: b, to: a, speeds })
  prove every angle in 0..3600 { unsafe.has(angle) == not is_safe_angle(plan, a, b, angle) } by {
    harm_is_in_one_direction(plan, a, b, speeds, angle)
  }

  unsafe.longest_free_run()
}

// A change in one direction, at any of the speeds that both bands include.
data Change { from: Band, to: Band, speeds: Band }
  where speeds.slowest == max(from.slowest, to.slowest)
    and speeds.fastest == min(from.fastest, to.fastest)

// The longest delay at the highest speed is under four million turns, and so is an advance.
type Lap = Int where -10_000_000 <= it <= 10_000_000

// Where the plan has a device start or stop, in steps from the zero of some turn.
type Planned = Int where -100_000_000_000 <= it <= 100_000_000_000

// A start or a stop.
data Edge { planned: Planned, delay: Delay }

fn Edge.signal(self, band: Band) -> Place { @planned - advance(@delay, band) }

fn start_of(pulse: Pulse, lap: Lap, device: Device) -> Edge {
  Edge { planned: pulse.on + lap * steps_per_turn, delay: device.delays.on }
}

fn stop_of(pulse: Pulse, lap: Lap, device: Device) -> Edge {
  Edge { planned: pulse.on + pulse.length() + lap * steps_per_turn, delay: device.delays.off }
}

// A change where a signal moves would skip that signal in one direction, and repeat it in the
// other.
fn add_moves(edit unsafe: AngleSet, device: Device, a: Band, b: Band) {
  claim every angle in 0..3600 {
    unsafe.has(angle) == ((old unsafe).has(angle) or has_move_over(device, a, b, angle))
  }

  for pulse in device.pulses {
    add_move(edit unsafe, start_of(pulse, 0, device), a, b)
    add_move(edit unsafe, stop_of(pulse, 0, device), a, b)
  }
}

fn add_move(edit unsafe: AngleSet, edge: Edge, a: Band, b: Band) {
  claim every angle in 0..3600 {
    unsafe.has(angle)
      == ((old unsafe).has(angle) or moves_over(edge.planned, edge.delay, a, b, angle))
  }

  (here, there) = (edge.signal(a), edge.signal(b))
  if here != there { unsafe.add(min(here, there), max(here, there)) }
}

// Where the controller gives this edge's signal, if it changes tables at the place `at`.
fn Change.signal(self, edge: Edge, at: Place) -> Place {
  edge.signal(if edge.signal(@from) < at { @from } else { @to })
}

// In microdegrees, the least by which the delays widen the gap from `first` to `second`. That's a
// straight line in the speed, so it's least at the slowest or the fastest.
fn Change.least_drift(self, first: Edge, second: Edge) -> Int {
  per_rpm = 6 * (second.delay - first.delay)
  min(per_rpm * @speeds.slowest, per_rpm * @speeds.fastest)
}

// In microdegrees, the least that the shaft turns from when `first` takes effect until `second`
// does.
fn Change.least_gap(self, first: Edge, second: Edge, at: Place) -> Int {
  (@signal(second, at) - @signal(first, at)) * step + @least_drift(first, second)
}

// Each table is safe by itself, so harm needs an edge from each. The places of a change are counted
// from the turn of one pulse, and may be many turns from it.
fn add_harm(edit unsafe: AngleSet, plan: Plan, change: Change) {
  proved require is_safe(plan, change.from) and is_safe(plan, change.to)

  claim every angle in 0..3600 {
    unsafe.has(angle) == ((old unsafe).has(angle) or change.can_harm(plan, angle))
  }

  for i, a in plan.devices {
    invariant every angle in 0..3600 {
      unsafe.has(angle)
        == ((old unsafe).has(angle)
          or any done in plan.devices[..i] { change.finds_harm(plan, done, angle) })
    }

    if change.moves(a) { add_broken_pulses(edit unsafe, a, change) }
    spec before = unsafe
    for j, b in plan.devices {
      invariant every angle in 0..3600 {
        unsafe.has(angle)
          == (before.has(angle)
            or any done in plan.devices[..j] { change.finds_conflict(plan, a, done, angle) })
      }

      if plan.conflicts.has((a.output, b.output)) and (change.moves(a) or change.moves(b)) {
        add_collisions(edit unsafe, a, b, change)
      }
    }
  }

  proof just_the_harm_is_found(plan, change)
}

// Whether the two tables time this device differently.
fn Change.moves(self, device: Device) -> Bool {
  advance(device.delays.on, @from) != advance(device.delays.on, @to)
    or advance(device.delays.off, @from) != advance(device.delays.off, @to)
}

// A pulse has to start before it stops, and stop before any later one starts.
fn add_broken_pulses(edit unsafe: AngleSet, device: Device, change: Change) {
  claim every angle in 0..3600 {
    unsafe.has(angle)
      == ((old unsafe).has(angle)
        or any pulse in device.pulses { change.finds_break(device, pulse, angle) })
  }

  for pulse in device.pulses {
    stop = stop_of(pulse, 0, device)
    add_disorder(edit unsafe, start_of(pulse, 0, device), stop, change)
    spec before = unsafe
    for j, next in device.pulses {
      invariant every angle in 0..3600 {
        unsafe.has(angle)
          == (before.has(angle)
            or any done in device.pulses[..j] { change.finds_join(device, pulse, done, angle) })
      }

      lap = if next.on <= pulse.on { 1 } else { 0 }
      add_disorder(edit unsafe, stop, start_of(next, lap, device), change)
    }
  }
}

// Adds the changes between two signals, if `second` could then take effect no later than `first`.
fn add_disorder(edit unsafe: AngleSet, first: Edge, second: Edge, change: Change) {
  claim every angle in 0..3600 {
    unsafe.has(angle) == ((old unsafe).has(angle) or change.finds_disorder(first, second, angle))
  }

  last = second.signal(change.from)
  if change.least_gap(first, second, last) <= 0 { unsafe.add(first.signal(change.from) + 1, last) }
}

// One pulse of a device, in one turn.
data Span { start: Edge, stop: Edge }

fn span_of(pulse: Pulse, lap: Lap, device: Device) -> Span {
  Span { start: start_of(pulse, lap, device), stop: stop_of(pulse, lap, device) }
}

fn add_collisions(edit unsafe: AngleSet, a: Device, b: Device, change: Change) {
  claim every angle in 0..3600 {
    unsafe.has(angle)
      == ((old unsafe).has(angle) or any x in a.pulses {
        any y in b.pulses { change.finds_collision(a, x, b, y, angle) }
      })
  }

  for x in a.pulses {
    own = span_of(x, 0, a)
    spec before_x = unsafe
    for j, y in b.pulses {
      invariant every angle in 0..3600 {
        unsafe.has(angle)
          == (before_x.has(angle)
            or any done in b.pulses[..j] { change.finds_collision(a, x, b, done, angle) })
      }

      (first_lap, last_lap) = change.near_laps(a, x, b, y)
      spec before_y = unsafe
      for lap in first_lap..last_lap + 1 {
        invariant every angle in 0..3600 {
          unsafe.has(angle)
            == (before_y.has(angle) or any done in first_lap..lap {
              change.finds_meeting(own, span_of(y, done, b), angle)
            })
        }

        add_meetings(edit unsafe, own, span_of(y, lap, b), change)
      }
    }
  }
}

// The first and last laps of `y` in which it could meet `x`. In any other, one is over before the
// other starts, whichever table each edge is from.
fn Change.near_laps(self, a: Device, x: Pulse, b: Device, y: Pulse) -> (Lap, Lap) {
  (own, other) = (span_of(x, 0, a), span_of(y, 0, b))
  first = @worst_gap(other.stop, own.start).floor_div(turn) + 1
  last = -@worst_gap(own.stop, other.start).floor_div(turn) - 1
  (first, last)
}

// The least gap that any mix of the two tables could leave.
fn Change.worst_gap(self, first: Edge, second: Edge) -> Int {
  latest = max(first.signal(@from), first.signal(@to))
  earliest = min(second.signal(@from), second.signal(@to))
  (earliest - latest) * step + @least_drift(first, second)
}

// The two pulses' four signals have three stretches between them. All the changes in one stretch
// take the same edges from each table, so its last place stands for all of it.
fn add_meetings(edit unsafe: AngleSet, x: Span, y: Span, change: Change) {
  claim every angle in 0..3600 {
    unsafe.has(angle) == ((old unsafe).has(angle) or change.finds_meeting(x, y, angle))
  }

  signals = signals_in_order(x, y, change.from)
  for i in 1..4 {
    if change.can_meet(x, y, signals[i]) { unsafe.add(signals[i - 1] + 1, signals[i]) }
  }
}

fn signals_in_order(x: Span, y: Span, band: Band) -> [Place; 4] {
  (x_on, x_off) = (x.start.signal(band), x.stop.signal(band))
  (y_on, y_off) = (y.start.signal(band), y.stop.signal(band))
  (later_on, earlier_off) = (max(x_on, y_on), min(x_off, y_off))
  [min(x_on, y_on), min(later_on, earlier_off), max(later_on, earlier_off), max(x_off, y_off)]
}

// Two pulses stay apart just if the same one comes first at every speed. That needn't be the one
// that's planned first, since a change can take one short pulse right over another.
fn Change.can_meet(self, x: Span, y: Span, at: Place) -> Bool {
  @least_gap(x.stop, y.start, at) < 0 and @least_gap(y.stop, x.start, at) < 0
}
