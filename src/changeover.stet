// The angles at which the controller can safely change between two tables.
part proofs/changeover

import ./angle_set { AngleSet, FreeRun, Place, is_passed }
import ./change_rules {
  Event, has_move_over, has_signal_across, is_in_either, is_safe_angle, moves_over, safety_by_angle,
  share_a_speed, upsets,
}
import ./overlap { Speed, at_rpm, is_in_band, position }
import ./plan { Device, Plan }
import ./rules {
  is_in_band_or_still, is_joined, is_lost, is_safe, keeps_its_pulses, lands, meet_at, never_meet,
  runs_into,
}
import ./shaft { Angle, Band, Pulse, steps_per_turn }
import ./timing { Delay, advance, step, turn }

// Returns the longest run of safe angles, or none if the bands share no speed.
pub fn safe_angles(plan: Plan, a: Band, b: Band) -> FreeRun? {
  proved require is_safe(plan, a) and is_safe(plan, b)

  claim (result is not none) == share_a_speed(a, b)
  claim if result is some(run) { run.is_longest_in(safety_by_angle(plan, a, b)) }

  (slowest, fastest) = (max(a.slowest, b.slowest), min(a.fastest, b.fastest))
  proof common_speeds(a, b)
  if slowest > fastest { return none }

  var unsafe = AngleSet.new()
  for i, device in plan.devices {
    invariant every angle in 0..3600 {
      unsafe.has(angle) == any done in plan.devices[..i] { upsets(plan, done, a, b, angle) }
    }

    role = role_of(plan, device, a, b) else continue
    match role.only {
      none => add_moves(edit unsafe, role, a, b)
      some(band) => add_signals(edit unsafe, role, band)
    }
  }

  // This saves time on a dense plan. Signals that move far have the most pulses to meet.
  if unsafe.longest_free_run() is :nothing { return :nothing }

  speeds = Band { slowest, fastest }
  add_harm(edit unsafe, plan, Change { from: a, to: b, speeds })
  add_harm(edit unsafe, plan, Change { from: b, to: a, speeds })
  prove every angle in 0..3600 { unsafe.has(angle) == not is_safe_angle(plan, a, b, angle) } by {
    harm_is_in_one_direction(plan, a, b, speeds, angle)
  }

  unsafe.longest_free_run()
}

// A change in one direction, at any of the speeds that both bands include.
data Change { from: Band, to: Band, speeds: Band }
  where speeds.slowest == max(from.slowest, to.slowest)
    and speeds.fastest == min(from.fastest, to.fastest)

// A device that's in at least one of two tables. If it's in just one, `only` is that table's band.
data Role { device: read Device, only: Band? }

// This is none if both tables leave the device out.
fn role_of(plan: Plan, device: Device, a: Band, b: Band) -> Role? {
  match (plan.leaves_out(device, a), plan.leaves_out(device, b)) {
    (false, false) => Role { device, only: none }
    (false, true) => Role { device, only: a }
    (true, false) => Role { device, only: b }
    (true, true) => none
  }
}

// The longest delay at the highest speed is under four million turns, and so is an advance.
type Lap = Int where -10_000_000 <= it <= 10_000_000

// Where the plan has a device start or stop, in steps from the zero of some turn.
type Planned = Int where -100_000_000_000 <= it <= 100_000_000_000

// A start or a stop. If only one table has it, it's timed for that one on both sides of a change.
data Edge { planned: Planned, delay: Delay, only: Band? }

fn Edge.signal(self, band: Band) -> Place { @planned - advance(@delay, @only else band) }

fn start_of(pulse: Pulse, lap: Lap, role: Role) -> Edge {
  Edge { planned: pulse.on + lap * steps_per_turn, delay: role.device.delays.on, only: role.only }
}

fn stop_of(pulse: Pulse, lap: Lap, role: Role) -> Edge {
  Edge {
    planned: pulse.on + pulse.length() + lap * steps_per_turn,
    delay: role.device.delays.off,
    only: role.only,
  }
}

// A change where a signal moves would skip that signal in one direction, and repeat it in the
// other.
fn add_moves(edit unsafe: AngleSet, role: Role, a: Band, b: Band) {
  proved require role.only is none

  claim every angle in 0..3600 {
    unsafe.has(angle) == ((old unsafe).has(angle) or has_move_over(role.device, a, b, angle))
  }

  for pulse in role.device.pulses {
    add_move(edit unsafe, start_of(pulse, 0, role), a, b)
    add_move(edit unsafe, stop_of(pulse, 0, role), a, b)
  }
}

fn add_move(edit unsafe: AngleSet, edge: Edge, a: Band, b: Band) {
  proved require edge.only is none

  claim every angle in 0..3600 {
    unsafe.has(angle)
      == ((old unsafe).has(angle) or moves_over(edge.planned, edge.delay, a, b, angle))
  }

  (here, there) = (edge.signal(a), edge.signal(b))
  if here != there { unsafe.add(min(here, there), max(here, there)) }
}

// A change inside a signal that only one table has would play just a part of its pulse.
fn add_signals(edit unsafe: AngleSet, role: Role, band: Band) {
  proved require role.only == band

  claim every angle in 0..3600 {
    unsafe.has(angle) == ((old unsafe).has(angle) or has_signal_across(role.device, band, angle))
  }

  for pulse in role.device.pulses {
    unsafe.add(start_of(pulse, 0, role).signal(band) + 1, stop_of(pulse, 0, role).signal(band) - 1)
  }
}

// Where the controller gives this edge's signal, if it changes tables at the place `at`.
fn Change.signal(self, edge: Edge, at: Place) -> Place {
  (before, after) = (edge.signal(@from), edge.signal(@to))
  if before < at { before } else { after }
}

// In microdegrees, the least by which the delays widen the gap from `first` to `second`. That's a
// straight line in the speed, so it's least at the slowest or the fastest.
fn Change.least_drift(self, first: Edge, second: Edge) -> Int {
  per_rpm = 6 * (second.delay - first.delay)
  min(per_rpm * @speeds.slowest, per_rpm * @speeds.fastest)
}

// In microdegrees, the least that the shaft turns from when `first` takes effect until `second`
// does.
fn Change.least_gap(self, first: Edge, second: Edge, at: Place) -> Int {
  (@signal(second, at) - @signal(first, at)) * step + @least_drift(first, second)
}

// Each table is safe by itself, so harm needs an edge from each. The places of a change are counted
// from the turn of one pulse, and may be many turns from it.
fn add_harm(edit unsafe: AngleSet, plan: Plan, change: Change) {
  proved require is_safe(plan, change.from) and is_safe(plan, change.to)

  claim every angle in 0..3600 {
    unsafe.has(angle) == ((old unsafe).has(angle) or change.can_harm(plan, angle))
  }

  for i, a in plan.devices {
    invariant every angle in 0..3600 {
      unsafe.has(angle)
        == ((old unsafe).has(angle)
          or any done in plan.devices[..i] { change.finds_harm(plan, done, angle) })
    }

    role = role_of(plan, a, change.from, change.to) else continue
    if change.moves(role) { add_broken_pulses(edit unsafe, role, change) }
    spec before = unsafe
    for j, b in plan.devices {
      invariant every angle in 0..3600 {
        unsafe.has(angle)
          == (before.has(angle)
            or any done in plan.devices[..j] { change.finds_conflict(plan, role, done, angle) })
      }

      if plan.conflicts.has((a.output, b.output))
          and role_of(plan, b, change.from, change.to) is some(other)
          and (change.affects(role) or change.affects(other)) {
        add_collisions(edit unsafe, role, other, change)
      }
    }
  }

  proof just_the_harm_is_found(plan, change)
}

// Whether the two tables time this device differently.
fn Change.moves(self, role: Role) -> Bool {
  delays = role.device.delays
  role.only is none
    and (advance(delays.on, @from) != advance(delays.on, @to)
      or advance(delays.off, @from) != advance(delays.off, @to))
}

fn Change.affects(self, role: Role) -> Bool { role.only is not none or @moves(role) }

// A pulse has to start before it stops, and stop before any later one starts.
fn add_broken_pulses(edit unsafe: AngleSet, role: Role, change: Change) {
  claim every angle in 0..3600 {
    unsafe.has(angle)
      == ((old unsafe).has(angle)
        or any pulse in role.device.pulses { change.finds_break(role, pulse, angle) })
  }

  for pulse in role.device.pulses {
    stop = stop_of(pulse, 0, role)
    add_disorder(edit unsafe, start_of(pulse, 0, role), stop, change)
    spec before = unsafe
    for j, next in role.device.pulses {
      invariant every angle in 0..3600 {
        unsafe.has(angle)
          == (before.has(angle)
            or any done in role.device.pulses[..j] { change.finds_join(role, pulse, done, angle) })
      }

      lap = if next.on <= pulse.on { 1 } else { 0 }
      add_disorder(edit unsafe, stop, start_of(next, lap, role), change)
    }
  }
}

// Adds the changes between two signals, if `second` could then take effect no later than `first`.
fn add_disorder(edit unsafe: AngleSet, first: Edge, second: Edge, change: Change) {
  claim every angle in 0..3600 {
    unsafe.has(angle) == ((old unsafe).has(angle) or change.finds_disorder(first, second, angle))
  }

  last = second.signal(change.from)
  if change.least_gap(first, second, last) <= 0 { unsafe.add(first.signal(change.from) + 1, last) }
}

// One pulse of a device, in one turn.
data Span { start: Edge, stop: Edge }

fn span_of(pulse: Pulse, lap: Lap, role: Role) -> Span {
  Span { start: start_of(pulse, lap, role), stop: stop_of(pulse, lap, role) }
}

fn add_collisions(edit unsafe: AngleSet, a: Role, b: Role, change: Change) {
  claim every angle in 0..3600 {
    unsafe.has(angle)
      == ((old unsafe).has(angle) or any x in a.device.pulses {
        any y in b.device.pulses { change.finds_collision(a, x, b, y, angle) }
      })
  }

  search = change.search_for(a, b)
  for x in a.device.pulses {
    own = span_of(x, 0, a)
    spec before_x = unsafe
    for j, y in b.device.pulses {
      invariant every angle in 0..3600 {
        unsafe.has(angle)
          == (before_x.has(angle)
            or any done in b.device.pulses[..j] { change.finds_collision(a, x, b, done, angle) })
      }

      (first_lap, last_lap) = search.narrow(change.near_laps(a, x, b, y))
      spec before_y = unsafe
      for lap in first_lap..last_lap + 1 {
        invariant every angle in 0..3600 {
          unsafe.has(angle)
            == (before_y.has(angle) or any done in first_lap..lap {
              change.finds_meeting(own, span_of(y, done, b), angle)
            })
        }

        add_meetings(edit unsafe, own, span_of(y, lap, b), change)
      }
    }
  }
}

// Which of the near laps have to be tried.
type Search = every_lap | first_lap | last_lap

// If each table has just one of the two, their delays may differ by millions of turns. But then a
// meeting rules out every change between the two signals, so only the furthest lap matters.
fn Change.search_for(self, a: Role, b: Role) -> Search {
  if a.only == @from and b.only == @to { return :last_lap }
  if a.only == @to and b.only == @from { return :first_lap }
  :every_lap
}

fn Search.narrow(self, near: (Lap, Lap)) -> (Lap, Lap) {
  (first, last) = near
  match self {
    :every_lap => near
    :first_lap => (first, min(first, last))
    :last_lap => (max(first, last), last)
  }
}

// The first and last laps of `y` in which it could meet `x`. In any other, one is over before the
// other starts, whichever table each edge is from.
fn Change.near_laps(self, a: Role, x: Pulse, b: Role, y: Pulse) -> (Lap, Lap) {
  (own, other) = (span_of(x, 0, a), span_of(y, 0, b))
  first = @worst_gap(other.stop, own.start).floor_div(turn) + 1
  last = -@worst_gap(own.stop, other.start).floor_div(turn) - 1
  (first, last)
}

// The least gap that any mix of the two tables could leave.
fn Change.worst_gap(self, first: Edge, second: Edge) -> Int {
  latest = max(first.signal(@from), first.signal(@to))
  earliest = min(second.signal(@from), second.signal(@to))
  (earliest - latest) * step + @least_drift(first, second)
}

// The two pulses' four signals have three stretches between them. All the changes in one stretch
// take the same edges from each table, so its last place stands for all of it.
fn add_meetings(edit unsafe: AngleSet, x: Span, y: Span, change: Change) {
  claim every angle in 0..3600 {
    unsafe.has(angle) == ((old unsafe).has(angle) or change.finds_meeting(x, y, angle))
  }

  signals = signals_in_order(x, y, change.from)
  for i in 1..4 {
    if change.can_meet(x, y, signals[i]) { unsafe.add(signals[i - 1] + 1, signals[i]) }
  }
}

fn signals_in_order(x: Span, y: Span, band: Band) -> [Place; 4] {
  (x_on, x_off) = (x.start.signal(band), x.stop.signal(band))
  (y_on, y_off) = (y.start.signal(band), y.stop.signal(band))
  (later_on, earlier_off) = (max(x_on, y_on), min(x_off, y_off))
  [min(x_on, y_on), min(later_on, earlier_off), max(later_on, earlier_off), max(x_off, y_off)]
}

// Two pulses stay apart just if the same one comes first at every speed. That needn't be the one
// that's planned first, since a change can take one short pulse right over another.
fn Change.can_meet(self, x: Span, y: Span, at: Place) -> Bool {
  @least_gap(x.stop, y.start, at) < 0
    and @least_gap(y.stop, x.start, at) < 0
    and @plays(x, at)
    and @plays(y, at)
}

// A pulse that only one table has is played just if its signal is due while that table is in use.
fn Change.plays(self, span: Span, at: Place) -> Bool {
  only = span.start.only else return true
  only == if span.start.signal(@from) < at { @from } else { @to }
}
