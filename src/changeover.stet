// The angles at which the controller can safely change between two tables.
part proofs/changeover

import ./angle_set { AngleSet, FreeRun, Place, is_passed }
import ./change_rules {
  Event, has_move_over, has_signal_across, is_in_either, is_safe_angle, moves_over, safety_by_angle,
  share_a_speed, upsets,
}
import ./overlap { Speed, at_rpm, is_in_band, position }
import ./plan { Device, Plan }
import ./rules {
  is_in_band_or_still, is_joined, is_lost, is_safe, keeps_its_pulses, lands, meet_at, never_meet,
  runs_into,
}
import ./shaft { Angle, Band, Pulse, steps_per_turn }
import ./timing { Delay, advance, step, turn }

// Returns the longest run of safe angles, or none if the bands share no speed.
pub fn safe_angles(plan: Plan, a: Band, b: Band) -> FreeRun? {
  proved require is_safe(plan, a) and is_safe(plan, b)

  claim (result is not none) == share_a_speed(a, b)
  claim if result is some(run) { run.is_longest_in(safety_by_angle(plan, a, b)) }

  (slowest, fastest) = (max(a.slowest, b.slowest), min(a.fastest, b.fastest))
  proof common_speeds(a, b)
  if slowest > fastest { return none }

  speeds = Band { slowest, fastest }
  (there, back) = (Change { from: a, to: b, speeds }, Change { from: b, to: a, speeds })
  var unsafe = AngleSet.new()
  for i, device in plan.devices {
    invariant every angle in 0..3600 {
      unsafe.has(angle) == any done in plan.devices[..i] { upsets(plan, done, a, b, angle) }
    }

    role = there.role_of(plan, device)
    match role.presence {
      :both => add_moves(edit unsafe, role)
      :old_only | :new_only => add_signals(edit unsafe, role)
      :neither => {}
    }
  }

  // This saves time on a dense plan. Signals that move far have the most pulses to meet.
  if unsafe.longest_free_run() is :nothing { return :nothing }

  add_harm(edit unsafe, plan, there)
  add_harm(edit unsafe, plan, back)
  prove every angle in 0..3600 { unsafe.has(angle) == not is_safe_angle(plan, a, b, angle) } by {
    harm_is_in_one_direction(plan, a, b, speeds, angle)
  }

  unsafe.longest_free_run()
}

// A change in one direction, at any of the speeds that both bands include.
data Change { from: Band, to: Band, speeds: Band }
  where speeds.slowest == max(from.slowest, to.slowest)
    and speeds.fastest == min(from.fastest, to.fastest)

// Which of a change's two tables have a device.
type Presence = both | old_only | new_only | neither

// A device in one change. `from` and `to` are the bands that time its signals before and after the
// change. If just one table has the device, both are that table's.
data Role { device: read Device, presence: Presence, from: Band, to: Band }
  where presence == :both or from == to

fn Change.role_of(self, plan: Plan, device: Device) -> Role {
  match (plan.leaves_out(device, @from), plan.leaves_out(device, @to)) {
    (false, false) => Role { device, presence: :both, from: @from, to: @to }
    (false, true) => Role { device, presence: :old_only, from: @from, to: @from }
    (true, false) => Role { device, presence: :new_only, from: @to, to: @to }
    (true, true) => Role { device, presence: :neither, from: @to, to: @to }
  }
}

// The longest delay at the highest speed is under four million turns, and so is an advance.
type Lap = Int where -10_000_000 <= it <= 10_000_000

// Where a signal is due, in steps from the zero of some turn.
type Due = Int where -100_000_000_000 <= it <= 100_000_000_000

// A start or a stop, and where its signal is due before and after the change.
data Edge { before: Due, after: Due, delay: Delay }

fn Role.start(self, pulse: Pulse, lap: Lap) -> Edge { @edge(pulse.on, lap, @device.delays.on) }

fn Role.stop(self, pulse: Pulse, lap: Lap) -> Edge {
  @edge(pulse.on + pulse.length(), lap, @device.delays.off)
}

// A pulse that crosses zero stops in the next turn.
type Planned = Int where 0 <= it < 2 * steps_per_turn

fn Role.edge(self, planned: Planned, lap: Lap, delay: Delay) -> Edge {
  place = planned + lap * steps_per_turn
  Edge { before: place - advance(delay, @from), after: place - advance(delay, @to), delay }
}

// A change where a signal moves would skip that signal in one direction, and repeat it in the
// other.
fn add_moves(edit unsafe: AngleSet, role: Role) {
  claim every angle in 0..3600 {
    unsafe.has(angle)
      == ((old unsafe).has(angle) or has_move_over(role.device, role.from, role.to, angle))
  }

  for pulse in role.device.pulses {
    add_move(edit unsafe, role.start(pulse, 0))
    add_move(edit unsafe, role.stop(pulse, 0))
  }
}

fn add_move(edit unsafe: AngleSet, edge: Edge) {
  spec first = min(edge.before, edge.after)
  spec last = max(edge.before, edge.after)
  claim every angle in 0..3600 {
    unsafe.has(angle)
      == ((old unsafe).has(angle) or (first != last and is_passed(angle, first, last)))
  }

  if edge.before != edge.after {
    unsafe.add(min(edge.before, edge.after), max(edge.before, edge.after))
  }
}

// A change inside a signal that only one table has would play just a part of its pulse.
fn add_signals(edit unsafe: AngleSet, role: Role) {
  claim every angle in 0..3600 {
    unsafe.has(angle)
      == ((old unsafe).has(angle) or has_signal_across(role.device, role.from, angle))
  }

  for pulse in role.device.pulses {
    unsafe.add(role.start(pulse, 0).before + 1, role.stop(pulse, 0).before - 1)
  }
}

// Where the controller gives this edge's signal, if it changes tables at the place `at`.
fn Edge.signal(self, at: Place) -> Due {
  if @before < at { @before } else { @after }
}

// In microdegrees, the least by which the delays widen the gap from `first` to `second`. That's a
// straight line in the speed, so it's least at the slowest or the fastest.
fn Change.least_drift(self, first: Edge, second: Edge) -> Int {
  per_rpm = 6 * (second.delay - first.delay)
  min(per_rpm * @speeds.slowest, per_rpm * @speeds.fastest)
}

// In microdegrees, the least that the shaft turns from when `first` takes effect until `second`
// does.
fn Change.least_gap(self, first: Edge, second: Edge, at: Place) -> Int {
  (second.signal(at) - first.signal(at)) * step + @least_drift(first, second)
}

// Each table is safe by itself, so harm needs an edge from each. The places of a change are counted
// from the turn of one pulse, and may be many turns from it.
fn add_harm(edit unsafe: AngleSet, plan: Plan, change: Change) {
  proved require is_safe(plan, change.from) and is_safe(plan, change.to)

  claim every angle in 0..3600 {
    unsafe.has(angle) == ((old unsafe).has(angle) or change.can_harm(plan, angle))
  }

  for i, a in plan.devices {
    invariant every angle in 0..3600 {
      unsafe.has(angle)
        == ((old unsafe).has(angle)
          or any done in plan.devices[..i] { change.finds_harm(plan, done, angle) })
    }

    role = change.role_of(plan, a)
    if role.is_moved() { add_broken_pulses(edit unsafe, role, change) }
    spec before = unsafe
    for j, b in plan.devices {
      invariant every angle in 0..3600 {
        unsafe.has(angle)
          == (before.has(angle)
            or any done in plan.devices[..j] { change.finds_conflict(plan, role, done, angle) })
      }

      if plan.conflicts.has((a.output, b.output)) {
        other = change.role_of(plan, b)
        if may_collide(role, other) { add_collisions(edit unsafe, role, other, change) }
      }
    }
  }

  proof just_the_harm_is_found(plan, change)
}

// Whether the two tables time this device differently.
fn Role.is_moved(self) -> Bool {
  delays = @device.delays
  advance(delays.on, @from) != advance(delays.on, @to)
    or advance(delays.off, @from) != advance(delays.off, @to)
}

// Two devices that both tables have, and time alike, stay as far apart as they are in either.
fn may_collide(a: Role, b: Role) -> Bool {
  match (a.presence, b.presence) {
    (:neither, _) | (_, :neither) => false
    (:both, :both) => a.is_moved() or b.is_moved()
    else => true
  }
}

// A pulse has to start before it stops, and stop before any later one starts.
fn add_broken_pulses(edit unsafe: AngleSet, role: Role, change: Change) {
  claim every angle in 0..3600 {
    unsafe.has(angle)
      == ((old unsafe).has(angle)
        or any pulse in role.device.pulses { change.finds_break(role, pulse, angle) })
  }

  for pulse in role.device.pulses {
    stop = role.stop(pulse, 0)
    add_disorder(edit unsafe, role.start(pulse, 0), stop, change)
    spec before = unsafe
    for j, next in role.device.pulses {
      invariant every angle in 0..3600 {
        unsafe.has(angle)
          == (before.has(angle)
            or any done in role.device.pulses[..j] { change.finds_join(role, pulse, done, angle) })
      }

      lap = if next.on <= pulse.on { 1 } else { 0 }
      add_disorder(edit unsafe, stop, role.start(next, lap), change)
    }
  }
}

// Adds the changes between two signals, if `second` could then take effect no later than `first`.
fn add_disorder(edit unsafe: AngleSet, first: Edge, second: Edge, change: Change) {
  claim every angle in 0..3600 {
    unsafe.has(angle) == ((old unsafe).has(angle) or change.finds_disorder(first, second, angle))
  }

  if change.least_gap(first, second, second.before) <= 0 {
    unsafe.add(first.before + 1, second.before)
  }
}

// One pulse of a device, in one turn.
data Span { start: Edge, stop: Edge, presence: Presence }

fn Role.span(self, pulse: Pulse, lap: Lap) -> Span {
  Span { start: @start(pulse, lap), stop: @stop(pulse, lap), presence: @presence }
}

fn add_collisions(edit unsafe: AngleSet, a: Role, b: Role, change: Change) {
  claim every angle in 0..3600 {
    unsafe.has(angle)
      == ((old unsafe).has(angle) or any x in a.device.pulses {
        any y in b.device.pulses { change.finds_collision(a, x, b, y, angle) }
      })
  }

  for x in a.device.pulses {
    own = a.span(x, 0)
    spec before_x = unsafe
    for j, y in b.device.pulses {
      invariant every angle in 0..3600 {
        unsafe.has(angle)
          == (before_x.has(angle)
            or any done in b.device.pulses[..j] { change.finds_collision(a, x, b, done, angle) })
      }

      (first_lap, last_lap) = change.laps_to_try(a, x, b, y)
      spec before_y = unsafe
      for lap in first_lap..last_lap + 1 {
        invariant every angle in 0..3600 {
          unsafe.has(angle)
            == (before_y.has(angle)
              or any done in first_lap..lap { change.finds_meeting(own, b.span(y, done), angle) })
        }

        add_meetings(edit unsafe, own, b.span(y, lap), change)
      }
    }
  }
}

// The first and last laps of `y` in which to look for a meeting with `x`.
fn Change.laps_to_try(self, a: Role, x: Pulse, b: Role, y: Pulse) -> (Lap, Lap) {
  // Outside these, one is over before the other starts, whichever table each edge is from.
  (own, other) = (a.span(x, 0), b.span(y, 0))
  first = @worst_gap(other.stop, own.start).floor_div(turn) + 1
  last = -@worst_gap(own.stop, other.start).floor_div(turn) - 1

  // If each table has just one of the two, their delays may differ by millions of turns. But then a
  // meeting rules out every change between the two signals, so only the furthest lap matters.
  match (a.presence, b.presence) {
    (:old_only, :new_only) => (max(first, last), last)
    (:new_only, :old_only) => (first, min(first, last))
    else => (first, last)
  }
}

// The least gap that any mix of the two tables could leave.
fn Change.worst_gap(self, first: Edge, second: Edge) -> Int {
  latest = max(first.before, first.after)
  earliest = min(second.before, second.after)
  (earliest - latest) * step + @least_drift(first, second)
}

// The two pulses' four signals have three stretches between them. All the changes in one stretch
// take the same edges from each table, so its last place stands for all of it.
fn add_meetings(edit unsafe: AngleSet, x: Span, y: Span, change: Change) {
  claim every angle in 0..3600 {
    unsafe.has(angle) == ((old unsafe).has(angle) or change.finds_meeting(x, y, angle))
  }

  signals = signals_in_order(x, y)
  for i in 1..4 {
    if change.can_meet(x, y, signals[i]) { unsafe.add(signals[i - 1] + 1, signals[i]) }
  }
}

fn signals_in_order(x: Span, y: Span) -> [Due; 4] {
  (x_on, x_off) = (x.start.before, x.stop.before)
  (y_on, y_off) = (y.start.before, y.stop.before)
  (later_on, earlier_off) = (max(x_on, y_on), min(x_off, y_off))
  [min(x_on, y_on), min(later_on, earlier_off), max(later_on, earlier_off), max(x_off, y_off)]
}

// Two pulses stay apart just if the same one comes first at every speed. That needn't be the one
// that's planned first, since a change can take one short pulse right over another.
fn Change.can_meet(self, x: Span, y: Span, at: Place) -> Bool {
  @least_gap(x.stop, y.start, at) < 0
    and @least_gap(y.stop, x.start, at) < 0
    and x.is_played(at)
    and y.is_played(at)
}

// A pulse is played just if the table that's in use when its signal is due has the device.
fn Span.is_played(self, at: Place) -> Bool {
  match @presence {
    :both => true
    :old_only => @start.before < at
    :new_only => @start.before >= at
    :neither => false
  }
}
