// A change from one table to another, and where it has each device start and stop.
part proofs/change

import ../angle_set { Place }
import ../change_rules { Event }
import ../motion { Speed, at_rpm, is_in_band, position }
import ../plan { Device, Plan }
import ../shaft { Band, Pulse, steps_per_turn }
import ../timing { Delay, Lap, advance, step }

// A change in one direction, at any of the speeds that both bands include.
pub data Change { from: Band, to: Band, speeds: Band }
  where speeds.slowest == max(from.slowest, to.slowest)
    and speeds.fastest == min(from.fastest, to.fastest)

// Whether the event is one of those that the change stands for.
pub spec fn Change.includes(self, event: Event) -> Bool {
  event.from == @from and event.to == @to and is_in_band(event.speed, @speeds)
}

pub spec fn Change.can_harm(self, plan: Plan, angle: Int) -> Bool {
  opaque

  any event: Event {
    @includes(event) and event.at.floor_mod(3600) == angle and event.does_harm(plan)
  }
}

// Which of a change's two tables have a device.
pub type Presence = both | old_only | new_only | neither

// A device in one change. `from` and `to` are the bands that time its signals before and after the
// change. If just one table has the device, both are that table's.
pub data Role { device: read Device, presence: Presence, from: Band, to: Band }
  where presence == :both or from == to

pub fn Change.role_of(self, plan: Plan, device: Device) -> Role {
  match (plan.leaves_out(device, @from), plan.leaves_out(device, @to)) {
    (false, false) => Role { device, presence: :both, from: @from, to: @to }
    (false, true) => Role { device, presence: :old_only, from: @from, to: @from }
    (true, false) => Role { device, presence: :new_only, from: @to, to: @to }
    (true, true) => Role { device, presence: :neither, from: @to, to: @to }
  }
}

// Whether the two tables time this device differently.
pub fn Role.is_moved(self) -> Bool {
  delays = @device.delays
  advance(delays.on, @from) != advance(delays.on, @to)
    or advance(delays.off, @from) != advance(delays.off, @to)
}

// Where a signal is due, in steps from the zero of some turn.
pub type Due = Int where -100_000_000_000 <= it <= 100_000_000_000

// A start or a stop, and where its signal is due before and after the change.
pub data Edge { before: Due, after: Due, delay: Delay }

pub fn Role.start(self, pulse: Pulse, lap: Lap) -> Edge { @edge(pulse.on, lap, @device.delays.on) }

pub fn Role.stop(self, pulse: Pulse, lap: Lap) -> Edge {
  @edge(pulse.on + pulse.length(), lap, @device.delays.off)
}

// A pulse that crosses zero stops in the next turn.
type Planned = Int where 0 <= it < 2 * steps_per_turn

fn Role.edge(self, planned: Planned, lap: Lap, delay: Delay) -> Edge {
  place = planned + lap * steps_per_turn
  Edge { before: place - advance(delay, @from), after: place - advance(delay, @to), delay }
}

// Where the controller gives this edge's signal, if it changes tables at the place `at`.
pub fn Edge.signal(self, at: Place) -> Due {
  if @before < at { @before } else { @after }
}

// In microdegrees, the least by which the delays widen the gap from `first` to `second`. That's a
// straight line in the speed, so it's least at the slowest or the fastest.
pub fn Change.least_drift(self, first: Edge, second: Edge) -> Int {
  per_rpm = 6 * (second.delay - first.delay)
  min(per_rpm * @speeds.slowest, per_rpm * @speeds.fastest)
}

// In microdegrees, the least that the shaft turns from when `first` takes effect until `second`
// does.
pub fn Change.least_gap(self, first: Edge, second: Edge, at: Place) -> Int {
  (second.signal(at) - first.signal(at)) * step + @least_drift(first, second)
}
