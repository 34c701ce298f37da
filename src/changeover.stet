// The angles at which the controller can safely change between two tables.
import ./angle_set { AngleSet, FreeRun, Place }
import ./plan { Device, Plan }
import ./shaft { Band, Pulse }
import ./timing { Delay, advance }

// Returns the longest run of safe angles, or none if the bands share no speed.
pub fn safe_angles(plan: Plan, a: Band, b: Band) -> FreeRun? {
  if max(a.slowest, b.slowest) > min(a.fastest, b.fastest) { return none }

  var unsafe = AngleSet.new()
  for device in plan.devices { add_moves(edit unsafe, device, a, b) }
  unsafe.longest_free_run()
}

// Where the plan has a device start or stop, in steps from the zero of some turn.
type Planned = Int where -100_000_000_000 <= it <= 100_000_000_000

// A start or a stop.
data Edge { planned: Planned, delay: Delay }

fn Edge.signal(self, band: Band) -> Place { @planned - advance(@delay, band) }

fn start_of(pulse: Pulse, device: Device) -> Edge {
  Edge { planned: pulse.on, delay: device.delays.on }
}

fn stop_of(pulse: Pulse, device: Device) -> Edge {
  Edge { planned: pulse.on + pulse.length(), delay: device.delays.off }
}

// A change where a signal moves would skip that signal in one direction, and repeat it in the
// other.
fn add_moves(edit unsafe: AngleSet, device: Device, a: Band, b: Band) {
  for pulse in device.pulses {
    add_move(edit unsafe, start_of(pulse, device), a, b)
    add_move(edit unsafe, stop_of(pulse, device), a, b)
  }
}

fn add_move(edit unsafe: AngleSet, edge: Edge, a: Band, b: Band) {
  (here, there) = (edge.signal(a), edge.signal(b))
  if here != there { unsafe.add(min(here, there), max(here, there)) }
}
