// A set of the shaft's angles, and the longest run of angles that it leaves free.
import ./shaft { Angle, steps_per_turn }

// A place in steps, which counts on past the end of a turn. The limit is far beyond any advance.
pub type Place = Int where -1_000_000_000_000 <= it <= 1_000_000_000_000

type Length = Int where 0 <= it <= steps_per_turn

// For each angle, this has the longest run that was added from there. So adding a run takes one
// step however long it is, and a dense plan can add millions.
pub type AngleSet { lengths: [Length; steps_per_turn] }

pub fn AngleSet.new() -> AngleSet { AngleSet { lengths: [0; steps_per_turn] } }

// Adds the angle of each place from `first` to `last`, both included.
pub fn AngleSet.add(edit self, first: Place, last: Place) {
  start = first.floor_mod(steps_per_turn)
  @lengths[start] = max(@lengths[start], min(last - first + 1, steps_per_turn))
}

// From `first` to `last`, both included. If `last` is the smaller, the run passes through zero.
pub type FreeRun = whole_turn | nothing | between(first: Angle, last: Angle)

// Of equally long runs, this is the one whose first angle is smallest.
pub fn AngleSet.longest_free_run(self) -> FreeRun {
  is_free = @free_angles()

  // Going back over two turns gives a run through zero its whole length.
  var length = 0, best_first: Angle = 0, best_length = 0
  for place in reverse 0..2 * steps_per_turn {
    length = if is_free[place % steps_per_turn] { length + 1 } else { 0 }
    if place < steps_per_turn and length >= best_length {
      best_first = place
      best_length = length
    }
  }

  if best_length == 0 { return :nothing }
  if best_length >= steps_per_turn { return :whole_turn }
  :between(best_first, (best_first + best_length - 1) % steps_per_turn)
}

fn AngleSet.free_angles(self) -> [Bool; steps_per_turn] {
  var is_free = [true; steps_per_turn]
  for start, length in @lengths {
    for place in start..start + length { is_free[place % steps_per_turn] = false }
  }

  is_free
}
