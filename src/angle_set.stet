// A set of the shaft's angles, and the longest run of angles that it leaves free.
part proofs/angle_set

import ./shaft { Angle, steps_per_turn }

// A place in steps, which counts on past the end of a turn. The limit is far beyond any advance.
pub type Place = Int where -1_000_000_000_000 <= it <= 1_000_000_000_000

type Length = Int where 0 <= it <= steps_per_turn

// For each angle, this has the longest run that was added from there. So adding a run takes one
// step however long it is, and a dense plan can add millions.
pub type AngleSet { lengths: [Length; steps_per_turn] }

pub spec fn AngleSet.has(self, angle: Int) -> Bool {
  opaque

  any start in 0..3600 { (angle - start).floor_mod(3600) < @lengths[start] }
}

pub fn AngleSet.new() -> AngleSet {
  claim every angle in 0..3600 { not result.has(angle) }

  AngleSet { lengths: [0; steps_per_turn] }
}

// Whether some place from `first` to `last` is at this angle.
pub spec fn is_passed(angle: Int, first: Int, last: Int) -> Bool {
  (angle - first).floor_mod(3600) <= last - first
}

// Adds the angle of each place from `first` to `last`, both included.
pub fn AngleSet.add(edit self, first: Place, last: Place) {
  claim every angle in 0..3600 {
    @has(angle) == ((old self).has(angle) or is_passed(angle, first, last))
  }

  start = first.floor_mod(steps_per_turn)
  @lengths[start] = max(@lengths[start], min(last - first + 1, steps_per_turn))
}

// From `first` to `last`, both included. If `last` is the smaller, the run passes through zero.
pub type FreeRun = whole_turn | nothing | between(first: Angle, last: Angle)

pub spec fn is_run(is_free: [Bool], first: Int, length: Int) -> Bool {
  is_free.size == 3600 and every place in first..first + length { is_free[place.floor_mod(3600)] }
}

// Whether the run from `other` is longer than the one from `first`, or as long from a smaller
// angle.
pub spec fn beats(is_free: [Bool], other: Int, first: Int, length: Int) -> Bool {
  is_run(is_free, other, length + 1)
    or (length > 0 and other < first and is_run(is_free, other, length))
}

pub spec fn FreeRun.is_longest_in(self, is_free: [Bool]) -> Bool {
  match self {
    :whole_turn => every free in is_free { free }
    :nothing => every free in is_free { not free }
    :between(first, last) => {
      length = (last - first).floor_mod(3600) + 1
      is_run(is_free, first, length)
        and every other in 0..3600 { not beats(is_free, other, first, length) }
    }
  }
}

pub spec fn AngleSet.free_list(self) -> List<Bool> {
  claim result.size == 3600, every angle in 0..3600 { result[angle] == not @has(angle) }

  range_list(0, 3600).map(angle => not @has(angle))
}

pub fn AngleSet.longest_free_run(self) -> FreeRun {
  claim result.is_longest_in(@free_list())

  is_free = @free_angles()
  spec free = @free_list()

  // Going back over two turns gives a run through zero its whole length.
  var length = 0, best_first: Angle = 0, best_length = 0
  for place in reverse 0..2 * steps_per_turn {
    invariant 0 <= length <= 7200 - place, is_run(free, place, length)
    invariant place + length == 7200 or not free[(place + length) % 3600]

    // No run from here on beats the best so far.
    invariant best_length >= 3600
      or every other in place..3600 { not beats(free, other, best_first, best_length) }

    length = if is_free[place % steps_per_turn] { length + 1 } else { 0 }
    proof run_ends(free, place, length)
    if place < steps_per_turn and length >= best_length {
      best_first = place
      best_length = length
    }
  }

  proof best_run_is_longest(free, best_first, best_length)
  if best_length == 0 { return :nothing }
  if best_length >= steps_per_turn { return :whole_turn }
  :between(best_first, (best_first + best_length - 1) % steps_per_turn)
}

fn AngleSet.free_angles(self) -> [Bool; steps_per_turn] {
  claim every angle in 0..3600 { result[angle] == not @has(angle) }

  // Runs may overlap a great deal, so each goes on from where the earlier ones ended.
  var is_free = [true; steps_per_turn], end = 0
  for start, length in @lengths {
    // The angles from here up to `end` are already taken.
    invariant every angle in 0..3600 {
      if (angle - start).floor_mod(3600) < end - start { not is_free[angle] }
    }

    spec before = is_free
    for place in max(start, end)..start + length {
      invariant every angle in 0..3600 {
        is_free[angle] == (before[angle] and (angle - start).floor_mod(3600) >= place - start)
      }

      is_free[place % steps_per_turn] = false
    }

    end = max(end, start + length)
  }

  is_free
}
