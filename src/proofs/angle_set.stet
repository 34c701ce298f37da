part of angle_set

// No run goes on past an angle that isn't free.
proof fn run_ends(is_free: [Bool], first: Int, length: Int) {
  require is_free.size == 3600, length >= 0

  claim is_free[(first + length).floor_mod(3600)]
    or every longer in length + 1..=3600 { not is_run(is_free, first, longer) }
}

proof fn best_run_is_longest(is_free: [Bool], first: Angle, length: Int) {
  require is_run(is_free, first, length), length >= 0
  require length >= 3600 or every other in 0..3600 { not beats(is_free, other, first, length) }

  claim if length == 0 {
    every free in is_free { not free }
  }

  claim if length >= 3600 {
    every free in is_free { free }
  }

  if length >= 3600 {
    prove every angle in 0..3600 { is_free[angle] } by {
      place = if angle < first { angle + 3600 } else { angle }
      prove is_free[place.floor_mod(3600)]
    }
  }
}

pub proof fn nothing_means_no_free_angle(run: FreeRun, is_free: [Bool]) {
  require is_free.size == 3600, run.is_longest_in(is_free)

  claim (run is not :nothing) == any angle in 0..3600 { is_free[angle] }

  prove if run is :whole_turn { is_free[0] }
  prove if run is :between(first, _) { is_free[first.floor_mod(3600)] }
}
