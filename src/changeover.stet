// The angles at which the controller can safely change between two tables.
part proofs/changeover

import ./angle_set { AngleSet, FreeRun }
import ./change_rules { Event, common_speeds, is_safe_angle, safety_by_angle, share_a_speed }
import ./changeover/broken_pulses { add_broken_pulses }
import ./changeover/change { Change }
import ./changeover/collisions { add_collisions }
import ./changeover/upsets { add_upsets }
import ./plan { Plan }
import ./rules { is_safe }
import ./shaft { Band }

// Returns the longest run of safe angles, or none if the bands share no speed.
pub fn safe_angles(plan: Plan, a: Band, b: Band) -> FreeRun? {
  proved require is_safe(plan, a) and is_safe(plan, b)

  claim (result is not none) == share_a_speed(a, b)
  claim if result is some(run) { run.is_longest_in(safety_by_angle(plan, a, b)) }

  (slowest, fastest) = (max(a.slowest, b.slowest), min(a.fastest, b.fastest))
  proof common_speeds(a, b)
  if slowest > fastest { return none }

  speeds = Band { slowest, fastest }
  (there, back) = (Change { from: a, to: b, speeds }, Change { from: b, to: a, speeds })
  var unsafe = AngleSet.new()
  add_upsets(edit unsafe, plan, there)

  // This saves time on a dense plan. Signals that move far have the most pulses to meet.
  if unsafe.longest_free_run() is :nothing { return :nothing }

  add_harm(edit unsafe, plan, there)
  add_harm(edit unsafe, plan, back)
  prove every angle in 0..3600 { unsafe.has(angle) == not is_safe_angle(plan, a, b, angle) } by {
    harm_is_in_one_direction(plan, a, b, speeds, angle)
  }

  unsafe.longest_free_run()
}

fn add_harm(edit unsafe: AngleSet, plan: Plan, change: Change) {
  proved require is_safe(plan, change.from) and is_safe(plan, change.to)

  claim every angle in 0..3600 {
    unsafe.has(angle) == ((old unsafe).has(angle) or change.can_harm(plan, angle))
  }

  add_broken_pulses(edit unsafe, plan, change)
  add_collisions(edit unsafe, plan, change)
}
