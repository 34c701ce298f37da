part of changeover

proof fn harm_is_in_one_direction(plan: Plan, a: Band, b: Band, speeds: Band, angle: Int) {
  require speeds.slowest == max(a.slowest, b.slowest), speeds.fastest == min(a.fastest, b.fastest)

  spec there = Change { from: a, to: b, speeds }
  spec back = Change { from: b, to: a, speeds }
  claim (there.can_harm(plan, angle) or back.can_harm(plan, angle))
    == any event: Event { event.is_allowed(a, b, angle) and event.does_harm(plan) }
}

proof fn harm_is_a_break_or_a_collision(plan: Plan, change: Change) {
  claim every angle in 0..3600 {
    change.can_harm(plan, angle)
      == (can_break(change, plan, angle) or can_collide(change, plan, angle))
  }
}
