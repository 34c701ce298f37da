part of changeover

proof fn harm_is_in_one_direction(plan: Plan, a: Band, b: Band, speeds: Band, angle: Int) {
  require speeds.slowest == max(a.slowest, b.slowest), speeds.fastest == min(a.fastest, b.fastest)

  spec there = Change { from: a, to: b, speeds }
  spec back = Change { from: b, to: a, speeds }
  claim (there.can_harm(plan, angle) or back.can_harm(plan, angle))
    == any event: Event { event.is_allowed(a, b, angle) and event.does_harm(plan) }
}
