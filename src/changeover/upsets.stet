// Finds the changes that would skip or repeat a signal that moves, or cut one that only one table
// has.
import ../angle_set { AngleSet, is_passed }
import ../change_rules { has_move_over, has_signal_across, upsets }
import ../plan { Plan }
import ./change { Change, Edge, Role }

// These angles are the same in both directions.
pub fn add_upsets(edit unsafe: AngleSet, plan: Plan, change: Change) {
  claim every angle in 0..3600 {
    unsafe.has(angle)
      == ((old unsafe).has(angle)
        or any device in plan.devices { upsets(plan, device, change.from, change.to, angle) })
  }

  for i, device in plan.devices {
    invariant every angle in 0..3600 {
      unsafe.has(angle)
        == ((old unsafe).has(angle)
          or any done in plan.devices[..i] { upsets(plan, done, change.from, change.to, angle) })
    }

    role = change.role_of(plan, device)
    match role.presence {
      :both => add_moves(edit unsafe, role)
      :old_only | :new_only => add_cuts(edit unsafe, role)
      :neither => {}
    }
  }
}

// A change where a signal moves would skip that signal in one direction, and repeat it in the
// other.
fn add_moves(edit unsafe: AngleSet, role: Role) {
  claim every angle in 0..3600 {
    unsafe.has(angle)
      == ((old unsafe).has(angle) or has_move_over(role.device, role.from, role.to, angle))
  }

  for pulse in role.device.pulses {
    add_move(edit unsafe, role.start(pulse, 0))
    add_move(edit unsafe, role.stop(pulse, 0))
  }
}

fn add_move(edit unsafe: AngleSet, edge: Edge) {
  spec first = min(edge.before, edge.after)
  spec last = max(edge.before, edge.after)
  claim every angle in 0..3600 {
    unsafe.has(angle)
      == ((old unsafe).has(angle) or (first != last and is_passed(angle, first, last)))
  }

  if edge.before != edge.after {
    unsafe.add(min(edge.before, edge.after), max(edge.before, edge.after))
  }
}

// A change inside a signal that only one table has would play just a part of its pulse.
fn add_cuts(edit unsafe: AngleSet, role: Role) {
  claim every angle in 0..3600 {
    unsafe.has(angle)
      == ((old unsafe).has(angle) or has_signal_across(role.device, role.from, angle))
  }

  for pulse in role.device.pulses {
    unsafe.add(role.start(pulse, 0).before + 1, role.stop(pulse, 0).before - 1)
  }
}
