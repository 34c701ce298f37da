// Which bands have to be picked for a range of speeds. Only claims use this.
import ./change_rules { has_safe_angle }
import ./motion { Speed, at_rpm, is_in_band }
import ./plan { Plan }
import ./rules { gets_a_table }
import ./schedule { Refusal, Refused }
import ./shaft { Band, Speeds }

// `previous` is none for the first band.
pub spec fn start_after(previous: Band?, speeds: Speeds) -> Int {
  if previous is some(band) { band.fastest - speeds.overlap } else { speeds.lowest }
}

pub spec fn is_candidate(band: Band, previous: Band?, speeds: Speeds) -> Bool {
  band.slowest == start_after(previous, speeds)
    and band.fastest - band.slowest > speeds.overlap
    and band.fastest <= speeds.highest
}

pub spec fn can_follow(band: Band, previous: Band?, plan: Plan) -> Bool {
  gets_a_table(plan, band) and if previous is some(from) { has_safe_angle(plan, from, band) }
}

pub spec fn qualifies(band: Band, previous: Band?, plan: Plan, speeds: Speeds) -> Bool {
  is_candidate(band, previous, speeds) and can_follow(band, previous, plan)
}

pub spec fn is_widest(band: Band, previous: Band?, plan: Plan, speeds: Speeds) -> Bool {
  qualifies(band, previous, plan, speeds) and every other: Band {
    if qualifies(other, previous, plan, speeds) { other.fastest <= band.fastest }
  }
}

// Each band is the widest that qualifies after the one before, and none qualifies after the last.
pub spec fn are_picked(bands: [Band], plan: Plan, speeds: Speeds) -> Bool {
  (every i, band in bands { is_widest(band, bands[..i].last(), plan, speeds) })
    and every other: Band { not qualifies(other, bands.last(), plan, speeds) }
}

// Whether the band is the narrowest that could follow `previous`, and has the fault that's named.
pub spec fn is_dead_end(refused: Refused, previous: Band?, plan: Plan, speeds: Speeds) -> Bool {
  is_candidate(refused.band, previous, speeds)
    and refused.band.fastest - refused.band.slowest == speeds.overlap + 1
    and is_reason(refused.reason, refused.band, previous, plan)
}

pub spec fn is_reason(reason: Refusal, band: Band, previous: Band?, plan: Plan) -> Bool {
  reason.is_true_of(plan, band) and if reason is :no_safe_angle(from) { previous == from }
}

// Whether each speed from `lowest` to `highest` has a band, including fractions of an rpm.
pub spec fn covers(bands: [Band], lowest: Int, highest: Int) -> Bool {
  every speed: Speed {
    if lowest * speed.minutes <= speed.turns <= highest * speed.minutes {
      any band in bands { is_in_band(speed, band) }
    }
  }
}

// The line can run at any speed up to the last band's top, and change safely from each table to the
// next. So the whole range is covered just when that top is the highest speed.
pub proof fn picked_bands_leave_no_gap(bands: [Band], plan: Plan, speeds: Speeds) {
  require are_picked(bands, plan, speeds)

  claim every band in bands { gets_a_table(plan, band) }
  claim every i in 1..bands.size { has_safe_angle(plan, bands[i - 1], bands[i]) }
  claim if bands.last() is some(last) { covers(bands, speeds.lowest, last.fastest) }
  claim covers(bands, speeds.lowest, speeds.highest) == (bands.last()?.fastest == speeds.highest)

  prove every i, band in bands { is_candidate(band, bands[..i].last(), speeds) }

  candidates_form_a_chain(bands, speeds)
  cover_has_speed(bands, speeds.lowest, speeds.highest, at_rpm(speeds.highest))
}

proof fn cover_has_speed(bands: [Band], lowest: Int, highest: Int, speed: Speed) {
  require lowest * speed.minutes <= speed.turns <= highest * speed.minutes

  claim if covers(bands, lowest, highest) {
    any band in bands { is_in_band(speed, band) }
  }
}

proof fn candidates_form_a_chain(bands: [Band], speeds: Speeds) {
  require every i, band in bands { is_candidate(band, bands[..i].last(), speeds) }

  claim if bands.last() is some(last) {
    covers(bands, speeds.lowest, last.fastest)
      and every band in bands { band.fastest <= last.fastest }
  }

  if bands.size > 1 { candidates_form_a_chain(bands[..bands.size - 1], speeds) }
}
