// Which bands have to be picked for a range of speeds. Only claims use this.
import ./change_rules { has_safe_angle }
import ./plan { Plan }
import ./rules { gets_a_table }
import ./shaft { Band, Speeds }

// `previous` is none for the first band.
pub spec fn start_after(previous: Band?, speeds: Speeds) -> Int {
  if previous is some(band) { band.fastest - speeds.overlap } else { speeds.lowest }
}

pub spec fn is_candidate(band: Band, previous: Band?, speeds: Speeds) -> Bool {
  band.slowest == start_after(previous, speeds)
    and band.fastest - band.slowest > speeds.overlap
    and band.fastest <= speeds.highest
}

pub spec fn can_follow(band: Band, previous: Band?, plan: Plan) -> Bool {
  gets_a_table(plan, band) and if previous is some(from) { has_safe_angle(plan, from, band) }
}

pub spec fn qualifies(band: Band, previous: Band?, plan: Plan, speeds: Speeds) -> Bool {
  is_candidate(band, previous, speeds) and can_follow(band, previous, plan)
}

pub spec fn is_widest(band: Band, previous: Band?, plan: Plan, speeds: Speeds) -> Bool {
  qualifies(band, previous, plan, speeds) and every other: Band {
    if qualifies(other, previous, plan, speeds) { other.fastest <= band.fastest }
  }
}

// Each band is the widest that qualifies after the one before, and none qualifies after the last.
pub spec fn are_picked(bands: [Band], plan: Plan, speeds: Speeds) -> Bool {
  (every i, band in bands { is_widest(band, bands[..i].last(), plan, speeds) })
    and every other: Band { not qualifies(other, bands.last(), plan, speeds) }
}
