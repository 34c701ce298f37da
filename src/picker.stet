// Picks the bands for a range of speeds, each as wide as it can be.
import ./angle_set
import ./change_rules { safety_by_angle }
import ./changeover { safe_angles }
import ./pick_rules { are_picked, can_follow, is_dead_end, is_reason, is_widest, start_after }
import ./plan { Plan }
import ./rules { gets_a_table }
import ./schedule { Refusal, Refused, Schedule }
import ./shaft { Band, Rpm, Speeds }
import ./width_limit { width_limit }

// If the bands stop short of the highest speed, `refused` is the narrowest that could come next.
pub data Picked { bands: List<Band>, refused: Refused? }

pub fn pick_bands(plan: Plan, speeds: Speeds) -> Picked {
  // Picked bands have every device.
  proved require plan.left_out.is_empty()

  claim are_picked(result.bands, plan, speeds)
  claim (result.refused is none) == (result.bands.last()?.fastest == speeds.highest)
  claim if result.refused is some(refused) {
    is_dead_end(refused, result.bands.last(), plan, speeds)
  }

  widest = width_limit(plan)
  var bands = List<Band>(), slowest = speeds.lowest
  loop {
    invariant slowest == start_after(bands.last(), speeds),
      slowest + speeds.overlap < speeds.highest
    invariant every i, done in bands { is_widest(done, bands[..i].last(), plan, speeds) }
    decreases speeds.highest - slowest

    narrowest = Band { slowest, fastest: slowest + speeds.overlap + 1 }
    limit = min(slowest + widest, speeds.highest)
    band = widen(plan, bands.last(), narrowest, limit) catch reason {
      return Picked { bands, refused: Refused { band: narrowest, reason } }
    }

    bands.push(band)
    if band.fastest == speeds.highest { return Picked { bands, refused: none } }
    slowest = band.fastest - speeds.overlap
  }
}

// Raises the top of `narrowest` as far as it can, up to `limit`. Each top is tried, since rounding
// can let a band qualify although a narrower one doesn't.
fn widen(plan: Plan, previous: Band?, narrowest: Band, limit: Rpm) -> Band {
  proved require if previous is some(from) { gets_a_table(plan, from) }

  claim if succeeds {
    result.slowest == narrowest.slowest
      and narrowest.fastest <= result.fastest <= max(narrowest.fastest, limit)
      and can_follow(result, previous, plan)
      and can_none_follow(narrowest.slowest, result.fastest + 1, limit, previous, plan)
  }

  claim if fails reason {
    is_reason(reason, narrowest, previous, plan)
      and can_none_follow(narrowest.slowest, narrowest.fastest, limit, previous, plan)
  }

  for fastest in reverse narrowest.fastest + 1..limit + 1 {
    // Every higher top has been tried.
    invariant can_none_follow(narrowest.slowest, fastest, limit, previous, plan)

    band = Band { ..narrowest, fastest }
    if refusal_of(plan, previous, band) is none { return band }
  }

  if refusal_of(plan, previous, narrowest) is some(reason) { fail reason }
  narrowest
}

// Whether no band from `slowest` can follow `previous`, with any top from `first` to `last`.
spec fn can_none_follow(slowest: Int, first: Int, last: Int, previous: Band?, plan: Plan) -> Bool {
  every band: Band {
    if band.slowest == slowest and first <= band.fastest <= last {
      not can_follow(band, previous, plan)
    }
  }
}

fn refusal_of(plan: Plan, previous: Band?, band: Band) -> Refusal? {
  proved require if previous is some(from) { gets_a_table(plan, from) }

  claim (result is none) == can_follow(band, previous, plan)
  claim if result is some(reason) { is_reason(reason, band, previous, plan) }

  _ = Schedule.new(plan, band) catch reason { return reason }
  from = try previous
  run = safe_angles(plan, from, band) else return :no_safe_angle(from)

  // This step saves the prover a long search.
  proof angle_set.nothing_means_no_free_angle(run, safety_by_angle(plan, from, band))
  if run is :nothing { :no_safe_angle(from) } else { none }
}
