// Picks the bands for a range of speeds, each as wide as it can be.
import ./changeover { safe_angles }
import ./plan { Plan }
import ./rules { gets_a_table }
import ./schedule { Refusal, Refused, Schedule }
import ./shaft { Band, Rpm, Speeds }
import ./width_limit { width_limit }

// If the bands stop short of the highest speed, `refused` is the narrowest that could come next.
pub data Picked { bands: List<Band>, refused: Refused? }

pub fn pick_bands(plan: Plan, speeds: Speeds) -> Picked {
  widest = width_limit(plan)
  var bands = List<Band>(), slowest = speeds.lowest
  loop {
    narrowest = Band { slowest, fastest: slowest + speeds.overlap + 1 }
    limit = min(slowest + widest, speeds.highest)
    band = widen(plan, bands.last(), narrowest, limit) catch reason {
      return Picked { bands, refused: Refused { band: narrowest, reason } }
    }

    bands.push(band)
    if band.fastest == speeds.highest { return Picked { bands, refused: none } }
    slowest = band.fastest - speeds.overlap
  }
}

// Raises the top of `narrowest` as far as it can, up to `limit`. Each top is tried, since rounding
// can let a band qualify although a narrower one doesn't.
fn widen(plan: Plan, previous: Band?, narrowest: Band, limit: Rpm) -> Band {
  proved require if previous is some(from) { gets_a_table(plan, from) }

  for fastest in reverse narrowest.fastest + 1..limit + 1 {
    band = Band { ..narrowest, fastest }
    if refusal_of(plan, previous, band) is none { return band }
  }

  if refusal_of(plan, previous, narrowest) is some(reason) { fail reason }
  narrowest
}

fn refusal_of(plan: Plan, previous: Band?, band: Band) -> Refusal? {
  proved require if previous is some(from) { gets_a_table(plan, from) }

  _ = Schedule.new(plan, band) catch reason { return reason }
  from = try previous
  if safe_angles(plan, from, band) is none | some(:nothing) { :no_safe_angle(from) } else { none }
}
