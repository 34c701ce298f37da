part of job_rules

pub proof fn accepted_bands_are_distinct(plan: Plan, bands: [Band]) {
  require bands.all_distinct(band => band)

  claim accepted_bands(plan, bands).all_distinct(band => band)
}

pub proof fn no_change_is_missed(advice: [Advice], plan: Plan, bands: [Band]) {
  claim if plan.speeds is none and is_advice_for(advice, plan, bands) {
    covers_every_change(advice, bands) and has_only_real_holes(advice, bands)
  }

  if plan.speeds is none and is_advice_for(advice, plan, bands) {
    prove every a in bands {
      every b in bands {
        if a != b and share_a_speed(a, b) { advice.count(line => is_about(line, a, b)) == 1 }
      }
    } by {
      has_one_line(advice, plan, bands, a, b)
    }
  }
}

proof fn has_one_line(advice: [Advice], plan: Plan, bands: [Band], a: Band, b: Band) {
  require plan.speeds is none, is_advice_for(advice, plan, bands)
  require bands.has(a), bands.has(b), a != b, share_a_speed(a, b)

  claim advice.count(line => is_about(line, a, b)) == 1

  spec pairs = advice.map(line => line.pair)
  spec pair = if comes_before(a, b) {
    Pair { earlier: a, later: b }
  } else {
    Pair { earlier: b, later: a }
  }

  // The pair has a line, and no pair comes twice.
  prove pairs.has(pair)

  // No line has its two bands the other way round.
  prove every line in advice { comes_before(line.pair.earlier, line.pair.later) }
}
