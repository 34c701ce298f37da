part of pairing

spec fn is_ascending(bands: [Band]) -> Bool {
  every j in 0..bands.size {
    every i in 0..j { comes_before(bands[i], bands[j]) }
  }
}

// `reaching` has those of `done` that reach the last one's lowest speed, in order.
spec fn are_reaching(reaching: [Band], done: [Band]) -> Bool {
  is_ascending(reaching) and every band: Band {
    reaching.has(band)
      == (done.has(band) and done.last() is some(last) and band.fastest >= last.slowest)
  }
}

spec fn is_highest(highest: Band?, bands: [Band]) -> Bool {
  match highest {
    none => bands.size == 0
    some(top) => bands.has(top) and every band in bands {
      band.fastest < top.fastest or (band.fastest == top.fastest and band.slowest <= top.slowest)
    }
  }
}

// One pass of the loop in `pairs_by_hand`, which takes its pairs from `before` to `after`.
proof fn one_more_band(
  done: [Band],
  later: Band,
  before: [Pair],
  reaching: [Band],
  highest: Band?,
  sharing: [Band],
  after: [Pair],
) {
  require is_ascending(done), every band in done { comes_before(band, later) }
  require are_reaching(reaching, done),
    are_pairs_by_hand(before, done),
    is_highest(highest, reaching)
  require sharing == reaching.filter(band => band.fastest >= later.slowest)

  spec added = if sharing.size == 0 and highest is some(earlier) {
    [Pair { earlier, later }]
  } else {
    sharing.map(earlier => Pair { earlier, later })
  }

  require after == before + added

  claim are_reaching(sharing + [later], done + [later])
  claim are_pairs_by_hand(after, done + [later])

  prove is_ascending(sharing)
  prove every band in done {
    share_a_speed(band, later) == (band.fastest >= later.slowest)
  } by {
    common_speeds(band, later)
  }

  prove every band: Band {
    sharing.has(band) == (done.has(band) and share_a_speed(band, later))
  }

  prove is_highest(highest, done)
  prove every pair in before { done.has(pair.later) }
  prove every pair: Pair {
    added.has(pair) == (pair.later == later and gets_a_line(pair, done + [later]))
  }
}
