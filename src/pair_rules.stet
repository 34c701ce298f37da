// Which pairs of tables get a line on changing between them. Only claims use this.
import ./change_rules { share_a_speed }
import ./pairing { Pair }
import ./shaft { Band }

// Tables are in order of lowest speed, and then of highest.
pub spec fn comes_before(a: Band, b: Band) -> Bool {
  a.slowest < b.slowest or (a.slowest == b.slowest and a.fastest < b.fastest)
}

// No table before `later` shares a speed with it, and `earlier` is the last of those that go
// highest.
pub spec fn spans_a_hole(earlier: Band, later: Band, bands: [Band]) -> Bool {
  every other in bands {
    if comes_before(other, later) {
      not share_a_speed(other, later)
        and other.fastest <= earlier.fastest
        and (other.fastest < earlier.fastest or not comes_before(earlier, other))
    }
  }
}

pub spec fn gets_a_line(pair: Pair, bands: [Band]) -> Bool {
  bands.has(pair.earlier)
    and bands.has(pair.later)
    and comes_before(pair.earlier, pair.later)
    and (share_a_speed(pair.earlier, pair.later) or spans_a_hole(pair.earlier, pair.later, bands))
}

// In order of the later table, and then of the earlier. So no pair comes twice.
pub spec fn are_in_order(pairs: [Pair]) -> Bool {
  every j, b in pairs {
    every a in pairs[..j] {
      comes_before(a.later, b.later) or (a.later == b.later and comes_before(a.earlier, b.earlier))
    }
  }
}

pub spec fn are_pairs_by_hand(pairs: [Pair], bands: [Band]) -> Bool {
  are_in_order(pairs) and every pair: Pair { pairs.has(pair) == gets_a_line(pair, bands) }
}

// Each picked band is paired with the next, and with no other.
pub spec fn are_picked_pairs(pairs: [Pair], bands: [Band]) -> Bool {
  sorted = bands.sorted_by(band => (band.slowest, band.fastest))
  pairs.size == max(sorted.size - 1, 0)
    and every i, pair in pairs { pair.earlier == sorted[i] and pair.later == sorted[i + 1] }
}
