// Which pairs of tables get a line on changing between them. Only claims use this.
import ./change_rules { share_a_speed }
import ./pairing { Pair }
import ./shaft { Band }

// Tables are in order of lowest speed, and then of highest.
pub spec fn comes_before(a: Band, b: Band) -> Bool {
  a.slowest < b.slowest or (a.slowest == b.slowest and a.fastest < b.fastest)
}

// No earlier table shares a speed with `upper`, and `lower` is the last of those that go highest.
pub spec fn spans_a_hole(lower: Band, upper: Band, bands: [Band]) -> Bool {
  every other in bands {
    if comes_before(other, upper) {
      not share_a_speed(other, upper)
        and other.fastest <= lower.fastest
        and (other.fastest < lower.fastest or not comes_before(lower, other))
    }
  }
}

pub spec fn gets_a_line(pair: Pair, bands: [Band]) -> Bool {
  bands.has(pair.lower)
    and bands.has(pair.upper)
    and comes_before(pair.lower, pair.upper)
    and (share_a_speed(pair.lower, pair.upper) or spans_a_hole(pair.lower, pair.upper, bands))
}

// In order of the later table, and then of the earlier. So no pair comes twice.
pub spec fn are_in_order(pairs: [Pair]) -> Bool {
  every j, b in pairs {
    every a in pairs[..j] {
      comes_before(a.upper, b.upper) or (a.upper == b.upper and comes_before(a.lower, b.lower))
    }
  }
}

pub spec fn are_pairs_by_hand(pairs: [Pair], bands: [Band]) -> Bool {
  are_in_order(pairs) and every pair: Pair { pairs.has(pair) == gets_a_line(pair, bands) }
}

// Each picked band is paired with the next, and with no other.
pub spec fn are_picked_pairs(pairs: [Pair], bands: [Band]) -> Bool {
  sorted = bands.sorted_by(band => (band.slowest, band.fastest))
  pairs.size == max(sorted.size - 1, 0)
    and every i, pair in pairs { pair.lower == sorted[i] and pair.upper == sorted[i + 1] }
}
