// Finds the pairs of tables that get a line on changing between them.
part proofs/pairing

import ./change_rules { common_speeds, share_a_speed }
import ./pair_rules { are_pairs_by_hand, are_picked_pairs, comes_before, gets_a_line }
import ./shaft { Band }

// Two tables, in the order that `comes_before` gives. The earlier may have the higher top speed.
pub data Pair { earlier: Band, later: Band }

fn in_order(bands: [Band]) -> List<Band> { bands.sorted_by(band => (band.slowest, band.fastest)) }

pub fn picked_pairs(bands: [Band]) -> List<Pair> {
  claim are_picked_pairs(result, bands)
  claim every pair in result { bands.has(pair.earlier) and bands.has(pair.later) }

  sorted = in_order(bands)
  List.filled_by(max(sorted.size - 1, 0), i => Pair { earlier: sorted[i], later: sorted[i + 1] })
}

// Each band is paired with every earlier one that shares a speed, or else with the nearest below.
pub fn pairs_by_hand(bands: [Band]) -> List<Pair> {
  proved require bands.all_distinct(band => band)

  claim are_pairs_by_hand(result, bands)

  sorted = in_order(bands)
  prove every band: Band { sorted.has(band) == bands.has(band) }

  // A band that ends below one band's lowest speed ends below all the later ones' too. So only
  // those in `reaching` are looked at again, and a long chain of bands takes no time.
  var pairs = List<Pair>(), reaching = List<Band>()
  for i, later in sorted {
    invariant are_reaching(reaching, sorted[..i]), are_pairs_by_hand(pairs, sorted[..i])

    spec (pairs_before, reaching_before) = (pairs, reaching)
    highest = reaching.max_by(band => (band.fastest, band.slowest))
    reaching.retain(band => band.fastest >= later.slowest)
    pairs.append(reaching.map(earlier => Pair { earlier, later }))
    if reaching.is_empty() and highest is some(earlier) { pairs.push(Pair { earlier, later }) }
    proof one_more_band(sorted[..i], later, pairs_before, reaching_before, highest, reaching, pairs)
    reaching.push(later)
  }

  pairs
}
