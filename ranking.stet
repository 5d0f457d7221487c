// Puts the excursions from a tube's two sides in the order in which the signal made them.
//
// Their times can't give that order, since readings share times and crossings round to them. So it
// goes by the visit at which each was found. A sweep visits each sample, each bend of the edge and
// each leg in between, and counts them as it goes. Both edges come from boxes with the same times,
// so they bend at the same times, and a number means the same visit in the sweeps of both.

import ./excursions { Excursion }

// Of two excursions, the one with the lower rank came first, whichever sides they're on.
pub data Ranked { excursion: Excursion, rank: Int }

// Each visit has two ranks, since one leg can go right through the tube. It then starts outside on
// one side, and crosses out on the other afterward.
pub fn rank_at(visit: Int, crosses_out: Bool) -> Int {
  2 * visit + if crosses_out { 1 } else { 0 }
}

pub fn in_signal_order(take found: List<Ranked>) -> List<Excursion> {
  claim is_permutation(result, (old found).map(each => each.excursion))

  found.sort_by_int(each => each.rank)
  found.map(each => each.excursion)
}
