// Finds the best way to divide one feature's values between two leads.
import ./values { Range, Values }

// How many species have each set of values.
pub type Tally = Map<Values, Int>

// The species that aren't counted here vary, and go down both leads.
pub data Split { first: Values, only_first: Int, only_second: Int }

// Returns how many pairs of species the split tells apart. This is greatest when the sides are even
// and no species is on both.
pub fn Split.pairs(self) -> Int { @only_first * @only_second }

// Starts from the best single species' values, and adds others' while that helps. If two species
// have no value in common, the first step is sure to find a split.
pub fn by_sets(tally: Tally) -> Split? {
  sets = tally.keys().sorted_by(set => set[0].low)
  var best = Split { first: [], only_first: 0, only_second: 0 }
  for set in sets { keep_better(edit best, split_at(tally, set)) }
  if best.pairs() == 0 { return none }

  for set in sets {
    keep_better(edit best, split_at(tally, values.merged(set + copy best.first)))
  }

  best
}

fn keep_better(edit best: Split, take other: Split) {
  if other.pairs() > best.pairs() { best = other }
}

// The ranges of `first` have to be merged.
fn split_at(tally: Tally, first: [Range]) -> Split {
  var split = Split { first, only_first: 0, only_second: 0 }
  for set, species in tally {
    if not values.overlap(set, first) {
      split.only_second += species
    } else if set.all(
      inner => first.any(outer => outer.low <= inner.low and inner.high <= outer.high)
    ) {
      split.only_first += species
    }
  }

  split
}
