// Finds the best way to divide one feature's values between two leads.
import ./survey { Tally }
import ./values { Range, Value, Values }

// The species that aren't counted here vary, and go down both leads.
pub data Split {
  first: Values,
  only_first: Int = 0,
  only_second: Int = 0,
  // From 0 to 1. It's small if a slight error in measuring would change the lead.
  margin: F64 = 1.0,
}

// Returns how many pairs of species the split tells apart. This is greatest when the sides are even
// and no species is on both.
pub fn Split.pairs(self) -> Int { @only_first * @only_second }

// Returns none if every two species have a state in common.
pub fn of_states(tally: Tally) -> Split? {
  sets = tally.keys().sorted_by(set => set[0].low)
  var best = Split { first: [] }
  for set in sets { keep_better(edit best, split_at(tally, set)) }
  if best.pairs() == 0 { return none }

  // Trying every grouping would take too long, so this adds to the best set while that helps.
  for set in sets {
    keep_better(edit best, split_at(tally, values.merged(set + copy best.first)))
  }

  best
}

// Returns none if every two species have a number in common.
pub fn of_numbers(tally: Tally) -> Split? {
  var best = best_cut(tally)

  // No one cut separates "4 or 6" from "5".
  for set, _ in tally {
    if set.size > 1 {
      keep_better(edit best, Split { ..split_at(tally, set), margin: 0.0 })
    }
  }

  if best.pairs() > 0 { best } else { none }
}

// Tries a cut between each species' highest value and the next value at which a species starts.
fn best_cut(tally: Tally) -> Split {
  starts = tally.map((set, species_count) => (set[0].low, species_count)).sorted()
  ends = tally.map((set, species_count) => (set[set.size - 1].high, species_count)).sorted()
  var best = Split { first: [] }, next = 0
  var only_first = 0, only_second = starts.sum(((_, species_count)) => species_count)
  for (below, species_count) in ends {
    only_first += species_count
    while next < starts.size and starts[next].0 <= below {
      only_second -= starts[next].1
      next += 1
    }

    (above, _) = starts.get(next) else break
    if only_first * only_second < best.pairs() { continue }
    first = values.between(0, round_cut(below, above) - 1)
    margin = F64(above - below) / F64(above)
    keep_better(edit best, Split { first, only_first, only_second, margin })
  }

  best
}

// Returns the roundest number in the middle half of a gap, which leaves room for error on each
// side.
fn round_cut(below: Value, above: Value) -> Value {
  require below < above
  claim below < result <= above

  middle = above - (above - below) / 2
  leeway = (above - below) / 4
  for digits in reverse 1..18 {
    for step in [10.pow(digits), 10.pow(digits) / 2] {
      cut = (middle + step / 2) / step * step
      if middle - leeway <= cut <= middle + leeway { return cut }
    }
  }

  middle
}

fn keep_better(edit best: Split, take other: Split) {
  if (other.pairs(), other.margin) > (best.pairs(), best.margin) { best = other }
}

// The ranges of `first` have to be merged.
fn split_at(tally: Tally, first: [Range]) -> Split {
  var split = Split { first }
  for set, species_count in tally {
    if not values.overlap(set, first) {
      split.only_second += species_count
    } else if values.is_inside(set, first) {
      split.only_first += species_count
    }
  }

  split
}
