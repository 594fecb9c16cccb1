// Splits off one of some candidates that all overlap, by values that are its own. For numbers this
// is the quarter rule, which README.md gives under "Species that share an ending".
import ./candidates { Group }
import ./flora { Flora, Kind }
import ./range_ends
import ./survey { Census }
import ./values { Range, Values }

// A lead for a candidate's own values, and the fraction of its remaining values that they are.
pub data Standout { lead: Values, share: F64 }

// Returns the candidate that this feature does most to split off, if any is worth a couplet.
pub fn standout(plants: Flora, group: Group, at: Size, census: Census) -> Standout? {
  if census.is_empty() { return none }

  feature = plants.features[at]
  is_described_once = census.size == 1 and census.all((_, species_count) => species_count == 1)
  if is_described_once {
    by_its_part(plants, group, at, census)
  } else if feature.has_states() {
    by_own_states(plants, group, at, census)
  } else {
    by_quarter_rule(feature.kind, group, at, census)
  }
}

// Just one candidate describes the feature. If the others can't even have its part, every value is
// that one's own, and the key module then asks whether the part is there.
fn by_its_part(plants: Flora, group: Group, at: Size, census: Census) -> Standout? {
  is_stated = census.all((fact, _) => fact.is_stated)
  if not is_stated or is_unknown_for_some(plants, group, at) { return none }

  Standout { lead: values.between(0, values.unlimited), share: 1.0 }
}

// Any state that only one candidate has is enough.
fn by_own_states(plants: Flora, group: Group, at: Size, census: Census) -> Standout? {
  // No state is a candidate's own if another may have them all.
  if is_unknown_for_some(plants, group, at) { return none }

  // Nor is one that several candidates describe alike. And a candidate would be a poor guess if it
  // stood out only by a part that's implied.
  may_stand_out = census.map((fact, species_count) => species_count == 1 and fact.is_stated)
  sets = census.map((fact, _) => group.left_of(at, fact.values))
  largest_share(sets, (position, _) => may_stand_out[position])
}

// Numbers are compared more loosely than states. Candidates for which they're unknown are left out,
// and those whose remaining ranges are the same count as one.
fn by_quarter_rule(kind: Kind, group: Group, at: Size, census: Census) -> Standout? {
  sets: List<Values> = survey.facts_left(group, at, census).map(fact => fact.values)

  // A couplet needs two candidates that describe the feature differently.
  if sets.size < 2 { return none }
  largest_share(sets, (position, own) => is_worth_a_couplet(kind, own, sets[position]))
}

// Says whether a candidate's own numbers are enough of its whole range to be split off.
fn is_worth_a_couplet(kind: Kind, own: [Range], whole: [Range]) -> Bool {
  // No numbers that end could be a quarter of a range that doesn't, so any will do.
  if values.includes(whole, values.unlimited) { return true }

  // Counting values suits counts, and single measurements such as "1 or 9", which have no length.
  if is_a_quarter(value_count(own), value_count(whole)) { return true }

  // But it misses an exact quarter of a length. "2 to 6" includes both ends, so it has one value
  // too many for "at least 2 and less than 3" to be a quarter of them.
  kind is :measure(_) and is_a_quarter(own.sum(range_ends.length), whole.sum(range_ends.length))
}

fn is_a_quarter(some_of: Int, whole: Int) -> Bool { some_of > 0 and 4 * some_of >= whole }

fn is_unknown_for_some(plants: Flora, group: Group, at: Size) -> Bool {
  group.candidates.any(candidate => {
    not plants.species[candidate].facts.has(at)
      and candidates.counts_for(plants, group, candidate, at)
  })
}

// Picks the set with the largest share of its own. It only considers those that `qualifies`
// accepts, given the set's position and its own values.
fn largest_share(sets: [Values], qualifies: fn(Size, [Range]) -> Bool) -> Standout? {
  own = exclusive_values(sets)
  shares = List.filled_by(sets.size, at => {
    if qualifies(at, own[at]) {
      F64(value_count(own[at])) / F64(value_count(sets[at]))
    } else {
      0.0
    }
  })

  best = try shares.find_max_by(share => share)
  if shares[best] == 0.0 { return none }

  Standout { lead: exclusive_lead(sets, best), share: shares[best] }
}

// Returns, for each set, the values that no other set has.
fn exclusive_values(sets: [Values]) -> List<Values> {
  var seen = Values(), shared = Values()
  for set in sets {
    // In a long key, most species have values that two others have had already.
    if values.is_inside(set, shared) { continue }
    shared = values.merged(values.common(seen, set) + shared)
    seen = values.merged(seen + set)
  }

  unshared = values.outside(shared)
  sets.map(set => values.common(set, unshared))
}

// Returns a lead that's true of no other set. It's as wide as it can be, so that it reads "less
// than 4 mm" and not "at least 2 mm and less than 4 mm".
fn exclusive_lead(sets: [Values], at: Size) -> Values {
  others = (sets[..at] + sets[at + 1..]).flat_map(set => set)
  values.outside(others).filter(range => values.overlap([range], sets[at]))
}

fn value_count(set: [Range]) -> Int { set.sum(range => range.high - range.low + 1) }
