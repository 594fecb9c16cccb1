// The species that are still possible at some point in a key.
part proofs/candidates

import ./flora { Feature, Flora, Lack, Species, is_missing, is_on, present }
import ./specimens { Specimen, can_have, fits, have_a_value_in_common, shows }
import ./values { Range, Value, Values, holds }

// A candidate is the position of a species in its flora. It has the values in that description that
// the leads so far are true of. A deep key holds a group at each level, so no description is
// copied.
pub data Group {
  candidates: List<Size>,
  values_left: Map<Size, Values> = Map(),  // For each feature that has been asked about.
}

pub fn everyone(plants: Flora) -> Group {
  claim result.candidates.size == plants.species.size and result.values_left.is_empty()
  claim every at, candidate in result.candidates { candidate == at }

  Group { candidates: List.filled_by(plants.species.size, at => at) }
}

// Says whether the leads so far admit this value of a feature.
pub spec fn Group.admits(self, at: Int, value: Int) -> Bool {
  feature = Size.of(at) else return true
  left = @values_left.get(feature) else return true
  holds(left, value)
}

// Returns those of a feature's values that the leads so far admit.
pub fn Group.left_of(self, at: Size, take set: Values) -> Values {
  claim every value: Value {
    holds(result, value) == (holds(old set, value) and @admits(at, value))
  }

  left = @values_left.get(at) else return set
  values.common(set, left)
}

// Says whether the leads so far are true of all that the specimen shows.
pub spec fn has_come_to(features: [Feature], group: Group, specimen: Specimen) -> Bool {
  every at: Size {
    if shows(features, specimen, at) { group.admits(at, specimen.values[at]) }
  }
}

// Says whether the candidate is in the group, and the specimen fits it and the leads so far.
pub spec fn is_possible(plants: Flora, group: Group, specimen: Specimen, candidate: Size) -> Bool {
  group.candidates.has(candidate)
    and plants.species.get(candidate) is some(one)
    and fits(plants.features, specimen, one)
    and has_come_to(plants.features, group, specimen)
}

// Says whether some candidate allows this value of a feature.
pub spec fn allows(plants: Flora, group: Group, at: Size, value: Int) -> Bool {
  group.admits(at, value) and any candidate in group.candidates {
    plants.species.get(candidate) is some(one) and one.allows(plants.features, at, value)
  }
}

// Says whether some candidate allows a value that the lead is false of.
pub spec fn rules_something_out(plants: Flora, group: Group, at: Size, lead: [Range]) -> Bool {
  any value: Value { allows(plants, group, at, value) and not holds(lead, value) }
}

// Says whether a couplet with this lead would rule something out on both sides.
pub spec fn is_divided(plants: Flora, group: Group, at: Size, lead: [Range]) -> Bool {
  rules_something_out(plants, group, at, lead)
    and any value: Value { allows(plants, group, at, value) and holds(lead, value) }
}

pub fn divides(plants: Flora, group: Group, at: Size, lead: [Range]) -> Bool {
  claim result == is_divided(plants, group, at, lead)

  may_have(plants, group, at, lead) and may_have(plants, group, at, values.outside(lead))
}

// Says whether some candidate allows one of these values of a feature.
fn may_have(plants: Flora, group: Group, at: Size, wanted: [Range]) -> Bool {
  claim result == any value: Value { allows(plants, group, at, value) and holds(wanted, value) }

  left = group.left_of(at, wanted)
  not left.is_empty() and group.candidates.any(candidate => overlaps(plants, candidate, at, left))
}

fn overlaps(plants: Flora, candidate: Size, at: Size, wanted: [Range]) -> Bool {
  claim candidate < plants.species.size
  claim result == any value: Value {
    plants.species[candidate].allows(plants.features, at, value) and holds(wanted, value)
  }

  values.overlap(plants.species[candidate].values(plants.features, at), wanted)
}

// Counts the values that the leads admit, over the first so many features. Every couplet lowers
// this, which is why a key comes to an end.
pub spec fn breadth(group: Group, feature_count: Size) -> Int {
  claim result >= 0

  range_list(0, feature_count).sum(at => feature_breadth(group, at))
}

spec fn feature_breadth(group: Group, at: Int) -> Int {
  claim result >= 0

  range_list(0, values.unlimited + 1).sum(value => if group.admits(at, value) { 1 } else { 0 })
}

// Returns the candidates that are left if a feature has one of these values.
pub fn narrowed(plants: Flora, group: Group, at: Size, lead: [Range]) -> Group {
  claim is_narrowed(result, group, at, lead)
  claim every specimen: Specimen {
    every candidate: Size {
      if is_possible(plants, group, specimen, candidate)
          and shows(plants.features, specimen, at)
          and holds(lead, specimen.values[at]) {
        is_possible(plants, result, specimen, candidate)
      }
    }
  }

  left = group.left_of(at, lead)
  kept = group.candidates.filter(candidate => overlaps(plants, candidate, at, left))
  var values_left = group.values_left
  values_left[at] = left
  Group { candidates: kept, values_left }
}

// Says whether one group's leads are another's, and one more.
pub spec fn is_narrowed(narrow: Group, wide: Group, at: Size, lead: [Range]) -> Bool {
  every feature: Size {
    every value: Value {
      narrow.admits(feature, value)
        == (wide.admits(feature, value) and (feature != at or holds(lead, value)))
    }
  }
}

// Returns every value that some candidate allows for a feature.
pub fn possible_values(plants: Flora, group: Group, at: Size) -> Values {
  claim every value: Value {
    if allows(plants, group, at, value) { holds(result, value) }
  }

  described = group.candidates.flat_map(one => plants.species[one].values(plants.features, at))
  group.left_of(at, values.merged(described))
}

// Returns the outermost of a feature's parts that may be absent from some candidate. That part can
// be asked about now, and has to be asked about before the feature can.
pub fn unconfirmed_part(plants: Flora, group: Group, at: Size) -> Size? {
  decreases at
  claim every specimen: Specimen {
    every candidate: Size {
      if is_possible(plants, group, specimen, candidate)
          and not is_missing(plants.features, specimen.lacks, at) {
        shows(plants.features, specimen, result else at)
      }
    }
  }

  claim if result is some(part) {
    is_on(plants.features, at, part)
      and any value: Value { allows(plants, group, part, value) and value != present }
  }

  claim every lacks: List<Lack> {
    if result is some(part) and is_missing(plants.features, lacks, part) {
      is_missing(plants.features, lacks, at)
    }
  }

  part = try plants.features[at].part
  if unconfirmed_part(plants, group, part) is some(outer) { return outer }
  if may_be_absent(plants, group, part) { part } else { none }
}

// Says whether a part may be absent from some candidate.
pub fn may_be_absent(plants: Flora, group: Group, part: Size) -> Bool {
  claim result == any value: Value { allows(plants, group, part, value) and value != present }

  may_have(plants, group, part, values.between(present + 1, values.unlimited))
}

// Says whether a candidate's description and the leads so far allow it a feature's parts.
pub spec fn has_parts(plants: Flora, group: Group, candidate: Size, at: Size) -> Bool {
  plants.species.get(candidate) is some(one)
    and can_have(plants.features, one, at)
    and every part: Size {
      if is_on(plants.features, at, part) { group.admits(part, present) }
    }
}

// A candidate that can't have a feature's parts won't be asked about it, so its values don't count.
pub fn counts_for(plants: Flora, group: Group, candidate: Size, at: Size) -> Bool {
  require candidate < plants.species.size
  decreases at
  claim result == has_parts(plants, group, candidate, at)

  part = plants.features[at].part else return true
  if group.values_left.get(part) is some(left) and not values.includes(left, present) {
    return false
  }

  if plants.species[candidate].facts.get(part) is some(fact)
      and not values.includes(fact.values, present) {
    return false
  }

  counts_for(plants, group, candidate, part)
}
