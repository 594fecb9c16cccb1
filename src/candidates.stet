// The species that are still possible at some point in a key.
part proofs/candidates

import ./flora { Feature, Flora, Lack, Species, is_missing, is_on, present }
import ./specimens { Specimen, can_have, fits, have_a_value_in_common, shows }
import ./values { Range, Value, Values, holds }

// A candidate has the values in its description that the leads so far are true of. A deep key holds
// a group at each level, so this only has the species' positions, and no copy of a description.
pub data Group {
  species: List<Size>,
  leads: Map<Size, Values> = Map(),  // What's left of each feature that has been asked about.
}

pub fn everyone(plants: Flora) -> Group {
  claim result.species.size == plants.species.size and result.leads.is_empty()
  claim every at, species in result.species { species == at }

  Group { species: List.filled_by(plants.species.size, at => at) }
}

// Says whether the leads so far leave this value of a feature.
pub spec fn Group.leaves(self, at: Int, value: Int) -> Bool {
  feature = Size.of(at) else return true
  lead = @leads.get(feature) else return true
  holds(lead, value)
}

// Returns those of a feature's values that the leads so far leave.
pub fn Group.left_of(self, at: Size, take set: Values) -> Values {
  claim every value: Value {
    holds(result, value) == (holds(old set, value) and @leaves(at, value))
  }

  lead = @leads.get(at) else return set
  values.common(set, lead)
}

// Says whether the leads so far are true of all that the specimen shows.
pub spec fn has_come_to(features: [Feature], group: Group, specimen: Specimen) -> Bool {
  every at: Size {
    if shows(features, specimen, at) { group.leaves(at, specimen.values[at]) }
  }
}

// Says whether the species is among the candidates, and the specimen fits it and the leads so far.
pub spec fn is_possible(plants: Flora, group: Group, specimen: Specimen, species: Size) -> Bool {
  group.species.has(species)
    and plants.species.get(species) is some(one)
    and fits(plants.features, specimen, one)
    and has_come_to(plants.features, group, specimen)
}

// Says whether some candidate allows this value of a feature.
pub spec fn allows(plants: Flora, group: Group, at: Size, value: Int) -> Bool {
  group.leaves(at, value) and any species in group.species {
    plants.species.get(species) is some(one) and one.allows(plants.features, at, value)
  }
}

// Says whether some candidate allows a value that the lead is false of.
pub spec fn rules_something_out(plants: Flora, group: Group, at: Size, lead: [Range]) -> Bool {
  any value: Value { allows(plants, group, at, value) and not holds(lead, value) }
}

// Says whether a couplet with this lead would rule something out on both sides.
pub spec fn is_divided(plants: Flora, group: Group, at: Size, lead: [Range]) -> Bool {
  rules_something_out(plants, group, at, lead)
    and any value: Value { allows(plants, group, at, value) and holds(lead, value) }
}

pub fn divides(plants: Flora, group: Group, at: Size, lead: [Range]) -> Bool {
  claim result == is_divided(plants, group, at, lead)

  may_have(plants, group, at, lead) and may_have(plants, group, at, values.outside(lead))
}

// Says whether some candidate allows one of these values of a feature.
fn may_have(plants: Flora, group: Group, at: Size, wanted: [Range]) -> Bool {
  claim result == any value: Value { allows(plants, group, at, value) and holds(wanted, value) }

  left = group.left_of(at, wanted)
  not left.is_empty() and group.species.any(species => overlaps(plants, species, at, left))
}

fn overlaps(plants: Flora, species: Size, at: Size, wanted: [Range]) -> Bool {
  claim species < plants.species.size
  claim result == any value: Value {
    plants.species[species].allows(plants.features, at, value) and holds(wanted, value)
  }

  values.overlap(plants.species[species].values(plants.features, at), wanted)
}

// Counts the values that the leads leave, over the first so many features. Every couplet lowers
// this, which is why a key comes to an end.
pub spec fn breadth(group: Group, feature_count: Size) -> Int {
  claim result >= 0

  range_list(0, feature_count).sum(at => feature_breadth(group, at))
}

spec fn feature_breadth(group: Group, at: Int) -> Int {
  claim result >= 0

  range_list(0, values.unlimited + 1).sum(value => if group.leaves(at, value) { 1 } else { 0 })
}

// Returns the candidates that are left if a feature has one of these values.
pub fn narrowed(plants: Flora, group: Group, at: Size, lead: [Range]) -> Group {
  claim is_narrowed(result, group, at, lead)
  claim every specimen: Specimen {
    every species: Size {
      if is_possible(plants, group, specimen, species)
          and shows(plants.features, specimen, at)
          and holds(lead, specimen.values[at]) {
        is_possible(plants, result, specimen, species)
      }
    }
  }

  left = group.left_of(at, lead)
  species = group.species.filter(one => overlaps(plants, one, at, left))
  var leads = group.leads
  leads[at] = left
  Group { species, leads }
}

// Says whether one group's leads are another's, and one more.
pub spec fn is_narrowed(narrow: Group, wide: Group, at: Size, lead: [Range]) -> Bool {
  every feature: Size {
    every value: Value {
      narrow.leaves(feature, value)
        == (wide.leaves(feature, value) and (feature != at or holds(lead, value)))
    }
  }
}

// Returns every value that some candidate allows for a feature.
pub fn possible_values(plants: Flora, group: Group, at: Size) -> Values {
  claim every value: Value {
    if allows(plants, group, at, value) { holds(result, value) }
  }

  described = group.species.flat_map(one => plants.species[one].values(plants.features, at))
  group.left_of(at, values.merged(described))
}

// Returns the outermost of a feature's parts that may be absent from some candidate. That part can
// be asked about now, and has to be asked about before the feature can.
pub fn unconfirmed_part(plants: Flora, group: Group, at: Size) -> Size? {
  decreases at
  claim every specimen: Specimen {
    every species: Size {
      if is_possible(plants, group, specimen, species)
          and not is_missing(plants.features, specimen.lacks, at) {
        shows(plants.features, specimen, result else at)
      }
    }
  }

  claim if result is some(part) {
    is_on(plants.features, at, part)
      and any value: Value { allows(plants, group, part, value) and value != present }
  }

  claim every lacks: List<Lack> {
    if result is some(part) and is_missing(plants.features, lacks, part) {
      is_missing(plants.features, lacks, at)
    }
  }

  part = try plants.features[at].part
  if unconfirmed_part(plants, group, part) is some(outer) { return outer }
  if may_be_absent(plants, group, part) { part } else { none }
}

// Says whether a part may be absent from some candidate.
pub fn may_be_absent(plants: Flora, group: Group, part: Size) -> Bool {
  claim result == any value: Value { allows(plants, group, part, value) and value != present }

  may_have(plants, group, part, values.between(present + 1, values.unlimited))
}

// Says whether a species' description and the leads so far allow it each part that a feature is on.
pub spec fn has_parts(plants: Flora, group: Group, species: Size, at: Size) -> Bool {
  plants.species.get(species) is some(one)
    and can_have(plants.features, one, at)
    and every part: Size {
      if is_on(plants.features, at, part) { group.leaves(part, present) }
    }
}

// A candidate that can't have a feature's parts won't be asked about it, so its values don't count.
pub fn counts_for(plants: Flora, group: Group, species: Size, at: Size) -> Bool {
  require species < plants.species.size
  decreases at
  claim result == has_parts(plants, group, species, at)

  part = plants.features[at].part else return true
  if group.leads.get(part) is some(lead) and not values.includes(lead, present) { return false }
  if plants.species[species].facts.get(part) is some(fact)
      and not values.includes(fact.values, present) {
    return false
  }

  counts_for(plants, group, species, part)
}
