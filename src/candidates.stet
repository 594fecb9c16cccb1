// The species that are still possible at some point in a key.
part proofs/candidates

import ./flora { Feature, Features, Flora, Lack, is_missing, is_on, present }
import ./specimens { Specimen, can_have, fits, shows, tells_apart }
import ./values { Allowed, Range, Value, Values, holds, share_a_value }

// `values` is the species' description, less the values that the leads so far have ruled out.
pub data Candidate { species: Size, values: List<Allowed>, is_stated: List<Bool> }

pub fn everyone(plants: Flora) -> List<Candidate> {
  claim result.size == plants.species.size
  claim every at, candidate in result {
    candidate.species == at
      and candidate.values == plants.species[at].values
      and candidate.is_stated == plants.species[at].is_stated
  }

  List.filled_by(plants.species.size, at => Candidate {
    species: at,
    values: plants.species[at].values,
    is_stated: plants.species[at].is_stated,
  })
}

// Says whether the species is among the candidates, with a description that the specimen fits.
pub spec fn is_possible(
  features: [Feature],
  group: [Candidate],
  specimen: Specimen,
  species: Size,
) -> Bool {
  any candidate in group {
    candidate.species == species and fits(features, specimen, candidate.values)
  }
}

// One of a specimen's features, and two species that it might tell apart.
pub data Contrast { specimen: Specimen, feature: Size, one: Size, other: Size }

// Says whether it does tell them apart, or one of them is already out of the group.
pub spec fn is_decisive(features: [Feature], group: [Candidate], contrast: Contrast) -> Bool {
  Contrast { specimen, feature, .. } = contrast
  every one in group {
    every other in group {
      if one.species == contrast.one and other.species == contrast.other {
        tells_apart(features, specimen, feature, one.values, one.is_stated, other.values)
      }
    }
  }
}

// Says whether some candidate allows this value of a feature.
pub spec fn allows(group: [Candidate], at: Int, value: Int) -> Bool {
  any candidate in group {
    0 <= at < candidate.values.size and holds(candidate.values[at], value)
  }
}

// Says whether some candidate allows a value that the lead is false of.
pub spec fn rules_something_out(group: [Candidate], at: Size, lead: [Range]) -> Bool {
  any value: Value { allows(group, at, value) and not holds(lead, value) }
}

// Says whether a couplet with this lead would rule something out on both sides.
pub spec fn is_divided(group: [Candidate], at: Size, lead: [Range]) -> Bool {
  rules_something_out(group, at, lead)
    and any value: Value { allows(group, at, value) and holds(lead, value) }
}

pub fn divides(group: [Candidate], at: Size, lead: [Range]) -> Bool {
  claim result == is_divided(group, at, lead)

  rest = values.outside(lead)
  group.any(candidate => values.overlap(candidate.values[at], lead))
    and group.any(candidate => values.overlap(candidate.values[at], rest))
}

// Counts the values that are still possible, over the first so many features. Every couplet lowers
// this, which is why a key comes to an end.
pub spec fn breadth(group: [Candidate], feature_count: Size) -> Int {
  claim result >= 0

  range_list(0, feature_count).sum(at => feature_breadth(group, at))
}

spec fn feature_breadth(group: [Candidate], at: Int) -> Int {
  claim result >= 0

  range_list(0, values.unlimited + 1).sum(value => if allows(group, at, value) { 1 } else { 0 })
}

// Returns the candidates that are left if a feature has one of these values.
pub fn narrowed(group: [Candidate], at: Size, lead: [Range]) -> List<Candidate> {
  claim every features: List<Feature> {
    every specimen: Specimen {
      every species: Size {
        if is_possible(features, group, specimen, species)
            and shows(features, specimen, at)
            and holds(lead, specimen.values[at]) {
          is_possible(features, result, specimen, species)
        }
      }
    }
  }

  claim every narrow in result {
    any candidate in group { is_narrowed(narrow, candidate, at, lead) }
  }

  var left = List<Candidate>()
  for candidate in group {
    if values.overlap(candidate.values[at], lead) { left.push(restricted(candidate, at, lead)) }
  }

  left
}

// Says whether a candidate is another one, less its values for a feature that aren't in the lead.
pub spec fn is_narrowed(narrow: Candidate, wide: Candidate, at: Size, lead: [Range]) -> Bool {
  narrow.species == wide.species
    and narrow.is_stated == wide.is_stated
    and at < narrow.values.size
    and narrow.values.size == wide.values.size
    and narrow.values == wide.values.with_item_at(at, narrow.values[at])
    and every value: Value {
      holds(narrow.values[at], value) == (holds(wide.values[at], value) and holds(lead, value))
    }
}

fn restricted(candidate: Candidate, at: Size, lead: [Range]) -> Candidate {
  claim is_narrowed(result, candidate, at, lead)

  var narrow = candidate
  narrow.values[at] = values.common(candidate.values[at], lead)
  narrow
}

// Returns every value that some candidate allows for a feature.
pub fn possible_values(group: [Candidate], at: Size) -> Values {
  claim every candidate in group {
    every value: Value {
      if holds(candidate.values[at], value) { holds(result, value) }
    }
  }

  values.merged(group.flat_map(candidate => candidate.values[at]))
}

// Returns the outermost of a feature's parts that some candidate may lack. That part can be asked
// about now, and has to be asked about before the feature can.
pub fn unconfirmed_part(features: Features, group: [Candidate], at: Size) -> Size? {
  decreases at
  claim every specimen: Specimen {
    every candidate in group {
      if fits(features, specimen, candidate.values)
          and not is_missing(features, specimen.lacks, at) {
        shows(features, specimen, result else at)
      }
    }
  }

  claim if result is some(part) {
    is_on(features, at, part)
      and any value: Value { allows(group, part, value) and value != present }
  }

  claim every lacks: List<Lack> {
    if result is some(part) and is_missing(features, lacks, part) {
      is_missing(features, lacks, at)
    }
  }

  part = try features[at].part
  if unconfirmed_part(features, group, part) is some(outer) { return outer }
  if group.any(candidate => candidate.may_lack(part)) { part } else { none }
}

pub fn Candidate.may_lack(self, part: Size) -> Bool {
  require part < @values.size
  claim result == any value: Value { holds(@values[part], value) and value != present }

  @values[part].any(range => range.high > present)
}

// Returns the positions of the candidates that can have a feature's parts. The others won't be
// asked about it, so their values for it don't count.
pub fn with_part(features: Features, group: [Candidate], at: Size) -> List<Size> {
  claim every index in result {
    index < group.size and can_have(features, group[index].values, at)
  }

  claim every index, candidate in group {
    if can_have(features, candidate.values, at) { result.has(index) }
  }

  parts = flora.parts_of(features, at)
  var positions = List<Size>()
  for index, candidate in group {
    if parts.all(part => values.includes(candidate.values[part], present)) { positions.push(index) }
  }

  positions
}
