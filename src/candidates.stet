// The species that are still possible at some point in a key.
import ./flora { Feature, Features, Flora, needs_flowers, present }
import ./specimens { Specimen, fits, shows }
import ./values { Range, Value, Values, holds }

// `values` is the species' description, less the values that the leads so far have ruled out.
pub data Candidate { species: Size, values: List<Values>, is_stated: List<Bool> }

pub fn everyone(plants: Flora) -> List<Candidate> {
  List.filled_by(plants.species.size, at => Candidate {
    species: at,
    values: plants.species[at].values,
    is_stated: plants.species[at].is_stated,
  })
}

// Says whether the species is among the candidates, with a description that the specimen fits.
pub spec fn is_possible(
  features: [Feature],
  group: [Candidate],
  specimen: Specimen,
  species: Size,
) -> Bool {
  any candidate in group {
    candidate.species == species and fits(features, specimen, candidate.values)
  }
}

// Returns the candidates that are left if a feature has one of these values.
pub fn narrowed(group: [Candidate], at: Size, lead: [Range]) -> List<Candidate> {
  claim every features: List<Feature> {
    every specimen: Specimen {
      every species: Size {
        if is_possible(features, group, specimen, species)
            and shows(features, specimen, at)
            and holds(lead, specimen.values[at]) {
          is_possible(features, result, specimen, species)
        }
      }
    }
  }

  var left = List<Candidate>()
  for candidate in group {
    if values.overlap(candidate.values[at], lead) { left.push(restricted(candidate, at, lead)) }
  }

  left
}

fn restricted(candidate: Candidate, at: Size, lead: [Range]) -> Candidate {
  var narrow = candidate
  narrow.values[at] = values.common(candidate.values[at], lead)
  narrow
}

// Returns every value that some candidate allows for a feature.
pub fn possible_values(group: [Candidate], at: Size) -> Values {
  claim every candidate in group {
    every value: Value {
      if holds(candidate.values[at], value) { holds(result, value) }
    }
  }

  values.merged(group.flat_map(candidate => candidate.values[at]))
}

// Returns the outermost of a feature's parts that some candidate may lack. That part can be asked
// about now, and has to be asked about before the feature can.
pub fn unconfirmed_part(features: Features, group: [Candidate], at: Size) -> Size? {
  claim every specimen: Specimen {
    every candidate in group {
      if fits(features, specimen, candidate.values)
          and (specimen.is_complete or not needs_flowers(features, at)) {
        shows(features, specimen, result else at)
      }
    }
  }

  part = try features[at].part
  if unconfirmed_part(features, group, part) is some(outer) { return outer }
  if group.any(candidate => candidate.may_lack(part)) { part } else { none }
}

pub fn Candidate.may_lack(self, part: Size) -> Bool {
  @values[part].any(range => range.high > present)
}

// Returns the positions of the candidates that can have a feature's parts. The others won't be
// asked about it, so their values for it don't count.
pub fn with_part(features: Features, group: [Candidate], at: Size) -> List<Size> {
  parts = flora.parts_of(features, at)
  var positions = List<Size>()
  for index, candidate in group {
    if parts.all(part => values.includes(candidate.values[part], present)) { positions.push(index) }
  }

  positions
}
