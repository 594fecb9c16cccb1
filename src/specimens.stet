// What it means for a specimen to fit a description. Only claims use this.
import ./flora { Feature, Lack, Species, is_lacked, is_missing, is_on, present }
import ./values { Value }

// It has a value for each feature. A value means nothing if the specimen doesn't show that feature.
pub data Specimen {
  values: List<Value>,
  lacks: List<Lack>,  // What it was collected without, whether or not its plant had that.
}

// Says whether the specimen has the part that a feature is on, the part which that is on, and so
// on, and wasn't collected without the feature or any of those.
pub spec fn shows(features: [Feature], specimen: Specimen, at: Int) -> Bool {
  decreases max(at, 0)
  claim if result { not is_missing(features, specimen.lacks, at) }

  if not 0 <= at < features.size or specimen.values.size != features.size { return false }
  if is_lacked(features, specimen.lacks, at) { return false }
  part = features[at].part else return true
  part < at and shows(features, specimen, part) and specimen.values[part] == present
}

pub proof fn has_its_parts(features: [Feature], specimen: Specimen, at: Int, part: Size) {
  require shows(features, specimen, at)
  claim if is_on(features, at, part) {
    part < specimen.values.size and specimen.values[part] == present
  }
}

// Says whether each feature that the specimen shows has one of the described values.
pub spec fn fits(features: [Feature], specimen: Specimen, species: Species) -> Bool {
  specimen.values.size == features.size and every at in 0..features.size {
    if shows(features, specimen, at) { species.allows(features, at, specimen.values[at]) }
  }
}

// Says whether a description allows the part that a feature is on, and each part that that's on.
pub spec fn can_have(features: [Feature], species: Species, at: Size) -> Bool {
  every part: Size {
    if is_on(features, at, part) { species.allows(features, part, present) }
  }
}

pub spec fn have_a_value_in_common(
  features: [Feature],
  one: Species,
  other: Species,
  at: Size,
) -> Bool {
  any value: Value {
    one.allows(features, at, value) and other.allows(features, at, value)
  }
}

// Says whether one of the specimen's features tells two species apart, as rule 4 in NOTES.md has
// it.
pub spec fn tells_apart(
  features: [Feature],
  specimen: Specimen,
  at: Size,
  one: Species,
  other: Species,
) -> Bool {
  if not shows(features, specimen, at) { return false }
  if not can_have(features, one, at) or not can_have(features, other, at) { return false }
  if not have_a_value_in_common(features, one, other, at) { return true }

  seen = specimen.values[at]
  features[at].kind is :part | :choice(_)
    and one.facts.get(at)?.is_stated == true
    and one.allows(features, at, seen)
    and not other.allows(features, at, seen)
}
