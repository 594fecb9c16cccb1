// What it means for a specimen to fit a description. Only claims use this.
import ./flora { Feature, Lack, is_lacked, is_missing, is_on, present }
import ./values { Value, Values, holds, share_a_value }

// It has a value for each feature. A value means nothing if the specimen doesn't show that feature.
pub data Specimen {
  values: List<Value>,
  lacks: List<Lack>,  // What it was collected without, whether or not its plant had that.
}

// Says whether the specimen has the part that a feature is on, the part which that is on, and so
// on, and wasn't collected without the feature or any of those.
pub spec fn shows(features: [Feature], specimen: Specimen, at: Int) -> Bool {
  decreases max(at, 0)
  claim if result { not is_missing(features, specimen.lacks, at) }

  if not 0 <= at < features.size or specimen.values.size != features.size { return false }
  if is_lacked(features, specimen.lacks, at) { return false }
  part = features[at].part else return true
  part < at and shows(features, specimen, part) and specimen.values[part] == present
}

pub proof fn has_its_parts(features: [Feature], specimen: Specimen, at: Int, part: Size) {
  require shows(features, specimen, at)
  claim if is_on(features, at, part) {
    part < specimen.values.size and specimen.values[part] == present
  }
}

// Says whether each feature that the specimen shows has one of the described values.
pub spec fn fits(features: [Feature], specimen: Specimen, described: [Values]) -> Bool {
  specimen.values.size == features.size
    and described.size == features.size
    and every at in 0..features.size {
      if shows(features, specimen, at) { holds(described[at], specimen.values[at]) }
    }
}

// Says whether a description allows the part that a feature is on, and each part that that's on.
pub spec fn can_have(features: [Feature], described: [Values], at: Int) -> Bool {
  every part: Size {
    if is_on(features, at, part) { part < described.size and holds(described[part], present) }
  }
}

// Says whether one of the specimen's features tells two descriptions apart, as rule 4 in NOTES.md
// has it. `is_stated` is about the first one.
pub spec fn tells_apart(
  features: [Feature],
  specimen: Specimen,
  at: Int,
  one: [Values],
  is_stated: [Bool],
  other: [Values],
) -> Bool {
  if not 0 <= at < min(one.size, other.size) or not shows(features, specimen, at) { return false }
  if not can_have(features, one, at) or not can_have(features, other, at) { return false }
  if not share_a_value(one[at], other[at]) { return true }

  seen = specimen.values[at]
  features[at].kind is :part | :choice(_)
    and is_stated.get(at) == true
    and holds(one[at], seen)
    and not holds(other[at], seen)
}
