// What it means for a specimen to fit a description. Only claims use this.
import ./flora { Feature, present }
import ./values { Value, Values, holds }

// It has a value for each feature. A value means nothing if the specimen doesn't show that feature.
pub data Specimen {
  values: List<Value>,
  is_complete: Bool,  // This is false if it was collected without its flowers.
}

// Says whether the specimen has the part that a feature is on, the part which that is on, and so
// on.
pub spec fn shows(features: [Feature], specimen: Specimen, at: Int) -> Bool {
  decreases max(at, 0)

  if not 0 <= at < features.size or specimen.values.size != features.size { return false }
  if features[at].is_floral and not specimen.is_complete { return false }
  part = features[at].part else return true
  part < at and shows(features, specimen, part) and specimen.values[part] == present
}

// Says whether each feature that the specimen shows has one of the described values.
pub spec fn fits(features: [Feature], specimen: Specimen, described: [Values]) -> Bool {
  specimen.values.size == features.size
    and described.size == features.size
    and every at in 0..features.size {
      if shows(features, specimen, at) { holds(described[at], specimen.values[at]) }
    }
}
