// Lemmas about what a lead does to the candidates.
part of candidates

// What tells two species apart still does after a lead that's true of the specimen.
pub proof fn stays_decisive(
  features: [Feature],
  group: [Candidate],
  at: Size,
  lead: [Range],
  left: [Candidate],
  contrast: Contrast,
) {
  require every narrow in left {
    any wide in group { is_narrowed(narrow, wide, at, lead) }
  }

  require is_decisive(features, group, contrast)
  require shows(features, contrast.specimen, at) and holds(lead, contrast.specimen.values[at])
  claim is_decisive(features, left, contrast)

  Contrast { specimen, feature, .. } = contrast
  prove every one in left {
    every other in left {
      if one.species == contrast.one and other.species == contrast.other {
        tells_apart(features, specimen, feature, one.values, one.is_stated, other.values)
      }
    }
  } by {
    a = group.first_where(wide => is_narrowed(one, wide, at, lead)) else never
    b = group.first_where(wide => is_narrowed(other, wide, at, lead)) else never
    prove tells_apart(features, specimen, feature, a.values, a.is_stated, b.values)
    can_still_have(features, one, a, at, lead, specimen, feature)
    can_still_have(features, other, b, at, lead, specimen, feature)
    prove if share_a_value(one.values[feature], other.values[feature]) {
      share_a_value(a.values[feature], b.values[feature])
    }
  }
}

proof fn can_still_have(
  features: [Feature],
  narrow: Candidate,
  wide: Candidate,
  at: Size,
  lead: [Range],
  specimen: Specimen,
  feature: Size,
) {
  require is_narrowed(narrow, wide, at, lead), can_have(features, wide.values, feature)
  require shows(features, specimen, feature),
    shows(features, specimen, at),
    holds(lead, specimen.values[at])
  claim can_have(features, narrow.values, feature)

  specimens.has_its_parts(features, specimen, feature, at)
}
