// Lemmas about what a lead does to the candidates.
part of candidates

// What tells two species apart still does after a lead that's true of the specimen.
pub proof fn stays_decisive(
  features: [Feature],
  group: [Candidate],
  at: Size,
  lead: [Range],
  left: [Candidate],
  contrast: Contrast,
) {
  require every narrow in left {
    any wide in group { is_narrowed(narrow, wide, at, lead) }
  }

  require is_decisive(features, group, contrast)
  require shows(features, contrast.specimen, at) and holds(lead, contrast.specimen.values[at])
  claim is_decisive(features, left, contrast)

  Contrast { specimen, feature, .. } = contrast
  prove every one in left {
    every other in left {
      if one.species == contrast.one and other.species == contrast.other {
        tells_apart(features, specimen, feature, one.values, one.is_stated, other.values)
      }
    }
  } by {
    a = group.first_where(wide => is_narrowed(one, wide, at, lead)) else never
    b = group.first_where(wide => is_narrowed(other, wide, at, lead)) else never
    prove tells_apart(features, specimen, feature, a.values, a.is_stated, b.values)

    // The specimen has the feature's parts, so a lead that's true of it takes them from neither.
    can_still_have(features, one, a, at, lead, specimen, feature)

    // The same goes for the other candidate.
    can_still_have(features, other, b, at, lead, specimen, feature)
  }
}

proof fn can_still_have(
  features: [Feature],
  narrow: Candidate,
  wide: Candidate,
  at: Size,
  lead: [Range],
  specimen: Specimen,
  feature: Size,
) {
  require is_narrowed(narrow, wide, at, lead), can_have(features, wide.values, feature)
  require shows(features, specimen, feature),
    shows(features, specimen, at),
    holds(lead, specimen.values[at])
  claim can_have(features, narrow.values, feature)
}

// A lead adds no value to any feature, and takes at least one from its own.
pub proof fn breadth_falls(
  group: [Candidate],
  at: Size,
  lead: [Range],
  left: [Candidate],
  feature_count: Size,
) {
  require every narrow in left {
    any wide in group { is_narrowed(narrow, wide, at, lead) }
  }

  require at < feature_count and rules_something_out(group, at, lead)
  claim breadth(left, feature_count) < breadth(group, feature_count)

  prove every lost: Value {
    if allows(group, at, lost) and not holds(lead, lost) {
      feature_breadth(left, at) < feature_breadth(group, at)
    }
  } by {
    sum_less(
      range_list(0, values.unlimited + 1),
      lost,
      value => if allows(left, at, value) { 1 } else { 0 },
      value => if allows(group, at, value) { 1 } else { 0 },
    )
  }

  sum_less(
    range_list(0, feature_count),
    at,
    feature => feature_breadth(left, feature),
    feature => feature_breadth(group, feature),
  )
}

proof fn sum_less(xs: [Int], at: Int, f: fn(Int) -> Int, g: fn(Int) -> Int) {
  require every x in xs { f(x) <= g(x) }
  require 0 <= at < xs.size and f(xs[at]) < g(xs[at])
  claim xs.sum(f) < xs.sum(g)
}
