// Lemmas about the candidates, and what a lead does to them.
part of candidates

// A lead adds no value to any feature, and takes at least one from its own.
pub proof fn breadth_falls(plants: Flora, group: Group, at: Size, lead: [Range], left: Group) {
  require is_narrowed(left, group, at, lead) and rules_something_out(plants, group, at, lead)
  claim breadth(left, plants.features.size) < breadth(group, plants.features.size)

  prove every lost: Value {
    if group.admits(at, lost) and not holds(lead, lost) {
      feature_breadth(left, at) < feature_breadth(group, at)
    }
  } by {
    sum_less(
      range_list(0, values.unlimited + 1),
      lost,
      value => if left.admits(at, value) { 1 } else { 0 },
      value => if group.admits(at, value) { 1 } else { 0 },
    )
  }

  sum_less(
    range_list(0, plants.features.size),
    at,
    feature => feature_breadth(left, feature),
    feature => feature_breadth(group, feature),
  )
}

// A species for which a feature is unknown has every value that another has, so a census can do
// without it.
pub proof fn unknown_has_every_value(
  features: [Feature],
  one: Species,
  unknown: Species,
  at: Size,
) {
  require flora.has_real_values(features, one) and at < features.size and not unknown.facts.has(at)
  claim every value: Value {
    if one.allows(features, at, value) { unknown.allows(features, at, value) }
  }

  claim have_a_value_in_common(features, one, unknown, at)
  claim have_a_value_in_common(features, unknown, one, at)
}

// The leads so far haven't ruled out a part that the specimen has.
pub proof fn admits_its_parts(features: [Feature], group: Group, specimen: Specimen, at: Size) {
  decreases at
  require has_come_to(features, group, specimen) and shows(features, specimen, at)
  claim every part: Size {
    if is_on(features, at, part) { group.admits(part, present) }
  }

  if features[at].part is some(part) { admits_its_parts(features, group, specimen, part) }
}

proof fn sum_less(xs: [Int], at: Int, f: fn(Int) -> Int, g: fn(Int) -> Int) {
  require every x in xs { f(x) <= g(x) }
  require 0 <= at < xs.size and f(xs[at]) < g(xs[at])
  claim xs.sum(f) < xs.sum(g)
}
