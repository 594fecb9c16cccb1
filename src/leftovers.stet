// Decides whether candidates may be listed together. The chooser looks for good questions, and this
// finds any that are still needed once it has none to offer.
import ./candidates { Candidate }
import ./chooser { Question }
import ./flora { Edition, Feature, Features }
import ./values { Values }

// Returns a question that can rule out a candidate, about the easiest feature that has one.
pub fn question(features: Features, edition: Edition, group: [Candidate]) -> Question? {
  if group.size < 2 { return none }

  for ease in flora.Ease.all {
    for at, feature in features {
      if feature.ease != ease or not edition.may_ask(features, at) { continue }
      if ruling_lead(features, group, at) is some(first) { return Question { feature: at, first } }
    }
  }

  none
}

// What a candidate says of one feature.
data Entry { values: Values, is_stated: Bool }

// Returns a lead that's true of one candidate's values, or some of them, and of none of another's.
fn ruling_lead(features: Features, group: [Candidate], at: Size) -> Values? {
  // Thousands of species may overlap, but few of their entries differ.
  var entries = Set<Entry>()
  for index in candidates.with_part(features, group, at) {
    candidate = group[index]
    _ = entries.add(Entry { values: candidate.values[at], is_stated: candidate.is_stated[at] })
  }

  for other in entries {
    beyond = values.outside(other.values)
    for one in entries {
      // To follow up every partial overlap between numbers would make a key hundreds of times
      // longer.
      has_own_state =
        one.is_stated and features[at].has_states() and values.overlap(one.values, beyond)
      if has_own_state or not values.overlap(one.values, other.values) { return beyond }
    }
  }

  none
}
