// Decides whether candidates may be listed together. The chooser looks for good questions, and this
// finds any that are still needed once it has none to offer.
import ./candidates { Candidate, allows, is_divided }
import ./chooser { Question }
import ./flora { Feature, Features, Lack, is_missing }
import ./specimens { Specimen, can_have, tells_apart }
import ./values { Allowed, Value, Values, holds, share_a_value }

// Says whether a feature tells no two candidates apart, whatever the specimen.
pub spec fn is_settled(features: [Feature], group: [Candidate], at: Int) -> Bool {
  every one in group {
    every other in group {
      every specimen: Specimen {
        not tells_apart(features, specimen, at, one.values, one.is_stated, other.values)
      }
    }
  }
}

// Returns a question that can rule out a candidate, about the easiest feature that has one.
pub fn question(features: Features, lacks: [Lack], group: [Candidate]) -> Question? {
  claim if result is some(found) {
    not is_missing(features, lacks, found.feature)
      and found.feature < features.size
      and is_divided(group, found.feature, found.first)
      and any candidate in group { can_have(features, candidate.values, found.feature) }
  }

  claim if result is none and group.size >= 2 {
    every at in 0..features.size {
      if not is_missing(features, lacks, at) { is_settled(features, group, at) }
    }
  }

  if group.size < 2 { return none }

  var best: Question? = none
  for at, feature in features {
    if best is some(found) and features[found.feature].ease.effort <= feature.ease.effort {
      continue
    }

    if flora.may_ask(features, lacks, at) and ruling_lead(features, group, at) is some(first) {
      best = Question { feature: at, first }
    }
  }

  best
}

// What a candidate says of one feature.
data Entry { values: Allowed, is_stated: Bool }

fn Entry.of(candidate: Candidate, at: Size) -> Entry {
  Entry { values: candidate.values[at], is_stated: candidate.is_stated[at] }
}

// To follow up every partial overlap between numbers would make a key hundreds of times longer.
fn Entry.rules_out(self, other: Entry, has_states: Bool) -> Bool {
  claim if result {
    any value: Value { holds(@values, value) and not holds(other.values, value) }
  }

  claim if not result { share_a_value(@values, other.values) }
  claim if not result and has_states and @is_stated {
    every value: Value {
      if holds(@values, value) { holds(other.values, value) }
    }
  }

  if not values.overlap(@values, other.values) { return true }
  has_states and @is_stated and values.overlap(@values, values.outside(other.values))
}

// Returns a lead that's true of one candidate's values, or some of them, and of none of another's.
fn ruling_lead(features: Features, group: [Candidate], at: Size) -> Values? {
  claim if result is none { is_settled(features, group, at) }
  claim if result is some(lead) {
    is_divided(group, at, lead)
      and any candidate in group { can_have(features, candidate.values, at) }
  }

  entries = distinct_entries(features, group, at)
  has_states = features[at].has_states()
  other = try entries.first_where(other => entries.any(one => one.rules_out(other, has_states)))
  prove holds(other.values, other.values[0].low)

  values.outside(other.values)
}

// Thousands of species may overlap, but few of their entries differ.
fn distinct_entries(features: Features, group: [Candidate], at: Size) -> List<Entry> {
  claim every candidate in group {
    if can_have(features, candidate.values, at) {
      at < candidate.values.size
        and at < candidate.is_stated.size
        and result.has(Entry.of(candidate, at))
    }
  }

  claim every entry in result {
    any candidate in group {
      can_have(features, candidate.values, at)
        and at < candidate.values.size
        and entry.values == candidate.values[at]
    }
  }

  Set.of(candidates.with_part(features, group, at).map(index => Entry.of(group[index], at))).keys()
}
