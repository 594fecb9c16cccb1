// Decides whether candidates may be listed together. The chooser looks for good questions, and this
// finds any that are still needed once it has none to offer.
part proofs/leftovers

import ./candidates { Group, allows, has_come_to, has_parts, is_divided }
import ./chooser { Question }
import ./flora { Fact, Flora, Lack, is_missing }
import ./specimens { Specimen, tells_apart }
import ./survey { Census, has_fact, is_census }
import ./values { Value, Values, holds, share_a_value }

// Says whether a feature tells no two candidates apart, whatever specimen has come this far.
pub spec fn is_settled(plants: Flora, group: Group, at: Size) -> Bool {
  every one in group.candidates {
    every other in group.candidates {
      every specimen: Specimen {
        if has_come_to(plants.features, group, specimen)
            and plants.species.get(one) is some(a)
            and plants.species.get(other) is some(b)
            and one != other {
          not tells_apart(plants.features, specimen, at, a, b)
        }
      }
    }
  }
}

// Returns a question that can rule out a candidate, about the easiest feature that has one.
pub fn question(plants: Flora, lacks: [Lack], group: Group) -> Question? {
  claim if result is some(found) {
    not is_missing(plants.features, lacks, found.feature)
      and found.feature < plants.features.size
      and is_divided(plants, group, found.feature, found.first)
      and any candidate in group.candidates { has_parts(plants, group, candidate, found.feature) }
  }

  claim if result is none {
    every at in 0..plants.features.size {
      if not is_missing(plants.features, lacks, at) { is_settled(plants, group, at) }
    }
  }

  if group.candidates.size < 2 { return none }

  features = plants.features
  censuses = survey.take_censuses(plants, lacks, group, :askable)
  var best: Question? = none
  for at, feature in features {
    if best is some(found) and features[found.feature].ease.effort <= feature.ease.effort {
      continue
    }

    if flora.may_ask(features, lacks, at)
        and ruling_lead(plants, group, at, censuses[at]) is some(first) {
      best = Question { feature: at, first }
    }
  }

  best
}

// To follow up every partial overlap between numbers would make a key hundreds of times longer.
fn rules_out(one: Fact, other: Fact, has_states: Bool) -> Bool {
  claim if result {
    any value: Value { holds(one.values, value) and not holds(other.values, value) }
  }

  claim if not result { share_a_value(one.values, other.values) }
  claim if not result and has_states and one.is_stated {
    every value: Value {
      if holds(one.values, value) { holds(other.values, value) }
    }
  }

  if not values.overlap(one.values, other.values) { return true }
  has_states and one.is_stated and values.overlap(one.values, values.outside(other.values))
}

// Returns a lead that's true of one candidate's values, or some of them, and of none of another's.
fn ruling_lead(plants: Flora, group: Group, at: Size, census: Census) -> Values? {
  proved require at < plants.features.size and is_census(plants, group, at, census)
  claim if result is none { is_settled(plants, group, at) }
  claim if result is some(lead) {
    is_divided(plants, group, at, lead)
      and any candidate in group.candidates { has_parts(plants, group, candidate, at) }
  }

  other = ruled_out(group, at, census, plants.features[at].has_states()) else {
    proof settles(plants, group, at, census)
    return none
  }

  // The other lead is true of some value, as a fact always has one.
  prove holds(other.values, other.values[0].low)

  values.outside(other.values)
}

// Says whether no fact in a census rules out another, once the leads so far are taken into account.
spec fn all_agree(group: Group, at: Size, census: Census, has_states: Bool) -> Bool {
  every one, _ in census {
    every other, _ in census {
      share_a_value(one.values, other.values) and every value: Value {
        if has_states and one.is_stated and holds(one.values, value) and group.admits(at, value) {
          holds(other.values, value)
        }
      }
    }
  }
}

// Returns what's left of the first fact that another one rules out.
fn ruled_out(group: Group, at: Size, census: Census, has_states: Bool) -> Fact? {
  claim if result is none { all_agree(group, at, census, has_states) }
  claim if result is some(other) {
    (any whole, _ in census { survey.reduces(group, at, whole, other) }) and any one, _ in census {
      any value: Value {
        holds(one.values, value) and group.admits(at, value) and not holds(other.values, value)
      }
    }
  }

  // No fact rules itself out.
  prove every fact, _ in census { holds(fact.values, fact.values[0].low) }
  if census.size < 2 { return none }

  left = survey.facts_left(group, at, census)
  found: read Fact? = left.first_where(other => left.any(one => rules_out(one, other, has_states)))

  // If it finds none, every two share a value, which is still theirs without the leads.
  prove every one in left {
    every other in left {
      if found is none {
        not rules_out(one, other, has_states) and share_a_value(one.values, other.values)
      }
    }
  }

  found
}
