// Gathers what a group's candidates say of each feature. One for which a feature is unknown is left
// out, since it has every value, and so can't be told from any other by that feature.
import ./candidates { Group, has_parts }
import ./flora { Fact, Feature, Flora, Lack, is_missing }
import ./values { Value, Values, holds }

// How many of the candidates that count for a feature have each fact about it, whatever the leads.
// It has whole facts, since whether species may share an ending depends on all that their
// descriptions give, and on whether that's stated or only implied.
pub type Census = Map<Fact, Int>

// How many candidates have each set of values left. A split only depends on that, so facts that a
// census keeps apart are counted together here. Each set's ranges are in order.
pub type Tally = Map<Values, Int>

pub fn tally(group: Group, at: Size, census: Census) -> Tally {
  var counts = Tally()
  for fact, species_count in census {
    counts.get_or_insert(group.left_of(at, fact.values), 0) += species_count
  }

  counts
}

// Says whether a candidate counts for a feature, and has this fact about it.
pub spec fn has_fact(plants: Flora, group: Group, candidate: Size, at: Size, fact: Fact) -> Bool {
  has_parts(plants, group, candidate, at) and plants.species[candidate].facts.get(at) == fact
}

// Says whether a census has the facts of just the candidates that count for a feature.
pub spec fn is_census(plants: Flora, group: Group, at: Size, census: Census) -> Bool {
  every fact: Fact {
    census.has(fact)
      == any candidate in group.candidates { has_fact(plants, group, candidate, at, fact) }
  }
}

// A key's couplets are about the features that it may ask, and its endings about the others.
pub type Scope = askable | missing

pub spec fn Scope.covers(self, features: [Feature], lacks: [Lack], at: Size) -> Bool {
  is_missing(features, lacks, at) == (self is :missing)
}

// Returns a census for each feature, which is empty outside the scope. Only facts are visited, so
// the work grows with what's described, and not with the species times the features.
pub fn take_censuses(plants: Flora, lacks: [Lack], group: Group, scope: Scope) -> List<Census> {
  claim result.size == plants.features.size
  claim every at, census in result {
    if scope.covers(plants.features, lacks, at) { is_census(plants, group, at, census) }
  }

  features = plants.features
  wanted =
    List.filled_by(features.size, at => flora.may_ask(features, lacks, at) == (scope is :askable))
  var censuses = List.filled(features.size, Census())
  for done, candidate in group.candidates {
    invariant censuses.size == features.size
    invariant every at, census in censuses {
      every fact: Fact {
        census.has(fact)
          == (wanted[at]
            and any one in group.candidates[..done] { has_fact(plants, group, one, at, fact) })
      }
    }

    add_to_censuses(edit censuses, wanted, plants, group, candidate)
  }

  censuses
}

fn add_to_censuses(
  edit censuses: List<Census>,
  wanted: [Bool],
  plants: Flora,
  group: Group,
  candidate: Size,
) {
  require wanted.size == censuses.size
  claim censuses.size == (old censuses).size
  claim every at, census in censuses {
    every fact: Fact {
      census.has(fact)
        == ((old censuses)[at].has(fact)
          or (wanted[at] and has_fact(plants, group, candidate, at, fact)))
    }
  }

  facts = plants.species[candidate].facts
  for at, fact in facts {
    invariant every feature, census in censuses {
      every known: Fact {
        census.has(known)
          == ((old censuses)[feature].has(known)
            or (not _rest.has(feature)
              and wanted[feature]
              and has_fact(plants, group, candidate, feature, known)))
      }
    }

    if wanted[at] and candidates.counts_for(plants, group, candidate, at) {
      censuses[at].increment(fact)
    }
  }
}

// Says whether one fact is what the leads so far leave of another.
pub spec fn reduces(group: Group, at: Size, whole: Fact, left: Fact) -> Bool {
  left.is_stated == whole.is_stated and every value: Value {
    holds(left.values, value) == (holds(whole.values, value) and group.admits(at, value))
  }
}

pub fn fact_left(group: Group, at: Size, fact: Fact) -> Fact {
  claim reduces(group, at, fact, result)

  Fact { values: group.left_of(at, fact.values), is_stated: fact.is_stated }
}

// Returns what the leads so far leave of each of a feature's facts, without repeats.
pub fn facts_left(group: Group, at: Size, census: Census) -> List<Fact> {
  claim every whole, _ in census {
    any left in result { reduces(group, at, whole, left) }
  }

  claim every left in result {
    any whole, _ in census { reduces(group, at, whole, left) }
  }

  Set.of(census.keys().map(fact => fact_left(group, at, fact))).keys()
}
