// Finds what would tell apart the species at an ending, if only the specimen showed it.
import ./candidates { Group, has_parts }
import ./flora { Flora, Lack, is_missing }
import ./specimens { have_a_value_in_common }
import ./survey { Census, is_census }
import ./values { Value, Values, holds, share_a_value }

// Says whether two candidates both can have a feature's parts, and have no value of it in common.
spec fn are_at_odds(plants: Flora, group: Group, one: Size, other: Size, at: Size) -> Bool {
  has_parts(plants, group, one, at)
    and has_parts(plants, group, other, at)
    and not have_a_value_in_common(plants.features, plants.species[one], plants.species[other], at)
}

pub spec fn differ_in(plants: Flora, group: Group, at: Size) -> Bool {
  any one in group.candidates {
    any other in group.candidates { are_at_odds(plants, group, one, other, at) }
  }
}

// Returns the missing features in which some two candidates differ, in the order declared.
pub fn among(plants: Flora, lacks: [Lack], group: Group) -> List<Size> {
  claim every at: Size {
    result.has(at) == (is_missing(plants.features, lacks, at) and differ_in(plants, group, at))
  }

  claim every index in 1..result.size { result[index - 1] < result[index] }

  if group.candidates.size < 2 { return [] }

  censuses = survey.take_censuses(plants, lacks, group, :missing)
  var found = List<Size>()
  for at in 0..plants.features.size {
    invariant every earlier: Size {
      found.has(earlier)
        == (earlier < at
          and is_missing(plants.features, lacks, earlier)
          and differ_in(plants, group, earlier))
    }

    if not flora.may_ask(plants.features, lacks, at)
        and any_differ(plants, group, at, censuses[at]) {
      found.push(at)
    }
  }

  found
}

fn any_differ(plants: Flora, group: Group, at: Size, census: Census) -> Bool {
  proved require at < plants.features.size
  proved require is_census(plants, group, at, census)
  claim result == differ_in(plants, group, at)

  // No fact differs from itself.
  prove every fact, _ in census { holds(fact.values, fact.values[0].low) }

  // Two species that differ both describe the feature, so their facts are in the census.
  prove every one in group.candidates {
    every other in group.candidates {
      if are_at_odds(plants, group, one, other, at) {
        plants.species[one].facts.get(at) is some(a)
          and plants.species[other].facts.get(at) is some(b)
          and census.has(a)
          and census.has(b)
          and not share_a_value(a.values, b.values)
      }
    }
  }

  census.size >= 2 and any_disjoint(census.keys().map(fact => fact.values))
}

fn any_disjoint(sets: [Values]) -> Bool {
  claim result == any one in sets {
    any other in sets { not share_a_value(one, other) }
  }

  // Thousands of species may share an ending, and one value that they all have saves pairing them.
  var shared = values.between(0, values.unlimited)
  for done, set in sets {
    invariant every value: Value {
      every earlier in sets[..done] {
        if holds(shared, value) { holds(earlier, value) }
      }
    }

    shared = values.common(shared, set)
  }

  shared.is_empty() and sets.any(one => sets.any(other => not values.overlap(one, other)))
}
