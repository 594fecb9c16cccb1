// Finds what would tell apart the species at an ending, if only the specimen showed it.
import ./candidates { Candidate }
import ./flora { Feature, Features, Lack, is_missing }
import ./specimens { can_have }
import ./values { Value, Values, holds, share_a_value }

// Says whether two descriptions both allow a feature's parts, and have no value of it in common.
pub spec fn are_at_odds(features: [Feature], one: [Values], other: [Values], at: Int) -> Bool {
  0 <= at < min(one.size, other.size)
    and can_have(features, one, at)
    and can_have(features, other, at)
    and not share_a_value(one[at], other[at])
}

pub spec fn differ_in(features: [Feature], group: [Candidate], at: Int) -> Bool {
  any one in group {
    any other in group { are_at_odds(features, one.values, other.values, at) }
  }
}

// Returns the missing features in which some two candidates differ, in the order declared.
pub fn among(features: Features, lacks: [Lack], group: [Candidate]) -> List<Size> {
  claim every at: Size {
    result.has(at) == (is_missing(features, lacks, at) and differ_in(features, group, at))
  }

  claim every index in 1..result.size { result[index - 1] < result[index] }

  // No species differs from itself.
  prove every one in group {
    every set in one.values { holds(set, set[0].low) }
  }

  if group.size < 2 { return [] }

  var found = List<Size>()
  for at in 0..features.size {
    invariant every earlier: Size {
      found.has(earlier)
        == (earlier < at
          and is_missing(features, lacks, earlier)
          and differ_in(features, group, earlier))
    }

    if not flora.may_ask(features, lacks, at) and any_differ(features, group, at) { found.push(at) }
  }

  found
}

fn any_differ(features: Features, group: [Candidate], at: Size) -> Bool {
  claim result == differ_in(features, group, at)

  counted = candidates.with_part(features, group, at)
  any_disjoint(Set.of(counted.map(index => group[index].values[at])).keys())
}

fn any_disjoint(sets: [Values]) -> Bool {
  claim result == any one in sets {
    any other in sets { not share_a_value(one, other) }
  }

  // Thousands of species may share an ending, and one value that they all have saves pairing them.
  var shared = values.between(0, values.unlimited)
  for done, set in sets {
    invariant every value: Value {
      every earlier in sets[..done] {
        if holds(shared, value) { holds(earlier, value) }
      }
    }

    shared = values.common(shared, set)
  }

  shared.is_empty() and sets.any(one => sets.any(other => not values.overlap(one, other)))
}
