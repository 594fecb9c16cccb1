// Builds a key, as a tree of paired choices.
import ./candidates { Group, breadth, has_come_to, is_divided, is_possible, rules_something_out }
import ./chooser { Question }
import ./differences
import ./flora { Feature, Flora, Lack, is_missing, present }
import ./leftovers
import ./specimens { Specimen, fits, shows, tells_apart }
import ./values { Range, Value, Values, holds }

pub type Key = ending(Ending) | couplet(feature: Size, first: Lead, second: Lead)

// `differences` has the missing features that would tell some of these candidates apart.
pub data Ending { candidates: List<Size>, differences: List<Size> }

// One of a couplet's two choices: a specimen that has one of these values goes on to `next`.
pub data Lead { values: Values, next: Key }

// Follows the key as a person would, and returns the ending that they reach. It's none unless they
// can see each feature that's asked about, and find just one of the two leads true.
pub spec fn ending_for(features: [Feature], key: Key, specimen: Specimen) -> Ending? {
  match key {
    :ending(ending) => ending
    :couplet(at, first, second) => {
      if not shows(features, specimen, at) { return none }
      match (holds(first.values, specimen.values[at]), holds(second.values, specimen.values[at])) {
        (true, false) => ending_for(features, first.next, specimen)
        (false, true) => ending_for(features, second.next, specimen)
        else => none
      }
    }
  }
}

pub spec fn identifies(features: [Feature], key: Key, specimen: Specimen, candidate: Size) -> Bool {
  ending_for(features, key, specimen) is some(ending) and ending.candidates.has(candidate)
}

// One of a specimen's features, and two species that it might tell apart.
data Contrast { specimen: Specimen, feature: Size, one: Size, other: Size }

// Says whether it does tell them apart.
spec fn is_decisive(plants: Flora, contrast: Contrast) -> Bool {
  plants.species.get(contrast.one) is some(one)
    and plants.species.get(contrast.other) is some(other)
    and tells_apart(plants.features, contrast.specimen, contrast.feature, one, other)
}

spec fn lists_together(features: [Feature], key: Key, contrast: Contrast) -> Bool {
  contrast.one != contrast.other
    and ending_for(features, key, contrast.specimen) is some(ending)
    and ending.candidates.has(contrast.one)
    and ending.candidates.has(contrast.other)
}

// Says whether all that's missing from the specimen is missing from the key too.
spec fn is_for(features: [Feature], lacks: [Lack], specimen: Specimen) -> Bool {
  every at in 0..features.size {
    if is_missing(features, specimen.lacks, at) { is_missing(features, lacks, at) }
  }
}

spec fn asks_about(key: Key, feature: Size) -> Bool {
  :couplet(at, first, second) = key else return false
  at == feature or asks_about(first.next, feature) or asks_about(second.next, feature)
}

pub spec fn couplet_count(key: Key) -> Int {
  claim result >= 0

  :couplet(_, first, second) = key else return 0
  1 + couplet_count(first.next) + couplet_count(second.next)
}

// Says whether this is the key that asks every question there is to ask, with no limit.
spec fn is_whole(plants: Flora, lacks: [Lack], group: Group, key: Key) -> Bool {
  match key {
    :ending(ending) => next_question(plants, lacks, group) is none
      and ending.candidates == group.candidates
      and ending.differences == differences.among(plants, lacks, group)
    :couplet(at, first, second) => {
      question = next_question(plants, lacks, group) else return false
      one = branch(plants, group, question.feature, question.first)
      other = branch(plants, group, question.feature, values.outside(question.first))
      at == question.feature
        and first.values == one.values
        and second.values == other.values
        and is_whole(plants, lacks, one.group, first.next)
        and is_whole(plants, lacks, other.group, second.next)
    }
  }
}

// The most couplets that a key may have.
pub type CoupletLimit = Int where it >= 1

pub fn usual_limit(plants: Flora) -> CoupletLimit { max(10_000, 10 * plants.species.size) }

// Returns none as soon as the key needs more couplets than the limit.
pub fn build(plants: Flora, lacks: [Lack], limit: CoupletLimit) -> Key? {
  claim terminates
  claim if result is some(key) { couplet_count(key) <= limit }

  // The limit only decides whether the key is made.
  claim if result is some(key) { is_whole(plants, lacks, candidates.everyone(plants), key) }

  claim every key: Key {
    if is_whole(plants, lacks, candidates.everyone(plants), key) and couplet_count(key) <= limit {
      result == key
    }
  }

  // This covers every couplet, even one that only a misfit could reach.
  claim every at: Size {
    if result is some(key) and asks_about(key, at) { not is_missing(plants.features, lacks, at) }
  }

  claim every specimen: Specimen {
    every at, species in plants.species {
      if result is some(key)
          and is_for(plants.features, lacks, specimen)
          and fits(plants.features, specimen, species) {
        identifies(plants.features, key, specimen, at)
      }
    }
  }

  // Two species that a specimen tells apart, by what the key may ask, aren't both at its ending.
  claim every contrast: Contrast {
    if result is some(key)
        and not is_missing(plants.features, lacks, contrast.feature)
        and is_decisive(plants, contrast) {
      not lists_together(plants.features, key, contrast)
    }
  }

  var room: Room = limit
  grow(plants, lacks, candidates.everyone(plants), edit room)
}

// How many more couplets the key may have.
type Room = Int where it >= 0

fn grow(plants: Flora, lacks: [Lack], take group: Group, edit room: Room) -> Key? {
  decreases breadth(group, plants.features.size)
  claim if result is some(key) { room == old room - couplet_count(key) }
  claim if result is some(key) { is_whole(plants, lacks, old group, key) }
  claim every key: Key {
    if is_whole(plants, lacks, old group, key) and couplet_count(key) <= old room { result == key }
  }

  claim every at: Size {
    if result is some(key) and asks_about(key, at) { not is_missing(plants.features, lacks, at) }
  }

  claim every specimen: Specimen {
    every candidate: Size {
      if result is some(key)
          and is_for(plants.features, lacks, specimen)
          and is_possible(plants, old group, specimen, candidate) {
        identifies(plants.features, key, specimen, candidate)
      }
    }
  }

  claim every contrast: Contrast {
    if result is some(key)
        and not is_missing(plants.features, lacks, contrast.feature)
        and is_decisive(plants, contrast)
        and has_come_to(plants.features, old group, contrast.specimen) {
      not lists_together(plants.features, key, contrast)
    }
  }

  question =
    next_question(plants, lacks, group) else return :ending(ending_with(plants, lacks, group))
  if room == 0 { return none }
  room -= 1

  first = branch(plants, group, question.feature, question.first)
  second = branch(plants, group, question.feature, values.outside(question.first))

  // Otherwise a deep key would hold one more group at each level.
  drop(group)

  :couplet(
    question.feature,
    Lead { values: first.values, next: try grow(plants, lacks, take first.group, edit room) },
    Lead { values: second.values, next: try grow(plants, lacks, take second.group, edit room) },
  )
}

fn ending_with(plants: Flora, lacks: [Lack], group: Group) -> Ending {
  Ending { candidates: group.candidates, differences: differences.among(plants, lacks, group) }
}

// A question that ruled nothing out would be asked again and again, so the chooser's is checked.
fn next_question(plants: Flora, lacks: [Lack], group: Group) -> Question? {
  claim if result is some(question) {
    question.feature < plants.features.size
      and not is_missing(plants.features, lacks, question.feature)
      and is_divided(plants, group, question.feature, question.first)
  }

  if chooser.choose(plants, lacks, group) is some(wanted) {
    question = askable(plants, group, wanted)
    if candidates.divides(plants, group, question.feature, question.first) { return question }
  }

  askable(plants, group, try leftovers.question(plants, lacks, group))
}

// If the question's part may be absent, this asks whether it's there instead.
fn askable(plants: Flora, group: Group, wanted: Question) -> Question {
  part = candidates.unconfirmed_part(plants, group, wanted.feature) else return wanted
  Question { feature: part, first: values.only(present) }
}

// A lead's values, and the candidates that it still has to key out.
data Branch { values: Values, group: Group }

// Takes the candidates that can have one of the offered values, so a variable species goes down
// both leads. The lead only lists the values that they can have, except that a measurement's is
// left open.
fn branch(plants: Flora, group: Group, at: Size, offered: [Range]) -> Branch {
  claim every value: Value {
    if holds(result.values, value) { holds(offered, value) }
  }

  claim every specimen: Specimen {
    every candidate: Size {
      if is_possible(plants, group, specimen, candidate)
          and shows(plants.features, specimen, at)
          and holds(offered, specimen.values[at]) {
        holds(result.values, specimen.values[at])
          and is_possible(plants, result.group, specimen, candidate)
      }
    }
  }

  claim every specimen: Specimen {
    if has_come_to(plants.features, group, specimen)
        and shows(plants.features, specimen, at)
        and holds(result.values, specimen.values[at]) {
      has_come_to(plants.features, result.group, specimen)
    }
  }

  claim if rules_something_out(plants, group, at, offered) {
    breadth(result.group, plants.features.size) < breadth(group, plants.features.size)
  }

  left = candidates.narrowed(plants, group, at, offered)
  prove if rules_something_out(plants, group, at, offered) {
    breadth(left, plants.features.size) < breadth(group, plants.features.size)
  } by {
    candidates.breadth_falls(plants, group, at, offered, left)
  }

  if plants.features[at].kind is :measure(_) { return Branch { values: offered, group: left } }
  Branch {
    values: values.common(offered, candidates.possible_values(plants, group, at)),
    group: left,
  }
}
