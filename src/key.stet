// Builds a key, as a tree of paired choices.
import ./candidates { Candidate, is_possible }
import ./chooser { Question }
import ./flora { Edition, Feature, Features, Flora, present }
import ./specimens { Specimen, fits, shows }
import ./values { Range, Value, Values, holds }
import ./leftovers

pub type Key = ending(species: List<Size>) | couplet(feature: Size, first: Lead, second: Lead)

// One of a couplet's two choices: a specimen that has one of these values goes on to `next`.
pub data Lead { values: Values, next: Key }

// Follows the key as a person would. They have to be able to see each feature that it asks about,
// find just one of the two leads true, and reach an ending that names the species.
pub spec fn identifies(features: [Feature], key: Key, specimen: Specimen, species: Size) -> Bool {
  match key {
    :ending(named) => named.has(species)
    :couplet(at, first, second) => {
      if not shows(features, specimen, at) { return false }
      match (holds(first.values, specimen.values[at]), holds(second.values, specimen.values[at])) {
        (true, false) => identifies(features, first.next, specimen, species)
        (false, true) => identifies(features, second.next, specimen, species)
        else => false
      }
    }
  }
}

spec fn is_for(edition: Edition, specimen: Specimen) -> Bool {
  edition == :flowerless or specimen.is_complete
}

pub fn build(plants: Flora, edition: Edition) -> Key {
  claim every specimen: Specimen {
    every at, species in plants.species {
      if is_for(edition, specimen) and fits(plants.features, specimen, species.values) {
        identifies(plants.features, result, specimen, at)
      }
    }
  }

  grow(plants.features, edition, candidates.everyone(plants))
}

fn grow(features: Features, edition: Edition, take group: List<Candidate>) -> Key {
  claim every specimen: Specimen {
    every species: Size {
      if is_for(edition, specimen) and is_possible(features, old group, specimen, species) {
        identifies(features, result, specimen, species)
      }
    }
  }

  wanted = chooser.choose(features, edition, group)
    else leftovers.question(features, edition, group)
    else return :ending(group.map(each => each.species))
  question = askable(features, group, wanted)
  first = branch(features, group, question.feature, question.first)
  second = branch(features, group, question.feature, values.outside(question.first))

  // Otherwise a deep key would hold a copy of the descriptions at each level.
  drop(group)

  :couplet(
    question.feature,
    Lead { values: first.values, next: grow(features, edition, take first.group) },
    Lead { values: second.values, next: grow(features, edition, take second.group) },
  )
}

// If the question's part may be missing, this asks whether it's there instead.
fn askable(features: Features, group: [Candidate], wanted: Question) -> Question {
  part = candidates.unconfirmed_part(features, group, wanted.feature) else return wanted
  Question { feature: part, first: values.only(present) }
}

// A lead's values, and the candidates that it still has to key out.
data Branch { values: Values, group: List<Candidate> }

// Takes the candidates that can have one of the offered values, so a variable species goes down
// both leads. The lead only lists the values that they can have, except that a measurement's is
// left open.
fn branch(features: Features, group: [Candidate], at: Size, offered: [Range]) -> Branch {
  claim every value: Value {
    if holds(result.values, value) { holds(offered, value) }
  }

  claim every specimen: Specimen {
    every species: Size {
      if is_possible(features, group, specimen, species)
          and shows(features, specimen, at)
          and holds(offered, specimen.values[at]) {
        holds(result.values, specimen.values[at])
          and is_possible(features, result.group, specimen, species)
      }
    }
  }

  left = candidates.narrowed(group, at, offered)
  if features[at].kind is :measure(_) { return Branch { values: offered, group: left } }
  Branch { values: values.common(offered, candidates.possible_values(group, at)), group: left }
}
