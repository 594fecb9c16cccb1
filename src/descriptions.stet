// Works out all that's known of a species, from its own description and what it inherits.
import ./flora { Fact, Feature, Features, Species, absent, is_on, present }
import ./specimens { Specimen, fits, shows }
import ./values { Values, holds }

// `values` is none if the feature is said to be unknown.
pub data Statement { line: Int, values: Values? }

// Its keys are the positions of features.
pub type Description = Map<Size, Statement>

// A species' own statement replaces an inherited one, and isn't combined with it.
pub fn inherit(inherited: Description, own: Description) -> Description {
  claim every at: Size { result.get(at) == (own.get(at) else inherited.get(at)) }

  var description = inherited
  for at, statement in own { description[at] = statement }
  description
}

// Says whether a statement about a feature could only be true of a plant that has this part.
pub spec fn implies(features: [Feature], at: Size, statement: Statement, part: Size) -> Bool {
  statement.values is some(stated)
    and is_on(features, at, part)
    and not (features[at].kind is :part and holds(stated, absent))
}

// Says whether the specimen shows everything that's described, just as it's described.
spec fn is_typical(features: [Feature], description: Description, specimen: Specimen) -> Bool {
  specimen.values.size == features.size
    and (every at, feature in features { holds(feature.all_values(), specimen.values[at]) })
    and every at, statement in description {
      if statement.values is some(stated) {
        shows(features, specimen, at) and holds(stated, specimen.values[at])
      }
    }
}

// A feature that nobody mentions can have any value. But to describe what's on a part is to say
// that the part is there, unless another statement is about the part itself.
pub fn resolve(features: Features, name: Str, description: Description) -> Species {
  claim result.name == name
  claim every at: Size {
    given = description.get(at)?.values
    is_implied = not description.has(at)
      and any inner, statement in description { implies(features, inner, statement, at) }

    if result.facts.get(at) is some(fact) {
      fact.is_stated == (given is not none)
        and if is_implied { fact.values == values.only(present) } else { given == fact.values }
    } else {
      given is none and not is_implied
    }
  }

  // What's filled in never excludes a specimen that has all that was written.
  claim every specimen: Specimen {
    if is_typical(features, description, specimen) { fits(features, specimen, result) }
  }

  implied = all_implied_parts(features, description)
  prove every specimen: Specimen {
    every at, _ in description {
      every part: Size {
        if shows(features, specimen, at) and is_on(features, at, part) {
          specimen.values[part] == present
        }
      }
    }
  } by {
    specimens.has_its_parts(features, specimen, at, part)
  }

  var facts = stated_facts(description)
  for part in implied {
    if not description.has(part) {
      facts[part] = Fact { values: values.only(present), is_stated: false }
    }
  }

  Species { name, facts }
}

fn stated_facts(description: Description) -> Map<Size, Fact> {
  claim every at: Size { result.get(at)?.values == description.get(at)?.values }
  claim every _, fact in result { fact.is_stated }

  var facts = Map<Size, Fact>()
  for at, statement in description {
    if statement.values is some(stated) { facts[at] = Fact { values: stated, is_stated: true } }
  }

  facts
}

fn all_implied_parts(features: Features, description: Description) -> Set<Size> {
  claim every part: Size {
    result.has(part) == any at, statement in description { implies(features, at, statement, part) }
  }

  var parts = Set<Size>()
  for at, statement in description { parts.extend(implied_parts(features, at, statement)) }
  parts
}

// Says whether a statement describes something on this part, even if that's only sometimes there.
spec fn describes(features: [Feature], at: Size, statement: Statement, part: Size) -> Bool {
  statement.values is some(stated)
    and is_on(features, at, part)
    and (features[at].kind is not :part or holds(stated, present))
}

pub spec fn is_called_absent(description: Description, part: Size) -> Bool {
  description.get(part)?.values is some([only]) and only.low == absent and only.high == absent
}

// Says whether the specimen has the part or the feature that a statement is about, as it's
// described.
spec fn has_described(
  features: [Feature],
  specimen: Specimen,
  at: Size,
  statement: Statement,
) -> Bool {
  shows(features, specimen, at)
    and statement.values is some(stated)
    and holds(stated, specimen.values[at])
    and (features[at].kind is not :part or specimen.values[at] == present)
}

// Returns a part that the statement describes although the description says that it's absent.
pub fn absent_part(
  features: Features,
  description: Description,
  at: Size,
  statement: Statement,
) -> Size? {
  claim if result is some(part) {
    describes(features, at, statement, part) and is_called_absent(description, part)
  }

  claim every part: Size {
    if describes(features, at, statement, part) and is_called_absent(description, part) {
      result is not none
    }
  }

  // If it finds none, a specimen that has what the statement describes isn't ruled out for having
  // the parts that that's on.
  claim every specimen: Specimen {
    every part: Size {
      if result is none and has_described(features, specimen, at, statement) {
        not (is_on(features, at, part) and is_called_absent(description, part))
      }
    }
  }

  stated = try statement.values
  if features[at].kind is :part and not values.includes(stated, present) { return none }
  flora.parts_of(features, at)
    .first_where(part => description.get(part)?.values == values.only(absent))
}

// "Petals: absent" is also true of a fern, so it doesn't imply flowers.
fn implied_parts(features: Features, at: Size, statement: Statement) -> List<Size> {
  claim every part: Size { result.has(part) == implies(features, at, statement, part) }

  stated = statement.values else return []
  if features[at].kind is :part and values.includes(stated, absent) { return [] }
  flora.parts_of(features, at)
}
