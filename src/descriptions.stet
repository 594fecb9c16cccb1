// Works out all that's known of a species, from its own description and its genus's.
import ./flora { Features, Species, absent, present }
import ./values { Values }

// `values` is none if the feature is said to be unknown.
pub data Statement { line: Int, values: Values? }

// Its keys are the positions of features.
pub type Description = Map<Size, Statement>

// A species' statement replaces its genus's, and isn't combined with it.
pub fn inherit(genus: Description, own: Description) -> Description {
  claim every at: Size { result.get(at) == (own.get(at) else genus.get(at)) }

  var description = genus
  for at, statement in own { description[at] = statement }
  description
}

// A feature that nobody mentions can have any value. But to describe what's on a part is to say
// that the part is there, unless another statement is about the part itself.
pub fn resolve(features: Features, name: Str, description: Description) -> Species {
  var species = Species {
    name,
    values: features.map(feature => feature.all_values()),
    is_stated: List.filled_by(features.size, at => description.get(at)?.values is not none),
  }

  for at, statement in description {
    if statement.values is some(stated) { species.values[at] = stated }
    for part in implied_parts(features, at, statement) {
      if not description.has(part) { species.values[part] = values.only(present) }
    }
  }

  species
}

// Returns a part that the statement describes although the description says that it's absent.
pub fn missing_part(
  features: Features,
  description: Description,
  at: Size,
  statement: Statement,
) -> Size? {
  implied_parts(features, at, statement)
    .first_where(part => description.get(part)?.values == values.only(absent))
}

// "Petals: absent" is also true of a fern, so it doesn't imply flowers.
fn implied_parts(features: Features, at: Size, statement: Statement) -> List<Size> {
  stated = statement.values else return []
  if features[at].kind is :part and values.includes(stated, absent) { return [] }
  flora.parts_of(features, at)
}
