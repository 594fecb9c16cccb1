// Works out which key is meant by the options, or by a line that declares one, such as
//
//     key sterile without flowers, fruits
import ./flora { Edition, Feature, Flora, Lack }
import ./syntax { Mistake }

// `text` is the rest of the line after the keyword, and the lists have what's declared above it.
pub fn read_declaration(features: [Feature], earlier: [Edition], text: Str) -> Edition {
  words = text.words().list()
  if words.is_empty() {
    fail Mistake { message: "expected 'key NAME without PART, PART'" }
  }

  malformed = Mistake { message: "expected 'key NAME without PART, PART', but found 'key {text}'" }
  [name, without, ..] = words else fail malformed
  if not syntax.same_name(without, "without") { fail malformed }
  if find(earlier, name) is not none {
    fail Mistake { message: "there's already a key called '{name}'" }
  }

  things = words[2..].join(" ").split(',').map(syntax.tidy)
  if things.has("") { fail malformed }
  :further(name, with_lacks(features, [], things))
}

// Returns the one key that `--only` and `--without` ask for, or none if neither is given.
pub fn chosen(plants: Flora, only: Str?, without: [Text]) -> Edition? {
  if only is none and without.is_empty() { return none }

  name = only else "main"
  edition = find(plants.editions, name)
    else fail Mistake { message: "no key called '{name}' has been declared" }

  if without.is_empty() { return edition }
  :further("incomplete", with_lacks(plants.features, edition.lacks(), without.map(syntax.tidy)))
}

fn find(editions: [Edition], name: Str) -> Edition? {
  editions.first_where(edition => syntax.same_name(edition.name(), name))
}

// Adds the things that have these names, unless they're there already.
fn with_lacks(features: [Feature], take lacks: List<Lack>, names: [Text]) -> List<Lack> {
  for name in names { lacks.push_unique(read_lack(features, name)) }
  lacks
}

fn read_lack(features: [Feature], name: Str) -> Lack {
  if syntax.means_flowers(name) { return :flowers }
  if syntax.same_name(name, "plant") {
    fail Mistake { message: "'{name}' means the whole plant, and can't be missing" }
  }

  at = features.find_where(feature => syntax.same_name(feature.name, name))
    else fail Mistake { message: "no part or feature called '{name}' has been declared" }

  :feature(at)
}
