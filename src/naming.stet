// Writes the names in one key, in full or as a flora does: Geranium lucidum, then G. molle.
import unicode
import ./flora { Species }

pub type Style = full | short

// `genus` is only for comparing, so it has no case. If `is_worth_shortening`, `short` saves space.
data Name { full: Text, short: Text, genus: Text, is_worth_shortening: Bool }

fn read_name(full: Str) -> Name {
  genus = full.cut(' ').0
  characters = unicode.graphemes(genus).list()

  // A sign may come before the first letter, as in the hybrid ×Festulolium.
  letter = characters.find_where(character => character.chars.any(unicode.is_letter))
  kept = if letter is some(at) { at + 1 } else { characters.size }
  Name {
    full,
    short: "{characters[..kept].join("")}.{full[genus.size..]}",
    genus: unicode.name_key(genus),
    is_worth_shortening: characters.size > kept + 1,
  }
}

// Each key needs its own, which has to be asked for the names in the order that they're printed.
pub type Writer { style: Style, names: List<Name>, genera_given: Set<Text> = Set() }

pub fn Writer.new(species: [Species], style: Style) -> Writer {
  Writer { style, names: species.map(one => read_name(one.name)) }
}

// Returns the name of the species at this position, as it's written next.
pub fn Writer.write(edit self, at: Size) -> Text {
  name = @names[at]
  if @style is :short and name.is_worth_shortening and @genera_given.has(name.genus) {
    return name.short
  }

  @genera_given.add(name.genus)
  name.full
}
