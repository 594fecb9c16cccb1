// Writes the names in one key, in full or as a flora does: Geranium lucidum, then G. molle.
import unicode
import ./flora { Species }

pub type Style = full | short

data Name {
  full: Text,
  short: Text,
  saves_space: Bool,
  // These are only for comparing, so they have no case.
  genus: Text,
  letter: Text,
  short_key: Text,
}

fn read_name(full: Str) -> Name {
  genus = full.cut(' ').0
  characters = unicode.graphemes(genus).list()

  // A sign may come before the first letter, as in the hybrid ×Festulolium.
  letter = characters.find_where(character => character.chars.any(unicode.is_letter))
  kept = if letter is some(at) { at + 1 } else { characters.size }
  short = "{characters[..kept].join("")}.{full[genus.size..]}"
  Name {
    full,
    short,
    saves_space: characters.size > kept + 1,
    genus: unicode.name_key(genus),
    letter: unicode.name_key(characters[kept - 1]),
    short_key: unicode.name_key(short),
  }
}

// Each key needs its own, which has to be asked for the names in the order that they're printed.
pub type Writer {
  style: Style,
  names: List<Name>,
  shared_forms: Set<Text>,
  genus_by_letter: Map<Text, Text> = Map(),  // The last that was given in full.
}

pub fn Writer.new(species: [Species], style: Style) -> Writer {
  names = species.map(one => read_name(one.name))
  Writer { style, names, shared_forms: shared_forms(names) }
}

// Returns the short forms that would fit several species, as G. sylvaticum does.
fn shared_forms(names: [Name]) -> Set<Text> {
  var seen = Set<Text>(), repeated = Set<Text>()
  for name in names {
    if not seen.add(name.short_key) { repeated.add(name.short_key) }
  }

  repeated
}

// Returns the name of the species at this position, as it's written next.
pub fn Writer.write(edit self, at: Size) -> Text {
  name = @names[at]
  if @style is :short and name.saves_space and @is_clear(name) { return name.short }

  @genus_by_letter[name.letter] = name.genus
  name.full
}

// An ending has to name its species, so a short form mustn't read as another genus or species.
fn Writer.is_clear(self, name: Name) -> Bool {
  @genus_by_letter.get(name.letter) == name.genus and not @shared_forms.has(name.short_key)
}
