// Writes the names in one key, in full or as a flora does: Geranium lucidum, then G. molle.
import unicode
import ./flora { Species }

pub type Style = full | short

type Name {
  full: Text,
  short: Text,
  saves_space: Bool,
  // These are only for comparing, so they have no case.
  genus: Text,
  letter: Text,
  short_key: Text,
}
  claim @short_key == unicode.name_key(@short)

fn read_name(full: Str) -> Name {
  genus = full.cut(' ').0
  characters = unicode.graphemes(genus).list()

  // A sign may come before the first letter, as in the hybrid ×Festulolium.
  letter = characters.find_where(character => character.chars.any(unicode.is_letter))
  kept = if letter is some(at) { at + 1 } else { characters.size }
  short = "{characters[..kept].join("")}.{full[genus.size..]}"
  Name {
    full,
    short,
    saves_space: characters.size > kept + 1,
    genus: unicode.name_key(genus),
    letter: unicode.name_key(characters[kept - 1]),
    short_key: unicode.name_key(short),
  }
}

// Returns the genus that a reader takes a letter for: that of the last name above which has it.
spec fn genus_meant(above: [Name], letter: Text) -> Text? {
  claim if result is some(genus) {
    any name in above { name.genus == genus }
  }

  last = above.last() else return none
  if last.letter == letter { last.genus } else { genus_meant(above[..above.size - 1], letter) }
}

spec fn has_own_short_form(names: [Name], at: Int) -> Bool {
  0 <= at < names.size and every other in 0..names.size {
    other == at or names[other].short_key != names[at].short_key
  }
}

// Each key needs its own, which has to be asked for the names in the order that they're printed.
pub type Writer {
  style: Style,
  names: List<Name>,
  shared_forms: Set<Text>,
  genus_by_letter: Map<Text, Text> = Map(),  // The last that was given in full.
  given_in_full: ProofOnly<List<Name>> = proof_only([]),
}
  claim every letter: Text {
    @genus_by_letter.get(letter) == genus_meant(@given_in_full, letter)
  }
  claim every at, name in @names {
    @shared_forms.has(name.short_key) != has_own_short_form(@names, at)
  }

pub fn Writer.new(species: [Species], style: Style) -> Writer {
  claim result.style == style and result.given_in_full.is_empty()
  claim result.names.size == species.size
  claim every at, one in species { result.names[at].full == one.name }

  names = species.map(one => read_name(one.name))
  Writer { style, names, shared_forms: shared_forms(names) }
}

// Returns the short forms that would fit several species, as G. sylvaticum does.
fn shared_forms(names: [Name]) -> Set<Text> {
  claim every at, name in names { result.has(name.short_key) != has_own_short_form(names, at) }

  var seen = Set<Text>(), repeated = Set<Text>()
  for done, name in names {
    invariant every key: Text {
      seen.has(key) == any at in 0..done { names[at].short_key == key }
    }

    invariant every key: Text {
      repeated.has(key) == any later in 0..done {
        names[later].short_key == key and any at in 0..later { names[at].short_key == key }
      }
    }

    if not seen.add(name.short_key) { repeated.add(name.short_key) }
  }

  repeated
}

// Returns the name of the species at this position, as it's written next.
pub fn Writer.write(edit self, at: Size) -> Text {
  spec wanted = (old @names)[at]
  claim @style == old @style and @names == old @names
  claim if @style is :short
      and wanted.saves_space
      and genus_meant(old @given_in_full, wanted.letter) == wanted.genus
      and has_own_short_form(@names, at) {
    result == wanted.short and @given_in_full == old @given_in_full
  } else {
    result == wanted.full and @given_in_full == old @given_in_full + [wanted]
  }

  // No genus is shortened before it has been given in full.
  claim result == wanted.full or any name in old @given_in_full { name.genus == wanted.genus }

  // A short name is never what another species would be shortened to.
  claim result == wanted.full or every other, name in @names { other == at or name.short != result }

  name = @names[at]
  if @style is :short and name.saves_space and @is_clear(name) { return name.short }

  @genus_by_letter[name.letter] = name.genus
  @given_in_full = proof_only(@given_in_full + [name])
  name.full
}

// An ending has to name its species, so a short form mustn't read as another genus or species.
fn Writer.is_clear(self, name: Name) -> Bool {
  @genus_by_letter.get(name.letter) == name.genus and not @shared_forms.has(name.short_key)
}
