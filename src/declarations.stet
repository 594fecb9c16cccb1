// Reads the lines that declare parts and features, such as
//
//     part petals on flowers
//     feature petal colour on petals (easy): white, yellow
//     count petal number on petals
//     measure petal length on petals: mm
import unicode
import ./flora { Ease, Feature, Features, Kind }
import ./syntax { Mistake }

pub type Keyword = part | feature | count | measure

// The features that have been declared so far.
pub type Glossary { pub readonly features: Features = [], positions: Map<Text, Size> = Map() }

pub fn Glossary.new() -> Glossary { Glossary {} }

pub fn Glossary.find(self, name: Str) -> Size? { @positions.get(unicode.name_key(name)) }

// `text` is the rest of the line after the keyword.
pub fn Glossary.declare(edit self, keyword: Keyword, text: Str) {
  (heading, details) = text.cut(':')
  (subject, notes) = split_notes(heading.trim())
  (name, place) = @name_and_place(subject)
  if syntax.same_name(name, "plant") {
    fail Mistake { message: "'plant' means the whole plant, and can't be declared" }
  }

  if @find(name) is not none { fail Mistake { message: "'{name}' is already declared" } }

  kind = read_kind(keyword, (details else "").trim())
  ease = read_ease(notes.filter(note => note != "floral"))
  is_floral = notes.has("floral") or is_named_as_flowers(keyword, name)
  feature = Feature { name, kind, part: @part(place), ease, is_floral }
  @positions[unicode.name_key(name)] = @features.size
  @features.push(feature)
}

// The part "male flowers" is floral, but the feature "scar left by flowers" needn't be.
fn is_named_as_flowers(keyword: Keyword, name: Str) -> Bool {
  last_word = name.cut_last(' ').1 else name
  syntax.means_flowers(if keyword is :part { last_word } else { name })
}

// Splits off the words in the parentheses at the end, if there are any.
fn split_notes(heading: Str) -> (Text, List<Text>) {
  unclosed = heading.strip_suffix(")") else return (heading, [])
  (subject, some(inside)) = unclosed.cut_last('(') else return (heading, [])
  (subject.trim(), notes_in(inside))
}

// Splits what's between two parentheses at its commas.
fn notes_in(inside: Str) -> List<Text> { inside.split(',').map(note => copy note.trim()) }

fn read_ease(notes: [Text]) -> Ease {
  eases = notes.map(note => Ease.from_name(note)
    else fail Mistake { message: "expected easy, moderate, hard or floral, but found '{note}'" })

  if eases.size > 1 {
    fail Mistake { message: "expected just one of easy, moderate and hard" }
  }

  eases.first() else :moderate
}

// The place is required, since a feature that was put on the whole plant by accident would be asked
// about with no regard to its part. A part's name may have "on" in it too, so the longest one wins.
fn Glossary.name_and_place(self, heading: Str) -> (Text, Text) {
  words = heading.words().list()
  ons = List.filled_by(words.size, at => at).filter(at => at > 0 and words[at] == "on")
  chosen = ons.first_where(at => @has_part(words[at + 1..].join(" "))) else ons.last()
  if chosen is some(on) and on < words.size - 1 {
    return (words[..on].join(" "), words[on + 1..].join(" "))
  }

  fail Mistake {
    message: "expected a name and its part, as in 'NAME on leaves' or 'NAME on plant'",
  }
}

fn Glossary.has_part(self, name: Str) -> Bool {
  @find(name) is some(at) and @features[at].kind is :part
}

fn Glossary.part(self, place: Str) -> Size? {
  // This is what shows that the part comes before the feature that's put on it.
  claim if succeeds and result is some(at) { at < @features.size }

  if syntax.same_name(place, "plant") { return none }
  at = @find(place) else fail Mistake { message: "no part called '{place}' is declared above" }
  if @features[at].kind is not :part { fail Mistake { message: "'{place}' isn't a part" } }
  at
}

// Returns a note that's in parentheses at either end of what follows the colon.
fn misplaced_note(details: Str) -> Text? {
  (leading_notes(details) + split_notes(details).1)
    .map(note => note.lower_ascii())
    .first_where(note => note == "floral" or Ease.from_name(note) is not none)
}

// Returns the words in the innermost parentheses that open the text, which needn't be closed.
fn leading_notes(text: Str) -> List<Text> {
  opened = text.strip_prefix("(") else return []
  inside = opened.cut(')').0
  notes_in(inside.cut_last('(').1 else inside)
}

fn read_kind(keyword: Keyword, details: Str) -> Kind {
  if keyword is :feature { syntax.check_parentheses(details) }
  if misplaced_note(details) is some(note) {
    fail Mistake { message: "notes such as '{note}' go before the colon" }
  }

  match keyword {
    :part | :count if not details.is_empty() => {
      fail Mistake { message: "a {keyword.name} takes nothing after a colon" }
    }
    :part => :part
    :count => :count
    :feature => :choice(read_declared_states(details))
    :measure if details.get(0) is none | some('0'..='9' | '.') => {
      fail Mistake { message: "expected a unit, as in ': mm'" }
    }
    :measure => :measure(details)
  }
}

// "Linear or lobed" is two states, but "two or more" and "more or less round" are one each.
fn states_in(item: Str) -> List<Text> {
  is_one =
    ["more", "less", "fewer"].any(word => syntax.has_outside_parentheses("{item} ", " or {word} "))
  if is_one { [item] } else { syntax.or_items(item) }
}

fn read_declared_states(details: Str) -> List<Text> {
  states = syntax.comma_items(details).flat_map(states_in)
  var seen = Set<Text>()
  for state in states {
    if state.is_empty() or syntax.has_outside_parentheses(state, ",") {
      fail Mistake { message: "expected a list of states, as in ': red, pink, white'" }
    }

    if syntax.same_name(state, "unknown") { fail Mistake { message: "'unknown' can't be a state" } }
    if not seen.add(unicode.name_key(state)) {
      fail Mistake { message: "'{state}' is listed twice" }
    }
  }

  states
}
