// Reads a whole file of descriptions. README.md gives the format.
import unicode
import ./declarations { Glossary, Keyword }
import ./descriptions { Description, Statement }
import ./editions
import ./flora { Edition, Flora, Species }
import ./statements
import ./syntax { Mistake }

const byte_order_mark = "\u{feff}"

pub data Problem { line: Int, message: Text }

// The problems are in the order of their lines.
pub data Invalid { problems: List<Problem> }

// A genus or a species, with the statements below its heading. `genus` is the position of the
// genus's entry, and is none for a genus itself.
data Entry { name: Text, genus: Size?, description: Description = Map() }

type Parser {
  glossary: Glossary = Glossary.new(),
  editions: List<Edition> = [:main, :flowerless],
  entries: List<Entry> = [],
  positions: Map<Text, Size> = Map(),
  is_in_entry: Bool = false,
}

pub fn parse(input: [u8]) -> Flora {
  claim terminates

  // No mistake is passed over, and a refusal always says why.
  claim if succeeds { Parser.read_line never failed _ }
  claim if succeeds {
    last Parser.contradictions returned found and found.is_empty()
  }

  claim if fails Invalid { problems } { not problems.is_empty() }

  var parser = Parser {}, problems = List<Problem>(), number = 0
  for line in (input.strip_prefix(byte_order_mark) else input).split('\n') {
    invariant if problems.is_empty() { Parser.read_line never failed _ }

    number += 1
    parser.read_line(number, line) catch mistake {
      problems.push(Problem { line: number, message: mistake.message })

      // Later lines depend on a heading or a declaration, so their problems would only mislead.
      if not is_indented(line) { break }
    }
  }

  if problems.is_empty() { problems = parser.contradictions() }
  if not problems.is_empty() { fail Invalid { problems } }

  species = parser.entries.filter_map(entry => parser.species(entry))
  if species.is_empty() {
    fail Invalid { problems: [Problem { line: 1, message: "the file describes no species" }] }
  }

  Flora { features: parser.glossary.features, species, editions: parser.editions }
}

fn is_indented(line: [u8]) -> Bool { line.starts_with(" ") or line.starts_with("\t") }

// An editor may show a new line after one of these, but it would be read as more of the same one.
fn is_line_break(c: Char) -> Bool {
  c is '\r' | '\u{b}' | '\u{c}' | '\u{85}' | '\u{2028}' | '\u{2029}'
}

fn Parser.read_line(edit self, number: Int, line: [u8]) {
  whole = line.utf8() else fail Mistake { message: "the line isn't UTF-8" }
  if unicode.trim(whole).chars.any(is_line_break) {
    fail Mistake { message: "the line has a line break other than LF or CR LF" }
  }

  text = syntax.tidy(whole.cut('#').0)
  if text.is_empty() { return }
  if text.chars.any(c => c.is_unsafe_to_print()) {
    fail Mistake { message: "the line has a control character" }
  }

  if is_indented(line) { return @add_statement(number, text) }

  (word, after) = text.cut(' ')
  rest = after else ""
  @is_in_entry = word == "genus" or word == "species"
  if word == "genus" { return @add_genus(rest) }
  if word == "species" { return @add_species(rest) }
  if syntax.same_name(word, "key") { return @add_edition(rest) }

  keyword = Keyword.from_name(word) else fail Mistake {
    message: "expected part, feature, count, measure, key, genus or species, or an indented line",
  }

  @glossary.declare(keyword, rest)
}

fn Parser.add_edition(edit self, text: Str) {
  @editions.push(editions.read_declaration(@glossary.features, @editions, text))
}

fn Parser.add_genus(edit self, name: Str) {
  if name.is_empty() or name.has(' ') { fail Mistake { message: "a genus's name is one word" } }
  @add_entry(Entry { name, genus: none })
}

fn Parser.add_species(edit self, name: Str) {
  (genus_name, some(_)) = name.cut(' ')
    else fail Mistake { message: "expected a full name, as in 'species Viola odorata'" }

  genus = @positions.get(unicode.name_key(genus_name))
    else fail Mistake { message: "no genus called '{genus_name}' is described above" }

  @add_entry(Entry { name, genus })
}

fn Parser.add_entry(edit self, take entry: Entry) {
  key = unicode.name_key(entry.name)
  if @positions.has(key) {
    fail Mistake { message: "'{entry.name}' is already described" }
  }

  @positions[key] = @entries.size
  @entries.push(entry)
}

fn Parser.add_statement(edit self, number: Int, text: Str) {
  if not @is_in_entry {
    fail Mistake { message: "an indented line belongs below a genus or a species" }
  }

  (before, some(after)) = text.cut(':') else fail Mistake { message: "expected 'FEATURE: VALUES'" }
  name = before.trim()
  at = @glossary.find(name) else fail Mistake { message: "'{name}' isn't declared above" }
  stated = statements.read_values(@glossary.features[at], after.trim())

  edit description = @entries[@entries.size - 1].description
  if description.get(at) is some(earlier) {
    fail Mistake { message: "'{name}' is already given on line {earlier.line}" }
  }

  description[at] = Statement { line: number, values: stated }
}

fn Parser.full_description(self, entry: Entry) -> Description {
  genus = entry.genus else return entry.description
  descriptions.inherit(@inherited(genus, entry.name.words().list()), entry.description)
}

fn is_rank(word: Str) -> Bool {
  ["subsp.", "ssp.", "var.", "f."].any(rank => syntax.same_name(word, rank))
}

// Returns all that a name inherits. That comes from the longest described name which it extends by
// a rank and at least one more word, as in "Viola lutea f. alba", or else from its genus.
fn Parser.inherited(self, genus: Size, words: [Str]) -> Description {
  decreases words.size

  for at in reverse 2..words.size - 1 {
    if not is_rank(words[at]) { continue }
    parent = @positions.get(unicode.name_key(words[..at].join(" "))) else continue
    return descriptions.inherit(@inherited(genus, words[..at]), @entries[parent].description)
  }

  @entries[genus].description
}

fn Parser.species(self, entry: Entry) -> Species? {
  if entry.genus is none { return none }
  descriptions.resolve(@glossary.features, entry.name, @full_description(entry))
}

// Only an entry's own statements count, so a species may lack a part that it inherits lines about.
fn Parser.contradictions(self) -> List<Problem> {
  features = @glossary.features
  var problems = List<Problem>()
  for entry in @entries {
    description = @full_description(entry)
    for at, statement in entry.description {
      part = descriptions.missing_part(features, description, at, statement) else continue
      problems.push(Problem {
        line: statement.line,
        message: "'{features[at].name}' is described, but line {description[part].line} says "
          + "'{features[part].name}: absent'",
      })
    }
  }

  problems
}
