// Reads a whole file of descriptions. README.md gives the format.
import unicode
import ./declarations { Glossary, Keyword }
import ./descriptions { Description, Statement }
import ./editions
import ./flora { Edition, Features, Flora, Species }
import ./statements
import ./syntax { Mistake }
import ./taxa { Taxa }

const byte_order_mark = "\u{feff}"

pub data Problem { line: Int, message: Text }

// The problems are in the order of their lines.
pub data Invalid { problems: List<Problem> }

type Parser {
  glossary: Glossary = Glossary.new(),
  editions: List<Edition> = [:main, :flowerless],
  taxa: Taxa = Taxa.new(),
  is_in_taxon: Bool = false,
}

pub fn parse(input: [u8]) -> Flora {
  claim terminates

  // No mistake is passed over, and a refusal always says why.
  claim if succeeds { Parser.read_line never failed _ }
  claim if succeeds {
    last resolve returned resolved and resolved.contradictions.is_empty()
  }

  claim if fails Invalid { problems } { not problems.is_empty() }

  var parser = Parser {}, problems = List<Problem>(), number = 0
  for line in (input.strip_prefix(byte_order_mark) else input).split('\n') {
    invariant if problems.is_empty() { Parser.read_line never failed _ }

    number += 1
    parser.read_line(number, line) catch mistake {
      problems.push(Problem { line: number, message: mistake.message })

      // Later lines depend on a heading or a declaration, so their problems would only mislead.
      if not is_indented(line) { break }
    }
  }

  if not problems.is_empty() { fail Invalid { problems } }

  Resolved { species, contradictions } = resolve(parser.glossary.features, parser.taxa)
  if not contradictions.is_empty() { fail Invalid { problems: contradictions } }
  if species.is_empty() {
    fail Invalid { problems: [Problem { line: 1, message: "the file describes no species" }] }
  }

  Flora { features: parser.glossary.features, species, editions: parser.editions }
}

fn is_indented(line: [u8]) -> Bool { line.starts_with(" ") or line.starts_with("\t") }

// An editor may show a new line after one of these, but it would be read as more of the same one.
fn is_line_break(c: Char) -> Bool {
  c is '\r' | '\u{b}' | '\u{c}' | '\u{85}' | '\u{2028}' | '\u{2029}'
}

fn Parser.read_line(edit self, number: Int, line: [u8]) {
  whole = line.utf8() else fail Mistake { message: "the line isn't UTF-8" }
  if unicode.trim(whole).chars.any(is_line_break) {
    fail Mistake { message: "the line has a line break other than LF or CR LF" }
  }

  text = syntax.tidy(whole.cut('#').0)
  if text.is_empty() { return }
  if text.chars.any(c => c.is_unsafe_to_print()) {
    fail Mistake { message: "the line has a control character" }
  }

  if is_indented(line) { return @add_statement(number, text) }

  (word, after) = text.cut(' ')
  rest = after else ""
  @is_in_taxon = word == "genus" or word == "species"
  if word == "genus" { return @taxa.add_genus(rest) }
  if word == "species" { return @taxa.add_species(rest) }
  if syntax.same_name(word, "key") { return @add_edition(rest) }

  keyword = Keyword.from_name(word) else fail Mistake {
    message: "expected part, feature, count, measure, key, genus or species, or an indented line",
  }

  @glossary.declare(keyword, rest)
}

fn Parser.add_edition(edit self, text: Str) {
  @editions.push(editions.read_declaration(@glossary.features, @editions, text))
}

fn Parser.add_statement(edit self, number: Int, text: Str) {
  if not @is_in_taxon {
    fail Mistake { message: "an indented line belongs below a genus or a species" }
  }

  (before, some(after)) = text.cut(':') else fail Mistake { message: "expected 'FEATURE: VALUES'" }
  name = before.trim()
  at = @glossary.find(name) else fail Mistake { message: "'{name}' isn't declared above" }
  stated = statements.read_values(@glossary.features[at], after.trim())
  @taxa.describe(name, at, Statement { line: number, values: stated })
}

// `species` is only complete if there are no contradictions.
data Resolved { species: List<Species> = [], contradictions: List<Problem> = [] }

// Checks each taxon against what it inherits, and works out all that's known of each species.
fn resolve(features: Features, described: Taxa) -> Resolved {
  var resolved = Resolved {}
  for taxon in described.all {
    full = described.full_description(taxon)
    resolved.contradictions.append(contradictions_in(features, taxon.own, full))
    if taxon.rank is :species(_) and resolved.contradictions.is_empty() {
      resolved.species.push(descriptions.resolve(features, taxon.name, full))
    }
  }

  resolved
}

// Only a taxon's own statements count, so a species may lack a part that it inherits lines about.
fn contradictions_in(features: Features, own: Description, full: Description) -> List<Problem> {
  var problems = List<Problem>()
  for at, statement in own {
    part = descriptions.absent_part(features, full, at, statement) else continue
    problems.push(Problem {
      line: statement.line,
      message: "'{features[at].name}' is described, but line {full[part].line} says "
        + "'{features[part].name}: absent'",
    })
  }

  problems
}
