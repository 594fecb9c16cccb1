// Helpers that the tests of several modules share.
import ./flora { Flora, Lack }
import ./key { Key }
import ./parser

// Takes each species' statements with semicolons between them, and puts them all in one genus.
pub fn flora_of(glossary: Str, descriptions: [Str]) -> Flora {
  var text = "{glossary}genus X\n"
  for at, statements in descriptions {
    text.add("species X {at}\n {statements.replace(";", "\n")}\n")
  }

  parser.parse(text)
}

pub fn key_of(plants: Flora, lacks: [Lack] = []) -> Key {
  key.build(plants, lacks, key.usual_limit(plants)) else panic("it's too long")
}

// Returns each of a file's mistakes as "LINE: MESSAGE". The list is empty if it has none.
pub fn problems_in(input: [u8]) -> List<Text> {
  _ = parser.parse(input) catch invalid {
    return invalid.problems.map(problem => "{problem.line}: {problem.message}")
  }

  []
}
