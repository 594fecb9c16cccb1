// Reads a printed key as a person would, from its text alone.

// A lead as it's printed. `to` holds a couplet's number, or names.
pub data Printed { words: Text, to: List<Text>, differences: Text = "" }

fn Printed.add_to_ending(edit self, line: Str) {
  expect @differences == ""
  if line.strip_prefix("(differ in: ") is some(listed) {
    @differences = listed.trim_suffix(")")
  } else {
    @to.push(line.trim_prefix("or "))
  }
}

// Returns the leads in order, having checked their labels.
pub fn read_leads(page: Str) -> List<Printed> {
  var leads = List<Printed>()
  for line in page.cut_text("\n\n").1.map(body => body.lines()) else [] {
    var rest = line.trim()
    if rest.is_empty() { continue }
    if not line.starts_with(" ") {
      expect line.starts_with("{leads.size / 2 + 1}{if leads.size % 2 == 0 { "a" } else { "b" }}")
      leads.push(Printed { words: "", to: [] })
      rest = (line.cut('.').1 else "").trim()
    }

    edit lead = leads[leads.size - 1]
    if not lead.to.is_empty() {
      lead.add_to_ending(rest)
      continue
    }

    (words, after) = rest.cut_text(" ...")
    lead.words = "{lead.words} {words}".trim()
    if after is some(destination) { lead.to.push(destination.trim_chars(".").trim()) }
  }

  leads
}

// Reads the names from a key that has no couplets.
pub fn read_only_ending(page: Str) -> Printed {
  var ending = Printed { words: "", to: [] }
  for line in page.lines() {
    if line.starts_with("  ") { ending.add_to_ending(line.trim()) }
  }

  ending
}

// Returns the name of the lead's trait, and what it says of that.
pub fn Printed.reading(self) -> (Text, Text) {
  (title, phrase) = if @words.has(':') { @words.cut_text(": ") } else { @words.cut_last(' ') }
  (title.lower_ascii(), phrase else "")
}

// Reads phrases such as "oval or round", "3 to 5" and "more than 2 cm and at most 6 cm".
pub fn is_true_of(phrase: Str, observed: Str) -> Bool {
  choices = phrase
    .replace(" cm", "")
    .replace(" or more than", ", more than")
    .replace(" or more", " upward")
    .replace(", or ", ", ")
    .replace(" or ", ", ")
  choices.split_text(", ").any(choice => choice.split_text(" and ").all(term => {
    x = observed.to_float() else return term == observed
    match term.words().list() {
      ["less", "than", n] => x < number(n)
      ["more", "than", n] => x > number(n)
      ["at", "most", n] => x <= number(n)
      ["at", "least", n] => x >= number(n)
      [n, "upward"] => x >= number(n)
      [low, "to", high] => number(low) <= x <= number(high)
      ["exactly", n] | [n] => x == number(n)
      else => panic("can't read '{term}'")
    }
  }))
}

fn number(text: Str) -> F64 { text.to_float() else panic("'{text}' isn't a number") }
