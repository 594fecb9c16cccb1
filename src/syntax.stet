// What the readers of each kind of line have in common.
import unicode

// What's wrong with one line, in words for its author.
pub data Mistake { message: Text }

// Trims the text, and leaves one space between its words.
pub fn tidy(text: Str) -> Text { unicode.words(text).join(" ") }

pub fn same_name(a: Str, b: Str) -> Bool { unicode.name_key(a) == unicode.name_key(b) }

pub fn means_flowers(name: Str) -> Bool { same_name(name, "flower") or same_name(name, "flowers") }

fn has_paired_parentheses(text: Str) -> Bool {
  var depth = 0
  for byte in text.bytes {
    if byte == '(' { depth += 1 }
    if byte == ')' { depth -= 1 }
    if depth < 0 { return false }
  }

  depth == 0
}

// Unless its parentheses pair up, there's no telling where each of a list's states ends.
pub fn check_parentheses(states: Str) {
  if not has_paired_parentheses(states) {
    fail Mistake { message: "the parentheses in '{states}' don't pair up" }
  }
}

// Splits text at each separator that's outside parentheses. They only count if they pair up.
fn split_outside(text: Str, separator: Str) -> List<Text> {
  has_pairs = text.has('(') and has_paired_parentheses(text)
  var items = List<Text>(), depth = 0
  for piece in text.split_text(separator) {
    if depth == 0 { items.push(piece) } else { items[items.size - 1].add("{separator}{piece}") }
    if has_pairs { depth += piece.count("(") - piece.count(")") }
  }

  items
}

pub fn has_outside_parentheses(text: Str, wanted: Str) -> Bool {
  split_outside(text, wanted).size > 1
}

// Splits a list at each separator that's outside parentheses, and trims the items. An "or" just
// after a separator is taken as more of it.
fn items_between(text: Str, separator: Str) -> List<Text> {
  var items = List<Text>()
  for at, piece in split_outside(text, separator) {
    items.push((if at == 0 { piece[..] } else { piece.trim_prefix("or ") }).trim())
  }

  items
}

// Splits tidy text such as "red, pink, or white" at its commas. A comma only counts if a space
// follows it, so that "1,500" isn't read as two numbers.
pub fn comma_items(text: Str) -> List<Text> { items_between(text, ", ") }

// Splits one of those items, such as "pink or white", at each "or".
pub fn or_items(item: Str) -> List<Text> { items_between(item, " or ") }

// Splits tidy text such as "red, pink or white" at its commas, and at each "or".
pub fn alternatives(text: Str) -> List<Text> { comma_items(text).flat_map(or_items) }

expect tidy(" leaf \t shape ") == "leaf shape"
expect alternatives("red, pink or white") == ["red", "pink", "white"]
expect alternatives("red, orange, or white") == ["red", "orange", "white"]
expect alternatives("1,500") == ["1,500"]
expect alternatives("nut (dry, or soft) or pod") == ["nut (dry, or soft)", "pod"]
expect alternatives("red or or white") == ["red", "white"]
