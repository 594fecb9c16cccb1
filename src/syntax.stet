// What the readers of each kind of line have in common.
import unicode

// What's wrong with one line, in words for its author.
pub data Mistake { message: Text }

// Trims the text, and leaves one space between its words.
pub fn tidy(text: Str) -> Text { unicode.words(text).join(" ") }

pub fn same_name(a: Str, b: Str) -> Bool { unicode.name_key(a) == unicode.name_key(b) }

pub fn means_flowers(name: Str) -> Bool { same_name(name, "flower") or same_name(name, "flowers") }

// Splits tidy text such as "red, pink, or white" at its commas. A comma only counts if a space
// follows it, so that "1,500" isn't read as two numbers.
pub fn comma_items(text: Str) -> List<Text> {
  var items = List<Text>()
  for item in text.replace(", or ", ", ").split_text(", ") { items.push(item.trim()) }
  items
}

// Splits tidy text such as "red, pink or white" at its commas, and at each "or".
pub fn alternatives(text: Str) -> List<Text> {
  comma_items(text).flat_map(item => comma_items(item.replace(" or ", ", ")))
}

expect tidy(" leaf \t shape ") == "leaf shape"
expect alternatives("red, pink or white") == ["red", "pink", "white"]
expect alternatives("red, orange, or white") == ["red", "orange", "white"]
expect alternatives("1,500") == ["1,500"]
