// Reads what a description says about one feature, which is the text after the colon in
//
//     petal colour: white or pink
//     petal length: 4-7.5 mm
import ./flora { Feature, Measurement }
import ./syntax { Mistake }
import ./values { Range, Value, Values }

// Returns none for "unknown".
pub fn read_values(feature: Feature, text: Str) -> Values? {
  if text.is_empty() { fail Mistake { message: "expected a value after the colon" } }
  if syntax.same_name(text, "unknown") { return none }
  if feature.has_states() { syntax.check_parentheses(text) }

  values.merged(match feature.kind {
    :part | :choice(_) =>
      syntax.comma_items(text).flat_map(item => read_described_states(feature, item))
    :count => ranges_in(text).map(range => read_range(range, read_count))
    :measure(unit) => ranges_in(text).map(range => read_measured_range(range, unit))
  })
}

fn ranges_in(text: Str) -> List<Text> { syntax.alternatives(text.replace(" or more", "+")) }

// Reads states that have "or" between them. A state may have "or" in it too, so the longest one
// wins. This works from the end, so that "two or more or less round" doesn't start with "two or
// more".
fn read_described_states(feature: Feature, text: Str) -> Values {
  states = feature.states()
  var pieces = syntax.or_items(text), found = Values()
  while not pieces.is_empty() {
    decreases pieces.size

    (at, size) = last_state(states, pieces) else fail Mistake {
      message: "'{pieces[pieces.size - 1]}' isn't a state of {feature.name}: {states.join(", ")}",
    }

    found.push(Range { low: at, high: at })
    pieces.truncate(pieces.size - size)
  }

  found
}

// Returns the position of the longest state that the pieces end with, and how many it takes.
fn last_state(states: [Text], pieces: [Text]) -> (Size, Size)? {
  claim if result is some((_, size)) { 1 <= size <= pieces.size }

  longest = 1 + (states.map(state => state.count(" or ")).max() else 0)
  for size in reverse 1..=min(longest, pieces.size) {
    name = pieces.last_items(size).join(" or ")
    if states.find_where(state => syntax.same_name(state, name)) is some(at) { return (at, size) }
  }

  none
}

// The unit may be left out. Any other unit is refused, since nothing is converted.
fn read_measured_range(text: Str, unit: Str) -> Range {
  read_range(without_unit(text, unit), number => read_measurement(without_unit(number, unit), unit))
}

// "3 cm" doesn't end with the unit "m".
fn without_unit(text: Str, unit: Str) -> Text {
  number = text.trim_suffix(unit).trim_end()
  if number.bytes.last() is some('0'..='9' | '+') { number } else { text }
}

// Reads "5", "5-8", "5–8", "5 to 8" or "5+".
fn read_range(text: Str, read_number: fn(Str) -> Value fails Mistake) -> Range {
  if text.strip_suffix("+") is some(least) {
    return Range { low: read_number(least), high: values.unlimited }
  }

  hyphenated = text.replace("–", "-").replace(" to ", "-")
  (from, to) = hyphenated.cut('-')
  if from.is_empty() {
    fail Mistake { message: "expected a number that's 0 or more" }
  }

  low = read_number(from.trim())
  high = read_number((to else from).trim())
  if low > high {
    fail Mistake { message: "the range '{text}' runs backwards" }
  }

  Range { low, high }
}

fn read_count(text: Str) -> Value {
  count = text.parse_digits(10)
  if count is some(n) and n < values.unlimited { return Value(n) }
  fail Mistake { message: "expected a whole number of up to 18 digits, but found '{text}'" }
}

fn read_measurement(text: Str, unit: Str) -> Value {
  if text.is_empty() or not text.bytes.all(byte => byte.is_digit() or byte == '.') {
    fail Mistake { message: "expected a number of {unit}, but found '{text}'" }
  }

  if Measurement.read(text) is some(n) and n.units < values.unlimited { return n.units }
  fail Mistake { message: "expected up to 12 digits and 6 decimal places, but found '{text}'" }
}
