fn colour() -> Feature {
  Feature { name: "colour", kind: :choice(["red", "pink", "white"]), part: none }
}

fn number() -> Feature { Feature { name: "number", kind: :count, part: none } }

fn length() -> Feature { Feature { name: "length", kind: :measure("mm"), part: none } }

fn mistake_in(feature: Feature, text: Str) -> Text {
  _ = read_values(feature, text) catch mistake { return mistake.message }
  "no mistake"
}

test "states are read in any order and case" {
  expect read_values(colour(), "White or red") == values.only(0) + values.only(2)
  expect read_values(colour(), "red, pink, white") == values.between(0, 2)
  expect mistake_in(colour(), "blue") == "'blue' isn't a state of colour: red, pink, white"
}

test "any feature may be unknown, but not blank" {
  feature = each(colour(), number(), length())
  expect read_values(feature, "unknown") is none
  expect mistake_in(feature, "") == "expected a value after the colon"
}

test "a range can be written in several ways" {
  text = each("4-7.5", "4 – 7.5 mm", "4 to 7.50mm", "4 mm - 7.5 mm")
  expect read_values(length(), text) == values.between(4_000_000, 7_500_000)
  expect read_values(length(), each("2+ mm", "2 mm or more", "2 or more"))
    == values.between(2_000_000, values.unlimited)
  expect read_values(length(), "0.000001") == values.only(1)
  expect read_values(number(), "3 or 10+") == values.only(3) + values.between(10, values.unlimited)
}

test "a unit isn't cut up inside its parentheses either" {
  unit = each("mm (fresh or dried)", "mm (dried, flat)", "mm (dried")
  expect read_values(Feature { ..length(), kind: :measure(unit) }, "1 {unit} or 3 {unit}")
    == values.only(1_000_000) + values.only(3_000_000)
}

test "a number that could be misread is refused" {
  expect mistake_in(length(), "4 cm") == "expected a number of mm, but found '4 cm'"
  expect mistake_in(Feature { ..length(), kind: :measure("m") }, "4 cm")
    == "expected a number of m, but found '4 cm'"
  expect mistake_in(length(), "1,5") == "expected a number of mm, but found '1,5'"
  expect mistake_in(length(), "1e3") == "expected a number of mm, but found '1e3'"
  expect mistake_in(length(), "4-") == "expected a number of mm, but found ''"
  expect mistake_in(length(), "-4") == "expected a number that's 0 or more"
  expect mistake_in(length(), "8-4") == "the range '8-4' runs backwards"
  expect mistake_in(length(), each("0.0000001", "1000000000000", "1.2.3", "."))
    .starts_with("expected up to 12 digits")
  expect mistake_in(number(), each("1,500", "2.5", "1000000000000000000", "9".repeat(30)))
    .starts_with("expected a whole number")
}
