// Puts a lead into words, such as "Petal length: less than 6 mm".
import unicode
import ./flora { Feature, Measurement }
import ./values { Range, Value, unlimited }

pub fn lead_text(feature: Feature, allowed: [Range]) -> Text {
  ranges = values.merged(allowed)
  choices = match feature.kind {
    :part | :choice(_) => {
      states = feature.states()
      ranges.flat_map(range => copy states[range.low..range.high + 1])
    }
    :count => ranges.map(count_text)
    :measure(unit) => ranges.map(range => measure_text(range, unit))
  }

  colon = if feature.kind is :part { "" } else { ":" }
  "{capitalized(feature.name)}{colon} {list_text(choices)}"
}

fn capitalized(name: Str) -> Text {
  first = name.chars.first() else panic("a feature has a name")
  "{unicode.title_char(first)}{name[first.utf8_size()..]}"
}

fn list_text(items: [Text]) -> Text {
  last = items.last() else panic("a lead has a value")
  others = items[..items.size - 1]
  if others.is_empty() { return last }

  // Without the comma, "3 or 6 or more" would be hard to read.
  comma = if items.any(item => item.contains(" or ")) { "," } else { "" }
  "{others.join(", ")}{comma} or {last}"
}

fn count_text(range: Range) -> Text {
  if range.high == unlimited { return "{range.low} or more" }
  if range.low == range.high { "{range.low}" } else { "{range.low} to {range.high}" }
}

// Two leads meet between one millionth and the next. Both name the rounder of those, and one of
// them leaves it out, so that no real measurement falls between the leads.
fn measure_text(range: Range, unit: Str) -> Text {
  if range.low == range.high and range.low % 10 == 0 { return "exactly {amount(range.low, unit)}" }

  var ends = List<Text>()
  if range.low % 10 == 1 {
    ends.push("more than {amount(range.low - 1, unit)}")
  } else if range.low > 0 {
    ends.push("at least {amount(range.low, unit)}")
  }

  if range.high % 10 != 0 {
    ends.push("less than {amount(range.high + 1, unit)}")
  } else if range.high < unlimited {
    ends.push("at most {amount(range.high, unit)}")
  }

  ends.join(" and ")
}

fn amount(value: Value, unit: Str) -> Text {
  "{Measurement.units(value).text().without_trailing_zeros()} {unit}"
}
