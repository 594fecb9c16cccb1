// Puts a lead into words, such as "Petal length: less than 6 mm".
import unicode
import ./flora { Feature, Measurement }
import ./phrases { Bound, Phrase }
import ./syntax

pub fn lead_text(feature: Feature, lead: [Phrase]) -> Text {
  choices = lead.map(phrase => phrase_text(feature, phrase))
  colon = if feature.kind is :part { "" } else { ":" }
  "{capitalized(feature.name)}{colon} {list_text(choices)}"
}

fn capitalized(name: Str) -> Text {
  first = name.chars.first() else panic("a feature has a name")
  "{unicode.title_char(first)}{name[first.utf8_size()..]}"
}

fn list_text(items: [Text]) -> Text {
  last = items.last() else panic("a lead has a value")
  others = items[..items.size - 1]
  if others.is_empty() { return last }

  // Without the comma, "3 or 6 or more" would be hard to read.
  comma = if items.any(item => syntax.has_outside_parentheses(item, " or ")) { "," } else { "" }
  "{others.join(", ")}{comma} or {last}"
}

fn phrase_text(feature: Feature, phrase: Phrase) -> Text {
  match phrase {
    :state(at) => feature.states()[at]
    :just(count) => "{count}"
    :from_to(low, high) => "{low} to {high}"
    :or_more(low) => "{low} or more"
    :within(bounds) => {
      :measure(unit) = feature.kind else panic("only a measurement has bounds")
      bounds.map(bound => bound_text(bound, unit)).join(" and ")
    }
  }
}

fn bound_text(bound: Bound, unit: Str) -> Text {
  amount = Measurement.units(bound.amount).text().without_trailing_zeros()
  "{bound.comparison.words} {amount} {unit}"
}
