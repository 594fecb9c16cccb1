// Puts the keys together under their headings.
import unicode
import ./flora { Edition, Feature, Flora, Lack }
import ./key { Key, CoupletLimit }
import ./layout
import ./naming { Style }

// A key needs more couplets than its limit.
pub data TooLong { edition: Edition }

pub fn one_key(plants: Flora, edition: Edition, limit: CoupletLimit, style: Style = :full) -> Text {
  claim terminates

  section(plants, edition, layout.key_text(plants, tree_for(plants, edition, limit), style))
}

pub fn all_keys(plants: Flora, limit: CoupletLimit, style: Style = :full) -> Text {
  claim terminates

  var sections = List<Text>(), first_with = Map<Text, Edition>()
  for edition in plants.editions {
    tree = tree_for(plants, edition, limit)

    // Keys are compared with their names in full, so the style can't change which are the same.
    in_full = layout.key_text(plants, tree, :full)
    if first_with.get(in_full) is some(earlier) {
      sections.push(section(plants, edition, referral(edition, earlier)))
    } else {
      body = if style is :full { in_full } else { layout.key_text(plants, tree, style) }
      sections.push(section(plants, edition, body))
      first_with[in_full] = edition
    }
  }

  sections.join("\n\n")
}

fn tree_for(plants: Flora, edition: Edition, limit: CoupletLimit) -> Key {
  key.build(plants, edition.lacks(), limit) else fail TooLong { edition }
}

// Returns what's printed in place of a key that would read just like an earlier one.
fn referral(edition: Edition, earlier: Edition) -> Text {
  if edition is :flowerless {
    return "The main key asks nothing about flowers, so use that.\n"
  }

  "This is the same as the {earlier.name()} key, so use that.\n"
}

fn section(plants: Flora, edition: Edition, body: Str) -> Text {
  "{heading(plants.features, edition)}\n\n{body}"
}

fn heading(features: [Feature], edition: Edition) -> Text {
  match edition {
    :main => "MAIN KEY\nFor complete specimens, with flowers if the species has any."
    :flowerless => "KEY TO SPECIMENS WITHOUT FLOWERS"
    :further(name, lacks) =>
      "KEY TO {unicode.upper(name)} SPECIMENS\nFor specimens without {lacks_text(features, lacks)}."
  }
}

fn lacks_text(features: [Feature], lacks: [Lack]) -> Text {
  var names: List<Text> = lacks.map(lack => match lack {
    :flowers => "flowers"
    :feature(at) => features[at].name
  })

  last = names.pop() else panic("a further key lacks something")
  if names.is_empty() { last } else { "{names.join(", ")} or {last}" }
}
