// Puts the keys together under their headings.
import ./flora { Edition, Flora }
import ./key { Limit }
import ./layout

table heading(edition: Edition) -> Str {
  :main       => "MAIN KEY\nFor complete specimens, with flowers if the species has any."
  :flowerless => "KEY TO SPECIMENS WITHOUT FLOWERS"
}

// A key needs more couplets than its limit.
pub data TooLong { edition: Edition }

pub fn one_key(plants: Flora, edition: Edition, limit: Limit) -> Text {
  claim terminates

  section(edition, couplets(plants, edition, limit))
}

pub fn both_keys(plants: Flora, limit: Limit) -> Text {
  claim terminates

  complete = couplets(plants, :main, limit)
  var flowerless = couplets(plants, :flowerless, limit)
  if flowerless == complete {
    flowerless = "The main key asks nothing about flowers, so use that.\n"
  }

  "{section(:main, complete)}\n\n{section(:flowerless, flowerless)}"
}

fn couplets(plants: Flora, edition: Edition, limit: Limit) -> Text {
  tree = key.build(plants, edition.lacks(), limit) else fail TooLong { edition }
  layout.key_text(plants, tree)
}

fn section(edition: Edition, body: Str) -> Text { "{heading(edition)}\n\n{body}" }
