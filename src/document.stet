// Puts the keys together under their headings.
import ./flora { Edition, Flora }
import ./key
import ./layout

table heading(edition: Edition) -> Str {
  :main       => "MAIN KEY\nFor complete specimens, with flowers if the species has any."
  :flowerless => "KEY TO SPECIMENS WITHOUT FLOWERS"
}

pub fn one_key(plants: Flora, edition: Edition) -> Text {
  claim terminates

  section(edition, couplets(plants, edition))
}

pub fn both_keys(plants: Flora) -> Text {
  claim terminates

  complete = couplets(plants, :main)
  var flowerless = couplets(plants, :flowerless)
  if flowerless == complete {
    flowerless = "The main key asks nothing about flowers, so use that.\n"
  }

  "{section(:main, complete)}\n\n{section(:flowerless, flowerless)}"
}

fn couplets(plants: Flora, edition: Edition) -> Text {
  layout.key_text(plants, key.build(plants, edition))
}

fn section(edition: Edition, body: Str) -> Text { "{heading(edition)}\n\n{body}" }
