fn with_leaves() -> Glossary {
  var glossary = Glossary.new()
  glossary.declare(:part, "leaves on plant")
  glossary.declare(:feature, "leaf shape on leaves: ovate, linear or lobed")
  glossary
}

fn mistake_in(keyword: Keyword, text: Str) -> Text {
  var glossary = with_leaves()
  glossary.declare(keyword, text) catch mistake { return mistake.message }
  "no mistake"
}

test "each kind of feature is declared on its part" {
  var glossary = with_leaves()
  glossary.declare(:count, "teeth on one side on Leaves")
  glossary.declare(:measure, "height on plant: cm")
  expect glossary.features == [
    Feature { name: "leaves", kind: :part, part: none },
    Feature { name: "leaf shape", kind: :choice(["ovate", "linear", "lobed"]), part: 0 },
    Feature { name: "teeth on one side", kind: :count, part: 0 },
    Feature { name: "height", kind: :measure("cm"), part: none },
  ]
  expect glossary.find("Leaf Shape") == 1
}

test "a feature needs a new name, and a part that's declared above it" {
  expect mistake_in(:part, each("", "hairs", "hairs on", "on leaves"))
    .starts_with("expected a name")
  expect mistake_in(:part, "LEAVES on plant") == "'LEAVES' is already declared"
  expect mistake_in(:part, "plant on plant").starts_with("'plant' means the whole plant")
  expect mistake_in(:part, "hairs on hairs") == "no part called 'hairs' is declared above"
  expect mistake_in(:part, "hairs on leaf shape") == "'leaf shape' isn't a part"
}

type Declared = nothing | as_part | as_count

test "a declaration is on the part with the longest name that it could be on" {
  (keyword, details) = each(
    (Keyword.part, ""),
    (Keyword.count, " (easy)"),
    (Keyword.measure, ": mm"),
    (Keyword.feature, " (hard): red, clear"),
  )

  // These are the ways to read one line. Each place is declared on a part that isn't among them.
  readings = [
    ("glands", "Hairs on veins on plant", each(Declared.all)),
    ("glands on hairs", "veins on plant", each(Declared.all)),
  ]

  var glossary = with_leaves()
  for (_, place, declared) in readings {
    if declared is :nothing { continue }
    glossary.declare(if declared is :as_part { :part } else { :count }, "{place} on leaves")
  }

  glossary.declare(keyword, "glands on hairs on veins on plant{details}")
  feature = glossary.features[glossary.features.size - 1]
  if readings.first_where(reading => reading.2 is :as_part) is some((name, place, _)) {
    expect feature.name == name and feature.part == glossary.find(place)
  } else {
    expect feature.name == "glands on hairs on veins" and feature.part is none
  }
}

test "what follows the colon has to suit the kind" {
  expect mistake_in(:count, "teeth on leaves: 3") == "a count takes nothing after a colon"
  expect mistake_in(:measure, each("height on plant", "height on plant: 5"))
    == "expected a unit, as in ': mm'"
  expect mistake_in(:feature, "sap on plant: red, Red") == "'Red' is listed twice"
  expect mistake_in(:feature, "sap on plant: red, unknown") == "'unknown' can't be a state"
  states = each("", ":", ": red,", ": red,white", ": red, , white")
  expect mistake_in(:feature, "sap on plant{states}").starts_with("expected a list of states")
}

test "a feature may say how easily it's seen" {
  var glossary = with_leaves()
  glossary.declare(:measure, "length (dried) on leaves (easy): cm")
  glossary.declare(:part, "glands on leaves (hard)")
  expect glossary.features.map(feature => feature.ease) == [:moderate, :moderate, :easy, :hard]
  expect glossary.find("length (dried)") == 2
  expect mistake_in(:part, "hairs on leaves (eazy)").ends_with("but found 'eazy'")
  expect mistake_in(:part, "hairs on leaves (easy, hard)").starts_with("expected just one")
}

test "flowers are floral, and so is whatever is marked as such" {
  var glossary = Glossary.new()
  for text in ["Flowers on plant", "catkins on plant (floral, easy)", "fruit on plant"] {
    glossary.declare(:part, text)
  }

  expect glossary.features.map(feature => feature.is_floral) == [true, true, false]
  expect glossary.features[1].ease == :easy
}

test "a part is floral if its last word is flower or flowers, and nothing else is guessed" {
  (keyword, details) = each(
    (Keyword.part, ""),
    (Keyword.count, ""),
    (Keyword.measure, ": mm"),
    (Keyword.feature, ": few, many"),
  )
  start = each("", "male ", "Short-styled female ", "flower ", "bracts below ")
  (last, is_flower) = each(
    ("flower", true),
    ("flowers", true),
    ("FLOWERS", true),
    ("sunflowers", false),
    ("ray-flower", false),
    ("stalks", false),
    ("petals", false),
    ("catkins", false),
  )

  // Whatever is called just "flowers" is floral, even if it isn't a part.
  var glossary = Glossary.new()
  glossary.declare(keyword, "{start}{last} on plant{details}")
  expect glossary.features[0].is_floral == (is_flower and (keyword is :part or start == ""))
}

test "notes at the end of the line aren't taken for part of a unit or a state" {
  message = "notes such as 'floral' go before the colon"
  expect mistake_in(:measure, "spur length on plant: mm (floral)") == message
  expect mistake_in(:feature, "scent on plant: sweet, faint, foul (floral)") == message
}

test "notes just after the colon aren't taken for part of a unit" {
  unit = each("(easy) mm", "(dried, Easy) mm", "(dried (easy)) mm", "(easy")
  expect mistake_in(:measure, "spur length on plant: {unit}")
    == "notes such as 'easy' go before the colon"
  expect mistake_in(:measure, "spur length on plant: (dried) (easy) mm") == "no mistake"
}

test "wherever a declaration's notes are put, they either take effect or are refused" {
  (keyword, text) = each(
    (Keyword.part, "spur on leaves"),
    (Keyword.count, "spurs on leaves"),
    (Keyword.measure, "spur on leaves : mm"),
    (Keyword.feature, "spur on leaves : straight"),
  )
  (notes, ease, is_floral) = each(
    ("(floral)", Ease.moderate, true),
    ("(Hard)", Ease.hard, false),
    ("(easy, floral)", Ease.easy, true),
  )

  // Notes that are inside a name change it, so it would be refused where it's used.
  words = text.words().list()
  for at in 0..=words.size {
    var glossary = with_leaves()
    line = (words[..at] + [notes] + words[at..]).join(" ")
    glossary.declare(keyword, line) catch _ { continue }
    feature = glossary.features[glossary.find(words[0]) else continue]
    expect feature.ease == ease and feature.is_floral == is_floral
  }
}

test "a unit or a state may have parentheses of its own" {
  expect mistake_in(:measure, "girth on plant: cm (dried)") == "no mistake"
  expect mistake_in(:feature, "fruit on plant: nut (hard), berry (soft)") == "no mistake"
}

test "states with parentheses are still refused for a bare comma, a last note or a stray '('" {
  expect mistake_in(:feature, "fruit on plant: nut (dry,thin),berry").starts_with("expected a list")
  expect mistake_in(:feature, "fruit on plant: berry, nut (dry, hard)").starts_with("notes such as")
  expect mistake_in(:feature, "fruit on plant: berry (soft, nut (hard)").contains("parentheses")
}
