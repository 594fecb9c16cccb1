import ./fixtures { flora_of, key_of }
import ./parser

const glossary = """
  part flowers on plant
  part petals on flowers
  feature colour on petals: red, white, blue, yellow
  feature habit on plant: herb, shrub
  measure length on petals: mm
  measure width on petals: mm
  count number on petals
  feature pollen on flowers (hard): smooth, spiny
  feature sap on plant (easy): clear, milky

  """

// Returns the shape of a key, in which the species are called a, b, c…
fn outline_of(descriptions: [Str], lacks: [Lack] = []) -> Text {
  plants = flora_of(glossary, descriptions)
  outline(plants.features, key_of(plants, lacks))
}

fn outline(features: [Feature], key: Key) -> Text {
  match key {
    :ending(ending) => ending.candidates.map(at => "{Char(u8(at) + 'a')}").join("+")
    :couplet(at, first, second) => {
      "{features[at].name}({outline(features, first.next)}, {outline(features, second.next)})"
    }
  }
}

test "one species needs no question" { expect outline_of(["colour: red"]) == "a" }

test "states are grouped so that the sides are even" {
  expect outline_of(["colour: red", "colour: white", "colour: blue", "colour: yellow"])
    == "colour(colour(a, b), colour(c, d))"
}

test "a variable species goes down both sides" {
  expect outline_of([
    "colour: red; habit: herb",
    "colour: white; habit: herb",
    "colour: red or white; habit: herb",
  ]) == "colour(a+c, b+c)"
}

test "a feature that doesn't vary is preferred" {
  expect outline_of([
    "colour: red; habit: herb",
    "colour: white; habit: herb",
    "colour: red or white; habit: shrub",
  ]) == "habit(colour(a, b), c)"
}

test "species that can't be separated are listed together" {
  expect outline_of(["colour: red", "colour: white", "colour: red"]) == "colour(a+c, b)"
}

test "each part that may be absent is asked about before its feature" {
  unsure = "flowers: present or absent; petals: present or absent"
  expect outline_of(["{unsure}; colour: red", "{unsure}; colour: white"])
    == "flowers(petals(colour(a, b), a+b), a+b)"
}

test "a part isn't asked about unless that leads somewhere" {
  unsure = "petals: present or absent; colour: red"
  expect outline_of([unsure, unsure]) == "a+b"
}

test "a measurement is cut between ranges, and a range that spans the cut goes down both sides" {
  expect outline_of(["length: 1-2", "length: 3-4", "length: 5-6", "length: 7-8"])
    == "length(length(a, b), length(c, d))"
  expect outline_of(["length: 1-2", "length: 7-8", "length: 1-8"])
    == "length(length(c, a+c), length(c, b+c))"
}

test "of two features that do as well, the one that's harder to get wrong is used" {
  expect outline_of(["length: 1-4.9; width: 1-2", "length: 5-8; width: 6-7"]) == "width(a, b)"
  expect outline_of(["length: 1; number: 4", "length: 9; number: 5"]) == "number(a, b)"
}

test "numbers that alternate are separated" {
  expect outline_of(["number: 4 or 6", "number: 5"]) == "number(a, b)"
}

test "the easiest of the features that would do is used" {
  expect outline_of(["pollen: smooth; length: 1", "pollen: spiny; length: 2"]) == "length(a, b)"
  expect outline_of(["habit: herb; sap: clear", "habit: shrub; sap: milky"]) == "sap(a, b)"
}

test "an easy feature comes before a harder one that splits more evenly" {
  expect outline_of([
    "sap: milky; colour: red",
    "sap: clear; colour: red",
    "sap: clear; colour: white",
    "sap: clear; colour: blue",
  ]).starts_with("sap(")
}

test "a hard feature is kept for the specimens in which an easier one's part is absent" {
  expect outline_of([
    "petals: present or absent; colour: red; pollen: smooth",
    "petals: present or absent; colour: white; pollen: spiny",
  ]) == "petals(colour(a, b), pollen(a, b))"
}

test "the flowerless key uses nothing that's on the flowers" {
  plants = ["colour: red; habit: herb", "colour: white; habit: herb", "colour: blue; habit: shrub"]
  expect outline_of(plants) == "colour(a, colour(b, c))"
  expect outline_of(plants, [:flowers]) == "habit(a+b, c)"
}

test "a specimen without flowers isn't taken for a species that never has any" {
  plants = ["flowers: present", "flowers: absent"]
  expect outline_of(plants) == "flowers(a, b)"
  expect outline_of(plants, [:flowers]) == "a+b"
}

test "a key uses nothing that's on a missing part, and doesn't ask whether that's there" {
  petals = Lack.feature(1)
  plants = [
    "colour: red; pollen: smooth",
    "colour: white; pollen: spiny",
    "petals: absent; pollen: spiny",
  ]

  expect outline_of(plants) == "petals(colour(a, b), c)"
  expect outline_of(plants, [petals]) == "pollen(a, b+c)"
}

test "a missing feature still says that its part is present" {
  colour = Lack.feature(2)
  expect outline_of(["colour: red", "colour: white", "flowers: present; petals: absent"], [colour])
    == "petals(a+b, c)"
}

test "values that only one of some overlapping species has are split off" {
  expect outline_of(["colour: red", "colour: red or white"]) == "colour(b, a+b)"
  expect outline_of(["length: 2-6", "length: 4-12"]) == "length(b, length(a, a+b))"
  expect outline_of(["length: 3-5", "length: 5-8"]) == "length(b, length(a, a+b))"
}

test "a state rules out a species that can't have it, however many others can" {
  expect outline_of(["colour: red or white", "colour: red or white", "colour: red"])
    == "colour(a+b, a+b+c)"
  expect outline_of(["colour: red or white", "colour: white or blue", "colour: red or blue"])
    == "colour(b+c, colour(a+c, a+b))"

  unsure = "petals: present or absent"
  expect outline_of([unsure, unsure, "petals: present"]) == "flowers(petals(a+b, a+b+c), a+b)"
}

test "species count as one if what's left of their ranges is the same" {
  expect outline_of(["length: 2-12", "length: 2-12", "length: 2-4"]) == "length(a+b, a+b+c)"
  expect outline_of(["length: 2-12", "length: 2-20", "length: 2-4"])
    == "length(b, length(a+b, a+b+c))"
}

test "numbers that species with different ranges share aren't worth a couplet" {
  expect outline_of(["length: 2-12", "length: 2-13", "length: 2-4"]) == "a+b+c"
}

test "the largest share for its effort is split off first" {
  expect outline_of(["length: 0-8; width: 0-8", "length: 0-6; width: 0-2", "petals: present"])
    == "width(a+c, length(a+c, a+b+c))"
  expect outline_of(["number: 1 or more; width: 0-8", "number: 50 or more; width: 0-6"])
    == "width(a, number(a, a+b))"
}

test "any numbers of its own are enough for a range with no end" {
  expect outline_of(["length: 5 or more", "length: 5.000001 or more"]) == "length(a, a+b)"
}

test "a species is split off by what's on a part that may be absent" {
  unsure = "petals: present or absent"
  expect outline_of(["{unsure}; colour: red or white", "{unsure}; colour: red or blue"])
    == "petals(colour(a, colour(b, a+b)), a+b)"
  expect outline_of(["{unsure}; length: 2-6", "{unsure}; length: 4-12"])
    == "petals(length(b, length(a, a+b)), a+b)"
}

test "what a species would have on an absent part doesn't count" {
  expect outline_of([
    "petals: unknown; length: 2-6",
    "petals: unknown; length: 2-6",
    "petals: absent",
  ]) == "a+b+c"
  expect outline_of(["petals: unknown; length: 2-6", "petals: absent"])
    == "flowers(petals(a, a+b), b)"
}

test "a sliver of a range isn't worth a couplet" {
  expect outline_of(["length: 10-50", "length: 10-55"]) == "a+b"
  expect outline_of(["number: 1-4", "number: 1-5"]) == "a+b"
  expect outline_of(["number: 1-3", "number: 1-4"]) == "number(b, a+b)"
}

test "a species isn't singled out by what nobody has described" {
  expect outline_of(["colour: red", "petals: present"]) == "a+b"
  expect outline_of(["length: 2-6", "petals: present"]) == "a+b"
}

test "just a quarter of a measurement's range is worth a couplet" {
  expect outline_of(["length: 2-6", "length: 3-6"]) == "length(a, a+b)"
  expect outline_of(["length: 10-50", "length: 10-40"]) == "length(a, a+b)"
}

test "single measurements are counted, since they have no length" {
  expect outline_of(["length: 1, 2, 3, 4", "length: 2, 3, 4"]) == "length(a, a+b)"
  expect outline_of(["length: 1, 2, 3, 4, 5", "length: 2, 3, 4, 5"]) == "a+b"
}

test "a range's length only reaches past its last value if the next one is round" {
  expect outline_of(["length: 0-0.00004", "length: 0.00001-0.00004"]) == "length(a, a+b)"
  expect outline_of(["length: 0-0.00002", "length: 0.000005-0.00002"]) == "a+b"
}

test "of two ranges that overlap, each is split off just if a quarter or more is its alone" {
  // A count's range includes one more number than its length.
  (feature, extra) = each(("length", 0), ("number", 1))
  ranges = List.filled_by(81, at => (at / 9, at % 9)).filter(((low, high)) => low <= high)
  for (a_low, a_high) in ranges {
    for (b_low, b_high) in ranges {
      if max(a_low, b_low) > min(a_high, b_high) { continue }
      shared = min(a_high, b_high) - max(a_low, b_low) + extra
      outline = outline_of(["{feature}: {a_low}-{a_high}", "{feature}: {b_low}-{b_high}"])
      for (name, size) in [("a", a_high - a_low + extra), ("b", b_high - b_low + extra)] {
        alone = size - shared
        expect outline.contains("({name}, ") == (alone > 0 and 4 * alone >= size)
      }
    }
  }
}

test "a key may have 10,000 couplets, or ten for each species if that's more" {
  (species_count, limit) = each((1, 10_000), (1000, 10_000), (1001, 10_010))
  names = List.filled_by(species_count, at => "species X {at}\n").join("")
  expect usual_limit(parser.parse("genus X\n{names}")) == limit
}
