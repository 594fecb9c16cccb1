import ./fixtures { problems_in }
import ./parser

// The features' positions are 0 to 3, and the next line is line 5.
const glossary = """
  part Flowers on plant
  part catkins on plant (floral)
  part fruits on plant
  feature stem or trunk on plant: woody, soft

  """

const species = "\ngenus A\nspecies A b"

fn declared_by(lines: Str) -> List<Edition> {
  parser.parse(glossary + lines + species).editions[2..]
}

test "keys are declared in order, each with what it does without" {
  expect declared_by("key young without fruits\nkey cut without stem or trunk, catkins")
    == [:further("young", [:feature(2)]), :further("cut", [:feature(3), :feature(1)])]
}

test "case and spacing don't matter, and each thing is listed once" {
  expect declared_by("Key  Young WITHOUT FRUITS,catkins , fruits")
    == [:further("Young", [:feature(2), :feature(1)])]
}

test "flowers stand for everything floral, even if no part has that name" {
  expect declared_by("key a without flowers, Flower") == [:further("a", [:flowers])]
  expect parser.parse("key a without flower" + species).editions[2] == :further("a", [:flowers])
}

test "a malformed line is quoted" {
  line = each(
    "key young",
    "key young without",
    "key young fruits",
    "key without fruits",
    "key very young without fruits",
    "key young without fruits,",
    "key young without fruits, , catkins",
  )

  expect problems_in(glossary + line)
    == ["5: expected 'key NAME without PART, PART', but found '{line}'"]
  expect problems_in(glossary + "key") == ["5: expected 'key NAME without PART, PART'"]
}

test "a key only lists what's declared above it, and reading stops if it doesn't" {
  expect problems_in(
    glossary + "key bare without fruits, leaves\npart leaves on plant\npart leaves on plant"
  ) == ["5: no part or feature called 'leaves' has been declared"]
  expect problems_in(glossary + "key bare without fruits or catkins")
    == ["5: no part or feature called 'fruits or catkins' has been declared"]
  expect problems_in(glossary + "key bare without Plant")
    == ["5: 'Plant' means the whole plant, and can't be missing"]
}

test "a key needs a new name" {
  name = each("Main", "flowerless", "YOUNG")
  expect problems_in(glossary + "key young without fruits\nkey {name} without catkins")
    == ["6: there's already a key called '{name}'"]
}

test "a statement can't follow a key" {
  expect problems_in(glossary + "genus B\nkey young without fruits\n fruits: absent")
    == ["7: an indented line belongs below a genus or a species"]
}

test "--without takes any name that can be declared, however it's spaced" {
  plants = parser.parse(glossary + "count hairs, long on plant" + species)
  expect chosen(plants, none, [" Stem  or trunk", "hairs, long"])
    == :further("incomplete", [:feature(3), :feature(4)])
}
