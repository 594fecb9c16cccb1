import random
import ./fixtures { problems_in }
import ./flora { absent, present }
import ./phrases
import ./values { Values }
import ./wording

// The features' positions are 0 to 3, and the next line is line 5.
const glossary = """
  part flowers on plant
  part petals on flowers
  feature colour on petals: red, white, blue
  count number on petals

  """

fn values_in(lines: Str) -> List<Values> {
  plants = parse(glossary + lines)
  List.filled_by(plants.features.size, at => plants.species[0].values(plants.features, at))
}

test "a species has its genus's features, except where it says otherwise" {
  genus = "genus A\n colour: red\n number: 5\n"
  expect values_in(genus + "species A b")[2..] == [values.only(0), values.only(5)]
  expect values_in(genus + "species A b\n colour: blue")[2..] == [values.only(2), values.only(5)]
  expect values_in(genus + "species A b\n colour: unknown")[2] == values.between(0, 2)
}

test "a species takes nothing from another species or another genus" {
  flora = parse(glossary + "genus A\n number: 5\nspecies A b\n number: 4\ngenus B\nspecies A c")
  expect flora.species.map(species => species.name) == ["A b", "A c"]
  expect flora.species[1].values(flora.features, 3) == values.only(5)
}

// Most names extend an earlier one by a few words, which may or may not start with a rank.
fn random_names(edit rng: random.Rng) -> List<Text> {
  words = ["subsp.", "SSP.", "Var.", "f.", "b", "c", "var", "forma", "cf."]
  var names: List<Text> = ["A b", "A c"]
  for _ in 0..12 {
    var name = names[rng.below(names.size)]
    if rng.below(4) == 0 { name = name.upper_ascii() }
    for _ in 0..=rng.below(3) { name.add(" {words[rng.below(words.size)]}") }
    if not names.any(other => other.equals_no_case_ascii(name)) { names.push(name) }
  }

  rng.shuffle(edit names)
  names
}

// Returns a name, the one that it inherits from by the rule in README.md, and so on.
fn lineage(names: [Text], name: Str) -> List<Text> {
  extended = names.filter(
    other => ["subsp.", "ssp.", "var.", "f."].any(
      rank => name.lower_ascii().starts_with("{other.lower_ascii()} {rank} ")
    )
  )

  parent = extended.max_by(other => other.size) else return [name]
  [copy name] + lineage(names, parent)
}

test "a name is read as if all the lines that it inherits were written below it" (seed: Int) {
  var rng = random.new(seed)
  names = random_names(edit rng)

  // Each name has a count that only it describes, and some replace their genus's `shared`.
  var short = "count shared on plant\n"
  for name in names { short.add("count {name} on plant\n") }
  short.add("genus A\n shared: 99\n")
  var in_full = copy short
  shared = Map.of(names, name => (name, ["", "unknown", "{rng.below(99)}"][rng.below(3)]))
  for name in names {
    short.add("species {name}\n {name}: 1\n")
    if shared[name] != "" { short.add(" shared: {shared[name]}\n") }

    sources = lineage(names, name)
    nearest = sources.map(source => shared[source]).first_where(said => said != "") else "99"
    in_full.add("species {name.replace(" ", " -")}\n shared: {nearest}\n")
    for source in sources { in_full.add(" {source}: 1\n") }
  }

  renamed = parse(short).species.map(one => Species { ..one, name: one.name.replace(" ", " -") })
  expect renamed == parse(in_full).species
}

test "a part is implied by what's described on it, unless it has a statement of its own" {
  either = values.between(present, absent)
  there = values.only(present)
  species = "genus A\nspecies A b\n"
  expect values_in(species)[..2] == [either, either]
  expect values_in(species + " colour: red")[..2] == [there, there]
  expect values_in(species + " petals: present")[..2] == [there, there]
  expect values_in(species + " colour: unknown")[..2] == [either, either]
  expect values_in(species + " petals: absent")[..2] == [either, values.only(absent)]
  expect values_in(species + " colour: red\n petals: present or absent")[..2] == [there, either]
}

test "a species may lack a part that its genus describes, but may not describe one that it lacks" {
  expect values_in("genus A\n colour: red\nspecies A b\n petals: absent")[1] == values.only(absent)
  expect problems_in(glossary + "genus A\n flowers: absent\nspecies A b\n colour: red")
    == ["8: 'colour' is described, but line 6 says 'flowers: absent'"]
  expect problems_in(
    glossary + "genus A\n petals: absent\nspecies A b\n petals: present\n colour: red"
  ) == []
}

test "comments, blank lines, CR LF and a byte-order mark are ignored" {
  text = glossary + "# Roses\n\ngenus A  # only one\nspecies  A \t b\n\tNumber : 5\n"
  expect parse("\u{feff}" + text.replace("\n", "\r\n")).species
    == parse(glossary + "genus A\nspecies A b\n number: 5").species
}

test "every bad statement is reported with its line" {
  expect problems_in(glossary + "genus A\n color: red\n number 5\n number: 5\n number: 6") == [
    "6: 'color' isn't declared above",
    "7: expected 'FEATURE: VALUES'",
    "9: 'number' is already given on line 8",
  ]
}

test "reading stops at a bad heading" {
  expect problems_in(glossary + "species A b\n color: red")
    == ["5: no genus called 'A' is described above"]
  expect problems_in(glossary + "genus A b") == ["5: a genus's name is one word"]
  expect problems_in(glossary + "genus A\nspecies b")
    == ["6: expected a full name, as in 'species Viola odorata'"]
  expect problems_in(glossary + "genus A\nspecies A b\nspecies a B")
    == ["7: 'a B' is already described"]
  expect problems_in(glossary + "genus A\ncolour: red")
    == ["6: expected part, feature, count, measure, key, genus or species, or an indented line"]
}

test "a statement can't follow a declaration" {
  expect problems_in(glossary + "genus A\npart leaves on plant\n colour: red")
    == ["7: an indented line belongs below a genus or a species"]
}

test "input that isn't a list of species is refused" {
  expect problems_in("") == ["1: the file describes no species"]
  expect problems_in([0xff]) == ["1: the line isn't UTF-8"]
  expect problems_in("genus A\u{1b}") == ["1: the line has a control character"]
}

const meadow: Str = embed "../examples/meadow.flora"

test "a bad line anywhere in a file is refused, by its number" {
  bad = each(
    "  scent",
    "  smell: sweet",
    "  height: 9-3",
    "  habit: tall",
    "Genus Rosa",
    "species Rosa a",
  )
  lines = meadow.lines()
  for at in 0..=lines.size {
    problems = problems_in((lines[..at] + [bad] + lines[at..]).join("\n"))
    expect problems.size == 1 and problems[0].starts_with("{at + 1}: ")
  }
}

test "a part that's absent can't have anything described on it, at any depth" {
  expect problems_in(glossary + "genus A\n number: 5\n flowers: absent\nspecies A b")
    == ["6: 'number' is described, but line 7 says 'flowers: absent'"]
  expect problems_in(
    glossary + "genus A\nspecies A b\n flowers: absent\n petals: present\n colour: red"
  )
    == [
      "8: 'petals' is described, but line 7 says 'flowers: absent'",
      "9: 'colour' is described, but line 7 says 'flowers: absent'",
    ]
  expect problems_in(
    glossary + "genus A\nspecies A b\n flowers: absent\n petals: absent\n colour: unknown"
  ) == []
}

test "a part that's sometimes present can't be on one that's absent" {
  expect problems_in(
    glossary + "genus A\n flowers: absent\nspecies A b\n petals: present or absent"
  ) == ["8: 'petals' is described, but line 6 says 'flowers: absent'"]
}

test "a line that follows a lone CR isn't lost in a comment or a name" {
  heading = each("species A b  # rare", "species A b")
  expect problems_in(glossary + "genus A\n colour: red\n{heading}\r colour: white")
    == ["7: the line has a line break other than LF or CR LF"]
}

test "whatever breaks a line, the file is either read the same or refused at that line" {
  line_break = each("\r\n", "\r", "\u{b}", "\u{c}", "\u{85}", "\u{2028}", "\u{2029}")
  lines = meadow.lines()
  expected = parse(meadow)
  for at in 1..lines.size {
    text = lines[..at].join("\n") + line_break + lines[at..].join("\n")
    problems = problems_in(text)
    if problems.is_empty() {
      expect parse(text) == expected
    } else {
      expect line_break != "\r\n" and problems[0].starts_with("{at}: ")
    }
  }
}

const usual_states = [
  "round",
  "more or less round",
  "more or less flat",
  "two",
  "two or more",
  "three or fewer lobes",
  "more than half",
  "less than half",
  "orange",
  "pale (when dry)",
]

type StateIndex = Int where 0 <= it < 10

test "states are read just as they're declared, however a description joins them" (
  picks: List<(StateIndex, Bool)>,
  last: StateIndex,
) {
  var text = "", expected = values.only(last)
  for (at, has_comma) in picks {
    text.add("{usual_states[at]}{if has_comma { ", " } else { " or " }}")
    expected = values.merged(expected + values.only(at))
  }

  declaration = "feature shape on plant: {usual_states.join(", ")}"
  plants = parse("{declaration}\ngenus A\nspecies A b\n shape: {text}{usual_states[last]}")
  expect plants.features[0].states().join("|") == usual_states.join("|")
  expect plants.species[0].values(plants.features, 0) == expected
}

const remark_pieces = [" dry", ",", " or", " more", " fewer", ",thin", " (red, or green)", " ()"]

type RemarkPiece = Int where 0 <= it < 8
type Joint = Int where 0 <= it < 3

test "whatever is in a state's parentheses, it's read and printed whole" (
  remarks: [List<RemarkPiece>; 3],
  joints: [Joint; 3],
) {
  inside = remarks.map(pieces => pieces.map(at => remark_pieces[at]).join(""))
  (nut, berry, pod) = ("nut ({inside[0]})", "({inside[1]}) berry", "pod ({inside[2]}) with wings")
  between = joints.map(at => [", ", " or ", ", or "][at])
  plants = parse("""
    feature fruit on plant: {nut}{between[0]}{berry}{between[1]}{pod}
    genus A
    species A b
      fruit: {pod}{between[2]}{nut}
    """)

  fruit = plants.features[0]
  lead = phrases.for_lead(fruit.kind, plants.species[0].values(plants.features, 0))
  expect fruit.states() == [nut, berry, pod]
  expect wording.lead_text(fruit, lead) == "Fruit: {nut} or {pod}"
}

test "states are refused for their parentheses just when those don't pair up" (
  pieces: List<Joint>,
) {
  signs = pieces.map(at => ["(", ")", ", "][at])
  states = List.filled_by(signs.size, at => "s{at}{signs[at]}").join("") + "last"
  var unpaired = signs.join("").replace(", ", "")
  while unpaired.contains("()") { unpaired = unpaired.replace("()", "") }

  declared = problems_in(glossary + "feature fruit on plant: {states}\ngenus A\nspecies A b")
  described = problems_in(glossary + "genus A\nspecies A b\n {each("colour", "petals")}: {states}")
  if unpaired.is_empty() {
    expect declared.is_empty() and described.any(problem => problem.contains("isn't a state"))
  } else {
    expect declared == ["5: the parentheses in '{states}' don't pair up"]
    expect described == ["7: the parentheses in '{states}' don't pair up"]
  }
}
