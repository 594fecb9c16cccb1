// A model of the spec. It writes out small floras, and then follows each printed key with every
// specimen, as a botanist would. It shares nothing with the code but the text that goes in and out.
import random
import ./parser

table Trait | declared: Str             | title: Str | part: Trait? | is_floral: Bool {
  leaves    | "part leaves on plant"    | "Leaves"   | none         | false
  shape     | "feature shape on leaves" | "Shape:"   | :leaves      | false
  flowers   | "part flowers on plant"   | "Flowers"  | none         | true
  petals    | "part petals on flowers"  | "Petals"   | :flowers     | true
  number    | "count number on petals"  | "Number:"  | :petals      | true
  height    | "measure height on plant" | "Height:"  | none         | false
}

// What a description may say of each trait. It lists one or more of these.
fn Trait.phrases(self) -> List<Str> {
  match self {
    :leaves | :flowers | :petals => ["present", "absent"]
    :shape => ["oval", "round", "lobed", "linear"]
    :number => ["3", "4", "5"]
    :height => ["1 to 2", "2 to 3.5", "4 to 6", "7"]
  }
}

// What a specimen may show.
fn Trait.observations(self) -> List<Text> {
  if self is :height { return List.filled_by(13, step => "{1.0 + F64(step) / 2.0}") }
  @phrases().map(phrase => "{phrase}")
}

fn Trait.is_on(self, other: Trait) -> Bool {
  @part is some(part) and (part == other or part.is_on(other))
}

// Reads phrases such as "oval or round", "3 to 5" and "more than 2 cm and at most 6 cm".
fn is_true_of(phrase: Str, observed: Str) -> Bool {
  choices = phrase
    .replace(" cm", "")
    .replace(" or more than", ", more than")
    .replace(" or more", " upward")
    .replace(", or ", ", ")
    .replace(" or ", ", ")
  choices.split_text(", ").any(choice => choice.split_text(" and ").all(term => {
    x = observed.to_float() else return term == observed
    match term.words().list() {
      ["less", "than", n] => x < number(n)
      ["more", "than", n] => x > number(n)
      ["at", "most", n] => x <= number(n)
      ["at", "least", n] => x >= number(n)
      [n, "upward"] => x >= number(n)
      [low, "to", high] => number(low) <= x <= number(high)
      ["exactly", n] | [n] => x == number(n)
      else => panic("can't read '{term}'")
    }
  }))
}

fn number(text: Str) -> F64 { text.to_float() else panic("'{text}' isn't a number") }

type Pick = Int where 0 <= it < 12
type Said = nothing | unknown | one(Pick) | two(Pick, Pick)
type Genus = Int where 0 <= it < 2
data Plant { genus: Genus, said: [Said; 6] }

data World { eases: [flora.Ease; 6], genera: [[Said; 6]; 2], plants: List<Plant> }
  where 1 <= plants.size <= 8

// The text after the colon, for each trait that's mentioned.
type Written = Map<Trait, Text>

// Leaves out what's said about an absent part, since such a file is refused.
fn written(said: [Said], inherited: Written) -> Written {
  var own = Written()
  for feature in Trait.all {
    if Trait.all.any(
      part => feature.is_on(part) and (own.get(part) else inherited.get(part)) == "absent"
    ) {
      continue
    }

    phrases = feature.phrases()
    match said[Int(feature)] {
      :nothing => {}
      :unknown => own[feature] = "unknown"
      :one(a) => own[feature] = phrases[a % phrases.size]
      :two(a, b) => own[feature] =
        Set.of([phrases[a % phrases.size], phrases[b % phrases.size]]).keys().join(" or ")
    }
  }

  own
}

data Described { name: Text, genus: Written, own: Written }

fn Described.says(self, feature: Trait) -> Text? { @own.get(feature) else @genus.get(feature) }

fn Described.allows(self, feature: Trait, observed: Str) -> Bool {
  if @says(feature) is some(phrase) { return phrase == "unknown" or is_true_of(phrase, observed) }

  observed != "absent" or not Trait.all.any(inner => {
    phrase = @says(inner) else "unknown"
    inner.is_on(feature) and phrase != "unknown" and not phrase.contains("absent")
  })
}

fn Described.may_show(self, feature: Trait) -> Bool {
  Trait.all.all(part => not feature.is_on(part) or @allows(part, "present"))
}

fn World.described(self) -> List<Described> {
  List.filled_by(@plants.size, at => {
    plant = @plants[at]
    genus = written(@genera[plant.genus], Map())
    Described { name: "G{plant.genus} s{at}", genus, own: written(plant.said, genus) }
  })
}

fn World.file(self) -> Text {
  var text = ""
  for feature in Trait.all {
    details = match feature {
      :shape => ": oval, round, lobed, linear"
      :height => ": cm"
      else => ""
    }

    text.add("{feature.declared} ({@eases[Int(feature)].name}){details}\n")
  }

  for at, said in @genera { text.add("genus G{at}\n{statements(written(said, Map()))}") }
  for species in @described() {
    text.add("species {species.name}\n{statements(species.own)}")
  }

  text
}

fn statements(own: Written) -> Text {
  own.map((feature, phrase) => "  {feature.name}: {phrase}\n").join("")
}

// A specimen only has entries for what can be seen on it.
type Specimen = Map<Trait, Text>

fn all_specimens(edition: Edition) -> List<Specimen> {
  var specimens: List<Specimen> = [Map()]
  for feature in Trait.all {
    if feature.is_floral and edition is :flowerless { continue }
    specimens = specimens.flat_map(specimen => {
      if feature.part is some(part) and specimen.get(part) != "present" { return [specimen] }
      feature.observations().map(observed => {
        var longer = specimen
        longer[feature] = observed
        longer
      })
    })
  }

  specimens
}

// A lead as it's printed. `to` holds a couplet's number, or names.
data Printed { words: Text, to: List<Text> }

// Returns the leads in order, having checked their labels.
fn read_leads(page: Str) -> List<Printed> {
  var leads = List<Printed>()
  for line in page.cut_text("\n\n").1.map(body => body.lines()) else [] {
    var rest = line.trim()
    if rest.is_empty() { continue }
    if not line.starts_with(" ") {
      expect line.starts_with("{leads.size / 2 + 1}{if leads.size % 2 == 0 { "a" } else { "b" }}")
      leads.push(Printed { words: "", to: [] })
      rest = (line.cut('.').1 else "").trim()
    }

    edit lead = leads[leads.size - 1]
    if not lead.to.is_empty() {
      lead.to.push(rest.trim_prefix("or "))
      continue
    }

    (words, after) = rest.cut_text(" ...")
    lead.words = "{lead.words} {words}".trim()
    if after is some(destination) { lead.to.push(destination.trim_chars(".").trim()) }
  }

  leads
}

// Returns the position of the lead at which the specimen ends.
fn follow(leads: [Printed], specimen: Specimen, couplet: Int = 1) -> Int {
  fitting = [2 * couplet - 2, 2 * couplet - 1].filter(at => {
    (title, phrase) = leads[at].words.cut(' ')
    feature = Trait.all.first_where(known => known.title == title) else panic("what's {title}?")
    observed = specimen.get(feature) else panic("asked about {title}, which can't be seen")
    is_true_of(phrase else "", observed)
  })

  expect fitting.size == 1
  next = leads[fitting[0]].to[0].to_int() else return fitting[0]
  expect next > couplet
  follow(leads, specimen, next)
}

fn is_told_apart(a: Described, b: Described, feature: Trait) -> Bool {
  a.may_show(feature)
    and b.may_show(feature)
    and not feature.observations()
      .any(value => a.allows(feature, value) and b.allows(feature, value))
}

fn check_key(world: World, edition: Edition) {
  page = one_key(parser.parse(world.file()), edition)
  everyone = world.described()
  has_couplets = not page.contains("No choices")
  leads = if has_couplets {
    read_leads(page)
  } else {
    [Printed { words: "", to: everyone.map(each => each.name) }]
  }

  var reached = Set<(Int, Text)>()
  for specimen in all_specimens(edition) {
    fitted =
      everyone.filter(species => specimen.all((feature, seen) => species.allows(feature, seen)))
    if fitted.is_empty() { continue }

    ending = if has_couplets { follow(leads, specimen) } else { 0 }
    for species in fitted {
      expect leads[ending].to.has(species.name)
      reached.add((ending, species.name))
    }

    named = everyone.filter(species => leads[ending].to.has(species.name))
    for feature, _ in specimen {
      expect not named.any(a => named.any(b => is_told_apart(a, b, feature)))
    }
  }

  // No name is printed where none of that species' specimens could arrive.
  for at, lead in leads {
    for name in lead.to { expect name.to_int() is not none or reached.has((at, name)) }
  }
}

test "every specimen that fits a species is led to it, among only those that it overlaps" (
  world: World,
  edition: Edition,
) {
  set_time_limit(120s)
  check_key(world, edition)
}

// Generated worlds are mostly tiny and nearly silent, so these are fuller.
fn full_world(seed: Int) -> World {
  var rng = random.new(seed)
  var eases = [flora.Ease.easy; 6], genera = [[Said.nothing; 6]; 2], plants = List<Plant>()
  for edit ease in eases { ease = flora.Ease.all[rng.below(3)] }
  for edit genus in genera { genus = random_description(edit rng) }
  for _ in 0..2 + rng.below(7) {
    plants.push(Plant { genus: rng.below(2), said: random_description(edit rng) })
  }

  World { eases, genera, plants }
}

fn random_description(edit rng: random.Rng) -> [Said; 6] {
  var description = [Said.nothing; 6]
  for at, edit said in description {
    // A part is mostly present, or there would be little else to describe.
    is_part = Trait.all[at].phrases().has("present")
    said = match rng.below(12) {
      0..=2 => :nothing
      3 => :unknown
      4..=7 => :two(rng.below(12), rng.below(12))
      else => :one(if is_part and rng.below(3) > 0 { 0 } else { rng.below(12) })
    }
  }

  description
}

test "the same holds of 500 fuller floras" {
  set_time_limit(120s)
  for seed in 0..500 {
    for edition in Edition.all { check_key(full_world(seed), edition) }
  }
}

const meadow: [u8] = embed "../examples/meadow.flora"

// Changes one byte of the example, or cuts it off there.
test "a damaged file gives a key or a list of problems" (position: u16, new_byte: u8?) {
  var input = copy meadow
  at = Int(position) % input.size
  if new_byte is some(byte) { input[at] = byte } else { input.truncate(at) }
  plants = parser.parse(input) catch invalid {
    expect not invalid.problems.is_empty()
    return
  }

  keys = both_keys(plants)
  for species in plants.species { expect keys.count(species.name) >= 1 }
}
