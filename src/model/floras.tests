// Draws small floras for the tests that use a model, and writes them out as files.
import random
import ../editions
import ../flora { Edition, Flora }

pub table Sort | keyword: Str | details: Str {
  part         | "part"       | ""
  choice       | "feature"    | ": oval, round, lobed, linear"
  count        | "count"      | ""
  measure      | "measure"    | ": cm"
}

// What a description may say. It lists one or two of these. Some ranges are just a millionth apart.
pub fn Sort.phrases(self) -> List<Str> {
  match self {
    :part => ["present", "absent"]
    :choice => ["oval", "round", "lobed", "linear"]
    :count => ["3", "4", "5", "0", "3 to 5", "4 to 12", "6 to 9", "10 or more", "5 or more"]
    :measure => [
      "1 to 2", "2 to 3.5", "4 to 6", "7", "0 to 1", "1 to 8", "5.5 to 12", "10 or more",
      "3 or more", "6.000001 to 6.5", "0.5 to 3.999999", "2.000002",
    ]
  }
}

// No sort has more phrases than this, so a Pick can reach any of them.
const most_phrases = 12

expect Sort.all.all(sort => sort.phrases().size <= most_phrases)

// A part or a feature. `parts` names the part that it's on, the part which that is on, and so on.
pub data Trait {
  name: Text,
  sort: Sort,
  parts: List<Text> = [],
  is_marked_floral: Bool = false,
  phrase_count: Int = most_phrases,  // Its descriptions only use this many of its sort's phrases.
}

// With few traits and few phrases, species often overlap.
pub fn usual_traits() -> List<Trait> {
  [
    Trait { name: "leaves", sort: :part },
    Trait { name: "shape", sort: :choice, parts: ["leaves"] },
    Trait { name: "flowers", sort: :part },
    Trait { name: "petals", sort: :part, parts: ["flowers"] },
    Trait { name: "number", sort: :count, parts: ["petals", "flowers"], phrase_count: 3 },
    Trait { name: "height", sort: :measure, phrase_count: 4 },
  ]
}

// Any sort of trait may be on any part, may be floral, and may have "on" in its name.
pub fn random_traits(edit rng: random.Rng) -> List<Trait> {
  var traits = List<Trait>()
  for at in 0..1 + rng.below(most_traits) {
    places = traits.filter(each => each.sort is :part).map(part => [part.name] + part.parts)
    parts = places.get(rng.below(places.size + 1)) else List<Text>()
    sort = if at < 3 and rng.below(2) == 0 { Sort.part } else { Sort.all[rng.below(4)] }
    is_flowers = at == 1 and sort is :part and rng.below(2) == 0
    suffix = ["", "", " flowers", " on {parts.first() else "plant"}"][rng.below(4)]
    name = if is_flowers { "flowers" } else { "t{at}{suffix}" }
    traits.push(Trait { name, sort, parts, is_marked_floral: rng.below(6) == 0 })
  }

  traits
}

pub const most_traits = 8
const most_plants = 8

// Chooses one of a trait's phrases, counting round again if it has fewer.
pub type Pick = Int where 0 <= it < most_phrases

fn random_pick(edit rng: random.Rng) -> Pick { rng.below(most_phrases) }

pub type Said = nothing | unknown | one(Pick) | two(Pick, Pick)
pub type Genus = Int where 0 <= it < 2
pub type Position = Int where 0 <= it < most_plants

// It's a variety only if `variety_of` is the position of an earlier plant, and then it has that
// one's genus.
pub data Plant { genus: Genus, said: [Said; most_traits], variety_of: Position? = none }

pub data World {
  eases: [flora.Ease; most_traits],
  genera: [[Said; most_traits]; 2],
  plants: List<Plant>,
} where 1 <= plants.size <= most_plants

// The text after the colon, by the name of each trait that's mentioned.
pub type Written = Map<Text, Text>

// Leaves out what's said about an absent part, since such a file is refused.
fn written(traits: [Trait], said: [Said], inherited: Written) -> Written {
  var own = Written()
  for at, feature in traits {
    if feature.parts.any(part => (own.get(part) else inherited.get(part)) == "absent") { continue }

    phrases = feature.sort.phrases()
    count = min(phrases.size, feature.phrase_count)
    match said[at] {
      :nothing => {}
      :unknown => own[feature.name] = "unknown"
      :one(a) => own[feature.name] = phrases[a % count]
      :two(a, b) =>
        own[feature.name] = Set.of([phrases[a % count], phrases[b % count]]).keys().join(" or ")
    }
  }

  own
}

pub data Described { name: Text, inherited: Written, own: Written }

pub fn Described.says(self, feature: Trait) -> Text? {
  @own.get(feature.name) else @inherited.get(feature.name)
}

pub fn World.described(self, traits: [Trait]) -> List<Described> {
  var described = List<Described>()
  for at, plant in @plants {
    var name = "G{plant.genus} s{at}", inherited = written(traits, @genera[plant.genus], Map())
    if described.get(plant.variety_of else at) is some(species) {
      name = "{species.name} var. v{at}"
      inherited = species.inherited
      for feature, phrase in species.own { inherited[feature] = phrase }
    }

    described.push(Described { name, inherited, own: written(traits, plant.said, inherited) })
  }

  described
}

pub fn World.file(self, traits: [Trait]) -> Text {
  var text = ""
  for at, feature in traits {
    place = feature.parts.first() else "plant"
    notes = "{@eases[at].name}{if feature.is_marked_floral { ", floral" } else { "" }}"
    text.add("{feature.sort.keyword} {feature.name} on {place} ({notes}){feature.sort.details}\n")
  }

  for at, said in @genera {
    text.add("genus G{at}\n{statements(written(traits, said, Map()))}")
  }

  for species in @described(traits) {
    text.add("species {species.name}\n{statements(species.own)}")
  }

  text
}

fn statements(own: Written) -> Text { own.map((name, phrase) => "  {name}: {phrase}\n").join("") }

// Generated worlds are mostly tiny and nearly silent, so these are fuller.
pub fn full_world(traits: [Trait], edit rng: random.Rng) -> World {
  var eases = [flora.Ease.easy; most_traits], plants = List<Plant>()
  var genera = [[Said.nothing; most_traits]; 2]
  for at in 0..traits.size { eases[at] = flora.Ease.all[rng.below(3)] }
  for edit genus in genera { genus = random_description(traits, edit rng) }
  for _ in 0..2 + rng.below(most_plants - 1) {
    plants.push(Plant { genus: rng.below(2), said: random_description(traits, edit rng) })
  }

  World { eases, genera, plants }
}

fn random_description(traits: [Trait], edit rng: random.Rng) -> [Said; most_traits] {
  var description = [Said.nothing; most_traits]
  for at, feature in traits {
    twelfth = rng.below(12)
    description[at] = match twelfth {
      0..=2 => :nothing
      3 => :unknown
      4..=7 => :two(random_pick(edit rng), random_pick(edit rng))

      // A part is mostly present, or there would be little else to describe.
      _ if feature.sort is :part and rng.below(3) > 0 => :one(0)
      else => :one(random_pick(edit rng))
    }
  }

  description
}

// Returns the names of one to three things to do without, which may repeat.
pub fn random_lacks(traits: [Trait], edit rng: random.Rng) -> List<Text> {
  names = traits.map(feature => feature.name) + ["flowers"]
  var lacks = List<Text>()
  for _ in 0..=rng.below(3) { lacks.push(names[rng.below(names.size)]) }
  lacks
}

pub const usual_keys = ["main", "flowerless"]

// Returns the key that these options ask for.
pub fn edition_for(plants: Flora, only: Str, without: [Text]) -> Edition {
  editions.chosen(plants, only, without) else panic("a key was named")
}
