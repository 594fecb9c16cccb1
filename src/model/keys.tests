// A model of the spec. It follows each printed key of a small flora with every specimen, as a
// botanist would. It shares nothing with the code but the text that goes in and out.
import random
import ../document
import ../parser
import ./floras {
  Described, Sort, Trait, World, edition_for, full_world, random_lacks, random_traits, usual_keys,
  usual_traits,
}
import ./pages { Printed, is_true_of, read_leads, read_only_ending }

fn is_floral(traits: [Trait], feature: Trait) -> Bool {
  traits.any(
    other => (other.name == feature.name or feature.parts.has(other.name))
      and (other.is_marked_floral or (other.sort is :part and other.name.ends_with("flowers")))
  )
}

fn is_missing(traits: [Trait], feature: Trait, lacked: [Text]) -> Bool {
  lacked.any(name => name == feature.name or feature.parts.has(name))
    or (lacked.has("flowers") and is_floral(traits, feature))
}

fn allows(traits: [Trait], species: Described, feature: Trait, observed: Str) -> Bool {
  if species.says(feature) is some(phrase) {
    return phrase == "unknown" or is_true_of(phrase, observed)
  }

  observed != "absent" or not traits.any(inner => {
    phrase = species.says(inner) else "unknown"
    inner.parts.has(feature.name) and phrase != "unknown" and not phrase.contains("absent")
  })
}

// Returns what a specimen may show. For a number, that's each one that the phrases mention, and
// those just beside it. A real measurement can also fall between two millionths.
fn observations(sort: Sort, phrases: [Text]) -> List<Text> {
  if sort is :part | :choice { return sort.phrases().map(phrase => "{phrase}") }

  steps: List<F64> = if sort is :count { [0.0, 1.0] } else { [0.0, 0.0000005, 0.000001, 0.5] }
  mentioned = "0 1000 {phrases.join(" ")}".replace(",", "").words().filter_map(w => w.to_float())
  near = mentioned.flat_map(n => steps.flat_map(step => [n - step, n + step]))
  Set.of(near.filter(n => n >= 0.0).map(n => n.to_fixed(7))).keys()
}

// A batch of specimens: one for each combination of these observations, by the trait's name. A
// specimen only shows a trait if its parts are all present.
type Batch = Map<Text, List<Text>>

fn may_show(batch: Batch, feature: Trait) -> Bool {
  feature.parts.all(part => batch[part].has("present"))
}

// A printed key, the traits that its specimens can show, and all the specimens of each species.
data Trial {
  leads: List<Printed>,
  has_couplets: Bool,
  traits: List<Trait>,
  visible: List<Trait>,
  everyone: List<Described>,
  specimens: Map<Text, Batch>,
}

// Has the program print a key, and gathers the specimens to try on it.
fn Trial.new(traits: [Trait], world: World, only: Str, without: [Text]) -> Trial {
  plants = parser.parse(world.file(traits))
  page = document.one_key(plants, edition_for(plants, only, without), Int.max_value())
  has_couplets = not page.contains("No choices")
  leads = if has_couplets { read_leads(page) } else { [read_only_ending(page)] }

  lacked: List<Text> = if only == "flowerless" { without + ["flowers"] } else { without }
  visible = traits.filter(feature => not is_missing(traits, feature, lacked))
  everyone = world.described(traits)
  all = all_specimens(visible, everyone, leads)
  specimens = Map.of(everyone, species => (species.name, fitting(traits, visible, species, all)))
  Trial { leads, has_couplets, traits, visible, everyone, specimens }
}

// Returns specimens for all that the descriptions or the leads say of the visible traits.
fn all_specimens(visible: [Trait], everyone: [Described], leads: [Printed]) -> Batch {
  readings = leads.map(lead => lead.reading())
  Map.of(visible, feature => {
    printed = readings.filter(reading => reading.0 == feature.name).map(reading => reading.1)
    described = everyone.filter_map(species => species.says(feature))
    (feature.name, observations(feature.sort, printed + described))
  })
}

// Returns those of a batch that fit a species.
fn fitting(traits: [Trait], visible: [Trait], species: Described, batch: Batch) -> Batch {
  Map.of(visible, feature => {
    (feature.name, batch[feature.name].filter(seen => allows(traits, species, feature, seen)))
  })
}

// The specimens that end at one lead, by the name of their species.
type Arrivals = Map<Text, Batch>

// Takes each species' specimens through the key, and returns the ones that end at each lead.
fn Trial.walk(self) -> List<Arrivals> {
  var reached = List.filled(@leads.size, Arrivals())
  for name, batch in @specimens {
    if @has_couplets { @follow(1, name, batch, edit reached) } else { reached[0][name] = batch }
  }

  reached
}

// Takes some of a species' specimens from a couplet to their endings. They have to be able to
// answer each question on the way.
fn Trial.follow(self, couplet: Int, species: Str, batch: Batch, edit reached: List<Arrivals>) {
  pair = [2 * couplet - 2, 2 * couplet - 1]
  name = @leads[pair[0]].reading().0
  expect @leads[pair[1]].reading().0 == name
  feature = @visible.first_where(each => each.name == name) else panic("{name} can't be seen")
  for part in feature.parts { expect batch[part] == ["present"] }

  sides = pair.map(at => {
    phrase = @leads[at].reading().1
    batch[name].filter(observed => is_true_of(phrase, observed))
  })

  // Just one of the leads is true of each specimen.
  expect (sides[0] + sides[1]).sorted() == batch[name].sorted()
  for side, at in pair {
    if sides[side].is_empty() { continue }
    var rest = batch
    rest[name] = sides[side]
    if @leads[at].to[0].to_int() is some(next) {
      expect next > couplet
      @follow(next, species, rest, edit reached)
    } else {
      // A key is a tree, so there's only one way to each lead.
      expect not reached[at].has(species)
      reached[at][species] = rest
    }
  }
}

// Checks the names that a batch of specimens is given, against rule 4 in NOTES.md.
fn Trial.check_sharing(self, names: [Text], batch: Batch) {
  for feature in @visible {
    if not may_show(batch, feature) { continue }
    named = @everyone.filter(species => {
      names.has(species.name) and may_show(@specimens[species.name], feature)
    })

    for one in named {
      own = @specimens[one.name][feature.name]
      is_given = feature.sort is :part | :choice and (one.says(feature) else "unknown") != "unknown"
      for other in named {
        allowed = @specimens[other.name][feature.name]
        expect own.any(observed => allowed.has(observed))
        for observed in batch[feature.name] {
          if is_given and own.has(observed) { expect allowed.has(observed) }
        }
      }
    }
  }
}

// Returns what an ending should say that its species differ in. `arrived` has each one's specimens
// that get there, and so knows which of the visible parts the leads above have ruled out.
fn Trial.differences(self, arrived: Arrivals) -> Text {
  missing = @traits.filter(feature => not @visible.has(feature))
  differing = missing.filter(feature => {
    parts = @traits.filter(part => feature.parts.has(part.name))
    counted = @everyone.filter(species => {
      batch = arrived.get(species.name) else return false
      parts.all(part => {
        seen = batch.get(part.name) else return allows(@traits, species, part, "present")
        seen.has("present")
      })
    })

    possible = observations(feature.sort, counted.filter_map(species => species.says(feature)))
    allowed =
      counted.map(species => possible.filter(seen => allows(@traits, species, feature, seen)))
    allowed.any(one => allowed.any(other => not one.any(seen => other.has(seen))))
  })

  differing.map(feature => feature.name).join(", ")
}

// Checks what's printed after a lead, given the specimens that end there.
fn Trial.judge(self, lead: Printed, arrived: Arrivals) {
  for name, batch in arrived {
    expect lead.to.has(name)
    @check_sharing(lead.to, batch)
  }

  // No name is printed where none of that species' specimens could arrive.
  for name in lead.to { expect name.to_int() is not none or arrived.has(name) }
  expect lead.differences == @differences(arrived)
}

// A key is sound if each specimen that fits a species can answer every question on its way, and is
// given that species, none that rule 4 excludes, and the right `differ in` line.
fn expect_sound_key(traits: [Trait], world: World, only: Str, without: [Text] = []) {
  trial = Trial(traits, world, only, without)
  for at, arrived in trial.walk() { trial.judge(trial.leads[at], arrived) }
}

test "every specimen that fits a species is led to it, and to none that rule 4 excludes" (
  world: World,
) {
  set_time_limit(120s)
  for only in usual_keys { expect_sound_key(usual_traits(), world, only) }
}

test "the usual keys of 500 well-described floras are sound" {
  set_time_limit(120s)
  traits = usual_traits()
  for seed in 0..500 {
    var rng = random.new(seed)
    world = full_world(traits, edit rng)
    for only in usual_keys { expect_sound_key(traits, world, only) }
  }
}

test "the usual keys are sound, whatever parts and features are declared" (seed: Int) {
  set_time_limit(120s)
  var rng = random.new(seed)
  traits = random_traits(edit rng)
  world = full_world(traits, edit rng)
  for only in usual_keys { expect_sound_key(traits, world, only) }
}

test "the usual keys are sound for varieties, and for their own varieties" (seed: Int) {
  set_time_limit(120s)
  var rng = random.new(seed)
  traits = random_traits(edit rng)
  var world = full_world(traits, edit rng)
  for at in 1..world.plants.size { world.plants[at].variety_of = rng.below(at + 1) }
  for only in usual_keys { expect_sound_key(traits, world, only) }
}

test "a key is sound whatever is missing from it, in 1,000 floras" {
  set_time_limit(120s)
  for seed in 0..1000 {
    var rng = random.new(seed)
    traits = if seed % 2 == 0 { usual_traits() } else { random_traits(edit rng) }
    world = full_world(traits, edit rng)
    expect_sound_key(traits, world, usual_keys[rng.below(2)], random_lacks(traits, edit rng))
  }
}
