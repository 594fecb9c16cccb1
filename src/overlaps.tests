// A model of the quarter rule in README.md. It works on lists of the numbers that a specimen may
// show, and shares none of the code's arithmetic on ranges.
import random
import ./fixtures { key_of }
import ./key { Key }
import ./parser

// Descriptions use whole numbers below this one, which stands for all those past the last of them.
const beyond = 10

// Specimens are tried at each of a scale's steps, and `step_value` is a step as the key holds it.
table Scale | declaration: Str               | steps: Int | step_value: Int {
  count     | "count count on plant"         | 1          | 1
  measure   | "measure measure on plant: mm" | 4          | 250_000
}

// Numbers in order, counted in a scale's steps. There are none if a species has been ruled out.
type Numbers = List<Int>

// What a species says of one scale, and which of those numbers the leads so far have left it.
data Said { text: Text, numbers: Numbers }

// It has something to say for each scale.
data Plant { position: Size, said: List<Said> }

fn Scale.numbers(self, low: Int, high: Int) -> Numbers {
  List.filled_by((high - low) * @steps + 1, step => low * @steps + step)
}

fn random_range(scale: Scale, edit rng: random.Rng) -> Said {
  low = rng.below(beyond - 3)
  if rng.below(4) == 0 {
    return Said { text: "{low} or more", numbers: scale.numbers(low, beyond) }
  }

  high = low + rng.below(beyond - low)
  Said { text: "{low}-{high}", numbers: scale.numbers(low, high) }
}

fn random_said(scale: Scale, edit rng: random.Rng) -> Said {
  if rng.below(5) == 0 {
    return Said { text: "unknown", numbers: scale.numbers(0, beyond) }
  }

  first = random_range(scale, edit rng)
  if rng.below(4) > 0 { return first }

  second = random_range(scale, edit rng)
  Said {
    text: "{first.text}, {second.text}",
    numbers: Set.of(first.numbers + second.numbers).keys().sorted(),
  }
}

// The species choose among a few descriptions, so they often have the same one.
fn random_plants(edit rng: random.Rng) -> List<Plant> {
  var plants = List.filled_by(2 + rng.below(5), position => Plant { position, said: [] })
  for scale in Scale.all {
    choices = List.filled_by(1 + rng.below(4), _ => random_said(scale, edit rng))
    for edit plant in plants { plant.said.push(choices[rng.below(choices.size)]) }
  }

  plants
}

fn file_for(plants: [Plant]) -> Text {
  var text = Scale.all.map(scale => "{scale.declaration}\n").join("") + "genus X\n"
  for plant in plants {
    text.add("species X {plant.position}\n")
    for at, scale in Scale.all { text.add("  {scale.name}: {plant.said[at].text}\n") }
  }

  text
}

// Returns the different ranges that the species who describe a scale have left.
fn described(plants: [Plant], at: Size) -> List<Numbers> {
  known = plants.map(plant => plant.said[at]).filter(said => said.text != "unknown")
  Set.of(known.map(said => said.numbers)).keys()
}

fn has_a_gap(ranges: [Numbers]) -> Bool {
  ranges.any(one => ranges.any(other => not one.any(number => other.has(number))))
}

fn Scale.is_enough(self, own: Numbers, whole: Numbers) -> Bool {
  if whole.has(beyond * @steps) { return not own.is_empty() }

  // Leads meet at a half or a whole unit, so each odd quarter stands for half a unit of length.
  if self is :measure and whole.any(number => number % 2 == 1) {
    return 4 * own.count(number => number % 2 == 1) >= whole.count(number => number % 2 == 1)
  }

  4 * own.size >= whole.size
}

// Returns each range's own numbers, if they're worth a couplet.
fn worth_splitting(scale: Scale, ranges: [Numbers]) -> List<Numbers> {
  if ranges.size < 2 { return [] }
  ranges.filter_map(whole => {
    own = whole.filter(number => ranges.count(range => range.has(number)) == 1)
    if scale.is_enough(own, whole) { own } else { none }
  })
}

fn after_lead(plants: [Plant], at: Size, lead: Values) -> List<Plant> {
  var left = copy plants
  for edit plant in left {
    plant.said[at].numbers.retain(
      number => values.includes(lead, number * Scale.all[at].step_value)
    )
  }

  left.filter(plant => not plant.said[at].numbers.is_empty())
}

fn check_couplets(tree: Key, plants: [Plant]) {
  match tree {
    :ending(ending) => {
      expect ending.candidates == plants.map(plant => plant.position)
      for at, scale in Scale.all {
        expect not has_a_gap(described(plants, at))
        expect worth_splitting(scale, described(plants, at)) == []
      }
    }
    :couplet(at, first, second) => {
      split_off = after_lead(plants, at, first.values)
      if not has_a_gap(described(plants, at)) {
        [own] = described(split_off, at) else panic("the first lead isn't for just one range")
        expect worth_splitting(Scale.all[at], described(plants, at)).has(own)
      }

      check_couplets(first.next, split_off)
      check_couplets(second.next, after_lead(plants, at, second.values))
    }
  }
}

test "overlapping numbers are asked about just when the quarter rule says so" {
  for seed in 0..2000 {
    var rng = random.new(seed)
    plants = random_plants(edit rng)
    check_couplets(key_of(parser.parse(file_for(plants))), plants)
  }
}

test "a lead for one set reaches as far as the others allow" {
  sets = [values.between(2, 9), values.between(4, 7), values.between(6, 20)]
  expect exclusive_values(sets) == [values.between(2, 3), [], values.between(10, 20)]
  expect exclusive_lead(sets, 0) == values.between(0, 3)
  expect exclusive_lead(sets, 2) == values.between(10, values.unlimited)
}
