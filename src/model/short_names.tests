// A model of `--short-names`, which works on printed keys and shares nothing with the naming
// module.
import random
import ../document { all_keys }
import ../parser
import ./floras { full_world, random_lacks, random_traits, usual_traits }

// Each genus's name, and the letter that it's shortened to.
const genus_letters: List<(Text, Text)> = [
  ("Geranium", "G"),
  ("Geum", "G"),
  ("Erodium", "E"),
  ("Ébenus", "É"),
  ("Acer", "A"),
  ("Aa", "A"),
]

fn genus_of(name: Str) -> Text { name.cut(' ').0 }

fn letter_of(name: Str) -> Text {
  genus_letters.first_where(pair => pair.0 == genus_of(name))?.1 else panic("it has no genus")
}

fn short_form(name: Str) -> Text { name.replace(genus_of(name), "{letter_of(name)}.") }

// Shortens the names in printed keys by hand, following README.md, and leaves all else as it is.
fn shortened_by_hand(keys: Str, everyone: [Text]) -> Text {
  var text = "", above = List<Text>()
  for line in keys.lines() {
    if line.contains("KEY") { above.clear() }
    name = everyone.first_where(each => line.ends_with(each)) else {
      text.add("{line}\n")
      continue
    }

    nearest = above.last_where(other => letter_of(other) == letter_of(name)) else ""
    is_short = genus_of(nearest) == genus_of(name)
      and genus_of(name).char_count() > 2
      and everyone.count(other => short_form(other) == short_form(name)) == 1
    text.add("{if is_short { line.replace(name, short_form(name)) } else { line }}\n")
    above.push(name)
  }

  text
}

// Spells out each short name as a reader would, by looking up the page for a genus with its letter.
fn spelt_out(keys: Str) -> Text {
  var text = "", given = List<Text>()
  for line in keys.lines() {
    if line.contains("KEY") { given.clear() }
    var whole: Text = line
    for word in line.words() {
      if genus_letters.any(pair => pair.0 == word) { given.push(word) }
      if word.char_count() != 2 or not word.ends_with(".") { continue }
      genus = given.last_where(each => each.starts_with(word.trim_suffix(".")))
        else panic("no genus has been given for {word}")
      whole = line.replace(word, genus)
    }

    text.add("{whole}\n")
  }

  text
}

test "short names follow the rules and read back as the full keys, in 500 floras" {
  set_time_limit(120s)
  for seed in 0..500 {
    var rng = random.new(seed), genera = genus_letters
    traits = if seed % 2 == 0 { usual_traits() } else { random_traits(edit rng) }
    world = full_world(traits, edit rng)
    rng.shuffle(edit genera)
    var file = world.file(traits).replace("G0", genera[0].0).replace("G1", genera[1].0)

    // Species in different genera may have the same epithet.
    if world.plants[0].genus != world.plants[1].genus { file = file.replace(" s1", " s0") }
    plants = parser.parse("{file}key bare without {random_lacks(traits, edit rng).join(", ")}")
    in_full = all_keys(plants, Int.max_value())
    short = all_keys(plants, Int.max_value(), :short)
    expect short == shortened_by_hand(in_full, plants.species.map(species => species.name))
    expect spelt_out(short) == in_full
  }
}
