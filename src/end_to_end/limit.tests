// Keys that need more couplets than their limit. test/runaway.sh has the largest.
import server/scenarios { CommandResult }
import ../main { main_heading, mistakes_reported, output_of, run_tool }

with scenarios

// Each genus has a feature of its own, and nothing tells it from the others. So each one doubles
// the key, which needs 2^genera - 1 couplets.
fn unrelated_genera(genera: Size) -> Text {
  var text = ""
  for at in 0..genera { text.add("feature f{at} on plant: red, white\n") }
  for at in 0..genera {
    text.add("genus G{at}\n")
    text.add("species G{at} alba\n  f{at}: white\nspecies G{at} rubra\n  f{at}: red\n")
  }

  text
}

// The main key has two couplets, and the flowerless key has three.
const three_violets = """
  part flowers on plant (easy)
  feature flower colour on flowers (easy): violet, white, yellow
  feature habit on plant: upright, creeping
  feature leaf hairs on plant: hairy, hairless
  genus Viola
  species Viola alba
    flower colour: white
    habit: creeping
    leaf hairs: hairy
  species Viola lutea
    flower colour: yellow
    habit: upright
    leaf hairs: hairless
  species Viola riviniana
    flower colour: violet
    habit: upright or creeping
    leaf hairs: hairy or hairless
  """

pub fn expect_too_long(run: CommandResult, name: Str, limit: Int) {
  expect run.exit_code == 4
  expect run.stdout == ""
  expect run.stderr.lines()[0] == "florakey: the {name} key needs more than {limit} couplets"
}

test "a key that runs away isn't printed" {
  set_time_limit(120s)
  expect_too_long(run_tool("", unrelated_genera(14)), "main", 10_000)
}

test "mistakes are reported before a key is found to be too long" {
  expect mistakes_reported("", unrelated_genera(30) + "  scent: sweet\n")
    == "standard input:181: 'scent' isn't declared above\n"
}

test "a key with exactly the limit is printed, and one that isn't asked for isn't counted" {
  couplets = """
    1a.     Flower colour: violet ...................... Viola riviniana
    1b.     Flower colour: white or yellow ............. 2

    2a (1). Flower colour: white ....................... Viola alba
    2b.     Flower colour: yellow ...................... Viola lutea

    """

  expect output_of("--max-couplets 2 --only main", three_violets) == main_heading + couplets
  expect run_tool(
    "--max-couplets 1 --only flowerless",
    three_violets.replace("on plant:", "on flowers:"),
  ).exit_code == 0
}

test "each key is counted by itself, and neither is printed if one is too long" {
  expect_too_long(run_tool("--max-couplets 1", three_violets), "main", 1)
  expect_too_long(run_tool("--max-couplets 2", three_violets), "flowerless", 2)
  expect_too_long(run_tool("--max-couplets 1 --only flowerless", three_violets), "flowerless", 1)
  expect output_of("--max-couplets 3", three_violets) == output_of("", three_violets)
}

test "the first further key that's too long is named" {
  keys = "\nkey cut without habit\nkey faded without flower colour\nkey grey without flower colour"
  descriptions = three_violets.replace("on flowers", "on plant") + keys
  expect_too_long(run_tool("--max-couplets 2", descriptions), "faded", 2)
}

test "a key that's made by --without has a limit, and is counted by itself" {
  expect_too_long(run_tool("--max-couplets 2 --without flowers", three_violets), "incomplete", 2)

  expect run_tool("--max-couplets 2 --without habit", three_violets).exit_code == 0
}

test "a key that's too long comes with advice" {
  run = run_tool("--max-couplets 1", three_violets)
  for word in ["Describe", "--only", "--max-couplets"] { expect run.stderr.contains(word) }
}
