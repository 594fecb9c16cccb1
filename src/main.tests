// These tests run the real main on a simulated machine.
import server/scenarios { CommandResult, run_command, start_command }

with scenarios

const violets = """
  part flowers on plant
  part petals on flowers
  feature petal colour on petals: violet, yellow
  genus Viola
    petal colour: violet
  species Viola odorata
  species Viola lutea
    petal colour: yellow
  """

pub const main_heading =
  "MAIN KEY\nFor complete specimens, with flowers if the species has any.\n\n"

const main_key = main_heading + """
  1a. Petal colour: violet ....................... Viola odorata
  1b. Petal colour: yellow ....................... Viola lutea

  """

const flowerless_key = """
  KEY TO SPECIMENS WITHOUT FLOWERS

  No choices are needed or possible. The specimen is:
    Viola lutea
    or Viola odorata
    (differ in: petal colour)

  """

const both_keys = main_key + "\n\n" + flowerless_key

const meadow: Str = embed "../examples/meadow.flora"
const meadow_keys: Str = embed "../examples/meadow.key"

const bad = violets + "\n  scent: sweet\n  petals: some"
const violet_files: [(Str, [u8])] = [("violets", violets), ("bad", bad)]

// Runs the tool once, on a machine that has just these files.
pub fn run_tool(options: Str, input: Str = "", files: [(Str, [u8])] = []) -> CommandResult {
  var run = CommandResult {}
  scenarios.run(main, autostart: false, files: files, () => {
    run = run_command(options, input: input)
  })

  run
}

// Returns what the tool prints, having checked that it succeeds with no message.
pub fn output_of(options: Str, input: Str = "", files: [(Str, [u8])] = []) -> Text {
  run = run_tool(options, input, files)
  expect run.exit_code == 0 and run.stderr == ""
  run.stdout
}

// Returns the tool's messages, having checked that it exits with 1 and prints no key.
pub fn mistakes_reported(options: Str, input: Str = "", files: [(Str, [u8])] = []) -> Text {
  run = run_tool(options, input, files)
  expect run.exit_code == 1 and run.stdout == ""
  run.stderr
}

// Returns the main key's couplets, as the tool prints them.
pub fn main_couplets(descriptions: Str) -> Text {
  output_of("--only main", descriptions).strip_prefix(main_heading)
    else panic("the key has no heading")
}

test "descriptions come from a file or from standard input" {
  expect output_of("violets", files: violet_files) == both_keys
  expect output_of("", violets) == both_keys
  expect output_of("-", violets) == both_keys
}

test "the example's keys are as they're saved" { expect output_of("", meadow) == meadow_keys }

test "either key can be printed alone" {
  expect output_of("--only main violets", files: violet_files) == main_key
  expect output_of("--only flowerless violets", files: violet_files) == flowerless_key
}

test "a key that asks nothing about flowers isn't printed twice" {
  expect output_of("", violets.replace("flowers", "shoots"))
    == main_key
      + "\n\nKEY TO SPECIMENS WITHOUT FLOWERS\n\n"
      + "The main key asks nothing about flowers, so use that.\n"
}

test "mistakes are reported with their lines, and no key is printed" {
  expect mistakes_reported("bad", files: violet_files)
    == "bad:9: 'scent' isn't declared above\n"
      + "bad:10: 'some' isn't a state of petals: present, absent\n"

  expect mistakes_reported("", "") == "standard input:1: the file describes no species\n"
}

test "a missing file or a wrong option exits with 2" {
  expect run_tool("x", files: violet_files)
    == CommandResult { exit_code: 2, stderr: "florakey: \"x\": no such file or folder\n" }
  expect run_tool("--colour").exit_code == 2
  expect run_tool("--help").stdout.contains("usage")
}

test "a reader that goes away ends the tool with 141" {
  scenarios.run(main, autostart: false, files: violet_files, () => {
    process = start_command("violets")
    process.close_output()
    expect process.wait_for_exit(1m) == 141
  })
}

test "a species that nobody has measured doesn't hide the question" {
  descriptions = """
    measure petal length on plant (easy): mm
    genus Geranium
    species Geranium purpureum
      petal length: 5-9
    species Geranium robertianum
      petal length: 8-14
    species Geranium incertum
    """

  couplets = """
    1a.     Petal length: more than 9 mm ............... Geranium incertum
                                                      or Geranium robertianum
    1b.     Petal length: at most 9 mm ................. 2

    2a (1). Petal length: less than 8 mm ............... Geranium incertum
                                                      or Geranium purpureum
    2b.     Petal length: at least 8 mm ................ Geranium incertum
                                                      or Geranium purpureum
                                                      or Geranium robertianum

    """

  expect main_couplets(descriptions) == couplets
}

test "species with the same range are split off together" {
  descriptions = """
    measure petal length on plant (easy): mm
    genus Viola
    species Viola arvensis
      petal length: 5-10
    species Viola kitaibeliana
      petal length: 5-10
    species Viola lutea
      petal length: 10-20
    species Viola tricolor
      petal length: 10-20
    """

  couplets = """
    1a.     Petal length: more than 10 mm .............. Viola lutea
                                                      or Viola tricolor
    1b.     Petal length: at most 10 mm ................ 2

    2a (1). Petal length: less than 10 mm .............. Viola arvensis
                                                      or Viola kitaibeliana
    2b.     Petal length: at least 10 mm ............... Viola arvensis
                                                      or Viola kitaibeliana
                                                      or Viola lutea
                                                      or Viola tricolor

    """

  expect main_couplets(descriptions) == couplets
}

test "a range with no end is split off by however few numbers" {
  descriptions = """
    count stamens on plant
    genus Ranunculus
    species Ranunculus aquatilis
      stamens: 10 or more
    species Ranunculus trichophyllus
      stamens: 5 or more
    """

  couplets = """
    1a. Stamens: 5 to 9 ............................ Ranunculus trichophyllus
    1b. Stamens: 10 or more ........................ Ranunculus aquatilis
                                                  or Ranunculus trichophyllus

    """

  expect main_couplets(descriptions) == couplets
}

test "a number is only asked about if two species describe it differently" {
  descriptions = """
    measure height on plant (easy): cm
    count stamens on plant
    genus Salix
    species Salix lucida
      stamens: 2-12
      height: 100-600
    species Salix pentandra
      stamens: 2-12
      height: 100-600
    species Salix triandra
      stamens: 2-4
    """

  couplets = """
    1a. Stamens: 5 to 12 ........................... Salix lucida
                                                  or Salix pentandra
    1b. Stamens: 2 to 4 ............................ Salix lucida
                                                  or Salix pentandra
                                                  or Salix triandra

    """

  expect main_couplets(descriptions) == couplets
}

test "--max-couplets takes any whole number of 1 or more" {
  for right in ["1", "007", "9223372036854775807", "9".repeat(30)] {
    expect output_of("--max-couplets {right} violets", files: violet_files) == both_keys
  }

  for wrong in ["0", "00", "-1", "2.5", "1e3", "10,000", "many", ""] {
    run = run_tool("violets --max-couplets {wrong}", files: violet_files)
    expect run.exit_code == 2 and run.stdout == ""
  }
}

test "an unknown name is a wrong option, which is reported after any mistakes" {
  (options, message) = each(
    ("--only sterile", "no key called 'sterile' has been declared"),
    ("--only incomplete --without petals", "no key called 'incomplete' has been declared"),
    ("--without stipules", "no part or feature called 'stipules' has been declared"),
    ("--without petals --without plant", "'plant' means the whole plant, and can't be missing"),
  )

  expect run_tool("{options} violets", files: violet_files)
    == CommandResult { exit_code: 2, stderr: "florakey: {message}\n" }
  expect run_tool("{options} bad", files: violet_files) == run_tool("bad", files: violet_files)
}

test "a subspecies has its species' colour" {
  descriptions = """
    feature colour on plant (easy): violet, yellow
    feature habit on plant: upright, creeping
    genus Viola
      colour: violet
    species Viola odorata
    species Viola lutea
      colour: yellow
      habit: creeping
    species Viola lutea subsp. sudetica
      habit: upright
    """

  couplets = """
    1a.     Colour: violet ............................. Viola odorata
    1b.     Colour: yellow ............................. 2

    2a (1). Habit: upright ............................. Viola lutea subsp. sudetica
    2b.     Habit: creeping ............................ Viola lutea

    """

  expect main_couplets(descriptions) == couplets
}

test "a variety inherits from the longest name that it extends, wherever that is" {
  descriptions = """
    feature colour on plant (easy): violet, yellow, white
    feature habit on plant: upright, creeping
    feature surface on plant (hard): hairy, smooth
    genus Viola
      colour: violet
      surface: smooth
    species Viola Lutea ssp. sudetica VAR. pilosa
      surface: hairy
    species Viola lutea ssp. sudetica
      habit: upright
    species Viola lutea
      colour: yellow
      habit: creeping
    species Viola lutea f. alba
      colour: white
    species Viola tricolor subsp. curtisii
    """

  couplets = """
    1a.     Colour: yellow ............................. 2
    1b.     Colour: violet or white .................... 4

    2a (1). Habit: upright ............................. 3
    2b.     Habit: creeping ............................ Viola lutea

    3a (2). Surface: hairy ............................. Viola Lutea ssp. sudetica VAR. pilosa
    3b.     Surface: smooth ............................ Viola lutea ssp. sudetica

    4a (1). Colour: violet ............................. Viola tricolor subsp. curtisii
    4b.     Colour: white .............................. Viola lutea f. alba

    """

  expect main_couplets(descriptions) == couplets
}

test "a variety can't describe a part that its species lacks" {
  descriptions = """
    part petals on plant
    feature colour on petals: white, pink
    genus Stellaria
    species Stellaria pallida
      petals: absent
    species Stellaria pallida var. rosea
      colour: pink
    """

  expect mistakes_reported("", descriptions)
    == "standard input:7: 'colour' is described, but line 5 says 'petals: absent'\n"
}

test "glands are only asked about once the hairs that they're on are there" {
  descriptions = """
    part stem on plant
    part hairs on stem on stem
    feature glands on hairs on stem: red, clear
    genus Rubus
    species Rubus a
      hairs on stem: present or absent
      glands: red
    species Rubus b
      hairs on stem: present or absent
      glands: clear
    """

  couplets = """
    1a.     Hairs on stem present ...................... 2
    1b.     Hairs on stem absent ....................... Rubus a
                                                      or Rubus b

    2a (1). Glands: red ................................ Rubus a
    2b.     Glands: clear .............................. Rubus b

    """

  expect main_couplets(descriptions) == couplets
}

test "a state keeps the commas and each or that are inside its parentheses" {
  descriptions = """
    feature fruit on plant: nut (dry, indehiscent), berry (fleshy, indehiscent) or pod (dry or leathery)
    genus Planta
    species Planta a
      fruit: nut (dry, indehiscent)
    species Planta b
      fruit: berry (fleshy, indehiscent) or pod (dry or leathery)
    """

  couplets = """
    1a. Fruit: nut (dry, indehiscent) .............. Planta a
    1b. Fruit: berry (fleshy, indehiscent) or
        pod (dry or leathery) ...................... Planta b

    """

  expect main_couplets(descriptions) == couplets
}

test "a state whose parentheses don't pair up is a mistake" {
  descriptions = """
    feature fruit on plant: capsule (dry, berry
    genus Viola
    species Viola a
      fruit: berry
    """

  expect mistakes_reported("", descriptions)
    == "standard input:1: the parentheses in 'capsule (dry, berry' don't pair up\n"
}
