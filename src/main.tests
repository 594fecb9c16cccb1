// These tests run the real main on a simulated machine.
import server/scenarios { CommandResult, run_command, start_command }

with scenarios

const violets = """
  part flowers on plant
  part petals on flowers
  feature petal colour on petals: violet, yellow
  genus Viola
    petal colour: violet
  species Viola odorata
  species Viola lutea
    petal colour: yellow
  """

pub const main_heading =
  "MAIN KEY\nFor complete specimens, with flowers if the species has any.\n\n"

const main_key = main_heading + """
  1a. Petal colour: violet ....................... Viola odorata
  1b. Petal colour: yellow ....................... Viola lutea

  """

const flowerless_key = """
  KEY TO SPECIMENS WITHOUT FLOWERS

  No choices are needed or possible. The specimen is:
    Viola lutea
    or Viola odorata
    (differ in: petal colour)

  """

const both_keys = main_key + "\n\n" + flowerless_key

const meadow: Str = embed "../examples/meadow.flora"
const meadow_keys: Str = embed "../examples/meadow.key"

const bad = violets + "\n  scent: sweet\n  petals: some"
const violet_files: [(Str, [u8])] = [("violets", violets), ("bad", bad)]

// Runs the tool once, on a machine that has just these files.
pub fn run_tool(options: Str, input: Str = "", files: [(Str, [u8])] = []) -> CommandResult {
  var run = CommandResult {}
  scenarios.run(main, autostart: false, files: files, () => {
    run = run_command(options, input: input)
  })

  run
}

// Returns what the tool prints, having checked that it succeeds with no message.
pub fn output_of(options: Str, input: Str = "", files: [(Str, [u8])] = []) -> Text {
  run = run_tool(options, input, files)
  expect run.exit_code == 0 and run.stderr == ""
  run.stdout
}

// Returns the tool's messages, having checked that it exits with 1 and prints no key.
pub fn mistakes_reported(options: Str, input: Str = "", files: [(Str, [u8])] = []) -> Text {
  run = run_tool(options, input, files)
  expect run.exit_code == 1 and run.stdout == ""
  run.stderr
}

// Returns the main key's couplets, as the tool prints them.
fn main_couplets(descriptions: Str) -> Text {
  output_of("--only main", descriptions).strip_prefix(main_heading)
    else panic("the key has no heading")
}

test "descriptions come from a file or from standard input" {
  expect output_of("violets", files: violet_files) == both_keys
  expect output_of("", violets) == both_keys
  expect output_of("-", violets) == both_keys
}

test "the example's keys are as they're saved" { expect output_of("", meadow) == meadow_keys }

test "either key can be printed alone" {
  expect output_of("--only main violets", files: violet_files) == main_key
  expect output_of("--only flowerless violets", files: violet_files) == flowerless_key
}

test "a key that asks nothing about flowers isn't printed twice" {
  expect output_of("", violets.replace("flowers", "shoots"))
    == main_key
      + "\n\nKEY TO SPECIMENS WITHOUT FLOWERS\n\n"
      + "The main key asks nothing about flowers, so use that.\n"
}

test "mistakes are reported with their lines, and no key is printed" {
  expect mistakes_reported("bad", files: violet_files)
    == "bad:9: 'scent' isn't declared above\n"
      + "bad:10: 'some' isn't a state of petals: present, absent\n"

  expect mistakes_reported("", "") == "standard input:1: the file describes no species\n"
}

test "a missing file or a wrong option exits with 2" {
  expect run_tool("x", files: violet_files)
    == CommandResult { exit_code: 2, stderr: "florakey: \"x\": no such file or folder\n" }
  expect run_tool("--colour").exit_code == 2
  expect run_tool("--help").stdout.contains("usage")
}

test "a reader that goes away ends the tool with 141" {
  scenarios.run(main, autostart: false, files: violet_files, () => {
    process = start_command("violets")
    process.close_output()
    expect process.wait_for_exit(1m) == 141
  })
}

test "a species that nobody has measured doesn't hide the question" {
  descriptions = """
    measure petal length on plant (easy): mm
    genus Geranium
    species Geranium purpureum
      petal length: 5-9
    species Geranium robertianum
      petal length: 8-14
    species Geranium incertum
    """

  couplets = """
    1a.     Petal length: more than 9 mm ............... Geranium incertum
                                                      or Geranium robertianum
    1b.     Petal length: at most 9 mm ................. 2

    2a (1). Petal length: less than 8 mm ............... Geranium incertum
                                                      or Geranium purpureum
    2b.     Petal length: at least 8 mm ................ Geranium incertum
                                                      or Geranium purpureum
                                                      or Geranium robertianum

    """

  expect main_couplets(descriptions) == couplets
}

test "species with the same range are split off together" {
  descriptions = """
    measure petal length on plant (easy): mm
    genus Viola
    species Viola arvensis
      petal length: 5-10
    species Viola kitaibeliana
      petal length: 5-10
    species Viola lutea
      petal length: 10-20
    species Viola tricolor
      petal length: 10-20
    """

  couplets = """
    1a.     Petal length: more than 10 mm .............. Viola lutea
                                                      or Viola tricolor
    1b.     Petal length: at most 10 mm ................ 2

    2a (1). Petal length: less than 10 mm .............. Viola arvensis
                                                      or Viola kitaibeliana
    2b.     Petal length: at least 10 mm ............... Viola arvensis
                                                      or Viola kitaibeliana
                                                      or Viola lutea
                                                      or Viola tricolor

    """

  expect main_couplets(descriptions) == couplets
}

test "a range with no end is split off by however few numbers" {
  descriptions = """
    count stamens on plant
    genus Ranunculus
    species Ranunculus aquatilis
      stamens: 10 or more
    species Ranunculus trichophyllus
      stamens: 5 or more
    """

  couplets = """
    1a. Stamens: 5 to 9 ............................ Ranunculus trichophyllus
    1b. Stamens: 10 or more ........................ Ranunculus aquatilis
                                                  or Ranunculus trichophyllus

    """

  expect main_couplets(descriptions) == couplets
}

test "a number is only asked about if two species describe it differently" {
  descriptions = """
    measure height on plant (easy): cm
    count stamens on plant
    genus Salix
    species Salix lucida
      stamens: 2-12
      height: 100-600
    species Salix pentandra
      stamens: 2-12
      height: 100-600
    species Salix triandra
      stamens: 2-4
    """

  couplets = """
    1a. Stamens: 5 to 12 ........................... Salix lucida
                                                  or Salix pentandra
    1b. Stamens: 2 to 4 ............................ Salix lucida
                                                  or Salix pentandra
                                                  or Salix triandra

    """

  expect main_couplets(descriptions) == couplets
}

test "--max-couplets takes any whole number of 1 or more" {
  for right in ["1", "007", "9223372036854775807", "9".repeat(30)] {
    expect output_of("--max-couplets {right} violets", files: violet_files) == both_keys
  }

  for wrong in ["0", "00", "-1", "2.5", "1e3", "10,000", "many", ""] {
    run = run_tool("violets --max-couplets {wrong}", files: violet_files)
    expect run.exit_code == 2 and run.stdout == ""
  }
}

const cranesbills = """
  part leaves on plant (easy)
  part flowers on plant (easy)
  part petals on flowers (easy)
  part fruits on plant (easy)
  feature petal colour on petals (easy): pink, blue
  measure petal length on petals (easy): mm
  measure beak length on fruits (easy): mm
  feature leaf surface on leaves: glossy, dull
  genus Geranium
    leaf surface: dull
    petal colour: pink
  species Geranium lucidum
    leaf surface: glossy
    petal length: 8-10
    beak length: 8-12
  species Geranium molle
    petal length: 4-6
    beak length: 5-8
  species Geranium pratense
    petal colour: blue
    petal length: 16-24
    beak length: 24-29

  """

const further_keys = "key sterile without flowers, fruits\nkey flowering without fruits\n"

const usual_cranesbill_keys = main_heading + """
  1a.     Petal colour: pink ......................... 2
  1b.     Petal colour: blue ......................... Geranium pratense

  2a (1). Petal length: less than 7 mm ............... Geranium molle
  2b.     Petal length: at least 7 mm ................ Geranium lucidum


  KEY TO SPECIMENS WITHOUT FLOWERS

  1a.     Beak length: less than 20 mm ............... 2
  1b.     Beak length: at least 20 mm ................ Geranium pratense

  2a (1). Leaf surface: glossy ....................... Geranium lucidum
  2b.     Leaf surface: dull ......................... Geranium molle

  """

const sterile_key = """
  KEY TO STERILE SPECIMENS
  For specimens without flowers or fruits.

  1a. Leaf surface: glossy ....................... Geranium lucidum
  1b. Leaf surface: dull ......................... Geranium molle
                                                or Geranium pratense
                                                (differ in: petal colour, petal length, beak length)

  """

const flowering_heading = "KEY TO FLOWERING SPECIMENS\nFor specimens without fruits.\n\n"

test "further keys are printed after the usual two" {
  flowering_key = flowering_heading + "This is the same as the main key, so use that.\n"
  expect output_of("", cranesbills + further_keys)
    == "{usual_cranesbill_keys}\n\n{sterile_key}\n\n{flowering_key}"
}

test "a further key names the first that it's the same as" {
  keys = """
    key Sterile without flowers, fruits
    key bare without FRUITS, Petal Colour, flower
    key früh without petals
    key late without petal length, beak length, petals
    """

  printed = output_of("", cranesbills + keys)
  expect printed.split_text("\n\n\n").list()[3..] == [
    "KEY TO BARE SPECIMENS\nFor specimens without fruits, petal colour or flowers.\n\n"
      + "This is the same as the Sterile key, so use that.",
    "KEY TO FRÜH SPECIMENS\nFor specimens without petals.\n\n"
      + "This is the same as the flowerless key, so use that.",
    "KEY TO LATE SPECIMENS\nFor specimens without petal length, beak length or petals.\n\n"
      + "This is the same as the Sterile key, so use that.\n",
  ]
}

test "a key that lists something undeclared is a mistake" {
  expect mistakes_reported("", cranesbills + "key bare without leaves, stipules")
    == "standard input:23: no part or feature called 'stipules' has been declared\n"
}

test "a further key can be printed alone, and then in full" {
  input = cranesbills + further_keys
  expect output_of("--only Sterile", input) == sterile_key
  expect output_of("--only flowering", input) == flowering_heading + main_couplets(input)
}

test "--without adds to what the chosen key lacks" {
  options = each(
    "--without flower --without Fruits",
    "--only MAIN --without flowers --without fruits --without flowers",
    "--without fruits --only flowerless",
    "--only sterile --without fruits",
  )

  expect output_of(options, cranesbills + further_keys)
    == sterile_key.replace("STERILE", "INCOMPLETE")
}

test "a missing part takes what's declared on it later, and drops no species" {
  descriptions = """
    part leaves on plant (easy)
    part fruits on plant (easy)
    key young without fruits
    feature fruit kind on fruits (easy): berry, capsule
    feature leaf division on leaves (hard): simple, pinnate
    genus Pteridium
    species Pteridium aquilinum
      fruits: absent
      leaf division: pinnate
    genus Sambucus
    species Sambucus nigra
      fruit kind: berry
      leaf division: pinnate
    genus Viola
    species Viola odorata
      fruit kind: capsule
      leaf division: simple
    """

  young_key = """
    KEY TO YOUNG SPECIMENS
    For specimens without fruits.

    1a. Leaf division: simple ...................... Viola odorata
    1b. Leaf division: pinnate ..................... Pteridium aquilinum
                                                  or Sambucus nigra
                                                  (differ in: fruits)

    """

  expect output_of("--only young", descriptions) == young_key
}

test "an unknown name is a wrong option, which is reported after any mistakes" {
  (options, message) = each(
    ("--only sterile", "no key called 'sterile' has been declared"),
    ("--only incomplete --without petals", "no key called 'incomplete' has been declared"),
    ("--without stipules", "no part or feature called 'stipules' has been declared"),
    ("--without petals --without plant", "'plant' means the whole plant, and can't be missing"),
  )

  expect run_tool("{options} violets", files: violet_files)
    == CommandResult { exit_code: 2, stderr: "florakey: {message}\n" }
  expect run_tool("{options} bad", files: violet_files) == run_tool("bad", files: violet_files)
}

test "a species doesn't count toward a difference once a lead has ruled out its part" {
  descriptions = """
    part flowers on plant (easy)
    part petals on flowers (easy)
    feature petal colour on petals (easy): white, pink
    genus Sagina
    species Sagina alba
      petals: present or absent
      petal colour: white
    species Sagina apetala
      flowers: present
      petals: absent
    species Sagina rosea
      petals: present or absent
      petal colour: pink
    species Sagina saginoides
      petal colour: white
    """

  expected = """
    KEY TO INCOMPLETE SPECIMENS
    For specimens without petal colour.

    1a. Petals present ............................. Sagina alba
                                                  or Sagina rosea
                                                  or Sagina saginoides
                                                  (differ in: petal colour)
    1b. Petals absent .............................. Sagina alba
                                                  or Sagina apetala
                                                  or Sagina rosea

    """

  expect output_of("--without 'Petal Colour'", descriptions) == expected
}

const willows = """
  part catkins on plant (easy, floral)
  part fruits on plant (easy)
  part leaves on plant (easy)
  count stamens on catkins
  feature capsule hairs on fruits: hairy, hairless
  measure leaf length on leaves (easy): cm
  measure catkin length on catkins (easy): cm
  genus Salix
  species Salix alba
    stamens: 2
    capsule hairs: hairless
    leaf length: 5-10
    catkin length: 3-6
  species Salix triandra
    stamens: 3
    leaf length: 4-15
    catkin length: 3-7
  species Salix viminalis
    stamens: 2
    capsule hairs: hairy
    leaf length: 16-25
  """

test "the flowerless key says what to look for next" {
  expected = """
    KEY TO SPECIMENS WITHOUT FLOWERS

    1a.     Leaf length: less than 15.5 cm ............. 2
    1b.     Leaf length: at least 15.5 cm .............. Salix viminalis

    2a (1). Leaf length: less than 5 cm or more than
            10 cm ...................................... Salix triandra
    2b.     Leaf length: at least 5 cm and at most
            10 cm ...................................... Salix alba
                                                      or Salix triandra
                                                      (differ in: stamens)

    """

  expect output_of("--only flowerless", willows) == expected
}

test "so does a key with no choices" {
  options = "--only flowerless --without leaves --without fruits --without LEAVES"
  expected = """
    KEY TO INCOMPLETE SPECIMENS
    For specimens without flowers, leaves or fruits.

    No choices are needed or possible. The specimen is:
      Salix alba
      or Salix triandra
      or Salix viminalis
      (differ in: stamens, capsule hairs, leaf length)

    """

  expect output_of(options, willows) == expected
}

test "a subspecies has its species' colour" {
  descriptions = """
    feature colour on plant (easy): violet, yellow
    feature habit on plant: upright, creeping
    genus Viola
      colour: violet
    species Viola odorata
    species Viola lutea
      colour: yellow
      habit: creeping
    species Viola lutea subsp. sudetica
      habit: upright
    """

  couplets = """
    1a.     Colour: violet ............................. Viola odorata
    1b.     Colour: yellow ............................. 2

    2a (1). Habit: upright ............................. Viola lutea subsp. sudetica
    2b.     Habit: creeping ............................ Viola lutea

    """

  expect main_couplets(descriptions) == couplets
}

test "a variety inherits from the longest name that it extends, wherever that is" {
  descriptions = """
    feature colour on plant (easy): violet, yellow, white
    feature habit on plant: upright, creeping
    feature surface on plant (hard): hairy, smooth
    genus Viola
      colour: violet
      surface: smooth
    species Viola Lutea ssp. sudetica VAR. pilosa
      surface: hairy
    species Viola lutea ssp. sudetica
      habit: upright
    species Viola lutea
      colour: yellow
      habit: creeping
    species Viola lutea f. alba
      colour: white
    species Viola tricolor subsp. curtisii
    """

  couplets = """
    1a.     Colour: yellow ............................. 2
    1b.     Colour: violet or white .................... 4

    2a (1). Habit: upright ............................. 3
    2b.     Habit: creeping ............................ Viola lutea

    3a (2). Surface: hairy ............................. Viola Lutea ssp. sudetica VAR. pilosa
    3b.     Surface: smooth ............................ Viola lutea ssp. sudetica

    4a (1). Colour: violet ............................. Viola tricolor subsp. curtisii
    4b.     Colour: white .............................. Viola lutea f. alba

    """

  expect main_couplets(descriptions) == couplets
}

test "a variety can't describe a part that its species lacks" {
  descriptions = """
    part petals on plant
    feature colour on petals: white, pink
    genus Stellaria
    species Stellaria pallida
      petals: absent
    species Stellaria pallida var. rosea
      colour: pink
    """

  expect mistakes_reported("", descriptions)
    == "standard input:7: 'colour' is described, but line 5 says 'petals: absent'\n"
}

const dioecious_willows = """
  part male flowers on plant (easy)
  part Female Flower on plant (easy)
  count stamens on male flowers (easy)
  feature ovary on female flower (moderate): hairy, smooth
  feature leaf surface on plant (hard): silky, bare
  genus Salix
  species Salix alba
    stamens: 2
    ovary: smooth
    leaf surface: silky
  species Salix triandra
    stamens: 3
    ovary: smooth
    leaf surface: bare
  species Salix purpurea
    stamens: 1
    ovary: hairy
    leaf surface: bare
  """

test "male and female flowers are missing from the flowerless key" {
  expected = main_heading + """
    1a.     Stamens: 1 ................................. Salix purpurea
    1b.     Stamens: 2 to 3 ............................ 2

    2a (1). Stamens: 2 ................................. Salix alba
    2b.     Stamens: 3 ................................. Salix triandra


    KEY TO SPECIMENS WITHOUT FLOWERS

    1a. Leaf surface: silky ........................ Salix alba
    1b. Leaf surface: bare ......................... Salix purpurea
                                                  or Salix triandra
                                                  (differ in: stamens, ovary)

    """

  expect output_of("", dioecious_willows) == expected
}

test "a key without male flowers may still ask about female ones" {
  expected = """
    KEY TO INCOMPLETE SPECIMENS
    For specimens without male flowers.

    1a.     Ovary: hairy ............................... Salix purpurea
    1b.     Ovary: smooth .............................. 2

    2a (1). Leaf surface: silky ........................ Salix alba
    2b.     Leaf surface: bare ......................... Salix triandra

    """

  expect output_of("--without 'male flowers'", dioecious_willows) == expected
}

test "glands are only asked about once the hairs that they're on are there" {
  descriptions = """
    part stem on plant
    part hairs on stem on stem
    feature glands on hairs on stem: red, clear
    genus Rubus
    species Rubus a
      hairs on stem: present or absent
      glands: red
    species Rubus b
      hairs on stem: present or absent
      glands: clear
    """

  couplets = """
    1a.     Hairs on stem present ...................... 2
    1b.     Hairs on stem absent ....................... Rubus a
                                                      or Rubus b

    2a (1). Glands: red ................................ Rubus a
    2b.     Glands: clear .............................. Rubus b

    """

  expect main_couplets(descriptions) == couplets
}

test "a state keeps the commas and each or that are inside its parentheses" {
  descriptions = """
    feature fruit on plant: nut (dry, indehiscent), berry (fleshy, indehiscent) or pod (dry or leathery)
    genus Planta
    species Planta a
      fruit: nut (dry, indehiscent)
    species Planta b
      fruit: berry (fleshy, indehiscent) or pod (dry or leathery)
    """

  couplets = """
    1a. Fruit: nut (dry, indehiscent) .............. Planta a
    1b. Fruit: berry (fleshy, indehiscent) or
        pod (dry or leathery) ...................... Planta b

    """

  expect main_couplets(descriptions) == couplets
}

test "a state whose parentheses don't pair up is a mistake" {
  descriptions = """
    feature fruit on plant: capsule (dry, berry
    genus Viola
    species Viola a
      fruit: berry
    """

  expect mistakes_reported("", descriptions)
    == "standard input:1: the parentheses in 'capsule (dry, berry' don't pair up\n"
}
