// Keys for incomplete specimens: the flowerless key, declared keys and those that --without makes.
import server/scenarios
import ../main { main_couplets, main_heading, mistakes_reported, output_of }

with scenarios

const cranesbills = """
  part leaves on plant (easy)
  part flowers on plant (easy)
  part petals on flowers (easy)
  part fruits on plant (easy)
  feature petal colour on petals (easy): pink, blue
  measure petal length on petals (easy): mm
  measure beak length on fruits (easy): mm
  feature leaf surface on leaves: glossy, dull
  genus Geranium
    leaf surface: dull
    petal colour: pink
  species Geranium lucidum
    leaf surface: glossy
    petal length: 8-10
    beak length: 8-12
  species Geranium molle
    petal length: 4-6
    beak length: 5-8
  species Geranium pratense
    petal colour: blue
    petal length: 16-24
    beak length: 24-29

  """

const further_keys = "key sterile without flowers, fruits\nkey flowering without fruits\n"

const usual_cranesbill_keys = main_heading + """
  1a.     Petal colour: pink ......................... 2
  1b.     Petal colour: blue ......................... Geranium pratense

  2a (1). Petal length: less than 7 mm ............... Geranium molle
  2b.     Petal length: at least 7 mm ................ Geranium lucidum


  KEY TO SPECIMENS WITHOUT FLOWERS

  1a.     Beak length: less than 20 mm ............... 2
  1b.     Beak length: at least 20 mm ................ Geranium pratense

  2a (1). Leaf surface: glossy ....................... Geranium lucidum
  2b.     Leaf surface: dull ......................... Geranium molle

  """

const sterile_key = """
  KEY TO STERILE SPECIMENS
  For specimens without flowers or fruits.

  1a. Leaf surface: glossy ....................... Geranium lucidum
  1b. Leaf surface: dull ......................... Geranium molle
                                                or Geranium pratense
                                                (differ in: petal colour, petal length, beak length)

  """

const flowering_heading = "KEY TO FLOWERING SPECIMENS\nFor specimens without fruits.\n\n"

const willows = """
  part catkins on plant (easy, floral)
  part fruits on plant (easy)
  part leaves on plant (easy)
  count stamens on catkins
  feature capsule hairs on fruits: hairy, hairless
  measure leaf length on leaves (easy): cm
  measure catkin length on catkins (easy): cm
  genus Salix
  species Salix alba
    stamens: 2
    capsule hairs: hairless
    leaf length: 5-10
    catkin length: 3-6
  species Salix triandra
    stamens: 3
    leaf length: 4-15
    catkin length: 3-7
  species Salix viminalis
    stamens: 2
    capsule hairs: hairy
    leaf length: 16-25
  """

const dioecious_willows = """
  part male flowers on plant (easy)
  part Female Flower on plant (easy)
  count stamens on male flowers (easy)
  feature ovary on female flower (moderate): hairy, smooth
  feature leaf surface on plant (hard): silky, bare
  genus Salix
  species Salix alba
    stamens: 2
    ovary: smooth
    leaf surface: silky
  species Salix triandra
    stamens: 3
    ovary: smooth
    leaf surface: bare
  species Salix purpurea
    stamens: 1
    ovary: hairy
    leaf surface: bare
  """

test "further keys are printed after the usual two" {
  flowering_key = flowering_heading + "This is the same as the main key, so use that.\n"
  expect output_of("", cranesbills + further_keys)
    == "{usual_cranesbill_keys}\n\n{sterile_key}\n\n{flowering_key}"
}

test "a further key names the first that it's the same as" {
  keys = """
    key Sterile without flowers, fruits
    key bare without FRUITS, Petal Colour, flower
    key früh without petals
    key late without petal length, beak length, petals
    """

  printed = output_of("", cranesbills + keys)
  expect printed.split_text("\n\n\n").list()[3..] == [
    "KEY TO BARE SPECIMENS\nFor specimens without fruits, petal colour or flowers.\n\n"
      + "This is the same as the Sterile key, so use that.",
    "KEY TO FRÜH SPECIMENS\nFor specimens without petals.\n\n"
      + "This is the same as the flowerless key, so use that.",
    "KEY TO LATE SPECIMENS\nFor specimens without petal length, beak length or petals.\n\n"
      + "This is the same as the Sterile key, so use that.\n",
  ]
}

test "a further key that's printed alone is in full, even if it repeats another" {
  input = cranesbills + further_keys
  expect output_of("--only Sterile", input) == sterile_key
  expect output_of("--only flowering", input) == flowering_heading + main_couplets(input)
}

test "a key that lists something undeclared is a mistake" {
  expect mistakes_reported("", cranesbills + "key bare without leaves, stipules")
    == "standard input:23: no part or feature called 'stipules' has been declared\n"
}

test "--without adds to what the chosen key lacks" {
  options = each(
    "--without flower --without Fruits",
    "--only MAIN --without flowers --without fruits --without flowers",
    "--without fruits --only flowerless",
    "--only sterile --without fruits",
  )

  expect output_of(options, cranesbills + further_keys)
    == sterile_key.replace("STERILE", "INCOMPLETE")
}

test "a missing part takes what's declared on it later, and drops no species" {
  descriptions = """
    part leaves on plant (easy)
    part fruits on plant (easy)
    key young without fruits
    feature fruit kind on fruits (easy): berry, capsule
    feature leaf division on leaves (hard): simple, pinnate
    genus Pteridium
    species Pteridium aquilinum
      fruits: absent
      leaf division: pinnate
    genus Sambucus
    species Sambucus nigra
      fruit kind: berry
      leaf division: pinnate
    genus Viola
    species Viola odorata
      fruit kind: capsule
      leaf division: simple
    """

  young_key = """
    KEY TO YOUNG SPECIMENS
    For specimens without fruits.

    1a. Leaf division: simple ...................... Viola odorata
    1b. Leaf division: pinnate ..................... Pteridium aquilinum
                                                  or Sambucus nigra
                                                  (differ in: fruits)

    """

  expect output_of("--only young", descriptions) == young_key
}

test "male and female flowers are missing from the flowerless key" {
  expected = main_heading + """
    1a.     Stamens: 1 ................................. Salix purpurea
    1b.     Stamens: 2 to 3 ............................ 2

    2a (1). Stamens: 2 ................................. Salix alba
    2b.     Stamens: 3 ................................. Salix triandra


    KEY TO SPECIMENS WITHOUT FLOWERS

    1a. Leaf surface: silky ........................ Salix alba
    1b. Leaf surface: bare ......................... Salix purpurea
                                                  or Salix triandra
                                                  (differ in: stamens, ovary)

    """

  expect output_of("", dioecious_willows) == expected
}

test "a key without male flowers may still ask about female ones" {
  expected = """
    KEY TO INCOMPLETE SPECIMENS
    For specimens without male flowers.

    1a.     Ovary: hairy ............................... Salix purpurea
    1b.     Ovary: smooth .............................. 2

    2a (1). Leaf surface: silky ........................ Salix alba
    2b.     Leaf surface: bare ......................... Salix triandra

    """

  expect output_of("--without 'male flowers'", dioecious_willows) == expected
}

test "a shared ending says which missing things its species differ in" {
  expected = """
    KEY TO SPECIMENS WITHOUT FLOWERS

    1a.     Leaf length: less than 15.5 cm ............. 2
    1b.     Leaf length: at least 15.5 cm .............. Salix viminalis

    2a (1). Leaf length: less than 5 cm or more than
            10 cm ...................................... Salix triandra
    2b.     Leaf length: at least 5 cm and at most
            10 cm ...................................... Salix alba
                                                      or Salix triandra
                                                      (differ in: stamens)

    """

  expect output_of("--only flowerless", willows) == expected
}

test "a key with no choices says which missing things its species differ in" {
  options = "--only flowerless --without leaves --without fruits --without LEAVES"
  expected = """
    KEY TO INCOMPLETE SPECIMENS
    For specimens without flowers, leaves or fruits.

    No choices are needed or possible. The specimen is:
      Salix alba
      or Salix triandra
      or Salix viminalis
      (differ in: stamens, capsule hairs, leaf length)

    """

  expect output_of(options, willows) == expected
}

test "a species doesn't count toward a difference once a lead has ruled out its part" {
  descriptions = """
    part flowers on plant (easy)
    part petals on flowers (easy)
    feature petal colour on petals (easy): white, pink
    genus Sagina
    species Sagina alba
      petals: present or absent
      petal colour: white
    species Sagina apetala
      flowers: present
      petals: absent
    species Sagina rosea
      petals: present or absent
      petal colour: pink
    species Sagina saginoides
      petal colour: white
    """

  expected = """
    KEY TO INCOMPLETE SPECIMENS
    For specimens without petal colour.

    1a. Petals present ............................. Sagina alba
                                                  or Sagina rosea
                                                  or Sagina saginoides
                                                  (differ in: petal colour)
    1b. Petals absent .............................. Sagina alba
                                                  or Sagina apetala
                                                  or Sagina rosea

    """

  expect output_of("--without 'Petal Colour'", descriptions) == expected
}
