// How --short-names writes the names in whole keys.
import server/scenarios
import ../main { main_heading, mistakes_reported, output_of, run_tool }
import ./limit { expect_too_long }

with scenarios

const geraniums = """
  part leaves on plant (easy)
  feature leaf surface on leaves (easy): glossy, dull
  genus Geranium
    leaf surface: dull
  species Geranium lucidum
    leaf surface: glossy
  species Geranium molle
  species Geranium pusillum
  """

const two_genera = """
  part leaves on plant (easy)
  feature life span on plant (easy): annual, perennial
  feature leaf division on leaves (moderate): pinnate, lobed
  measure leaf width on leaves (hard): cm
  genus Geranium
    leaf division: lobed
  genus Erodium
    leaf division: pinnate
  species Geranium molle
    life span: annual
  species Erodium cicutarium
    life span: annual
  species Geranium pratense
    life span: perennial
    leaf width: 7-15
  species Geranium x magnificum
    life span: perennial
    leaf width: 2-5
  species Erodium manescavii
    life span: perennial
  """

test "--short-names shortens a genus once it has been given" {
  expected = main_heading + """
    1a. Leaf surface: glossy ....................... Geranium lucidum
    1b. Leaf surface: dull ......................... G. molle
                                                  or G. pusillum


    KEY TO SPECIMENS WITHOUT FLOWERS

    The main key asks nothing about flowers, so use that.

    """

  expect output_of("--short-names", geraniums) == expected
}

test "a species is shortened when it comes again" {
  descriptions = """
    feature habit on plant (easy): upright, creeping
    feature leaf shape on plant (moderate): round, narrow
    genus Ranunculus
    species Ranunculus flammula
      habit: upright or creeping
      leaf shape: narrow
    species Ranunculus acris
      habit: upright
      leaf shape: round
    species Ranunculus repens
      habit: creeping
      leaf shape: round
    species Ranunculus lingua
      habit: upright
      leaf shape: narrow
    """

  expected = main_heading + """
    1a.     Leaf shape: round .......................... 2
    1b.     Leaf shape: narrow ......................... 3

    2a (1). Habit: upright ............................. Ranunculus acris
    2b.     Habit: creeping ............................ R. repens

    3a (1). Habit: creeping ............................ R. flammula
    3b.     Habit: upright ............................. R. flammula
                                                      or R. lingua

    """

  expect output_of("--short-names --only main", descriptions) == expected
}

test "genera with different letters are shortened independently" {
  expected = main_heading + """
    1a.     Life span: annual .......................... 2
    1b.     Life span: perennial ....................... 3

    2a (1). Leaf division: pinnate ..................... Erodium cicutarium
    2b.     Leaf division: lobed ....................... Geranium molle

    3a (1). Leaf division: pinnate ..................... E. manescavii
    3b.     Leaf division: lobed ....................... 4

    4a (3). Leaf width: less than 6 cm ................. G. x magnificum
    4b.     Leaf width: at least 6 cm .................. G. pratense

    """

  expect output_of("--only main --short-names", two_genera) == expected
}

test "a short name can't be taken for another genus with the same letter" {
  descriptions = """
    feature life span on plant: annual, perennial
    genus Galium
      life span: perennial
    genus Geranium
      life span: annual
    species Galium boreale
    species Galium sylvaticum
    species Galium verum
    species Geranium lucidum
    species Geranium molle
    species Geranium pratense
      life span: perennial
    species Geranium sanguineum
      life span: perennial
    species Geranium sylvaticum
      life span: perennial
    """

  expected = main_heading + """
    1a. Life span: annual .......................... Geranium lucidum
                                                  or G. molle
    1b. Life span: perennial ....................... Galium boreale
                                                  or Galium sylvaticum
                                                  or G. verum
                                                  or Geranium pratense
                                                  or G. sanguineum
                                                  or Geranium sylvaticum

    """

  expect output_of("--short-names --only main", descriptions) == expected
}

test "short names keep their order, case and accents in a key with no choices" {
  descriptions = """
    genus Viola
    genus Aa
    genus Zea
    genus Ébenus
    species Viola tricolor subsp. tricolor
    species Viola tricolor subsp. curtisii
    species viola arvensis
    species Aa paleacea
    species Aa maderoi
    species Zea mays
    species Zea perennis
    species Ébenus cretica
    species Ébenus pinnata
    """

  expected = main_heading + """
    No choices are needed or possible. The specimen is:
      Aa maderoi
      or Aa paleacea
      or Viola tricolor subsp. curtisii
      or V. tricolor subsp. tricolor
      or Zea mays
      or Z. perennis
      or v. arvensis
      or Ébenus cretica
      or É. pinnata

    """

  expect output_of("--short-names --only main", descriptions) == expected
}

test "each key gives its genera in full afresh, and a repeated key still names the first" {
  descriptions = """
    part flowers on plant (easy)
    part petals on flowers (easy)
    feature habit on plant (moderate): upright, creeping
    feature petal colour on petals (easy): violet, white, yellow
    measure petal length on petals (easy): mm
    key faded without petal colour
    key sterile without petals
    genus Viola
      habit: upright
      petal colour: violet
    species Viola odorata
      habit: creeping
      petal colour: violet or white
    species Viola lutea
      petal colour: yellow
    species Viola riviniana
      petal length: 15-22
    species Viola reichenbachiana
      petal length: 9-13
    """

  expected = main_heading + """
    1a.     Petal colour: violet or white .............. 2
    1b.     Petal colour: yellow ....................... Viola lutea

    2a (1). Habit: upright ............................. 3
    2b.     Habit: creeping ............................ V. odorata

    3a (2). Petal length: less than 14 mm .............. V. reichenbachiana
    3b.     Petal length: at least 14 mm ............... V. riviniana


    KEY TO SPECIMENS WITHOUT FLOWERS

    1a. Habit: upright ............................. Viola lutea
                                                  or V. reichenbachiana
                                                  or V. riviniana
                                                  (differ in: petal colour, petal length)
    1b. Habit: creeping ............................ V. odorata


    KEY TO FADED SPECIMENS
    For specimens without petal colour.

    1a.     Habit: upright ............................. 2
    1b.     Habit: creeping ............................ Viola odorata

    2a (1). Petal length: less than 14 mm .............. V. lutea
                                                      or V. reichenbachiana
                                                      (differ in: petal colour)
    2b.     Petal length: at least 14 mm ............... V. lutea
                                                      or V. riviniana
                                                      (differ in: petal colour)


    KEY TO STERILE SPECIMENS
    For specimens without petals.

    This is the same as the flowerless key, so use that.

    """

  expect output_of("--short-names", descriptions) == expected
}

test "a key that's made by --without has short names" {
  expected = """
    KEY TO INCOMPLETE SPECIMENS
    For specimens without leaves.

    1a. Life span: annual .......................... Erodium cicutarium
                                                  or Geranium molle
                                                  (differ in: leaf division)
    1b. Life span: perennial ....................... E. manescavii
                                                  or G. pratense
                                                  or G. x magnificum
                                                  (differ in: leaf division, leaf width)

    """

  expect output_of("--without leaves --short-names", two_genera) == expected
}

test "--short-names changes no message or exit code, and is in the help" {
  repeated = geraniums + "\nspecies Geranium molle"
  expect mistakes_reported("--short-names", repeated)
    == "standard input:9: 'Geranium molle' is already described\n"

  too_long = run_tool("--short-names --max-couplets 1", two_genera)
  expect_too_long(too_long, "main", 1)
  expect too_long == run_tool("--max-couplets 1", two_genera)
  expect run_tool("--help").stdout.contains("--short-names")
}

test "a hybrid's sign stays, and species with the same short name are in full, in one ending" {
  descriptions = """
    genus Galium
    genus Geranium
    genus ×Festulolium
    species Geranium sylvaticum
    species Geranium pratense
    species Geranium molle
    species Galium verum
    species Galium sylvaticum
    species Galium boreale
    species ×Festulolium loliaceum
    species ×Festulolium braunii
    """

  ending = """
    No choices are needed or possible. The specimen is:
      Galium boreale
      or Galium sylvaticum
      or G. verum
      or Geranium molle
      or G. pratense
      or Geranium sylvaticum
      or ×Festulolium braunii
      or ×F. loliaceum

    """

  expect output_of("--only main --short-names", descriptions) == main_heading + ending
}
