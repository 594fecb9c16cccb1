// How the lines of a file are read, as seen in its keys and messages.
import server/scenarios
import ../main { main_couplets, mistakes_reported }

with scenarios

test "a feature can be on a part that has 'on' in its name, and waits for that part" {
  descriptions = """
    part stem on plant
    part hairs on stem on stem
    feature glands on hairs on stem: red, clear
    genus Rubus
    species Rubus a
      hairs on stem: present or absent
      glands: red
    species Rubus b
      hairs on stem: present or absent
      glands: clear
    """

  couplets = """
    1a.     Hairs on stem present ...................... 2
    1b.     Hairs on stem absent ....................... Rubus a
                                                      or Rubus b

    2a (1). Glands: red ................................ Rubus a
    2b.     Glands: clear .............................. Rubus b

    """

  expect main_couplets(descriptions) == couplets
}

test "a state isn't cut at a comma or an 'or' inside its parentheses" {
  descriptions = """
    feature fruit on plant: nut (dry, indehiscent), berry (fleshy, indehiscent) or pod (dry or leathery)
    genus Planta
    species Planta a
      fruit: nut (dry, indehiscent)
    species Planta b
      fruit: berry (fleshy, indehiscent) or pod (dry or leathery)
    """

  couplets = """
    1a. Fruit: nut (dry, indehiscent) .............. Planta a
    1b. Fruit: berry (fleshy, indehiscent) or
        pod (dry or leathery) ...................... Planta b

    """

  expect main_couplets(descriptions) == couplets
}

test "a state whose parentheses don't pair up is a mistake" {
  descriptions = """
    feature fruit on plant: capsule (dry, berry
    genus Viola
    species Viola a
      fruit: berry
    """

  expect mistakes_reported("", descriptions)
    == "standard input:1: the parentheses in 'capsule (dry, berry' don't pair up\n"
}

test "a subspecies has its species' colour" {
  descriptions = """
    feature colour on plant (easy): violet, yellow
    feature habit on plant: upright, creeping
    genus Viola
      colour: violet
    species Viola odorata
    species Viola lutea
      colour: yellow
      habit: creeping
    species Viola lutea subsp. sudetica
      habit: upright
    """

  couplets = """
    1a.     Colour: violet ............................. Viola odorata
    1b.     Colour: yellow ............................. 2

    2a (1). Habit: upright ............................. Viola lutea subsp. sudetica
    2b.     Habit: creeping ............................ Viola lutea

    """

  expect main_couplets(descriptions) == couplets
}

test "a variety inherits from the longest name that it extends, wherever that is" {
  descriptions = """
    feature colour on plant (easy): violet, yellow, white
    feature habit on plant: upright, creeping
    feature surface on plant (hard): hairy, smooth
    genus Viola
      colour: violet
      surface: smooth
    species Viola Lutea ssp. sudetica VAR. pilosa
      surface: hairy
    species Viola lutea ssp. sudetica
      habit: upright
    species Viola lutea
      colour: yellow
      habit: creeping
    species Viola lutea f. alba
      colour: white
    species Viola tricolor subsp. curtisii
    """

  couplets = """
    1a.     Colour: yellow ............................. 2
    1b.     Colour: violet or white .................... 4

    2a (1). Habit: upright ............................. 3
    2b.     Habit: creeping ............................ Viola lutea

    3a (2). Surface: hairy ............................. Viola Lutea ssp. sudetica VAR. pilosa
    3b.     Surface: smooth ............................ Viola lutea ssp. sudetica

    4a (1). Colour: violet ............................. Viola tricolor subsp. curtisii
    4b.     Colour: white .............................. Viola lutea f. alba

    """

  expect main_couplets(descriptions) == couplets
}

test "a variety can't describe a part that its species lacks" {
  descriptions = """
    part petals on plant
    feature colour on petals: white, pink
    genus Stellaria
    species Stellaria pallida
      petals: absent
    species Stellaria pallida var. rosea
      colour: pink
    """

  expect mistakes_reported("", descriptions)
    == "standard input:7: 'colour' is described, but line 5 says 'petals: absent'\n"
}

test "a variety may lack a part that its species describes, and 'var' with no stop isn't a rank" {
  descriptions = """
    part petals on plant (easy)
    feature colour on petals: white, pink
    genus Stellaria
      colour: white
    species Stellaria media var. apetala
      petals: absent
    species Stellaria media var rosea
    species Stellaria media
      colour: pink
    """

  couplets = """
    1a.     Petals present ............................. 2
    1b.     Petals absent .............................. Stellaria media var. apetala

    2a (1). Colour: white .............................. Stellaria media var rosea
    2b.     Colour: pink ............................... Stellaria media

    """

  expect main_couplets(descriptions) == couplets
}

test "a state such as 'more or less round' is read whole in a list, in any case" {
  descriptions = """
    feature leaf shape on plant: more or less round, oval, linear or lobed
    genus Ranunculus
    species Ranunculus ficaria
      leaf shape: oval or More or less round
    species Ranunculus reptans
      leaf shape: lobed, or linear
    """

  couplets = """
    1a. Leaf shape: more or less round, or oval .... Ranunculus ficaria
    1b. Leaf shape: linear or lobed ................ Ranunculus reptans

    """

  expect main_couplets(descriptions) == couplets
}

test "a file may have a byte-order mark, CR LF, tabs, comments and ranges in any style" {
  descriptions = [
    "\u{feff}# Cinquefoils\r\n",
    "measure petal length on plant (easy): mm\r\n",
    "count petals on plant\r\n",
    "\r\n",
    "genus Potentilla\r\n",
    "species Potentilla anglica  # a hybrid by origin\r\n",
    "\tpetal length: 4 – 7.5 mm\r\n",
    "\tpetals: 4 or 6\r\n",
    "species Potentilla argentea\r\n",
    "  petal length: 4 to 7.50mm\r\n",
    "  petals: 5\r\n",
    "species Potentilla recta\r\n",
    "  petal length: 12 mm or more\r\n",
    "  petals: 4+\r\n",
  ].join("")

  couplets = """
    1a.     Petal length: less than 10 mm .............. 2
    1b.     Petal length: at least 10 mm ............... Potentilla recta

    2a (1). Petals: 4 or 6 ............................. Potentilla anglica
    2b.     Petals: 5 .................................. Potentilla argentea

    """

  expect main_couplets(descriptions) == couplets
}

test "a note after a declaration's colon is a mistake" {
  orchids = """
    part spur on plant
    measure spur length on spur: (Easy, floral) mm
    genus Orchis
    species Orchis mascula
      spur length: 10-15
    """

  expect mistakes_reported("orchids.flora", files: [("orchids.flora", orchids)])
    == "orchids.flora:2: notes such as 'easy' go before the colon\n"
}
