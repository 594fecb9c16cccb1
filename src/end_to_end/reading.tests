// How the lines of a file are read, as seen in its keys and messages.
import server/scenarios
import ../main { main_couplets, mistakes_reported }

with scenarios

test "a feature can be on a part that has 'on' in its name, and waits for that part" {
  descriptions = """
    part stem on plant
    part hairs on stem on stem
    feature glands on hairs on stem: red, clear
    genus Rubus
    species Rubus a
      hairs on stem: present or absent
      glands: red
    species Rubus b
      hairs on stem: present or absent
      glands: clear
    """

  couplets = """
    1a.     Hairs on stem present ...................... 2
    1b.     Hairs on stem absent ....................... Rubus a
                                                      or Rubus b

    2a (1). Glands: red ................................ Rubus a
    2b.     Glands: clear .............................. Rubus b

    """

  expect main_couplets(descriptions) == couplets
}

test "a state isn't cut at a comma or an 'or' inside its parentheses" {
  descriptions = """
    feature fruit on plant: nut (dry, indehiscent), berry (fleshy, indehiscent) or pod (dry or leathery)
    genus Planta
    species Planta a
      fruit: nut (dry, indehiscent)
    species Planta b
      fruit: berry (fleshy, indehiscent) or pod (dry or leathery)
    """

  couplets = """
    1a. Fruit: nut (dry, indehiscent) .............. Planta a
    1b. Fruit: berry (fleshy, indehiscent) or
        pod (dry or leathery) ...................... Planta b

    """

  expect main_couplets(descriptions) == couplets
}

test "a state whose parentheses don't pair up is a mistake" {
  descriptions = """
    feature fruit on plant: capsule (dry, berry
    genus Viola
    species Viola a
      fruit: berry
    """

  expect mistakes_reported("", descriptions)
    == "standard input:1: the parentheses in 'capsule (dry, berry' don't pair up\n"
}

test "a subspecies has its species' colour" {
  descriptions = """
    feature colour on plant (easy): violet, yellow
    feature habit on plant: upright, creeping
    genus Viola
      colour: violet
    species Viola odorata
    species Viola lutea
      colour: yellow
      habit: creeping
    species Viola lutea subsp. sudetica
      habit: upright
    """

  couplets = """
    1a.     Colour: violet ............................. Viola odorata
    1b.     Colour: yellow ............................. 2

    2a (1). Habit: upright ............................. Viola lutea subsp. sudetica
    2b.     Habit: creeping ............................ Viola lutea

    """

  expect main_couplets(descriptions) == couplets
}

test "a variety inherits from the longest name that it extends, wherever that is" {
  descriptions = """
    feature colour on plant (easy): violet, yellow, white
    feature habit on plant: upright, creeping
    feature surface on plant (hard): hairy, smooth
    genus Viola
      colour: violet
      surface: smooth
    species Viola Lutea ssp. sudetica VAR. pilosa
      surface: hairy
    species Viola lutea ssp. sudetica
      habit: upright
    species Viola lutea
      colour: yellow
      habit: creeping
    species Viola lutea f. alba
      colour: white
    species Viola tricolor subsp. curtisii
    """

  couplets = """
    1a.     Colour: yellow ............................. 2
    1b.     Colour: violet or white .................... 4

    2a (1). Habit: upright ............................. 3
    2b.     Habit: creeping ............................ Viola lutea

    3a (2). Surface: hairy ............................. Viola Lutea ssp. sudetica VAR. pilosa
    3b.     Surface: smooth ............................ Viola lutea ssp. sudetica

    4a (1). Colour: violet ............................. Viola tricolor subsp. curtisii
    4b.     Colour: white .............................. Viola lutea f. alba

    """

  expect main_couplets(descriptions) == couplets
}

test "a variety can't describe a part that its species lacks" {
  descriptions = """
    part petals on plant
    feature colour on petals: white, pink
    genus Stellaria
    species Stellaria pallida
      petals: absent
    species Stellaria pallida var. rosea
      colour: pink
    """

  expect mistakes_reported("", descriptions)
    == "standard input:7: 'colour' is described, but line 5 says 'petals: absent'\n"
}
