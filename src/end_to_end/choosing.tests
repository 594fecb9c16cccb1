// Which questions a key asks when its species overlap.
import server/scenarios
import ../main { main_couplets }

with scenarios

test "overlapping ranges are asked about even if another species hasn't been measured" {
  descriptions = """
    measure petal length on plant (easy): mm
    genus Geranium
    species Geranium purpureum
      petal length: 5-9
    species Geranium robertianum
      petal length: 8-14
    species Geranium incertum
    """

  couplets = """
    1a.     Petal length: more than 9 mm ............... Geranium incertum
                                                      or Geranium robertianum
    1b.     Petal length: at most 9 mm ................. 2

    2a (1). Petal length: less than 8 mm ............... Geranium incertum
                                                      or Geranium purpureum
    2b.     Petal length: at least 8 mm ................ Geranium incertum
                                                      or Geranium purpureum
                                                      or Geranium robertianum

    """

  expect main_couplets(descriptions) == couplets
}

test "species with the same range are split off together" {
  descriptions = """
    measure petal length on plant (easy): mm
    genus Viola
    species Viola arvensis
      petal length: 5-10
    species Viola kitaibeliana
      petal length: 5-10
    species Viola lutea
      petal length: 10-20
    species Viola tricolor
      petal length: 10-20
    """

  couplets = """
    1a.     Petal length: more than 10 mm .............. Viola lutea
                                                      or Viola tricolor
    1b.     Petal length: at most 10 mm ................ 2

    2a (1). Petal length: less than 10 mm .............. Viola arvensis
                                                      or Viola kitaibeliana
    2b.     Petal length: at least 10 mm ............... Viola arvensis
                                                      or Viola kitaibeliana
                                                      or Viola lutea
                                                      or Viola tricolor

    """

  expect main_couplets(descriptions) == couplets
}

test "a range with no end is split off by however few numbers" {
  descriptions = """
    count stamens on plant
    genus Ranunculus
    species Ranunculus aquatilis
      stamens: 10 or more
    species Ranunculus trichophyllus
      stamens: 5 or more
    """

  couplets = """
    1a. Stamens: 5 to 9 ............................ Ranunculus trichophyllus
    1b. Stamens: 10 or more ........................ Ranunculus aquatilis
                                                  or Ranunculus trichophyllus

    """

  expect main_couplets(descriptions) == couplets
}

test "a number is only asked about if two species describe it differently" {
  descriptions = """
    measure height on plant (easy): cm
    count stamens on plant
    genus Salix
    species Salix lucida
      stamens: 2-12
      height: 100-600
    species Salix pentandra
      stamens: 2-12
      height: 100-600
    species Salix triandra
      stamens: 2-4
    """

  couplets = """
    1a. Stamens: 5 to 12 ........................... Salix lucida
                                                  or Salix pentandra
    1b. Stamens: 2 to 4 ............................ Salix lucida
                                                  or Salix pentandra
                                                  or Salix triandra

    """

  expect main_couplets(descriptions) == couplets
}

test "a measurement is split off if exactly a quarter of its range is its own" {
  descriptions = """
    measure petal length on plant: mm
    genus Stellaria
    species Stellaria graminea
      petal length: 3-6
    species Stellaria media
      petal length: 2-6
    """

  couplets = """
    1a. Petal length: less than 3 mm ............... Stellaria media
    1b. Petal length: at least 3 mm ................ Stellaria graminea
                                                  or Stellaria media

    """

  expect main_couplets(descriptions) == couplets
}

test "overlapping ranges share an ending if none has a quarter of its own" {
  descriptions = """
    measure leaf length on plant: mm
    count stamens on plant
    genus Salix
      leaf length: 10-50
    species Salix lucida
      stamens: 2-12
    species Salix pentandra
      stamens: 2-13
      leaf length: 10-55
    species Salix triandra
      stamens: 2-4
    """

  couplets = """
    No choices are needed or possible. The specimen is:
      Salix lucida
      or Salix pentandra
      or Salix triandra

    """

  expect main_couplets(descriptions) == couplets
}

test "the only species that can have a part is split off by it, even if its line is unknown" {
  descriptions = """
    part petals on plant
    measure petal length on petals: mm
    genus Sagina
    species Sagina apetala
      petals: absent
    species Sagina nodosa
      petals: unknown
      petal length: 2-6
    """

  couplets = """
    1a. Petals present ............................. Sagina nodosa
    1b. Petals absent .............................. Sagina apetala
                                                  or Sagina nodosa

    """

  expect main_couplets(descriptions) == couplets
}
