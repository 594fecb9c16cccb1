import ./fixtures { key_of }
import ./parser

fn key_for(descriptions: Str) -> Text {
  plants = parser.parse(descriptions)
  key_text(plants, key_of(plants), :full)
}

test "couplets are numbered, long leads wrap, and names that share an ending are stacked" {
  descriptions = """
    part leaves on plant
    feature leaf shape on leaves: round, deeply cut into many narrow segments
    genus X
    species X d
      leaf shape: round
    species X c
      leaf shape: round
    species X b
      leaf shape: deeply cut into many narrow segments
    species X a
      leaves: absent
    """

  expect key_for(descriptions) == """
    1a.     Leaves present ............................. 2
    1b.     Leaves absent .............................. X a

    2a (1). Leaf shape: round .......................... X c
                                                      or X d
    2b.     Leaf shape: deeply cut into many narrow
            segments ................................... X b

    """
}

test "a key with no couplets just gives the names" {
  expect key_for("genus X\nspecies X b\nspecies X a")
    == "No choices are needed or possible. The specimen is:\n  X a\n  or X b\n"
}

test "a state such as 'more or less round' stays in one piece" {
  descriptions = """
    feature shape on plant: more or less round, oval, linear
    genus X
    species X a
      shape: more or less round or oval
    species X b
      shape: linear
    """

  expect key_for(descriptions).starts_with("1a. Shape: more or less round, or oval ...")
}
