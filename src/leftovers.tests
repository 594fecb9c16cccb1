import ./fixtures { flora_of }

const glossary = """
  part flowers on plant
  feature colour on flowers (easy): red, white
  feature habit on plant (hard): herb, shrub
  feature sap on plant: clear, milky
  count stems on plant

  """

fn asked_about(descriptions: [Str], lacks: [Lack] = []) -> Text? {
  plants = flora_of(glossary, descriptions)
  found = try question(plants, lacks, candidates.everyone(plants))
  plants.features[found.feature].name
}

test "the easiest feature that may be used is asked about" {
  plants = [
    "colour: red; habit: herb; sap: clear",
    "colour: red or white; habit: herb or shrub; sap: clear or milky",
  ]

  expect asked_about(plants) == "colour"
  expect asked_about(plants, [:flowers]) == "sap"
}

test "numbers need a question only if they have nothing in common" {
  expect asked_about(["stems: 1-9", "stems: 1 or 3", "stems: 2"]) == "stems"
  expect asked_about(["stems: 1-9", "stems: 1 or 3", "stems: 3"]) is none
}
