import ./fixtures { flora_of }

const glossary = """
  part flowers on plant
  part petals on flowers
  feature colour on petals: red, white, blue
  measure length on petals: mm
  feature habit on plant: herb, shrub

  """

fn floral_differences(descriptions: [Str]) -> Text {
  plants = flora_of(glossary, descriptions)
  found = among(plants, [:flowers], candidates.everyone(plants))
  found.map(at => plants.features[at].name).join(", ")
}

test "only what's missing is listed, in the order declared" {
  expect floral_differences([
    "length: 1; colour: red; habit: herb",
    "length: 2; colour: blue; habit: shrub",
  ]) == "colour, length"
}

test "some two species have to have nothing in common" {
  expect floral_differences(["length: 1-5", "length: 5-9", "petals: present"]) == ""
  expect floral_differences(["length: 1-9", "length: 1-5", "length: 5.000001-9"]) == "length"
  expect floral_differences(["length: 1 or 9", "length: 5"]) == "length"
  expect floral_differences(["colour: red, white", "colour: white, blue", "colour: red, blue"])
    == ""
}

test "a species only counts if it can have every part that the thing is on" {
  expect floral_differences(["flowers: absent; petals: absent", "colour: red"]) == "flowers"
  expect floral_differences(["petals: absent", "colour: red"]) == "petals"
  expect floral_differences(["petals: present or absent; colour: blue", "colour: red"]) == "colour"
}
