// Returns how a key would write these names, in this order. A name may be repeated.
fn shortened(names: [Str]) -> List<Text> {
  distinct = Set.of(names.map(name => "{name}")).keys()
  species = distinct.map(name => Species { name, facts: Map() })
  var writer = Writer.new(species, :short), written = List<Text>()
  for name in names {
    written.push(writer.write(distinct.find_where(other => other == name) else panic("it's there")))
  }

  written
}

test "a genus is in full just the first time, even for the same species" {
  expect shortened(["Viola lutea", "Zea mays", "Viola lutea", "VIOLA alba var. Viola"])
    == ["Viola lutea", "Zea mays", "V. lutea", "V. alba var. Viola"]
}

test "an accent stays with its letter, however it was typed" {
  expect shortened(["Ébenus cretica", "E\u{301}benus pinnata", "ébenus stellata"])
    == ["Ébenus cretica", "E\u{301}. pinnata", "é. stellata"]
}

test "a genus of one or two letters is left in full, whatever its accents" {
  genus = each("X", "Aa", "Éa", "E\u{301}a\u{308}", "×Aa", "123")
  expect shortened(["{genus} a", "{genus} b"]) == ["{genus} a", "{genus} b"]
}

test "a hybrid genus keeps its sign and its first letter" {
  expect shortened(["×Festulolium braunii", "×Festulolium loliaceum"])
    == ["×Festulolium braunii", "×F. loliaceum"]
}

test "a genus is given again after another with its letter" {
  other = each("Geum urbanum", "geum urbanum", "Ga urbanum", "×Geum urbanum")
  expect shortened(["Geranium lucidum", "Geranium molle", other, "Geranium molle", "Geranium x"])
    == ["Geranium lucidum", "G. molle", other, "Geranium molle", "G. x"]
}

test "an accent makes a different letter" {
  expect shortened(["Erica alba", "Ébenus alba", "Erica alba", "Ébenus alba"])
    == ["Erica alba", "Ébenus alba", "E. alba", "É. alba"]
}

test "species that would have the same short name stay in full" {
  twin = each("Galium sylvaticum", "galium Sylvaticum", "G. sylvaticum")
  expect shortened([twin, "Geranium molle", "Geranium sylvaticum", "Geranium molle"])
    == [twin, "Geranium molle", "Geranium sylvaticum", "G. molle"]
  expect shortened(["Geranium molle", "Geranium sylvaticum", twin, twin])
    == ["Geranium molle", "Geranium sylvaticum", twin, twin]
}
