test "a cut is a round number well inside the gap" {
  expect round_cut(9_000_000, 20_000_000) == 15_000_000
  expect round_cut(4_000_000, 5_000_000) == 4_500_000
  expect round_cut(70_000_000, 140_000_000) == 100_000_000
  expect round_cut(7, 8) == 8
  expect round_cut(0, values.unlimited) == values.unlimited / 2
}

type Small = Int where 0 <= it <= 20

test "no cut separates more pairs than the one that's found" (ends: List<(Small, Small)>) {
  var tally = Tally()
  for (a, b) in ends { tally.increment(values.between(min(a, b), max(a, b))) }
  found = best_cut(tally)
  expect found.pairs() == split_at(tally, found.first).pairs()
  for high in 0..20 {
    expect split_at(tally, values.between(0, high)).pairs() <= found.pairs()
  }
}
