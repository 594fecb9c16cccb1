type Small = Int where 0 <= it <= 12

fn ranges(ends: [(Small, Small)]) -> Values {
  ends.map(((a, b)) => Range { low: min(a, b), high: max(a, b) })
}

test "ranges that touch or overlap are merged, and put in order" {
  expect merged(ranges([(7, 9), (1, 2), (3, 4), (8, 12)])) == ranges([(1, 4), (7, 12)])
}

test "nothing is outside everything" {
  expect outside(between(0, unlimited)).is_empty()
  expect outside([]) == between(0, unlimited)
}

test "merged ranges have a gap between each and the next" (ends: List<(Small, Small)>) {
  result = merged(ranges(ends))
  for at in 1..result.size { expect result[at - 1].high + 1 < result[at].low }
}

test "sets overlap just when they have a value in common" (
  a: List<(Small, Small)>,
  b: List<(Small, Small)>,
) {
  expect overlap(ranges(a), ranges(b)) == not common(ranges(a), ranges(b)).is_empty()
}
