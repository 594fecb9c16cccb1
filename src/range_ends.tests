test "a range is as long whether or not it includes its ends" {
  range = Range { low: each(2_000_000, 2_000_001), high: each(4_999_999, 5_000_000) }
  expect length(range) == 3_000_000
}
