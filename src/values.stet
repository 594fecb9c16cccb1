// Sets of the values that a feature can have. Every value is a whole number: the position of a
// state in its feature's list, a count, or a measurement in millionths of its unit.

// This is above any number that can be written, so a range that ends here has no upper limit.
pub const unlimited = 1_000_000_000_000_000_000

pub type Value = Int where 0 <= it <= unlimited

// Both ends are included.
pub data Range { low: Value, high: Value } where low <= high

pub type Values = List<Range>

// What a species may show for one feature. There's always something.
pub type Allowed = Values where it.size > 0

pub spec fn holds(values: [Range], value: Int) -> Bool {
  any range in values { range.low <= value <= range.high }
}

pub spec fn share_a_value(a: [Range], b: [Range]) -> Bool {
  any value: Value { holds(a, value) and holds(b, value) }
}

pub fn between(low: Value, high: Value) -> Values {
  require low <= high

  [Range { low, high }]
}

pub fn only(value: Value) -> Values {
  claim every other: Value { holds(result, other) == (other == value) }

  between(value, value)
}

pub fn includes(values: [Range], value: Value) -> Bool {
  claim result == holds(values, value)

  values.any(range => range.low <= value <= range.high)
}

pub fn overlap(a: [Range], b: [Range]) -> Bool {
  claim result == share_a_value(a, b)

  a.any(x => b.any(y => x.low <= y.high and y.low <= x.high))
}

pub fn common(a: [Range], b: [Range]) -> Values {
  claim every value: Value {
    holds(result, value) == (holds(a, value) and holds(b, value))
  }

  var shared = Values()
  for x in a {
    for y in b {
      low = max(x.low, y.low)
      high = min(x.high, y.high)
      if low <= high { shared.push(Range { low, high }) }
    }
  }

  shared
}

// Returns all the other values, as ranges that are in order and don't touch.
pub fn outside(values: [Range]) -> Values {
  claim every value: Value { holds(result, value) != holds(values, value) }

  var rest = between(0, unlimited)
  for range in values { rest = common(rest, around(range)) }
  rest
}

fn around(range: Range) -> Values {
  claim every value: Value { holds(result, value) != (range.low <= value <= range.high) }

  var sides = Values()
  if range.low > 0 { sides.push(Range { low: 0, high: range.low - 1 }) }
  if range.high < unlimited { sides.push(Range { low: range.high + 1, high: unlimited }) }
  sides
}

// Returns the same values, as ranges that are in order and don't touch.
pub fn merged(values: [Range]) -> Values {
  claim every value: Value { holds(result, value) == holds(values, value) }

  outside(outside(values))
}

// The ranges of `whole` have to be merged.
pub fn is_inside(set: [Range], whole: [Range]) -> Bool {
  set.all(inner => whole.any(outer => outer.low <= inner.low and inner.high <= outer.high))
}
