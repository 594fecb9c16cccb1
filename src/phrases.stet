// Decides what a lead says, such as "less than 6 mm" or "3 to 5". The wording module spells it out.
import ./flora { Kind }
import ./range_ends
import ./values { Range, Value, holds, unlimited }

pub table Comparison | words: Str {
  less_than          | "less than"
  at_most            | "at most"
  exactly            | "exactly"
  at_least           | "at least"
  more_than          | "more than"
}

pub data Bound { comparison: Comparison, amount: Value }

// A lead has one or more of these, with "or" between them.
pub type Phrase =
  | state(Value)
  | just(Value)
  | from_to(Value, Value)
  | or_more(Value)
  | within(List<Bound>)  // A measurement has to meet all of them.

// Reads a lead as a person would. What they see is given in halves of a value, so that an odd
// number can stand for any real measurement that's between one millionth and the next.
pub spec fn is_true_of(lead: [Phrase], halves: Int) -> Bool {
  any phrase in lead { agrees(phrase, halves) }
}

spec fn agrees(phrase: Phrase, halves: Int) -> Bool {
  match phrase {
    :state(value) | :just(value) => halves == 2 * value
    :from_to(low, high) => 2 * low <= halves <= 2 * high
    :or_more(low) => halves >= 2 * low
    :within(bounds) => every bound in bounds { meets(bound, halves) }
  }
}

spec fn meets(bound: Bound, halves: Int) -> Bool {
  match bound.comparison {
    :less_than => halves < 2 * bound.amount
    :at_most => halves <= 2 * bound.amount
    :exactly => halves == 2 * bound.amount
    :at_least => halves >= 2 * bound.amount
    :more_than => halves > 2 * bound.amount
  }
}

// Every lead treats the real measurements just above a value as it does this one, which is that
// value or the next. So none falls between two leads, or is true of both.
spec fn stand_in(below: Value) -> Int {
  claim below <= result <= below + 1

  if below % 10 == 0 { below + 1 } else { below }
}

pub fn for_lead(kind: Kind, allowed: [Range]) -> List<Phrase> {
  claim every value: Value { is_true_of(result, 2 * value) == holds(allowed, value) }
  claim if kind is :measure(_) {
    every below in 0..unlimited {
      is_true_of(result, 2 * below + 1) == holds(allowed, stand_in(below))
    }
  }

  ranges = values.merged(allowed)
  match kind {
    :part | :choice(_) => state_phrases(ranges)
    :count => ranges.map(count_phrase)
    :measure(_) => ranges.map(measure_phrase)
  }
}

fn state_phrases(ranges: [Range]) -> List<Phrase> {
  claim every value: Value { is_true_of(result, 2 * value) == holds(ranges, value) }

  var states = List<Phrase>()
  for range in ranges {
    for value in range.low..range.high + 1 { states.push(:state(value)) }
  }

  states
}

fn count_phrase(range: Range) -> Phrase {
  if range.high == unlimited { return :or_more(range.low) }
  if range.low == range.high { :just(range.low) } else { :from_to(range.low, range.high) }
}

// Two leads meet between one millionth and the next. Both name the same one of those, and one of
// them leaves it out, as the range_ends module explains.
fn measure_phrase(range: Range) -> Phrase {
  claim every value: Value {
    agrees(result, 2 * value) == (range.low <= value <= range.high)
  }

  claim every below in 0..unlimited {
    agrees(result, 2 * below + 1) == (range.low <= stand_in(below) <= range.high)
  }

  if range.low == range.high and range_ends.is_round(range.low) {
    return :within([Bound { comparison: :exactly, amount: range.low }])
  }

  var bounds = List<Bound>()
  if range_ends.starts_above_round(range) {
    bounds.push(Bound { comparison: :more_than, amount: range.low - 1 })
  } else if range.low > 0 {
    bounds.push(Bound { comparison: :at_least, amount: range.low })
  }

  if not range_ends.is_round(range.high) {
    bounds.push(Bound { comparison: :less_than, amount: range.high + 1 })
  } else if range.high < unlimited {
    bounds.push(Bound { comparison: :at_most, amount: range.high })
  }

  :within(bounds)
}
