// The last digit of a measurement's range says whether it includes its end.
//
// A Range always includes both of its values, which for a measurement are millionths of its unit.
// So it leaves out a round number, which is any that ends in 0, by stopping one millionth short of
// it. "More than 2" starts at 2.000001, and "less than 5" stops at 4.999999.
//
// Any other last digit comes from a description with six decimal places, and is beside no round
// number. A length takes such an end as it stands. But two leads have to meet with no gap, so one
// that stops at 2.000002 is worded "less than 2.000003", and the next "at least 2.000003".
import ./values { Range, Value }

pub fn is_round(value: Value) -> Bool { value % 10 == 0 }

// Says whether the range stands for "more than" the round number just below it.
pub fn starts_above_round(range: Range) -> Bool { range.low % 10 == 1 }

// Says whether the range stands for "less than" the round number just above it.
fn stops_below_round(range: Range) -> Bool { range.high % 10 == 9 }

// Returns a range's length, which is the same whether or not it includes its round ends.
pub fn length(range: Range) -> Int {
  start = if starts_above_round(range) { range.low - 1 } else { range.low }
  end = if stops_below_round(range) { range.high + 1 } else { range.high }
  end - start
}
