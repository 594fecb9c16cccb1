import ./flora { Kind }
import ./values { Range, between, only, unlimited }

fn worded(kind: Kind, allowed: [Range]) -> Text {
  lead_text(Feature { name: "épi", kind, part: none }, phrases.for_lead(kind, allowed))
}

test "states are listed in the order of their declaration" {
  colours = Kind.choice(["red", "pink", "white", "blue"])
  expect worded(colours, only(2)) == "Épi: white"
  expect worded(colours, only(3) + between(0, 1)) == "Épi: red, pink or blue"
  expect worded(:part, only(flora.absent)) == "Épi absent"
}

test "counts are whole numbers" {
  expect worded(:count, only(3) + between(5, 7)) == "Épi: 3 or 5 to 7"
  expect worded(:count, only(3) + between(6, unlimited)) == "Épi: 3, or 6 or more"
}

test "a measurement's lead says whether it includes each end" {
  mm = Kind.measure("mm")
  expect worded(mm, between(0, 6_499_999)) == "Épi: less than 6.5 mm"
  expect worded(mm, between(6_500_000, unlimited)) == "Épi: at least 6.5 mm"
  expect worded(mm, between(0, 10_000_000)) == "Épi: at most 10 mm"
  expect worded(mm, between(10_000_001, unlimited)) == "Épi: more than 10 mm"
  expect worded(mm, between(1, 2_000_000)) == "Épi: more than 0 mm and at most 2 mm"
  expect worded(mm, only(4)) == "Épi: at least 0.000004 mm and less than 0.000005 mm"
  expect worded(mm, only(0)) == "Épi: exactly 0 mm"
}

test "a measurement is printed as the number that it is" (whole: u32, millionths: u32) {
  fraction = Int(millionths) % 1_000_000
  var expected = "{whole}.{fraction.zero_pad(6)}"
  while expected.ends_with("0") { _ = expected.pop() }
  bound = Bound { comparison: :at_most, amount: Int(whole) * 1_000_000 + fraction }
  expect bound_text(bound, "mm") == "at most {expected.trim_suffix(".")} mm"
}
