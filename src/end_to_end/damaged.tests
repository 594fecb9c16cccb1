// Takes damaged files all the way from reading to printing.
import ../document { all_keys }
import ../key
import ../parser

const meadow: [u8] = embed "../../examples/meadow.flora"

// Changes one byte of the example, or cuts it off there.
test "a damaged file gives a key or a list of problems" (position: u16, new_byte: u8?) {
  var input = copy meadow
  at = Int(position) % input.size
  if new_byte is some(byte) { input[at] = byte } else { input.truncate(at) }
  plants = parser.parse(input) catch invalid {
    expect not invalid.problems.is_empty()
    return
  }

  keys = all_keys(plants, key.usual_limit(plants))
  for species in plants.species { expect keys.count(species.name) >= 1 }
}
