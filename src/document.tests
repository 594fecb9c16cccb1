import random
import ./model/floras { edition_for, full_world, random_lacks, random_traits, usual_keys }
import ./parser

test "the limit only decides whether a key is printed" (seed: Int) {
  var rng = random.new(seed)
  traits = random_traits(edit rng)
  plants = parser.parse(full_world(traits, edit rng).file(traits))
  without = if rng.below(2) == 0 { random_lacks(traits, edit rng) } else { [] }
  edition = edition_for(plants, each(usual_keys), without)
  whole = one_key(plants, edition, Int.max_value())
  needed = whole.lines().count(line => line.cut('b').0.to_int() is not none)
  for limit in [1, needed / 2, needed - 1, needed, needed + 1] {
    if limit < 1 { continue }
    if limit >= needed {
      expect one_key(plants, edition, limit) == whole
    } else {
      expect one_key(plants, edition, limit) fails TooLong { edition }
    }
  }
}
