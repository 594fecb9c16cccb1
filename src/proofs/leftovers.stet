// A lemma about which facts can tell candidates apart.
part of leftovers

// Only the facts in a census can, since the others can't have the part, or have every value.
proof fn settles(plants: Flora, group: Group, at: Size, census: Census) {
  require at < plants.features.size and is_census(plants, group, at, census)
  require all_agree(group, at, census, plants.features[at].has_states())
  claim is_settled(plants, group, at)

  prove every one in group.candidates {
    every other in group.candidates {
      every specimen: Specimen {
        if has_come_to(plants.features, group, specimen)
            and plants.species.get(one) is some(a)
            and plants.species.get(other) is some(b) {
          not tells_apart(plants.features, specimen, at, a, b)
        }
      }
    }
  } by {
    (a, b) = (plants.species[one], plants.species[other])
    if not b.facts.has(at) {
      candidates.unknown_has_every_value(plants.features, a, b, at)
    } else if not a.facts.has(at) {
      candidates.unknown_has_every_value(plants.features, b, a, at)
    } else if tells_apart(plants.features, specimen, at, a, b) {
      candidates.admits_its_parts(plants.features, group, specimen, at)

      // So both candidates count, and their facts are among those that agree.
      prove has_fact(plants, group, one, at, a.facts[at]) and census.has(a.facts[at])
      prove has_fact(plants, group, other, at, b.facts[at]) and census.has(b.facts[at])
    }
  }
}
