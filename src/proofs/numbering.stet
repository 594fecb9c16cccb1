// Why numbered couplets lead where their tree does.
part of numbering

// Says whether the couplets from a destination onward are a copy of the tree.
spec fn stands_for(couplets: [Couplet], from: Size?, to: Destination, tree: Key) -> Bool {
  match tree {
    :ending(ending) => to is :ending(copied) and copied == ending
    :couplet(feature, first, second) => {
      :couplet(number) = to else return false
      if not (from else 0) < number <= couplets.size { return false }
      couplet = couplets[number - 1]
      couplet.number == number
        and couplet.from == from
        and couplet.feature == feature
        and says(couplet.first, first)
        and says(couplet.second, second)
        and stands_for(couplets, number, couplet.first.next, first.next)
        and stands_for(couplets, number, couplet.second.next, second.next)
    }
  }
}

spec fn says(choice: Choice, lead: key.Lead) -> Bool {
  every value: Value {
    is_true_of(choice.phrases, 2 * value) == holds(lead.values, value)
  }
}

// Neither adding couplets nor changing the one that leads to a copy disturbs it.
proof fn still_stands(before: [Couplet], after: [Couplet], from: Size, to: Destination, tree: Key) {
  require stands_for(before, from, to, tree), before.size <= after.size
  require every at in from..before.size { after[at] == before[at] }
  claim stands_for(after, from, to, tree)

  if tree is :couplet(_, first, second) and to is :couplet(number) {
    still_stands(before, after, number, before[number - 1].first.next, first.next)
    still_stands(before, after, number, before[number - 1].second.next, second.next)
  }
}

proof fn leads_the_same_way(
  features: [Feature],
  couplets: [Couplet],
  specimen: Specimen,
  from: Size?,
  to: Destination,
  tree: Key,
) {
  require stands_for(couplets, from, to, tree)
  claim follow(features, couplets, specimen, from, to) == key.ending_for(features, tree, specimen)

  if tree is :couplet(_, first, second) and to is :couplet(number) {
    leads_the_same_way(
      features,
      couplets,
      specimen,
      number,
      couplets[number - 1].first.next,
      first.next,
    )
    leads_the_same_way(
      features,
      couplets,
      specimen,
      number,
      couplets[number - 1].second.next,
      second.next,
    )
  }
}
