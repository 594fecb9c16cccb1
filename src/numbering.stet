// Turns a tree of choices into the numbered couplets that are printed.
import ./flora { Feature }
import ./key { Ending, Key }
import ./phrases { Phrase, is_true_of }
import ./specimens { Specimen, shows }
import ./values { Value, holds }

part proofs/numbering

pub type Destination = couplet(number: Size) | ending(Ending)

pub data Choice { phrases: List<Phrase>, next: Destination }

// `from` is the number of the couplet that leads here, so that a reader can retrace their steps.
pub data Couplet { number: Size, from: Size?, feature: Size, first: Choice, second: Choice }

// `start` is an ending only if there are no couplets.
pub data Page { start: Destination, couplets: List<Couplet> }

// Follows the couplets as a person would, and returns the ending that they reach. Each number has
// to be found further down the page, in its place and marked with where they came from. They have
// to be able to see the feature, and find just one of the two leads true.
pub spec fn follow(
  features: [Feature],
  couplets: [Couplet],
  specimen: Specimen,
  from: Size?,
  to: Destination,
) -> Ending? {
  decreases max(couplets.size - (from else 0), 0)

  match to {
    :ending(ending) => ending
    :couplet(number) => {
      if not (from else 0) < number <= couplets.size { return none }
      couplet = couplets[number - 1]
      if couplet.number != number or couplet.from != from { return none }
      if not shows(features, specimen, couplet.feature) { return none }

      halves = 2 * specimen.values[couplet.feature]
      match (
        is_true_of(couplet.first.phrases, halves),
        is_true_of(couplet.second.phrases, halves),
      ) {
        (true, false) => follow(features, couplets, specimen, number, couplet.first.next)
        (false, true) => follow(features, couplets, specimen, number, couplet.second.next)
        else => none
      }
    }
  }
}

pub fn page_for(features: [Feature], tree: Key) -> Page {
  // So all that's proved of the tree is true of the page.
  claim every specimen: Specimen {
    follow(features, result.couplets, specimen, none, result.start)
      == key.ending_for(features, tree, specimen)
  }

  claim result.couplets.size == key.couplet_count(tree)
  claim if result.couplets.is_empty() {
    result.start is :ending(_)
  } else {
    result.start == :couplet(1)
  }

  var couplets = List<Couplet>()
  start = add_couplets(edit couplets, features, tree, from: none)
  prove every specimen: Specimen {
    follow(features, couplets, specimen, none, start) == key.ending_for(features, tree, specimen)
  } by {
    leads_the_same_way(features, couplets, specimen, none, start, tree)
  }

  Page { start, couplets }
}

// Couplets are numbered in the order that they're met, so a lead always points down the page.
fn add_couplets(
  edit couplets: List<Couplet>,
  features: [Feature],
  tree: Key,
  from: Size?,
) -> Destination {
  proved require (from else 0) <= couplets.size
  claim stands_for(couplets, from, result, tree)
  claim couplets.size == (old couplets).size + key.couplet_count(tree)
  claim every at in 0..(old couplets).size { couplets[at] == (old couplets)[at] }
  claim match result {
    :couplet(number) => number == (old couplets).size + 1
    :ending(_) => couplets.size == (old couplets).size
  }

  match tree {
    :ending(ending) => :ending(ending)
    :couplet(feature, first, second) => {
      number = couplets.size + 1
      kind = features[feature].kind
      unset = Destination.ending(Ending { candidates: [], differences: [] })
      couplets.push(Couplet {
        number,
        from,
        feature,
        first: Choice { phrases: phrases.for_lead(kind, first.values), next: unset },
        second: Choice { phrases: phrases.for_lead(kind, second.values), next: unset },
      })

      after_first = add_couplets(edit couplets, features, first.next, from: number)
      spec with_first = couplets
      after_second = add_couplets(edit couplets, features, second.next, from: number)
      spec with_second = couplets
      couplets[number - 1].first.next = after_first
      couplets[number - 1].second.next = after_second

      // Adding the second branch didn't disturb the first.
      proof still_stands(with_first, couplets, number, couplets[number - 1].first.next, first.next)

      // Only this couplet has changed since the second was added.
      proof still_stands(
        with_second,
        couplets,
        number,
        couplets[number - 1].second.next,
        second.next,
      )
      :couplet(number)
    }
  }
}
