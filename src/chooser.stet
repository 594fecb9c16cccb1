// Chooses what to ask next. This decides how long a key is and how easy it is to use. Whatever it
// chooses, the key module sees that no specimen goes astray.
import ./candidates { Group }
import ./flora { Fact, Features, Flora, Kind, Lack, is_missing }
import ./range_ends
import ./splits { Split, Tally }
import ./survey { Census }
import ./values { Values }

// The first lead has these values of the feature, and the second lead has the others.
pub data Question { feature: Size, first: Values }

// Returns none if no question separates two candidates or singles one out.
pub fn choose(plants: Flora, lacks: [Lack], group: Group) -> Question? {
  claim if result is some(question) {
    question.feature < plants.features.size
      and not is_missing(plants.features, lacks, question.feature)
  }

  if group.species.size < 2 { return none }

  features = plants.features
  censuses = survey.take_censuses(plants, lacks, group, :askable)
  efforts = efforts_for(plants, group)
  best_offer(features, lacks, efforts, at => separate(features[at].kind, group, at, censuses[at]))
    else best_offer(features, lacks, efforts, at => single_out(plants, group, at, censuses[at]))
}

// One feature's best question. The margin settles a tie between those worth as much for their
// effort.
data Offer { first: Values, worth: F64, margin: F64 = 1.0 }

// If two features do equally well, the one that was declared first wins.
fn best_offer(
  features: Features,
  lacks: [Lack],
  efforts: [Int],
  offer_for: fn(Size) -> Offer?,
) -> Question? {
  var best: Question? = none, best_rank = (0.0, 0.0)
  for at in 0..features.size {
    if not flora.may_ask(features, lacks, at) { continue }
    offer = offer_for(at) else continue
    rank = (offer.worth / F64(efforts[at]), offer.margin)
    if rank > best_rank {
      best_rank = rank
      best = Question { feature: at, first: offer.first }
    }
  }

  best
}

// Looks for a question that puts some two candidates on opposite sides.
fn separate(kind: Kind, group: Group, at: Size, census: Census) -> Offer? {
  if census.size < 2 { return none }

  var tally = Tally()
  for fact, species in census {
    tally.get_or_insert(group.left_of(at, fact.values), 0) += species
  }

  split = try best_split(kind, tally)
  Offer { first: split.first, worth: usefulness(split, group.species.size), margin: split.margin }
}

// Once all the candidates overlap, this looks for values that one of them has and its rivals don't.
// These questions leave few candidates on their first side, so they add the least to the key.
fn single_out(plants: Flora, group: Group, at: Size, census: Census) -> Offer? {
  rivals = rivals_for(plants, group, at, census)
  if rivals.is_empty() { return none }

  kind = plants.features[at].kind
  sets = rivals.map(rival => rival.values)
  own = splits.exclusive_values(sets)

  // A species would be a poor guess if it stood out only because nobody had described the feature.
  shares = List.filled_by(rivals.size, position => {
    if rivals[position].is_stated { share(kind, own[position], sets[position]) } else { 0.0 }
  })

  best = try shares.find_max_by(each => each)
  if shares[best] == 0.0 { return none }

  Offer { first: splits.exclusive_lead(sets, best), worth: shares[best] }
}

// Returns what's left of the facts that are compared. Species with the same numbers count as one.
// One whose numbers are unknown is left out, since it has them all.
fn rivals_for(plants: Flora, group: Group, at: Size, census: Census) -> List<Fact> {
  if census.is_empty() { return [] }

  // If just one can have the part, it's split off by asking whether that's there.
  if plants.features[at].has_states() or census.values() == [1] {
    // But nothing is a species' own if another may have every value.
    if is_unknown_for_some(plants, group, at) { return [] }
    return census
      .map((fact, species) => List.filled(species, survey.fact_left(group, at, fact)))
      .join([])
  }

  // A couplet needs two species that describe the feature differently.
  different = survey.facts_left(group, at, census)
  if different.size < 2 { [] } else { different }
}

fn is_unknown_for_some(plants: Flora, group: Group, at: Size) -> Bool {
  group.species.any(species => {
    not plants.species[species].facts.has(at) and candidates.counts_for(plants, group, species, at)
  })
}

// Returns the fraction of a species' values that are its own, or 0 if they aren't worth a couplet.
fn share(kind: Kind, own: Values, whole: Values) -> F64 {
  (own_count, whole_count) = (splits.value_count(own), splits.value_count(whole))
  is_enough = kind is :part | :choice(_)
    or values.includes(whole, values.unlimited)
    or is_a_quarter(own_count, whole_count)
    or (kind is :measure(_)
      and is_a_quarter(own.sum(range_ends.length), whole.sum(range_ends.length)))

  if is_enough { F64(own_count) / F64(whole_count) } else { 0.0 }
}

fn is_a_quarter(some_of: Int, whole: Int) -> Bool { some_of > 0 and 4 * some_of >= whole }

// Every species that a split doesn't settle may have to be keyed out twice, which lengthens the
// key.
fn usefulness(split: Split, group_size: Int) -> F64 {
  settled = F64(split.only_first + split.only_second) / F64(group_size)
  F64(split.pairs()) * settled.powi(2)
}

// Returns the effort of asking about each feature. That includes first asking about each of its
// parts that may be missing.
fn efforts_for(plants: Flora, group: Group) -> List<Int> {
  var efforts = List<Int>(), to_confirm = List<Int>()
  for at, feature in plants.features {
    for_parts = if feature.part is some(part) { to_confirm[part] } else { 0 }
    is_unconfirmed = feature.kind is :part and candidates.may_lack(plants, group, at)
    efforts.push(for_parts + feature.ease.effort)
    to_confirm.push(if is_unconfirmed { efforts[at] } else { for_parts })
  }

  efforts
}

fn best_split(kind: Kind, tally: Tally) -> Split? {
  match kind {
    :part | :choice(_) => splits.of_states(tally)
    :count => Split { ..try splits.of_numbers(tally), margin: 1.0 }  // Counting is exact.
    :measure(_) => splits.of_numbers(tally)
  }
}
