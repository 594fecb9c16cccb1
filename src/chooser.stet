// Chooses what to ask next. This decides how long a key is and how easy it is to use. Whatever it
// chooses, the key module sees that no specimen goes astray.
import ./candidates { Candidate }
import ./flora { Features, Kind, Lack, is_missing }
import ./splits { Split }
import ./values { Values }

// The first lead has these values of the feature, and the second lead has the others.
pub data Question { feature: Size, first: Values }

// Returns none if no question separates two candidates or singles one out.
pub fn choose(features: Features, lacks: [Lack], group: [Candidate]) -> Question? {
  claim if result is some(question) {
    question.feature < features.size and not is_missing(features, lacks, question.feature)
  }

  if group.size < 2 { return none }
  separating = best_offer(features, lacks, at => separate(features, group, at))
  separating else best_offer(features, lacks, at => single_out(features, group, at))
}

// One feature's best question. The margin settles a tie between scores.
data Offer { first: Values, score: F64, margin: F64 = 1.0 }

// If two features do equally well, the one that was declared first wins.
fn best_offer(features: Features, lacks: [Lack], offer_for: fn(Size) -> Offer?) -> Question? {
  var best: Question? = none, best_rank = (0.0, 0.0)
  for at in 0..features.size {
    if not flora.may_ask(features, lacks, at) { continue }
    offer = offer_for(at) else continue
    if (offer.score, offer.margin) > best_rank {
      best_rank = (offer.score, offer.margin)
      best = Question { feature: at, first: offer.first }
    }
  }

  best
}

// Looks for a question that puts some two candidates on opposite sides.
fn separate(features: Features, group: [Candidate], at: Size) -> Offer? {
  split = try best_split(features, group, at)
  score = usefulness(split, group.size) / F64(effort(features, group, at))
  Offer { first: split.first, score, margin: split.margin }
}

// Once all the candidates overlap, this looks for values that one of them has and its rivals don't.
// These questions leave few candidates on their first side, so they add the least to the key.
fn single_out(features: Features, group: [Candidate], at: Size) -> Offer? {
  rivals = rivals_for(features, group, at)
  sets = rivals.map(index => group[index].values[at])
  own = splits.exclusive_values(sets)

  // A species would be a poor guess if it stood out only because nobody had described the feature.
  shares = List.filled_by(rivals.size, position => {
    is_stated = group[rivals[position]].is_stated[at]
    if is_stated { share(features[at].kind, own[position], sets[position]) } else { 0.0 }
  })

  best = try shares.find_max_by(each => each)
  if shares[best] == 0.0 { return none }

  score = shares[best] / F64(effort(features, group, at))
  Offer { first: splits.exclusive_lead(sets, best), score }
}

// Returns the positions of the candidates whose values of a feature are compared. Species with the
// same numbers count as one. One whose numbers are unknown is left out, since it has them all.
fn rivals_for(features: Features, group: [Candidate], at: Size) -> List<Size> {
  asked = candidates.with_part(features, group, at)

  // If just one can have the part, it's split off by asking whether that's there.
  if features[at].has_states() or asked.size == 1 { return asked }

  var first_with = Map<Values, Size>()
  for index in asked {
    if group[index].is_stated[at] { _ = first_with.get_or_insert(group[index].values[at], index) }
  }

  // A couplet needs two species that describe the feature differently.
  if first_with.size < 2 { [] } else { first_with.values() }
}

// Returns the fraction of a species' values that are its own, or 0 if they aren't worth a couplet.
fn share(kind: Kind, own: Values, whole: Values) -> F64 {
  (own_count, whole_count) = (splits.value_count(own), splits.value_count(whole))
  is_enough = kind is :part | :choice(_)
    or values.includes(whole, values.unlimited)
    or is_a_quarter(own_count, whole_count)
    or (kind is :measure(_) and is_a_quarter(splits.length(own), splits.length(whole)))

  if is_enough { F64(own_count) / F64(whole_count) } else { 0.0 }
}

fn is_a_quarter(some_of: Int, whole: Int) -> Bool { some_of > 0 and 4 * some_of >= whole }

// Every species that a split doesn't settle may have to be keyed out twice, which lengthens the
// key.
fn usefulness(split: Split, group_size: Int) -> F64 {
  settled = F64(split.only_first + split.only_second) / F64(group_size)
  F64(split.pairs()) * settled.powi(2)
}

// This includes the effort of first asking about each of the feature's parts that may be missing.
fn effort(features: Features, group: [Candidate], at: Size) -> Int {
  unconfirmed = flora.parts_of(features, at).filter(part => group.any(each => each.may_lack(part)))
  features[at].ease.effort + unconfirmed.sum(part => features[part].ease.effort)
}

fn best_split(features: Features, group: [Candidate], at: Size) -> Split? {
  var tally = Map<Values, Int>()
  for index in candidates.with_part(features, group, at) {
    tally.increment(group[index].values[at])
  }

  match features[at].kind {
    :part | :choice(_) => splits.of_states(tally)
    :count => Split { ..try splits.of_numbers(tally), margin: 1.0 }  // Counting is exact.
    :measure(_) => splits.of_numbers(tally)
  }
}
