// Chooses what to ask next. This decides how long a key is and how easy it is to use. Whatever it
// chooses, the key module sees that no specimen goes astray.
import ./candidates { Group }
import ./flora { Features, Flora, Kind, Lack, is_missing }
import ./overlaps
import ./splits { Split }
import ./survey { Census, Tally }
import ./values { Values }

// The first lead has these values of the feature, and the second lead has the others.
pub data Question { feature: Size, first: Values }

// Returns none if no question separates two candidates or singles one out.
pub fn choose(plants: Flora, lacks: [Lack], group: Group) -> Question? {
  claim if result is some(question) {
    question.feature < plants.features.size
      and not is_missing(plants.features, lacks, question.feature)
  }

  if group.candidates.size < 2 { return none }

  features = plants.features
  censuses = survey.take_censuses(plants, lacks, group, :askable)
  efforts = efforts_for(plants, group)
  best_offer(features, lacks, efforts, at => separate(features[at].kind, group, at, censuses[at]))
    else best_offer(features, lacks, efforts, at => single_out(plants, group, at, censuses[at]))
}

// One feature's best question. The margin settles a tie between those worth as much for their
// effort.
data Offer { first: Values, worth: F64, margin: F64 = 1.0 }

// If two features do equally well, the one that was declared first wins.
fn best_offer(
  features: Features,
  lacks: [Lack],
  efforts: [Int],
  offer_for: fn(Size) -> Offer?,
) -> Question? {
  var best: Question? = none, best_rank = (0.0, 0.0)
  for at in 0..features.size {
    if not flora.may_ask(features, lacks, at) { continue }
    offer = offer_for(at) else continue
    rank = (offer.worth / F64(efforts[at]), offer.margin)
    if rank > best_rank {
      best_rank = rank
      best = Question { feature: at, first: offer.first }
    }
  }

  best
}

// Looks for a question that puts some two candidates on opposite sides.
fn separate(kind: Kind, group: Group, at: Size, census: Census) -> Offer? {
  if census.size < 2 { return none }

  split = try best_split(kind, survey.tally(group, at, census))
  Offer {
    first: split.first,
    worth: usefulness(split, group.candidates.size),
    margin: split.margin,
  }
}

// Once all the candidates overlap, this looks for values that one of them has and its rivals don't.
// These questions leave few candidates on their first side, so they add the least to the key.
fn single_out(plants: Flora, group: Group, at: Size, census: Census) -> Offer? {
  standout = try overlaps.standout(plants, group, at, census)
  Offer { first: standout.lead, worth: standout.share }
}

// Every species that a split doesn't settle may have to be keyed out twice, which lengthens the
// key.
fn usefulness(split: Split, group_size: Int) -> F64 {
  settled = F64(split.only_first + split.only_second) / F64(group_size)
  F64(split.pairs()) * settled.powi(2)
}

// Returns the effort of asking about each feature. That includes first asking about each of its
// parts that may be absent.
fn efforts_for(plants: Flora, group: Group) -> List<Int> {
  var efforts = List<Int>(), to_confirm = List<Int>()
  for at, feature in plants.features {
    for_parts = if feature.part is some(part) { to_confirm[part] } else { 0 }
    is_unconfirmed = feature.kind is :part and candidates.may_be_absent(plants, group, at)
    efforts.push(for_parts + feature.ease.effort)
    to_confirm.push(if is_unconfirmed { efforts[at] } else { for_parts })
  }

  efforts
}

fn best_split(kind: Kind, tally: Tally) -> Split? {
  match kind {
    :part | :choice(_) => splits.of_states(tally)
    :count => Split { ..try splits.of_numbers(tally), margin: 1.0 }  // Counting is exact.
    :measure(_) => splits.of_numbers(tally)
  }
}
