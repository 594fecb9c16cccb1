// Chooses what to ask next. This decides how long a key is and how easy it is to use. Whatever it
// chooses, the key module sees that no specimen goes astray.
import ./candidates { Candidate }
import ./flora { Edition, Features, needs_flowers }
import ./splits { Split }
import ./values { Values }

// The first lead has these values of the feature, and the second lead has the others.
pub data Question { feature: Size, first: Values }

// Returns none if no feature tells any two of the candidates apart.
pub fn choose(features: Features, edition: Edition, group: [Candidate]) -> Question? {
  claim if result is some(question) {
    edition == :main or not needs_flowers(features, question.feature)
  }

  var best: Question? = none, best_score = (0.0, 0.0)
  for at in 0..features.size {
    if not edition.may_ask(features, at) { continue }
    split = best_split(features, group, at) else continue
    score = (usefulness(split, group.size) / F64(effort(features, group, at)), split.margin)
    if score > best_score {
      best = Question { feature: at, first: split.first }
      best_score = score
    }
  }

  best
}

// Every species that a split doesn't settle may have to be keyed out twice, which lengthens the
// key.
fn usefulness(split: Split, group_size: Int) -> F64 {
  settled = F64(split.only_first + split.only_second) / F64(group_size)
  F64(split.pairs()) * settled.powi(2)
}

// This includes the effort of first asking about each of the feature's parts that may be missing.
fn effort(features: Features, group: [Candidate], at: Size) -> Int {
  unconfirmed = flora.parts_of(features, at).filter(part => group.any(each => each.may_lack(part)))
  features[at].ease.effort + unconfirmed.sum(part => features[part].ease.effort)
}

// Only the candidates that can have the feature's part count, since the others won't be asked.
fn best_split(features: Features, group: [Candidate], at: Size) -> Split? {
  parts = flora.parts_of(features, at)
  var tally = Map<Values, Int>()
  for candidate in group {
    if candidate.may_have_all(parts) { tally.increment(candidate.values[at]) }
  }

  match features[at].kind {
    :part | :choice(_) => splits.of_states(tally)
    :count => Split { ..try splits.of_numbers(tally), margin: 1.0 }  // Counting is exact.
    :measure(_) => splits.of_numbers(tally)
  }
}
