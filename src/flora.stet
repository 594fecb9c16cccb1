// What a file of descriptions says, once it has been read.
import ./values { Allowed, Value, Values, holds }

pub type States = List<Text> where it.size > 0
pub type Kind = part | choice(states: States) | count | measure(unit: Text)

// A part is a feature too, whose states are these two.
pub const present: Value = 0
pub const absent: Value = 1

// How easily a feature is seen: at a glance, with a hand lens, or only with a microscope.
pub table Ease | effort: Int {
  easy         | 1
  moderate     | 3
  hard         | 9
}

pub data Feature {
  name: Text,
  kind: Kind,
  part: Size?,  // The position of the part that it's found on, or none for the whole plant.
  ease: Ease = :moderate,
  is_floral: Bool = false,  // It can only be seen in flower, and so can whatever is on it.
}

// A part comes before the features that are found on it, so no part is on itself. The rule is
// written out here so that the compiler can prove it of each push, and needn't check the whole
// list.
pub type Features = List<Feature> where every at, feature in it { (feature.part else -1) < at }

// Returns the states' names in the order of their values. A number has none.
pub fn Feature.states(self) -> List<Text> {
  match @kind {
    :part => ["present", "absent"]
    :choice(states) => states
    :count | :measure(_) => []
  }
}

pub fn Feature.has_states(self) -> Bool { @kind is :part | :choice(_) }

// Returns every value that a specimen could show.
pub fn Feature.all_values(self) -> Values {
  claim never panics
  claim every value: Value {
    holds(result, value) == (not @has_states() or value < @states().size)
  }

  match @kind {
    :part => values.between(present, absent)
    :choice(states) => values.between(0, states.size - 1)
    :count | :measure(_) => values.between(0, values.unlimited)
  }
}

// A measurement's value is its `units`.
pub type Measurement = Decimal(6)

// What a species may show for one feature, supposing that it has the feature's part.
pub data Fact {
  values: Allowed,
  is_stated: Bool,  // Whether a line gives those values, and doesn't just imply them.
}

// `facts` is by the position of the feature. It leaves out those that are unknown, which in a large
// flora is nearly all of them.
pub data Species { name: Text, facts: Map<Size, Fact> }

// Returns what the species may show for a feature. Any value fits one that's unknown.
pub fn Species.values(self, features: [Feature], at: Size) -> Values {
  @facts.get(at)?.values else features[at].all_values()
}

// Says whether the species may show this value of a feature.
pub spec fn Species.allows(self, features: [Feature], at: Size, value: Int) -> Bool {
  feature = features.get(at) else return false
  if @facts.get(at) is some(fact) {
    holds(fact.values, value)
  } else {
    holds(feature.all_values(), value)
  }
}

// `editions` has the usual two keys, and then those that the file declares.
pub data Flora { features: Features, species: List<Species>, editions: List<Edition> }
  where every one in species { has_real_values(features, one) }

// Says whether each of a species' facts is about a feature, and only has values that it can have.
pub fn has_real_values(features: [Feature], species: Species) -> Bool {
  every at, fact in species.facts {
    at < features.size
      and fact.values.all(range => values.includes(features[at].all_values(), range.high))
  }
}

// Says whether a feature is on a part, or on something that's on it.
pub spec fn is_on(features: [Feature], at: Int, outer: Int) -> Bool {
  decreases max(at, 0)
  claim if result { 0 <= outer < at < features.size }

  feature = features.get(at) else return false
  feature.part is some(part) and part < at and (part == outer or is_on(features, part, outer))
}

// Returns the part that a feature is on, then the part which that is on, and so on.
pub fn parts_of(features: Features, at: Size) -> List<Size> {
  claim terminates
  claim every part: Size { result.has(part) == is_on(features, at, part) }

  var parts = List<Size>(), inner = at
  while features[inner].part is some(part) {
    invariant every outer: Size {
      is_on(features, at, outer) == (parts.has(outer) or is_on(features, inner, outer))
    }

    parts.push(part)
    inner = part
  }

  parts
}

// Something that a specimen was collected without: everything floral, or one part or feature.
pub type Lack = flowers | feature(at: Size)

// The main key is for complete specimens, and the flowerless key for those that aren't in flower.
pub type Edition = main | flowerless | further(name: Text, lacks: List<Lack>)

pub fn Edition.name(self) -> Text {
  match self {
    :main => "main"
    :flowerless => "flowerless"
    :further(name, _) => name
  }
}

pub fn Edition.lacks(self) -> List<Lack> {
  match self {
    :main => []
    :flowerless => [:flowers]
    :further(_, lacks) => lacks
  }
}

// Whether a missing part is present can't be asked either, since the specimen doesn't show it.
pub fn may_ask(features: Features, lacks: [Lack], at: Size) -> Bool {
  decreases at
  claim result == not is_missing(features, lacks, at)

  if (features[at].is_floral and lacks.has(:flowers)) or lacks.has(:feature(at)) { return false }
  part = features[at].part else return true
  may_ask(features, lacks, part)
}

// Says whether a feature is itself among the things that are lacked.
pub spec fn is_lacked(features: [Feature], lacks: [Lack], at: Int) -> Bool {
  any lack in lacks {
    match lack {
      :flowers => features.get(at)?.is_floral == true
      :feature(named) => named == at
    }
  }
}

// Says whether a feature is lacked, or is on something that's missing.
pub spec fn is_missing(features: [Feature], lacks: [Lack], at: Int) -> Bool {
  decreases max(at, 0)

  feature = features.get(at) else return false
  is_lacked(features, lacks, at)
    or (feature.part is some(part) and part < at and is_missing(features, lacks, part))
}
