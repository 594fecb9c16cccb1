// Keeps the genera and species that a file describes, and works out who inherits from whom.
import unicode
import ./descriptions { Description, Statement }
import ./syntax { Mistake }

// A subspecies, a variety or a form counts as a species. `genus` is the position of its genus.
pub type Rank = genus | species(genus: Size)

// `own` has just the statements below the taxon's heading.
pub data Taxon { name: Text, rank: Rank, own: Description = Map() }

// `all` is in the order of the file.
pub type Taxa { pub readonly all: List<Taxon> = [], positions: Map<Text, Size> = Map() }

pub fn Taxa.new() -> Taxa { Taxa {} }

fn Taxa.find(self, name: Str) -> Size? { @positions.get(unicode.name_key(name)) }

pub fn Taxa.add_genus(edit self, name: Str) {
  if name.is_empty() or name.has(' ') { fail Mistake { message: "a genus's name is one word" } }
  @add(Taxon { name, rank: :genus })
}

pub fn Taxa.add_species(edit self, name: Str) {
  (genus_name, some(_)) = name.cut(' ')
    else fail Mistake { message: "expected a full name, as in 'species Viola odorata'" }

  genus = @find(genus_name)
    else fail Mistake { message: "no genus called '{genus_name}' is described above" }

  @add(Taxon { name, rank: :species(genus) })
}

fn Taxa.add(edit self, take taxon: Taxon) {
  key = unicode.name_key(taxon.name)
  if @positions.has(key) {
    fail Mistake { message: "'{taxon.name}' is already described" }
  }

  @positions[key] = @all.size
  @all.push(taxon)
}

// Adds a statement to the latest taxon. `name` is that of the feature at `at`, as the line has it.
pub fn Taxa.describe(edit self, name: Str, at: Size, take statement: Statement) {
  edit own = @all[@all.size - 1].own
  if own.get(at) is some(earlier) {
    fail Mistake { message: "'{name}' is already given on line {earlier.line}" }
  }

  own[at] = statement
}

// Returns a taxon's own statements, along with those that it inherits.
pub fn Taxa.full_description(self, taxon: Taxon) -> Description {
  match taxon.rank {
    :genus => taxon.own
    :species(genus) => descriptions.inherit(@inherited(genus, taxon.name.words().list()), taxon.own)
  }
}

// Returns all that a name inherits. That comes from the longest described name which it extends by
// a lower rank and at least one more word, as in "Viola lutea f. alba", or else from its genus.
fn Taxa.inherited(self, genus: Size, words: [Str]) -> Description {
  decreases words.size

  for at in reverse 2..words.size - 1 {
    if not is_lower_rank(words[at]) { continue }
    parent = @find(words[..at].join(" ")) else continue
    return descriptions.inherit(@inherited(genus, words[..at]), @all[parent].own)
  }

  @all[genus].own
}

fn is_lower_rank(word: Str) -> Bool {
  ["subsp.", "ssp.", "var.", "f."].any(rank => syntax.same_name(word, rank))
}
