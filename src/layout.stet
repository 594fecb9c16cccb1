// Numbers a key's couplets, and lays them out as a flora does:
//
//     2a (1). Petal colour: white ............ 3
//     2b.     Petal colour: yellow ........... Viola lutea
import unicode
import unicode/wrapping
import ./flora { Flora }
import ./key { Key, Lead }
import ./phrases
import ./wording

// The columns for a lead's words, and for those with the dots that follow them.
const text_width = 40
const dotted_width = 44

type Destination = couplet(number: Int) | names(List<Text>)

// One lead. Its label is its couplet's number, its letter and, for a first lead, the couplet that
// it came from, so that a reader can retrace their steps.
data Row { label: Text, text: Text, destination: Destination }

pub fn key_text(plants: Flora, tree: Key) -> Text {
  var rows = List<Row>()
  if add_couplets(edit rows, plants, tree, from: none) is :names(names) {
    return "No choices are needed or possible. The specimen is:\n  {names.join("\n  or ")}\n"
  }

  label_width = rows.map(row => row.label.size).max() else panic("a couplet has two rows")
  var text = ""
  for at, row in rows {
    if at > 0 and at % 2 == 0 { text.add("\n") }
    text.add(row_text(row, label_width))
  }

  text
}

// Couplets are numbered in the order that they're met, so a lead always points down the page.
fn add_couplets(edit rows: List<Row>, plants: Flora, tree: Key, from: Int?) -> Destination {
  match tree {
    :ending(species) => :names(species.map(at => plants.species[at].name).sorted())
    :couplet(feature, first, second) => {
      at = rows.size
      number = at / 2 + 1
      origin = if from is some(earlier) { " ({earlier})" } else { "" }
      for (label, lead) in [("{number}a{origin}.", first.values), ("{number}b.", second.values)] {
        text = wording.lead_text(
          plants.features[feature],
          phrases.for_lead(plants.features[feature].kind, lead),
        )
        rows.push(Row { label, text, destination: :names([]) })
      }

      after_first = add_couplets(edit rows, plants, first.next, from: number)
      after_second = add_couplets(edit rows, plants, second.next, from: number)
      rows[at].destination = after_first
      rows[at + 1].destination = after_second
      :couplet(number)
    }
  }
}

fn row_text(row: Row, label_width: Int) -> Text {
  indent = " ".repeat(label_width + 1)
  lines = wrapping.at_spaces(row.text, F64(text_width), word => F64(unicode.display_width(word)))
  last_width = unicode.display_width(lines[lines.size - 1])
  dots = ".".repeat(max(dotted_width - last_width - 1, 3))
  destination = match row.destination {
    :couplet(number) => "{number}"
    :names(names) => names.join("\n{indent}{"or".pad_start(dotted_width)} ")
  }

  "{row.label.pad_end(label_width)} {lines.join("\n{indent}")} {dots} {destination}\n"
}
