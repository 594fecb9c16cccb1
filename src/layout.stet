// Lays out a key's couplets as a flora does:
//
//     2a (1). Petal colour: white ............ 3
//     2b.     Petal colour: yellow ........... Viola lutea
import unicode
import unicode/wrapping
import ./flora { Feature, Flora }
import ./key { Ending, Key }
import ./naming { Style, Writer }
import ./numbering { Choice, Couplet }
import ./wording

// The columns for a lead's words, and for those with the dots that follow them.
const text_width = 40
const dotted_width = 44

pub fn key_text(plants: Flora, tree: Key, style: Style) -> Text {
  page = numbering.page_for(plants.features, tree)
  var writer = Writer.new(plants.species, style)
  if page.start is :ending(ending) {
    names = ending_text(plants, edit writer, ending, or_column: 2)
    return "No choices are needed or possible. The specimen is:\n  {names}\n"
  }

  label_width = page.couplets.map(couplet => first_label(couplet).size).max()
    else panic("a page that starts at a couplet has one")
  page.couplets.map(couplet => couplet_text(plants, edit writer, couplet, label_width)).join("\n")
}

// Every line but the first starts in the column of the "or".
fn ending_text(plants: Flora, edit writer: Writer, ending: Ending, or_column: Int) -> Text {
  new_line = "\n{" ".repeat(or_column)}"
  in_order = ending.candidates.sorted_by(at => plants.species[at].name[..])
  names = in_order.map(at => writer.write(at)).join("{new_line}or ")
  if ending.differences.is_empty() { return names }

  differences = ending.differences.map(at => plants.features[at].name).join(", ")
  "{names}{new_line}(differ in: {differences})"
}

fn first_label(couplet: Couplet) -> Text {
  origin = if couplet.from is some(earlier) { " ({earlier})" } else { "" }
  "{couplet.number}a{origin}."
}

fn couplet_text(plants: Flora, edit writer: Writer, couplet: Couplet, label_width: Int) -> Text {
  feature = plants.features[couplet.feature]
  first = first_label(couplet).pad_end(label_width)
  second = "{couplet.number}b.".pad_end(label_width)
  row_text(plants, edit writer, first, feature, couplet.first)
    + row_text(plants, edit writer, second, feature, couplet.second)
}

fn row_text(
  plants: Flora,
  edit writer: Writer,
  label: Str,
  feature: Feature,
  choice: Choice,
) -> Text {
  text = wording.lead_text(feature, choice.phrases)
  indent = " ".repeat(label.size + 1)
  lines = wrapping.at_spaces(text, F64(text_width), word => F64(unicode.display_width(word)))
  last_width = unicode.display_width(lines[lines.size - 1])
  dots = ".".repeat(max(dotted_width - last_width - 1, 3))
  destination = match choice.next {
    :couplet(number) => "{number}"
    :ending(ending) =>
      ending_text(plants, edit writer, ending, or_column: indent.size + dotted_width - "or".size)
  }

  "{label} {lines.join("\n{indent}")} {dots} {destination}\n"
}
