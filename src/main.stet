// florakey [--only NAME] [--without NAME]... [--max-couplets N] [--short-names] [FILE]
//
// Reads descriptions from the file, or from standard input, and prints their keys.
import cli
import io
import system
import ./document
import ./editions
import ./flora { Edition }
import ./key
import ./naming { Style }
import ./parser

// Turns plant descriptions into a numbered identification key.
data Options {
  file: cli.FileOrDash?,  // the descriptions, or else standard input
  only: Text?,            // print just this key: main, flowerless or one that's declared
  without: List<Text>,    // print just a key that does without this part or feature
  // refuse a longer key; the default is 10000, or 10 per species if more
  max_couplets: MaxCouplets?,
  short_names: Bool,  // shorten a genus once a key has given it in full, as in G. molle
}

Options is cli.Cli {
  file as "FILE",
  only as "--only NAME",
  without as "--without NAME",
  max_couplets as "--max-couplets N",
  short_names as "--short-names"
}

data MaxCouplets { limit: key.CoupletLimit }

MaxCouplets is Shown {
  fn text(self) -> Text { "{@limit}" }
}

MaxCouplets is FromText {
  misfit = "has to be a whole number of 1 or more"

  fn read(text: Str) -> MaxCouplets? {
    if text.is_empty() or not text.bytes.all(byte => byte.is_digit()) { return none }

    // No key could reach the largest Int, so a number that's larger still means the same.
    MaxCouplets { limit: try key.CoupletLimit.of(text.to_int() else Int.max_value()) }
  }
}

const advice = """
  A species is keyed out on both sides of each feature that's unknown for it, or in which it varies.
  Describe a few features with states for every genus, including some that need no flowers.
  --only NAME makes just one of the keys, such as main or flowerless.
  --max-couplets N allows a key to have N couplets.
  """

// Prints the message on standard error, with any control characters escaped, and returns the code.
fn report_error(exit_code: u8, message: Str) -> u8 {
  io.report(exit_code, "{system.unquoted_line(message)}")
}

fn report_too_long(edition: Edition, limit: key.CoupletLimit) -> u8 {
  io.print_error("florakey: the {edition.name()} key needs more than {limit} couplets\n{advice}")
  4
}

fn main() -> u8 {
  options = cli.read<Options>("florakey") catch e { return cli.report(e) }
  file = options.file?.file()
  input = io.reader_or_stdin(file?.path()).read_all() catch e {
    return report_error(2, "florakey: {e}")
  }

  plants = parser.parse(input) catch invalid {
    source = file?.text() else "standard input"
    for problem in invalid.problems {
      _ = report_error(1, "{source}:{problem.line}: {problem.message}")
    }

    return 1
  }

  chosen = editions.chosen(plants, options.only, options.without) catch mistake {
    return report_error(2, "florakey: {mistake.message}")
  }

  limit = options.max_couplets?.limit else key.usual_limit(plants)
  style: Style = if options.short_names { :short } else { :full }
  output = (if chosen is some(edition) {
    document.one_key(plants, edition, limit, style)
  } else {
    document.all_keys(plants, limit, style)
  }) catch too_long {
    return report_too_long(too_long.edition, limit)
  }

  io.with_stdout(print => print(output)) catch e {
    return report_error(3, "florakey: the output is incomplete: {e}")
  }

  0
}
