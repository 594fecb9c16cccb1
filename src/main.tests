// These tests run the real main on a simulated machine, and cover its input, options and exit
// codes. Those in end_to_end/ run it with the same helpers, and each file there has one subject.
import server/scenarios { CommandResult, run_command, start_command }

with scenarios

pub const main_heading =
  "MAIN KEY\nFor complete specimens, with flowers if the species has any.\n\n"

// Runs the tool once, on a machine that has just these files.
pub fn run_tool(options: Str, input: Str = "", files: [(Str, [u8])] = []) -> CommandResult {
  var run = CommandResult {}
  scenarios.run(main, autostart: false, files: files, () => {
    run = run_command(options, input: input)
  })

  run
}

// Returns what the tool prints, having checked that it succeeds with no message.
pub fn output_of(options: Str, input: Str = "", files: [(Str, [u8])] = []) -> Text {
  run = run_tool(options, input, files)
  expect run.exit_code == 0 and run.stderr == ""
  run.stdout
}

// Returns the tool's messages, having checked that it exits with 1 and prints no key.
pub fn mistakes_reported(options: Str, input: Str = "", files: [(Str, [u8])] = []) -> Text {
  run = run_tool(options, input, files)
  expect run.exit_code == 1 and run.stdout == ""
  run.stderr
}

// Returns the main key's couplets, as the tool prints them.
pub fn main_couplets(descriptions: Str) -> Text {
  output_of("--only main", descriptions).strip_prefix(main_heading)
    else panic("the key has no heading")
}

const violets = """
  part flowers on plant
  part petals on flowers
  feature petal colour on petals: violet, yellow
  genus Viola
    petal colour: violet
  species Viola odorata
  species Viola lutea
    petal colour: yellow
  """

const bad = violets + "\n  scent: sweet\n  petals: some"
const violet_files: [(Str, [u8])] = [("violets", violets), ("bad", bad)]

const main_key = main_heading + """
  1a. Petal colour: violet ....................... Viola odorata
  1b. Petal colour: yellow ....................... Viola lutea

  """

const flowerless_key = """
  KEY TO SPECIMENS WITHOUT FLOWERS

  No choices are needed or possible. The specimen is:
    Viola lutea
    or Viola odorata
    (differ in: petal colour)

  """

const both_keys = main_key + "\n\n" + flowerless_key

const meadow: Str = embed "../examples/meadow.flora"
const meadow_keys: Str = embed "../examples/meadow.key"

test "descriptions come from a file or from standard input" {
  expect output_of("violets", files: violet_files) == both_keys
  expect output_of("", violets) == both_keys
  expect output_of("-", violets) == both_keys
}

test "the example's keys are as they're saved" { expect output_of("", meadow) == meadow_keys }

const readme: Str = embed "../README.md"
const first_example: Str = embed "../examples/violets.flora"

test "README.md shows its first example's file and keys as they are" {
  for text in [copy first_example, output_of("", first_example)] {
    indented = text.lines().map(line => "    {line}".trim_end() + "\n").join("")
    expect readme.contains(indented)
  }
}

test "a key that asks nothing about flowers isn't printed twice" {
  expect output_of("", violets.replace("flowers", "shoots"))
    == main_key
      + "\n\nKEY TO SPECIMENS WITHOUT FLOWERS\n\n"
      + "The main key asks nothing about flowers, so use that.\n"
}

test "--only prints the main key or the flowerless key alone" {
  expect output_of("--only main violets", files: violet_files) == main_key
  expect output_of("--only flowerless violets", files: violet_files) == flowerless_key
}

test "--max-couplets takes any whole number of 1 or more" {
  for right in ["1", "007", "9223372036854775807", "9".repeat(30)] {
    expect output_of("--max-couplets {right} violets", files: violet_files) == both_keys
  }

  for wrong in ["0", "00", "-1", "2.5", "1e3", "10,000", "many", ""] {
    run = run_tool("violets --max-couplets {wrong}", files: violet_files)
    expect run.exit_code == 2 and run.stdout == ""
  }
}

test "mistakes are reported with their lines, and no key is printed" {
  expect mistakes_reported("bad", files: violet_files)
    == "bad:9: 'scent' isn't declared above\n"
      + "bad:10: 'some' isn't a state of petals: present, absent\n"

  expect mistakes_reported("", "") == "standard input:1: the file describes no species\n"
}

test "a missing file or a wrong option exits with 2" {
  expect run_tool("x", files: violet_files)
    == CommandResult { exit_code: 2, stderr: "florakey: \"x\": no such file or folder\n" }
  expect run_tool("--colour").exit_code == 2
  expect run_tool("--help").stdout.contains("usage")
}

test "an unknown name after --only or --without exits with 2, unless the file has mistakes" {
  (options, message) = each(
    ("--only sterile", "no key called 'sterile' has been declared"),
    ("--only incomplete --without petals", "no key called 'incomplete' has been declared"),
    ("--without stipules", "no part or feature called 'stipules' has been declared"),
    ("--without petals --without plant", "'plant' means the whole plant, and can't be missing"),
  )

  expect run_tool("{options} violets", files: violet_files)
    == CommandResult { exit_code: 2, stderr: "florakey: {message}\n" }
  expect run_tool("{options} bad", files: violet_files) == run_tool("bad", files: violet_files)
}

test "a reader that goes away ends the tool with 141" {
  scenarios.run(main, autostart: false, files: violet_files, () => {
    process = start_command("violets")
    process.close_output()
    expect process.wait_for_exit(1m) == 141
  })
}
