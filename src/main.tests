// These tests run the real main on a simulated machine.
import server/scenarios { CommandResult, run_command, start_command }

const violets = """
  part flowers on plant
  part petals on flowers
  feature petal colour on petals: violet, yellow
  genus Viola
    petal colour: violet
  species Viola odorata
  species Viola lutea
    petal colour: yellow
  """

const main_key = """
  MAIN KEY
  For complete specimens, with flowers if the species has any.

  1a. Petal colour: violet ....................... Viola odorata
  1b. Petal colour: yellow ....................... Viola lutea

  """

const flowerless_key = """
  KEY TO SPECIMENS WITHOUT FLOWERS

  No choices are needed or possible. The specimen is:
    Viola lutea
    or Viola odorata

  """

const both_keys = main_key + "\n\n" + flowerless_key

const meadow: Str = embed "../examples/meadow.flora"
const meadow_keys: Str = embed "../examples/meadow.key"

fn with_tool(scene: fn()) {
  bad = violets + "\n  scent: sweet\n  petals: some"
  scenarios.run(main, autostart: false, files: [("violets", violets), ("bad", bad)], scene)
}

test "descriptions come from a file or from standard input" with scenarios {
  with_tool(() => {
    expect run_command("violets") == CommandResult { stdout: both_keys }
    expect run_command("", input: violets) == CommandResult { stdout: both_keys }
    expect run_command("-", input: violets) == CommandResult { stdout: both_keys }
  })
}

test "the example's keys are as they're saved" with scenarios {
  with_tool(() => {
    expect run_command("", input: meadow) == CommandResult { stdout: meadow_keys }
  })
}

test "either key can be printed alone" with scenarios {
  with_tool(() => {
    expect run_command("--only main violets") == CommandResult { stdout: main_key }
    expect run_command("--only flowerless violets") == CommandResult { stdout: flowerless_key }
  })
}

test "a key that asks nothing about flowers isn't printed twice" with scenarios {
  with_tool(() => {
    expect run_command("", input: violets.replace("flowers", "shoots")).stdout
      == main_key
        + "\n\nKEY TO SPECIMENS WITHOUT FLOWERS\n\n"
        + "The main key asks nothing about flowers, so use that.\n"
  })
}

test "mistakes are reported with their lines, and no key is printed" with scenarios {
  with_tool(() => {
    expect run_command("bad") == CommandResult {
      exit_code: 1,
      stderr: "bad:9: 'scent' isn't declared above\n"
        + "bad:10: 'some' isn't a state of petals: present, absent\n",
    }

    expect run_command("", input: "")
      == CommandResult { exit_code: 1, stderr: "standard input:1: the file describes no species\n" }
  })
}

test "a missing file or a wrong option exits with 2" with scenarios {
  with_tool(() => {
    expect run_command("x")
      == CommandResult { exit_code: 2, stderr: "florakey: \"x\": no such file or folder\n" }
    expect run_command("--colour").exit_code == 2
    expect run_command("--help").stdout.contains("usage")
  })
}

test "a reader that goes away ends the tool with 141" with scenarios {
  with_tool(() => {
    process = start_command("violets")
    process.close_output()
    expect process.wait_for_exit(1m) == 141
  })
}
