// Runs the real main on a simulated machine. This file has the tests of the command line, and the
// helpers for those in src/end_to_end/, which has a file for each part of the rules.
import server/scenarios { CommandResult, run_command, start_command, write_file }

const districts: Str = embed "../examples/districts.txt"
const districts_output: Str = embed "../examples/districts.out"
const clash: Str = embed "../examples/clash.txt"
const clash_output: Str = embed "../examples/clash.out"
const reference: Str = embed "../examples/reference.txt"
const reference_output: Str = embed "../examples/reference.out"
const readme: Str = embed "../README.md"

pub fn with_tool(scene: fn()) {
  scenarios.run(main, autostart: false, files: [("districts", districts)], scene)
}

pub fn expect_output(lines: [Text], printed: [Text]) {
  with_tool(() => {
    expect run_command("run", input: lines.join("\n"))
      == CommandResult { stdout: printed.join("\n") + "\n" }
  })
}

// Expects the script to be refused for a mistake in this line, whether it's piped in or in a file,
// and nothing to run.
pub fn expect_mistake(script: Str, line: Int, message: Str) {
  with_tool(() => {
    refused = CommandResult { exit_code: 1, stderr: "slices: line {line}: {message}\n" }
    expect run_command("run", input: script) == refused
    write_file("day.txt", script)
    expect run_command("run day.txt") == refused
  })
}

// Returns the lines in which Ann makes these edits while a reply is on its way, and then takes it
// in before any request has carried them. That takes four ticks, and seven lines besides the edits.
pub fn edits_ahead_of_reply(edits: [Text]) -> Text {
  """
    tick 2  # The reply is on its way.
    {edits.join("\n")}
    ann offline
    faults delay=100
    tick  # Ann misses her turn to ask.
    faults
    ann online
    tick  # The reply comes.
    """
}

test "README.md has each example's whole script, and all that it prints" with scenarios {
  (example, printed) =
    each((districts, districts_output), (clash, clash_output), (reference, reference_output))

  expect readme.contains("```\n{example}```") and readme.contains("```\n{printed}```")
  with_tool(() => {
    expect run_command("run", input: example) == CommandResult { stdout: printed }
  })
}

test "a script runs from a file, and -q leaves out just its events" with scenarios {
  with_tool(() => {
    expect run_command("run districts") == CommandResult { stdout: districts_output }
    expect run_command("run -q districts").stdout.lines() == districts_output.lines()
      .filter(line => not line.contains("] ann:") and not line.contains("] bob:"))
  })
}

test "a random day can be piped to run" with scenarios {
  with_tool(() => {
    day = run_command("random --seed 7 --devices 1 --jobs 1 --ticks 5").stdout
    expect day.starts_with("seed 7\ndevice van1\n")
    expect run_command("run", input: day).stdout.contains(", settled\n")
    expect run_command("random --protect").stdout.contains("\nserver protect job status crew\n")
    expect run_command("random --devices 0").exit_code == 2
  })
}

test "each exit code" with scenarios {
  with_tool(() => {
    expect run_command("run", input: "") == CommandResult {}
    expect run_command("run", input: "traffic\nann sync") == CommandResult {
      exit_code: 1,
      stderr: "slices: line 2: expected a command or a declared device, but found 'ann'\n",
    }

    write_file("latin1", [u8(0xe9)])
    expect run_command("run latin1")
      == CommandResult { exit_code: 1, stderr: "slices: the script isn't UTF-8\n" }
    expect run_command("run x")
      == CommandResult { exit_code: 2, stderr: "slices: \"x\": no such file or folder\n" }
    expect run_command("walk").exit_code == 2
  })
}

test "a reader that goes away ends the tool with 141" with scenarios {
  with_tool(() => {
    process = start_command("run districts")
    process.close_output()
    expect process.wait_for_exit(1m) == 141
  })
}
