// These tests run the real main on a simulated machine.
import server/scenarios { CommandResult, run_command, start_command, write_file }

const districts: Str = embed "../examples/districts.txt"
const districts_output: Str = embed "../examples/districts.out"

fn with_tool(scene: fn()) {
  scenarios.run(main, autostart: false, files: [("districts", districts)], scene)
}

fn expect_output(lines: [Text], printed: [Text]) {
  with_tool(() => {
    expect run_command("run", input: lines.join("\n"))
      == CommandResult { stdout: printed.join("\n") + "\n" }
  })
}

// Expects the script to be refused for a mistake in this line, whether it's piped in or in a file,
// and nothing to run.
fn expect_mistake(script: Str, line: Int, message: Str) {
  with_tool(() => {
    refused = CommandResult { exit_code: 1, stderr: "slices: line {line}: {message}\n" }
    expect run_command("run", input: script) == refused
    write_file("day.txt", script)
    expect run_command("run day.txt") == refused
  })
}

// Returns the lines in which Ann makes these edits while a reply is on its way, and then takes it
// in before any request has carried them. That takes four ticks, and seven lines besides the edits.
fn edits_ahead_of_reply(edits: [Text]) -> Text {
  """
    tick 2  # The reply is on its way.
    {edits.join("\n")}
    ann offline
    faults delay=100
    tick  # Ann misses her turn to ask.
    faults
    ann online
    tick  # The reply comes.
    """
}

test "the example in README.md" with scenarios {
  with_tool(() => {
    expect run_command("run districts") == CommandResult { stdout: districts_output }
    expect run_command("run -q districts").stdout.lines() == districts_output.lines()
      .filter(line => not line.contains("] ann:") and not line.contains("] bob:"))
  })
}

test "two devices choose the same name" with scenarios {
  expect_output(
    [
      "device ann bob",
      "ann create job/1 by=ann",
      "bob create job/1 by=bob",
      "bob delete job/1",
      "ann sync",
      "bob sync",
      "show server",
    ],
    [
      "[0] ann: job/1 left the slice",
      "[0] bob: create job/1 was refused: the name is taken",
      "[0] bob: delete job/1 was refused: the name belongs to another record",
      "[0] bob: job/1 left the slice",
      "[0] server holds 1 record, 0 deleted",
      "    job/1  by=ann",
    ],
  )
}

test "a crash takes a device back to what it had saved" with scenarios {
  expect_output(
    [
      "device ann",
      "ann subscribe all job",
      "ann create job/1 a=b",
      "ann sync",
      "ann crash",
      "show",
      "ann restart",
      "settle",
      "show",
      "traffic",
    ],
    [
      "[0] ann: crashed",
      "[0] ann holds 1 record, not settled, down",
      "    filter all: job",
      "    job/1  a=b  [all; 1 unsent edit]",
      "[0] ann: restarted",
      "[3] ann holds 1 record, settled",
      "    filter all: job",
      "    job/1  a=b  [all]",
      "[3] messages: 4 sent, 0 repeated, 0 lost, 0 ignored as stale",
    ],
  )
}

test "a command that can't be done is reported, and the script goes on" with scenarios {
  expect_output(
    [
      "device ann",
      "ann delete job/1",
      "ann unsubscribe f",
      "server delete job/1",
      "ann offline",
      "ann sync",
      "server crash",
      "settle",
      "ann crash",
      "ann create job/1",
    ],
    [
      "[0] line 2 skipped: it isn't on the device",
      "[0] line 3 skipped: there's no filter called f",
      "[0] line 4 skipped: there's no such record",
      "[0] ann: went offline",
      "[0] line 6 skipped: ann is offline",
      "[0] server: crashed",
      "[0] line 8 skipped: server is down",
      "[0] ann: crashed",
      "[0] line 10 skipped: ann is down",
    ],
  )
}

test "a random day can be piped to run" with scenarios {
  with_tool(() => {
    day = run_command("random --seed 7 --devices 1 --jobs 1 --ticks 5").stdout
    expect day.starts_with("seed 7\ndevice van1\n")
    expect run_command("run", input: day).stdout.contains(", settled\n")
    expect run_command("random --protect").stdout.contains("\nserver protect job status crew\n")
    expect run_command("random --devices 0").exit_code == 2
  })
}

test "each exit code" with scenarios {
  with_tool(() => {
    expect run_command("run", input: "") == CommandResult {}
    expect run_command("run", input: "traffic\nann sync") == CommandResult {
      exit_code: 1,
      stderr: "slices: line 2: expected a command or a declared device, but found 'ann'\n",
    }

    write_file("latin1", [u8(0xe9)])
    expect run_command("run latin1")
      == CommandResult { exit_code: 1, stderr: "slices: the script isn't UTF-8\n" }
    expect run_command("run x")
      == CommandResult { exit_code: 2, stderr: "slices: \"x\": no such file or folder\n" }
    expect run_command("walk").exit_code == 2
  })
}

test "a reader that goes away ends the tool with 141" with scenarios {
  with_tool(() => {
    process = start_command("run districts")
    process.close_output()
    expect process.wait_for_exit(1m) == 141
  })
}

test "a tab in a value is listed as a tab" with scenarios {
  expect_output(
    ["server create job/1 note=\"a\tb\"", "show server"],
    ["[0] server holds 1 record, 0 deleted", "    job/1  note=\"a\tb\""],
  )
}

test "a record that arrived before a crash is reported when it's deleted" with scenarios {
  expect_output(
    [
      "device ann",
      "ann subscribe all job",
      "server create job/1 status=open",
      "ann sync",
      "ann crash",
      "server delete job/1",
      "ann restart",
      "settle",
    ],
    [
      "[0] ann: job/1 arrived",
      "[0] ann: crashed",
      "[0] ann: restarted",
      "[3] ann: job/1 was deleted",
    ],
  )
}

test "a crash doesn't bring back a record that was deleted" with scenarios {
  expect_output(
    [
      "device ann",
      "ann subscribe all job",
      "server create job/1 status=open",
      "ann sync",
      "server delete job/1",
      "ann sync",
      "ann crash",
      "ann restart",
      "ann set job/1 status=done",
      "settle",
      "show",
    ],
    [
      "[0] ann: job/1 arrived",
      "[0] ann: job/1 was deleted",
      "[0] ann: crashed",
      "[0] ann: restarted",
      "[0] line 9 skipped: it isn't on the device",
      "[1] ann holds 0 records, settled",
      "    filter all: job",
    ],
  )
}

test "a refusal isn't reported again after a crash" with scenarios {
  expect_output(
    [
      "device ann",
      "ann subscribe all job",
      "server create job/1 owner=office",
      "ann create job/1 owner=ann",
      "ann sync",
      "ann crash",
      "ann restart",
      "settle",
      "show",
    ],
    [
      "[0] ann: create job/1 was refused: the name is taken",
      "[0] ann: job/1 changed",
      "[0] ann: crashed",
      "[0] ann: restarted",
      "[1] ann holds 1 record, settled",
      "    filter all: job",
      "    job/1  owner=office  [all]",
    ],
  )
}

test "a crash keeps all of the reply that was reported in its tick" with scenarios {
  expect_output(
    [
      "device ann",
      "ann subscribe open job status=open",
      "server create job/1 status=open",
      "server create job/2 status=open",
      "settle",
      "server set job/1 status=done",
      "server set job/2 crew=ann",
      "server create job/3 status=open",
      "tick 3",
      "ann crash",
      "show",
      "ann restart",
      "settle",
    ],
    [
      "[3] ann: job/1 arrived",
      "[3] ann: job/2 arrived",
      "[6] ann: job/3 arrived",
      "[6] ann: job/2 changed",
      "[6] ann: job/1 left the slice",
      "[6] ann: crashed",
      "[6] ann holds 2 records, settled, down",
      "    filter open: job status=open",
      "    job/2  crew=ann status=open  [open]",
      "    job/3  status=open           [open]",
      "[6] ann: restarted",
    ],
  )
}

test "the news of a reply that's lost to a crash comes with a later one" with scenarios {
  expect_output(
    [
      "device ann",
      "ann subscribe all job",
      "server create job/1 status=open",
      "ann create job/2 status=open",
      "tick 2",
      "ann crash",
      "tick",
      "show",
      "ann restart",
      "settle",
      "show",
    ],
    [
      "[2] ann: crashed",
      "[3] ann holds 1 record, not settled, down",
      "    filter all: job",
      "    job/2  status=open  [all; 1 unsent edit]",
      "[3] ann: restarted",
      "[6] ann: job/1 arrived",
      "[6] ann holds 2 records, settled",
      "    filter all: job",
      "    job/1  status=open  [all]",
      "    job/2  status=open  [all]",
    ],
  )
}

test "a crash keeps a reply with no news once a listing has shown it" with scenarios {
  expect_output(
    [
      "device ann",
      "ann subscribe all job",
      "ann create job/1 a=b",
      "ann sync",
      "show",
      "ann crash",
      "show",
    ],
    [
      "[0] ann holds 1 record, settled",
      "    filter all: job",
      "    job/1  a=b  [all]",
      "[0] ann: crashed",
      "[0] ann holds 1 record, settled, down",
      "    filter all: job",
      "    job/1  a=b  [all]",
    ],
  )
}

test "a crash that undoes an unseen reply lets the one that's on its way bring news"
    with scenarios {
  expect_output(
    [
      "device ann",
      "ann subscribe all job",
      "tick",
      "ann sync",
      "ann crash",
      "ann restart",
      "server create job/1",
      "settle",
    ],
    ["[1] ann: crashed", "[1] ann: restarted", "[3] ann: job/1 arrived"],
  )
}

test "a reply that a reported one made stale is as stale after a crash as without one"
    with scenarios {
  before: List<Text> = [
    "device ann",
    "ann subscribe all job",
    "server create job/1",
    "tick",
    "ann sync",
  ]
  after: List<Text> = ["server create job/2", "settle"]
  expect_output(before + ["ann crash", "ann restart"] + after, [
    "[1] ann: job/1 arrived",
    "[1] ann: crashed",
    "[1] ann: restarted",
    "[4] ann: job/2 arrived",
  ])
  expect_output(before + after, ["[1] ann: job/1 arrived", "[6] ann: job/2 arrived"])
}

test "news of a delete waits until the record's edits are acknowledged" with scenarios {
  expect_output(
    [
      "device ann",
      "server create job/1",
      "ann subscribe f job",
      "ann sync",
      "server delete job/1",
      "tick 2",
      "ann set job/1 note=gate",
      "tick",
      "show",
      "settle",
    ],
    [
      "[0] ann: job/1 arrived",
      "[3] ann holds 1 record, not settled",
      "    filter f: job",
      "    job/1  note=gate  [f; 1 unsent edit]",
      "[5] ann: set job/1 was refused: it was deleted",
      "[5] ann: job/1 was deleted",
    ],
  )
}

test "a lone CR in a comment is a mistake, and nothing runs" with scenarios {
  (script, line) =
    each(("# day one\rdevice ann\rshow\r", 1), ("device ann\nshow # morning\rann offline\n", 2))
  expect_mistake(script, line, "the line has a control character")
}

test "CR LF ends a line and its comment" with scenarios {
  with_tool(() => {
    expect run_command("run", input: "# day one\r\ndevice ann # the\tnorth van\r\nshow\r\n")
      == CommandResult { stdout: "[0] ann holds 0 records, not settled\n" }
  })
}

test "an edit doesn't clash with its author's own, a value that came back, or the same value"
    with scenarios {
  expect_output(
    [
      "device ann",
      "server protect job status crew",
      "server create job/1 status=open",
      "server create job/2 status=open",
      "ann subscribe all job",
      "ann sync",
      "ann set job/1 status=started",
      "ann set job/1 status=done",
      "ann set job/2 status=done note=ann",
      "server set job/1 status=held",
      "server set job/1 status=open",
      "server set job/2 status=done note=office crew=bob",
      "ann sync",
      "show server",
    ],
    [
      "[0] ann: job/1 arrived",
      "[0] ann: job/2 arrived",
      "[0] ann: job/2 changed",
      "[0] server holds 2 records, 0 deleted",
      "    job/1  status=done",
      "    job/2  crew=bob note=ann status=done",
    ],
  )
}

test "a protection is skipped while the server is down, unsettles nobody and covers earlier edits"
    with scenarios {
  expect_output(
    [
      "device ann",
      "server create job/1 status=open crew=ann",
      "ann subscribe all job",
      "ann sync",
      "server crash",
      "server protect job",
      "server restart",
      "server protect job status",
      "show",
      "ann delete job/1",
      "server set job/1 status=\"on hold\" crew= note=x at=@shop/1",
      "server protect job crew at",
      "ann sync",
    ],
    [
      "[0] ann: job/1 arrived",
      "[0] server: crashed",
      "[0] line 6 skipped: server is down",
      "[0] server: restarted",
      "[0] ann holds 1 record, settled",
      "    filter all: job",
      "    job/1  crew=ann status=open  [all]",
      "[0] ann: delete job/1 was refused: it clashes with at=@shop/1 crew= status=\"on hold\"",
      "[0] ann: job/1 changed",
    ],
  )
}

const device_commands: Text =
  "create ID ..., set ID FIELD=VALUE ..., delete ID, undo, retry ID, discard ID, "
    + "subscribe NAME KIND ..., unsubscribe NAME, offline, online, sync, crash or restart"

const server_commands: Text =
  "create ID ..., set ID FIELD=VALUE ..., delete ID, protect KIND ..., crash or restart"

test "a device's protect is a mistake, and nothing runs" with scenarios {
  expect_mistake(
    "device ann\nshow\nann protect job status\n",
    3,
    "expected {device_commands}, but found 'protect job status'",
  )
}

test "a clash whose reply is lost keeps its values, and the next edit is judged by itself"
    with scenarios {
  expect_output(
    [
      "device ann",
      "server protect job status",
      "server create job/1 status=open",
      "ann subscribe all job",
      "ann sync",
      "ann set job/1 status=done",
      "ann set job/1 note=gate",
      "server set job/1 status=held",
      "tick 2",
      "ann offline",
      "tick",
      "server set job/1 status=open",
      "ann online",
      "settle",
      "show",
    ],
    [
      "[0] ann: job/1 arrived",
      "[2] ann: went offline",
      "[3] ann: came online",
      "[6] ann: set job/1 was refused: it clashes with status=held",
      "[6] ann: job/1 changed",
      "[6] ann holds 1 record, 1 conflict, settled",
      "    filter all: job",
      "    job/1  note=gate status=open  [all]",
      "    conflict: set job/1 status=done",
    ],
  )
}

test "conflicts are listed oldest first, and outlast a crash and their records" with scenarios {
  expect_output(
    [
      "device ann",
      "server protect job",
      "server create job/1 status=open crew=ann",
      "server create job/2 status=open",
      "ann subscribe open job status=open",
      "ann sync",
      "ann set job/1 status=started note=\"left at door\" crew= status=done",
      "ann delete job/2",
      "ann set job/1 status=paid",
      "server set job/1 status=held",
      "server set job/2 note=x",
      "ann sync",
      "server delete job/2",
      "ann sync",
      "ann crash",
      "show",
    ],
    [
      "[0] ann: job/1 arrived",
      "[0] ann: job/2 arrived",
      "[0] ann: set job/1 was refused: it clashes with status=held",
      "[0] ann: delete job/2 was refused: it clashes with note=x",
      "[0] ann: set job/1 was refused: it clashes with status=held",
      "[0] ann: job/2 changed",
      "[0] ann: job/1 left the slice",
      "[0] ann: job/2 was deleted",
      "[0] ann: crashed",
      "[0] ann holds 0 records, 3 conflicts, settled, down",
      "    filter open: job status=open",
      "    conflict: set job/1 crew= note=\"left at door\" status=done",
      "    conflict: delete job/2",
      "    conflict: set job/1 status=paid",
    ],
  )
}

test "two vans claim one job, and the second retries" with scenarios {
  expect_output(
    [
      "device ann bob",
      "server protect job status crew",
      "server create job/1 status=open",
      "ann subscribe all job",
      "bob subscribe all job",
      "settle",
      "ann set job/1 note=gate crew=ann",
      "bob set job/1 crew=bob",
      "bob sync",
      "ann sync",
      "show ann",
      "ann retry job/1",
      "show ann",
      "settle",
      "show server",
    ],
    [
      "[3] ann: job/1 arrived",
      "[3] bob: job/1 arrived",
      "[3] ann: set job/1 was refused: it clashes with crew=bob",
      "[3] ann: job/1 changed",
      "[3] ann holds 1 record, 1 conflict, settled",
      "    filter all: job",
      "    job/1  crew=bob status=open  [all]",
      "    conflict: set job/1 crew=ann note=gate",
      "[3] ann holds 1 record, not settled",
      "    filter all: job",
      "    job/1  crew=ann note=gate status=open  [all; 1 unsent edit]",
      "[6] bob: job/1 changed",
      "[6] server holds 1 record, 0 deleted",
      "    job/1  crew=ann note=gate status=open",
    ],
  )
}

test "a conflict whose record has gone can't be retried, and its discard outlasts a crash"
    with scenarios {
  expect_output(
    [
      "device ann",
      "server create job/1 status=open crew=ann",
      "ann subscribe open job status=open",
      "ann sync",
      "ann offline",
      "ann set job/1 status=started note=\"left at door\" crew= status=done",
      "server set job/1 status=cancelled crew=bob",
      "server protect job status",
      "server protect job crew",
      "server crash",
      "server restart",
      "ann online",
      "ann sync",
      "ann crash",
      "ann discard job/1",
      "ann restart",
      "ann retry job/1",
      "show",
      "ann discard job/1",
      "ann crash",
      "ann restart",
      "ann retry job/1",
      "show ann server",
    ],
    [
      "[0] ann: job/1 arrived",
      "[0] ann: went offline",
      "[0] server: crashed",
      "[0] server: restarted",
      "[0] ann: came online",
      "[0] ann: set job/1 was refused: it clashes with crew=bob status=cancelled",
      "[0] ann: job/1 left the slice",
      "[0] ann: crashed",
      "[0] line 15 skipped: ann is down",
      "[0] ann: restarted",
      "[0] line 17 skipped: it isn't on the device",
      "[0] ann holds 0 records, 1 conflict, settled",
      "    filter open: job status=open",
      "    conflict: set job/1 crew= note=\"left at door\" status=done",
      "[0] ann: crashed",
      "[0] ann: restarted",
      "[0] line 22 skipped: there's no conflict for job/1",
      "[0] ann holds 0 records, settled",
      "    filter open: job status=open",
      "[0] server holds 1 record, 0 deleted",
      "    job/1  crew=bob status=cancelled",
    ],
  )
}

test "a delete that clashed is retried, and another refusal leaves no conflict" with scenarios {
  expect_output(
    [
      "device ann",
      "server protect job",
      "server create job/1 status=open crew=ann",
      "server create job/2 status=open",
      "ann subscribe all job",
      "ann sync",
      "ann delete job/1",
      "ann set job/2 status=done",
      "server set job/1 crew= note=\"call first\"",
      "server set job/2 status=held",
      "server delete job/2",
      "ann sync",
      "show",
      "ann retry job/1",
      "ann sync",
      "show",
    ],
    [
      "[0] ann: job/1 arrived",
      "[0] ann: job/2 arrived",
      "[0] ann: delete job/1 was refused: it clashes with crew= note=\"call first\"",
      "[0] ann: set job/2 was refused: it was deleted",
      "[0] ann: job/1 changed",
      "[0] ann: job/2 was deleted",
      "[0] ann holds 1 record, 1 conflict, settled",
      "    filter all: job",
      "    job/1  note=\"call first\" status=open  [all]",
      "    conflict: delete job/1",
      "[0] ann: job/1 was deleted",
      "[0] ann holds 0 records, settled",
      "    filter all: job",
    ],
  )
}

test "a retry stops at the first edit that can't be made, and the others can clash again"
    with scenarios {
  expect_output(
    [
      "device ann",
      "server protect job status",
      "server create job/1 status=open",
      "ann subscribe all job",
      "ann sync",
      "ann delete job/1",
      "server set job/1 status=held",
      "ann sync",
      "ann set job/1 status=done",
      "server set job/1 status=urgent",
      "ann sync",
      "ann retry job/1",
      "server set job/1 status=open",
      "ann sync",
      "show",
    ],
    [
      "[0] ann: job/1 arrived",
      "[0] ann: delete job/1 was refused: it clashes with status=held",
      "[0] ann: job/1 changed",
      "[0] ann: set job/1 was refused: it clashes with status=urgent",
      "[0] ann: job/1 changed",
      "[0] line 12 skipped: it's being deleted",
      "[0] ann: delete job/1 was refused: it clashes with status=open",
      "[0] ann: job/1 changed",
      "[0] ann holds 1 record, 2 conflicts, settled",
      "    filter all: job",
      "    job/1  status=open  [all]",
      "    conflict: set job/1 status=done",
      "    conflict: delete job/1",
    ],
  )
}

test "an undo puts back a slip that was made offline" with scenarios {
  expect_output(
    [
      "device ann",
      "server create job/1 status=open",
      "ann subscribe open job status=open",
      "ann sync",
      "ann offline",
      "ann set job/1 status=done",
      "tick 5",
      "show",
      "ann undo",
      "show",
      "ann online",
      "settle",
      "show server",
    ],
    [
      "[0] ann: job/1 arrived",
      "[0] ann: went offline",
      "[5] ann holds 1 record, not settled, offline",
      "    filter open: job status=open",
      "    job/1  status=done  [1 unsent edit]",
      "[5] ann holds 1 record, settled, offline",
      "    filter open: job status=open",
      "    job/1  status=open  [open]",
      "[5] ann: came online",
      "[6] server holds 1 record, 0 deleted",
      "    job/1  status=open",
    ],
  )
}

test "undos take back a delete and then a set, which the server never sees" with scenarios {
  expect_output(
    [
      "device ann",
      "server create job/1 crew=ann status=open",
      "server create job/2 status=open",
      "ann subscribe all job",
      "ann sync",
      "ann set job/1 status=started",
      "ann set job/1 status=done crew= note=gate",
      "ann delete job/2",
      "ann undo",
      "ann undo",
      "ann set job/2 status=held",
      "show",
      "ann sync",
      "show server",
    ],
    [
      "[0] ann: job/1 arrived",
      "[0] ann: job/2 arrived",
      "[0] ann holds 2 records, not settled",
      "    filter all: job",
      "    job/1  crew=ann status=started  [all; 1 unsent edit]",
      "    job/2  status=held              [all; 1 unsent edit]",
      "[0] server holds 2 records, 0 deleted",
      "    job/1  crew=ann status=started",
      "    job/2  status=held",
    ],
  )
}

test "a record whose create is undone goes with no news, and can be created again" with scenarios {
  expect_output(
    [
      "device ann",
      "ann subscribe all job",
      "ann sync",
      "ann create job/9 status=open note=typo",
      "ann set job/9 crew=ann",
      "ann undo",
      "show",
      "ann undo",
      "show",
      "ann undo",
      "ann set job/9 crew=ann",
      "ann create job/9 status=open",
      "ann sync",
      "show ann server",
    ],
    [
      "[0] ann holds 1 record, not settled",
      "    filter all: job",
      "    job/9  note=typo status=open  [all; 1 unsent edit]",
      "[0] ann holds 0 records, settled",
      "    filter all: job",
      "[0] line 10 skipped: there's nothing to undo",
      "[0] line 11 skipped: it isn't on the device",
      "[0] ann holds 1 record, settled",
      "    filter all: job",
      "    job/9  status=open  [all]",
      "[0] server holds 1 record, 0 deleted",
      "    job/9  status=open",
    ],
  )
}

test "an undo works after a restart, outlasts a crash and leaves filters alone" with scenarios {
  expect_output(
    [
      "device ann",
      "server create job/1 status=open",
      "ann subscribe all job",
      "ann sync",
      "ann set job/1 note=gate",
      "ann sync",
      "ann undo",
      "ann offline",
      "ann delete job/1",
      "ann subscribe shops shop",
      "ann crash",
      "ann undo",
      "ann restart",
      "ann undo",
      "ann crash",
      "ann restart",
      "ann undo",
      "ann online",
      "ann sync",
      "show",
    ],
    [
      "[0] ann: job/1 arrived",
      "[0] line 7 skipped: there's nothing to undo",
      "[0] ann: went offline",
      "[0] ann: crashed",
      "[0] line 12 skipped: ann is down",
      "[0] ann: restarted",
      "[0] ann: crashed",
      "[0] ann: restarted",
      "[0] line 17 skipped: there's nothing to undo",
      "[0] ann: came online",
      "[0] ann holds 1 record, settled",
      "    filter all: job",
      "    filter shops: shop",
      "    job/1  note=gate status=open  [all]",
    ],
  )
}

test "a retry that's undone doesn't become a conflict again" with scenarios {
  expect_output(
    [
      "device ann",
      "server protect job status",
      "server create job/1 status=open",
      "server create job/2 status=open",
      "ann subscribe all job",
      "ann sync",
      "ann set job/1 status=done",
      "ann set job/2 status=done",
      "server set job/1 status=held",
      "server set job/2 status=held",
      "ann sync",
      "ann undo",
      "ann retry job/1",
      "ann undo",
      "ann set job/1 status=started",
      "ann sync",
      "show",
    ],
    [
      "[0] ann: job/1 arrived",
      "[0] ann: job/2 arrived",
      "[0] ann: set job/1 was refused: it clashes with status=held",
      "[0] ann: set job/2 was refused: it clashes with status=held",
      "[0] ann: job/1 changed",
      "[0] ann: job/2 changed",
      "[0] line 12 skipped: there's nothing to undo",
      "[0] ann holds 2 records, 1 conflict, settled",
      "    filter all: job",
      "    job/1  status=started  [all]",
      "    job/2  status=held     [all]",
      "    conflict: set job/2 status=done",
    ],
  )
}

test "the server's undo, or a word after one, is a mistake, and nothing runs" with scenarios {
  (line, message) = each(
    ("server undo", "expected {server_commands}, but found 'undo'"),
    ("ann undo job/1", "expected {device_commands}, but found 'undo job/1'"),
  )

  expect_mistake("device ann\nshow\n{line}\n", 3, message)
}

test "an edit that the server has applied isn't undone when a crash makes it unsent again"
    with scenarios {
  expect_output(
    [
      "device ann",
      "ann subscribe all job",
      "ann create job/1 status=open",
      "ann sync",
      "ann crash",
      "ann restart",
      "ann undo",
      "show",
      "ann set job/1 note=gate",
      "ann sync",
      "show server",
    ],
    [
      "[0] ann: crashed",
      "[0] ann: restarted",
      "[0] line 7 skipped: the last edit has already gone out",
      "[0] ann holds 1 record, not settled",
      "    filter all: job",
      "    job/1  status=open  [all; 1 unsent edit]",
      "[0] server holds 1 record, 0 deleted",
      "    job/1  note=gate status=open",
    ],
  )
}

test "an undo brings the news that its edit held back, once, even after a crash" with scenarios {
  expect_output(
    [
      "device ann",
      "server create job/1 status=open",
      "server create job/2 status=open",
      "server create job/3 status=open crew=ann",
      "ann subscribe open job status=open",
      "ann sync",
      "server set job/1 status=held",
      "server delete job/2",
      "server set job/3 crew=bob",
      "server create job/4 status=open",
      edits_ahead_of_reply([
        "ann set job/1 note=gate",
        "ann delete job/2",
        "ann set job/3 crew=cy",
        "ann create job/4 by=ann",
      ]),
      "show",
      "ann crash",
      "ann restart",
      "ann undo",
      "ann undo",
      "ann undo",
      "ann undo",
      "ann crash",
      "ann restart",
      "show",
      "settle",
    ],
    [
      "[0] ann: job/1 arrived",
      "[0] ann: job/2 arrived",
      "[0] ann: job/3 arrived",
      "[2] ann: went offline",
      "[3] ann: came online",
      "[4] ann holds 4 records, not settled",
      "    filter open: job status=open",
      "    job/1  note=gate status=open  [open; 1 unsent edit]",
      "    job/2  status=open            [1 unsent edit; being deleted]",
      "    job/3  crew=cy status=open    [open; 1 unsent edit]",
      "    job/4  by=ann                 [1 unsent edit]",
      "[4] ann: crashed",
      "[4] ann: restarted",
      "[4] ann: job/4 arrived",
      "[4] ann: job/3 changed",
      "[4] ann: job/2 was deleted",
      "[4] ann: job/1 left the slice",
      "[4] ann: crashed",
      "[4] ann: restarted",
      "[4] ann holds 2 records, settled",
      "    filter open: job status=open",
      "    job/3  crew=bob status=open  [open]",
      "    job/4  status=open           [open]",
    ],
  )
}

test "a job that refers to a customer whose create was refused is kept, and can be retried"
    with scenarios {
  expect_output(
    [
      "device ann bob",
      "ann subscribe all job",
      "ann create customer/7 name=Ada",
      "ann create job/1 customer=@customer/7 status=open",
      "bob create customer/7 name=Bo",
      "bob sync",
      "ann sync",
      "show ann server",
      "ann create customer/8 name=Ada",
      "ann retry job/1",
      "ann set job/1 customer=@customer/8",
      "ann sync",
      "show ann",
    ],
    [
      "[0] bob: customer/7 left the slice",
      "[0] ann: create customer/7 was refused: the name is taken",
      "[0] ann: create job/1 was refused: it refers to customer/7, whose create was refused",
      "[0] ann: customer/7 left the slice",
      "[0] ann: job/1 was never created",
      "[0] ann holds 0 records, 1 conflict, settled",
      "    filter all: job",
      "    conflict: create job/1 customer=@customer/7 status=open",
      "[0] server holds 1 record, 0 deleted",
      "    customer/7  name=Bo",
      "[0] ann holds 2 records, settled",
      "    filter all: job",
      "    customer/8  name=Ada                          [all via job/1]",
      "    job/1       customer=@customer/8 status=open  [all]",
    ],
  )
}

test "a create that's refused for its reference takes the edits that refer to it along"
    with scenarios {
  expect_output(
    [
      "device ann",
      "server create job/1 status=open",
      "server create customer/7 name=Bo",
      "server delete customer/7",
      "ann subscribe all job",
      "ann sync",
      "ann create customer/7 name=Ada",
      "ann create site/1 owner=@customer/7",
      "ann set site/1 gate=side",
      "ann set job/1 site=@site/1 crew=ann",
      "ann set job/1 status=done",
      "ann sync",
      "ann crash",
      "ann restart",
      "show",
      "ann discard site/1",
      "show ann server",
    ],
    [
      "[0] ann: job/1 arrived",
      "[0] ann: create customer/7 was refused: the name is taken",
      "[0] ann: create site/1 was refused: it refers to customer/7, whose create was refused",
      "[0] ann: set site/1 was refused: there's no such record",
      "[0] ann: set job/1 was refused: it refers to site/1, whose create was refused",
      "[0] ann: job/1 changed",
      "[0] ann: customer/7 was deleted",
      "[0] ann: site/1 was never created",
      "[0] ann: crashed",
      "[0] ann: restarted",
      "[0] ann holds 1 record, 2 conflicts, settled",
      "    filter all: job",
      "    job/1  status=done  [all]",
      "    conflict: create site/1 owner=@customer/7",
      "    conflict: set job/1 crew=ann site=@site/1",
      "[0] ann holds 1 record, 1 conflict, settled",
      "    filter all: job",
      "    job/1  status=done  [all]",
      "    conflict: set job/1 crew=ann site=@site/1",
      "[0] server holds 1 record, 1 deleted",
      "    job/1  status=done",
    ],
  )
}

test "a reference goes by name if it's written before the create, or after its refusal"
    with scenarios {
  expect_output(
    [
      "device ann",
      "server create customer/7 name=Bo",
      "ann subscribe all job",
      "ann create job/1 customer=@customer/7",
      "ann create customer/7 name=Ada",
      "ann create customer/8 name=Cy",
      "ann create job/2 customer=@customer/7 customer=@customer/8",
      "ann sync",
      "ann create job/3 customer=@customer/7",
      "ann sync",
      "show server",
    ],
    [
      "[0] ann: create customer/7 was refused: the name is taken",
      "[0] ann: customer/7 changed",
      "[0] server holds 5 records, 0 deleted",
      "    customer/7  name=Bo",
      "    customer/8  name=Cy",
      "    job/1       customer=@customer/7",
      "    job/2       customer=@customer/8",
      "    job/3       customer=@customer/7",
    ],
  )
}

test "a refused create comes before a clash and after other refusals, by the first field"
    with scenarios {
  expect_output(
    [
      "device ann",
      "server protect job status",
      "server create job/1 status=open",
      "server create job/2 status=open",
      "server create customer/7",
      "server create customer/8",
      "ann subscribe all job",
      "ann sync",
      "ann create customer/7",
      "ann create customer/8",
      "ann set job/1 payer=@customer/7 customer=@customer/8 status=done",
      "ann set job/2 customer=@customer/7",
      "server set job/1 status=held",
      "server delete job/2",
      "ann sync",
      "show",
    ],
    [
      "[0] ann: job/1 arrived",
      "[0] ann: job/2 arrived",
      "[0] ann: create customer/7 was refused: the name is taken",
      "[0] ann: create customer/8 was refused: the name is taken",
      "[0] ann: set job/1 was refused: it refers to customer/8, whose create was refused",
      "[0] ann: set job/2 was refused: it was deleted",
      "[0] ann: job/1 changed",
      "[0] ann: customer/7 left the slice",
      "[0] ann: customer/8 left the slice",
      "[0] ann: job/2 was deleted",
      "[0] ann holds 1 record, 1 conflict, settled",
      "    filter all: job",
      "    job/1  status=held  [all]",
      "    conflict: set job/1 customer=@customer/8 payer=@customer/7 status=done",
    ],
  )
}

test "a refused create stops showing beneath a later edit, and leaves its name free"
    with scenarios {
  expect_output(
    [
      "device ann",
      "server create customer/7 name=Bo",
      "ann create customer/7 name=Ada",
      "ann create job/1 customer=@customer/7",
      edits_ahead_of_reply(["ann set job/1 note=gate"]),
      "show",
      "ann undo",
      "server create job/1 by=office",
      "ann subscribe all job",
      "ann sync",
      "ann retry job/1",
      "show",
    ],
    [
      "[2] ann: went offline",
      "[3] ann: came online",
      "[4] ann: create customer/7 was refused: the name is taken",
      "[4] ann: create job/1 was refused: it refers to customer/7, whose create was refused",
      "[4] ann: job/1 changed",
      "[4] ann: customer/7 left the slice",
      "[4] ann holds 1 record, 1 conflict, not settled",
      "    job/1  note=gate  [1 unsent edit]",
      "    conflict: create job/1 customer=@customer/7",
      "[4] ann: job/1 was never created",
      "[4] ann: job/1 arrived",
      "[4] line 18 skipped: it's already on the device",
      "[4] ann holds 1 record, 1 conflict, settled",
      "    filter all: job",
      "    job/1  by=office  [all]",
      "    conflict: create job/1 customer=@customer/7",
    ],
  )
}

test "a reference to one's own record is accepted even if that has been deleted since"
    with scenarios {
  expect_output(
    [
      "device ann",
      "ann subscribe all customer",
      "ann create customer/7 name=Ada",
      "ann sync",
      "server delete customer/7",
      "ann create job/1 customer=@customer/7",
      "ann sync",
      "show server",
    ],
    [
      "[0] ann: customer/7 was deleted",
      "[0] ann: job/1 left the slice",
      "[0] server holds 1 record, 1 deleted",
      "    job/1  customer=@customer/7",
    ],
  )
}

test "a reply to older filters brings their news, and doesn't settle the device" with scenarios {
  expect_output(
    [
      "device ann",
      "server create job/1 district=north",
      "server create job/2 district=south",
      "ann subscribe near job district=north",
      "tick 2",
      "ann subscribe near job district=south",
      "tick",
      "show",
      "settle",
      "show",
    ],
    [
      "[3] ann: job/1 arrived",
      "[3] ann holds 1 record, not settled",
      "    filter near: job district=south",
      "    job/1  district=north  [awaiting sync]",
      "[5] ann: job/2 arrived",
      "[5] ann: job/1 left the slice",
      "[5] ann holds 1 record, settled",
      "    filter near: job district=south",
      "    job/2  district=south  [near]",
    ],
  )
}

test "a van that keeps changing its filters still syncs" with scenarios {
  expect_output(
    [
      "device ann",
      "server create job/1",
      "ann subscribe all job",
      "ann subscribe mine log",
      "ann create log/1",
      "ann sync",
      "server delete job/1",
      "ann subscribe near shop cell=1",
      "ann set log/1 r=1",
      "tick 2",
      "ann subscribe near shop cell=2",
      "ann set log/1 r=2",
      "tick 2",
      "ann subscribe near shop cell=3",
      "ann set log/1 r=3",
      "tick 2",
      "ann subscribe near shop cell=4",
      "ann set log/1 r=4",
      "tick 2",
      "ann subscribe near shop cell=5",
      "ann set log/1 r=5",
      "tick 2",
      "show",
    ],
    [
      "[0] ann: job/1 arrived",
      "[3] ann: job/1 was deleted",
      "[10] ann holds 1 record, not settled",
      "    filter all: job",
      "    filter mine: log",
      "    filter near: shop cell=5",
      "    log/1  r=5  [mine; 1 unsent edit]",
    ],
  )
}

test "an undo says so if the last edit has already gone out" with scenarios {
  expect_output(
    [
      "device ann",
      "server create job/1 status=open",
      "ann subscribe all job",
      "ann sync",
      "server crash",
      "ann set job/1 status=done",
      "tick",
      "ann set job/1 note=gate",
      "ann undo",
      "ann undo",
      "show",
      "server restart",
      "ann sync",
      "ann undo",
    ],
    [
      "[0] ann: job/1 arrived",
      "[0] server: crashed",
      "[1] line 10 skipped: the last edit has already gone out",
      "[1] ann holds 1 record, not settled",
      "    filter all: job",
      "    job/1  status=done  [all; 1 unsent edit]",
      "[1] server: restarted",
      "[1] line 14 skipped: there's nothing to undo",
    ],
  )
}
