// How a script is read, what counts as a mistake, and what happens to a command that can't be done.
import server/scenarios { CommandResult, run_command }
import ../main { expect_mistake, expect_output, with_tool }

test "CR LF ends a line and its comment" with scenarios {
  with_tool(() => {
    expect run_command("run", input: "# day one\r\ndevice ann # the\tnorth van\r\nshow\r\n")
      == CommandResult { stdout: "[0] ann holds 0 records, not settled\n" }
  })
}

test "a lone CR in a comment is a mistake, and nothing runs" with scenarios {
  (script, line) =
    each(("# day one\rdevice ann\rshow\r", 1), ("device ann\nshow # morning\rann offline\n", 2))
  expect_mistake(script, line, "the line has a control character")
}

test "a mark of text direction is a mistake, even in quotes, and nothing runs" with scenarios {
  expect_mistake(
    "device ann\nshow\nann create job/1 note=\"gate\u{200f}\"\n",
    3,
    "the line has a control character",
  )
}

const device_commands: Text =
  "create ID ..., set ID FIELD=VALUE ..., delete ID, undo, retry ID, discard ID, "
    + "subscribe NAME KIND ..., unsubscribe NAME, offline, online, sync, crash or restart"

const server_commands: Text =
  "create ID ..., set ID FIELD=VALUE ..., delete ID, protect KIND ..., crash or restart"

test "a device's protect is a mistake, and nothing runs" with scenarios {
  expect_mistake(
    "device ann\nshow\nann protect job status\n",
    3,
    "expected {device_commands}, but found 'protect job status'",
  )
}

test "the server's undo, or a word after one, is a mistake, and nothing runs" with scenarios {
  (line, message) = each(
    ("server undo", "expected {server_commands}, but found 'undo'"),
    ("ann undo job/1", "expected {device_commands}, but found 'undo job/1'"),
  )

  expect_mistake("device ann\nshow\n{line}\n", 3, message)
}

test "a command that can't be done is reported, and the script goes on" with scenarios {
  expect_output(
    [
      "device ann",
      "ann delete job/1",
      "ann unsubscribe f",
      "server delete job/1",
      "ann offline",
      "ann sync",
      "server crash",
      "settle",
      "ann crash",
      "ann create job/1",
    ],
    [
      "[0] line 2 skipped: it isn't on the device",
      "[0] line 3 skipped: there's no filter called f",
      "[0] line 4 skipped: there's no such record",
      "[0] ann: went offline",
      "[0] line 6 skipped: ann is offline",
      "[0] server: crashed",
      "[0] line 8 skipped: server is down",
      "[0] ann: crashed",
      "[0] line 10 skipped: ann is down",
    ],
  )
}

test "each skipped command says why, and a missing filter comes before a device that's down"
    with scenarios {
  expect_output(
    [
      "device ann",
      "server create job/1",
      "server create job/1",
      "server set job/2 status=done",
      "ann subscribe all job",
      "ann sync",
      "ann create job/1",
      "ann delete job/1",
      "ann set job/1 status=done",
      "ann discard job/1",
      "ann offline",
      "ann crash",
      "ann unsubscribe none",
      "ann unsubscribe all",
      "ann retry job/1",
      "ann sync",
      "server crash",
      "ann sync",
      "settle",
    ],
    [
      "[0] line 3 skipped: the name is taken",
      "[0] line 4 skipped: there's no such record",
      "[0] ann: job/1 arrived",
      "[0] line 7 skipped: it's already on the device",
      "[0] line 9 skipped: it's being deleted",
      "[0] line 10 skipped: there's no conflict for job/1",
      "[0] ann: went offline",
      "[0] ann: crashed",
      "[0] line 13 skipped: there's no filter called none",
      "[0] line 14 skipped: ann is down",
      "[0] line 15 skipped: ann is down",
      "[0] line 16 skipped: ann is down",
      "[0] server: crashed",
      "[0] line 18 skipped: server is down",
      "[0] line 19 skipped: server is down",
    ],
  )
}
