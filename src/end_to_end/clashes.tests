// Protected fields, and which edits clash on them.
import server/scenarios
import ../main { edits_ahead_of_reply, expect_output }

test "an edit doesn't clash with its author's own, a value that came back, or the same value"
    with scenarios {
  expect_output(
    [
      "device ann",
      "server protect job status crew",
      "server create job/1 status=open",
      "server create job/2 status=open",
      "ann subscribe all job",
      "ann sync",
      "ann set job/1 status=started",
      "ann set job/1 status=done",
      "ann set job/2 status=done note=ann",
      "server set job/1 status=held",
      "server set job/1 status=open",
      "server set job/2 status=done note=office crew=bob",
      "ann sync",
      "show server",
    ],
    [
      "[0] ann: job/1 arrived",
      "[0] ann: job/2 arrived",
      "[0] ann: job/2 changed",
      "[0] server holds 2 records, 0 deleted",
      "    job/1  status=done",
      "    job/2  crew=bob note=ann status=done",
    ],
  )
}

test "a protection is skipped while the server is down, unsettles nobody and covers earlier edits"
    with scenarios {
  expect_output(
    [
      "device ann",
      "server create job/1 status=open crew=ann",
      "ann subscribe all job",
      "ann sync",
      "server crash",
      "server protect job",
      "server restart",
      "server protect job status",
      "show",
      "ann delete job/1",
      "server set job/1 status=\"on hold\" crew= note=x at=@shop/1",
      "server protect job crew at",
      "ann sync",
    ],
    [
      "[0] ann: job/1 arrived",
      "[0] server: crashed",
      "[0] line 6 skipped: server is down",
      "[0] server: restarted",
      "[0] ann holds 1 record, settled",
      "    filter all: job",
      "    job/1  crew=ann status=open  [all]",
      "[0] ann: delete job/1 was refused: it clashes with at=@shop/1 crew= status=\"on hold\"",
      "[0] ann: job/1 changed",
    ],
  )
}

test "a clash whose reply is lost keeps its values, and the next edit is judged by itself"
    with scenarios {
  expect_output(
    [
      "device ann",
      "server protect job status",
      "server create job/1 status=open",
      "ann subscribe all job",
      "ann sync",
      "ann set job/1 status=done",
      "ann set job/1 note=gate",
      "server set job/1 status=held",
      "tick 2",
      "ann offline",
      "tick",
      "server set job/1 status=open",
      "ann online",
      "settle",
      "show",
    ],
    [
      "[0] ann: job/1 arrived",
      "[2] ann: went offline",
      "[3] ann: came online",
      "[6] ann: set job/1 was refused: it clashes with status=held",
      "[6] ann: job/1 changed",
      "[6] ann holds 1 record, 1 conflict, settled",
      "    filter all: job",
      "    job/1  note=gate status=open  [all]",
      "    conflict: set job/1 status=done",
    ],
  )
}

test "a record that's kept for a later edit doesn't show the values that a clash reported"
    with scenarios {
  expect_output(
    [
      "device ann",
      "server protect job status",
      "server create job/1 status=open",
      "ann subscribe open job status=open",
      "ann sync",
      "server set job/1 status=cancelled",
      "ann set job/1 crew=ann",
      "ann set job/1 status=done hours=3",
      edits_ahead_of_reply(["ann set job/1 note=gate"]),
      "show",
      "ann undo",
      "show ann server",
    ],
    [
      "[0] ann: job/1 arrived",
      "[2] ann: went offline",
      "[3] ann: came online",
      "[4] ann: set job/1 was refused: it clashes with status=cancelled",
      "[4] ann: job/1 changed",
      "[4] ann holds 1 record, 1 conflict, not settled",
      "    filter open: job status=open",
      "    job/1  crew=ann note=gate status=open  [open; 1 unsent edit]",
      "    conflict: set job/1 hours=3 status=done",
      "[4] ann: job/1 left the slice",
      "[4] ann holds 0 records, 1 conflict, settled",
      "    filter open: job status=open",
      "    conflict: set job/1 hours=3 status=done",
      "[4] server holds 1 record, 0 deleted",
      "    job/1  crew=ann status=cancelled",
    ],
  )
}
