// Keeping conflicts, retrying them and discarding them.
import server/scenarios
import ../main { expect_output }

test "conflicts are listed oldest first, and outlast a crash and their records" with scenarios {
  expect_output(
    [
      "device ann",
      "server protect job",
      "server create job/1 status=open crew=ann",
      "server create job/2 status=open",
      "ann subscribe open job status=open",
      "ann sync",
      "ann set job/1 status=started note=\"left at door\" crew= status=done",
      "ann delete job/2",
      "ann set job/1 status=paid",
      "server set job/1 status=held",
      "server set job/2 note=x",
      "ann sync",
      "server delete job/2",
      "ann sync",
      "ann crash",
      "show",
    ],
    [
      "[0] ann: job/1 arrived",
      "[0] ann: job/2 arrived",
      "[0] ann: set job/1 was refused: it clashes with status=held",
      "[0] ann: delete job/2 was refused: it clashes with note=x",
      "[0] ann: set job/1 was refused: it clashes with status=held",
      "[0] ann: job/2 changed",
      "[0] ann: job/1 left the slice",
      "[0] ann: job/2 was deleted",
      "[0] ann: crashed",
      "[0] ann holds 0 records, 3 conflicts, settled, down",
      "    filter open: job status=open",
      "    conflict: set job/1 crew= note=\"left at door\" status=done",
      "    conflict: delete job/2",
      "    conflict: set job/1 status=paid",
    ],
  )
}

test "two vans claim one job, and the second retries" with scenarios {
  expect_output(
    [
      "device ann bob",
      "server protect job status crew",
      "server create job/1 status=open",
      "ann subscribe all job",
      "bob subscribe all job",
      "settle",
      "ann set job/1 note=gate crew=ann",
      "bob set job/1 crew=bob",
      "bob sync",
      "ann sync",
      "show ann",
      "ann retry job/1",
      "show ann",
      "settle",
      "show server",
    ],
    [
      "[3] ann: job/1 arrived",
      "[3] bob: job/1 arrived",
      "[3] ann: set job/1 was refused: it clashes with crew=bob",
      "[3] ann: job/1 changed",
      "[3] ann holds 1 record, 1 conflict, settled",
      "    filter all: job",
      "    job/1  crew=bob status=open  [all]",
      "    conflict: set job/1 crew=ann note=gate",
      "[3] ann holds 1 record, not settled",
      "    filter all: job",
      "    job/1  crew=ann note=gate status=open  [all; 1 unsent edit]",
      "[6] bob: job/1 changed",
      "[6] server holds 1 record, 0 deleted",
      "    job/1  crew=ann note=gate status=open",
    ],
  )
}

test "a conflict whose record has gone can't be retried, and its discard outlasts a crash"
    with scenarios {
  expect_output(
    [
      "device ann",
      "server create job/1 status=open crew=ann",
      "ann subscribe open job status=open",
      "ann sync",
      "ann offline",
      "ann set job/1 status=started note=\"left at door\" crew= status=done",
      "server set job/1 status=cancelled crew=bob",
      "server protect job status",
      "server protect job crew",
      "server crash",
      "server restart",
      "ann online",
      "ann sync",
      "ann crash",
      "ann discard job/1",
      "ann restart",
      "ann retry job/1",
      "show",
      "ann discard job/1",
      "ann crash",
      "ann restart",
      "ann retry job/1",
      "show ann server",
    ],
    [
      "[0] ann: job/1 arrived",
      "[0] ann: went offline",
      "[0] server: crashed",
      "[0] server: restarted",
      "[0] ann: came online",
      "[0] ann: set job/1 was refused: it clashes with crew=bob status=cancelled",
      "[0] ann: job/1 left the slice",
      "[0] ann: crashed",
      "[0] line 15 skipped: ann is down",
      "[0] ann: restarted",
      "[0] line 17 skipped: it isn't on the device",
      "[0] ann holds 0 records, 1 conflict, settled",
      "    filter open: job status=open",
      "    conflict: set job/1 crew= note=\"left at door\" status=done",
      "[0] ann: crashed",
      "[0] ann: restarted",
      "[0] line 22 skipped: there's no conflict for job/1",
      "[0] ann holds 0 records, settled",
      "    filter open: job status=open",
      "[0] server holds 1 record, 0 deleted",
      "    job/1  crew=bob status=cancelled",
    ],
  )
}

test "a delete that clashed is retried, and another refusal leaves no conflict" with scenarios {
  expect_output(
    [
      "device ann",
      "server protect job",
      "server create job/1 status=open crew=ann",
      "server create job/2 status=open",
      "ann subscribe all job",
      "ann sync",
      "ann delete job/1",
      "ann set job/2 status=done",
      "server set job/1 crew= note=\"call first\"",
      "server set job/2 status=held",
      "server delete job/2",
      "ann sync",
      "show",
      "ann retry job/1",
      "ann sync",
      "show",
    ],
    [
      "[0] ann: job/1 arrived",
      "[0] ann: job/2 arrived",
      "[0] ann: delete job/1 was refused: it clashes with crew= note=\"call first\"",
      "[0] ann: set job/2 was refused: it was deleted",
      "[0] ann: job/1 changed",
      "[0] ann: job/2 was deleted",
      "[0] ann holds 1 record, 1 conflict, settled",
      "    filter all: job",
      "    job/1  note=\"call first\" status=open  [all]",
      "    conflict: delete job/1",
      "[0] ann: job/1 was deleted",
      "[0] ann holds 0 records, settled",
      "    filter all: job",
    ],
  )
}

test "a retry stops at the first edit that can't be made, and the others can clash again"
    with scenarios {
  expect_output(
    [
      "device ann",
      "server protect job status",
      "server create job/1 status=open",
      "ann subscribe all job",
      "ann sync",
      "ann delete job/1",
      "server set job/1 status=held",
      "ann sync",
      "ann set job/1 status=done",
      "server set job/1 status=urgent",
      "ann sync",
      "ann retry job/1",
      "server set job/1 status=open",
      "ann sync",
      "show",
    ],
    [
      "[0] ann: job/1 arrived",
      "[0] ann: delete job/1 was refused: it clashes with status=held",
      "[0] ann: job/1 changed",
      "[0] ann: set job/1 was refused: it clashes with status=urgent",
      "[0] ann: job/1 changed",
      "[0] line 12 skipped: it's being deleted",
      "[0] ann: delete job/1 was refused: it clashes with status=open",
      "[0] ann: job/1 changed",
      "[0] ann holds 1 record, 2 conflicts, settled",
      "    filter all: job",
      "    job/1  status=open  [all]",
      "    conflict: set job/1 status=done",
      "    conflict: delete job/1",
    ],
  )
}

test "a retry writes over its user's later values, and one that's skipped may have deleted"
    with scenarios {
  expect_output(
    [
      "device ann",
      "server protect job crew",
      "server create job/1 status=open",
      "ann subscribe all job",
      "ann sync",
      "ann set job/1 crew=ann status=started",
      "ann set job/1 status=done",
      "server set job/1 crew=bob",
      "ann sync",
      "show",
      "ann retry job/1",
      "ann sync",
      "show server",
      "ann delete job/1",
      "server set job/1 crew=cy",
      "ann sync",
      "ann set job/1 crew=ann",
      "server set job/1 crew=bob",
      "ann sync",
      "ann retry job/1",
      "ann sync",
      "show ann server",
    ],
    [
      "[0] ann: job/1 arrived",
      "[0] ann: set job/1 was refused: it clashes with crew=bob",
      "[0] ann: job/1 changed",
      "[0] ann holds 1 record, 1 conflict, settled",
      "    filter all: job",
      "    job/1  crew=bob status=done  [all]",
      "    conflict: set job/1 crew=ann status=started",
      "[0] server holds 1 record, 0 deleted",
      "    job/1  crew=ann status=started",
      "[0] ann: delete job/1 was refused: it clashes with crew=cy",
      "[0] ann: job/1 changed",
      "[0] ann: set job/1 was refused: it clashes with crew=bob",
      "[0] ann: job/1 changed",
      "[0] line 20 skipped: it's being deleted",
      "[0] ann: job/1 was deleted",
      "[0] ann holds 0 records, 1 conflict, settled",
      "    filter all: job",
      "    conflict: set job/1 crew=ann",
      "[0] server holds 0 records, 1 deleted",
    ],
  )
}
