// What an undo takes back, when it's too late, and the news that it uncovers.
import server/scenarios
import ../main { edits_ahead_of_reply, expect_output }

test "an undo puts back a slip that was made offline" with scenarios {
  expect_output(
    [
      "device ann",
      "server create job/1 status=open",
      "ann subscribe open job status=open",
      "ann sync",
      "ann offline",
      "ann set job/1 status=done",
      "tick 5",
      "show",
      "ann undo",
      "show",
      "ann online",
      "settle",
      "show server",
    ],
    [
      "[0] ann: job/1 arrived",
      "[0] ann: went offline",
      "[5] ann holds 1 record, not settled, offline",
      "    filter open: job status=open",
      "    job/1  status=done  [1 unsent edit]",
      "[5] ann holds 1 record, settled, offline",
      "    filter open: job status=open",
      "    job/1  status=open  [open]",
      "[5] ann: came online",
      "[6] server holds 1 record, 0 deleted",
      "    job/1  status=open",
    ],
  )
}

test "undos take back a delete and then a set, which the server never sees" with scenarios {
  expect_output(
    [
      "device ann",
      "server create job/1 crew=ann status=open",
      "server create job/2 status=open",
      "ann subscribe all job",
      "ann sync",
      "ann set job/1 status=started",
      "ann set job/1 status=done crew= note=gate",
      "ann delete job/2",
      "ann undo",
      "ann undo",
      "ann set job/2 status=held",
      "show",
      "ann sync",
      "show server",
    ],
    [
      "[0] ann: job/1 arrived",
      "[0] ann: job/2 arrived",
      "[0] ann holds 2 records, not settled",
      "    filter all: job",
      "    job/1  crew=ann status=started  [all; 1 unsent edit]",
      "    job/2  status=held              [all; 1 unsent edit]",
      "[0] server holds 2 records, 0 deleted",
      "    job/1  crew=ann status=started",
      "    job/2  status=held",
    ],
  )
}

test "a record whose create is undone goes with no news, and can be created again" with scenarios {
  expect_output(
    [
      "device ann",
      "ann subscribe all job",
      "ann sync",
      "ann create job/9 status=open note=typo",
      "ann set job/9 crew=ann",
      "ann undo",
      "show",
      "ann undo",
      "show",
      "ann undo",
      "ann set job/9 crew=ann",
      "ann create job/9 status=open",
      "ann sync",
      "show ann server",
    ],
    [
      "[0] ann holds 1 record, not settled",
      "    filter all: job",
      "    job/9  note=typo status=open  [all; 1 unsent edit]",
      "[0] ann holds 0 records, settled",
      "    filter all: job",
      "[0] line 10 skipped: there's nothing to undo",
      "[0] line 11 skipped: it isn't on the device",
      "[0] ann holds 1 record, settled",
      "    filter all: job",
      "    job/9  status=open  [all]",
      "[0] server holds 1 record, 0 deleted",
      "    job/9  status=open",
    ],
  )
}

test "an undo works after a restart, outlasts a crash and leaves filters alone" with scenarios {
  expect_output(
    [
      "device ann",
      "server create job/1 status=open",
      "ann subscribe all job",
      "ann sync",
      "ann set job/1 note=gate",
      "ann sync",
      "ann undo",
      "ann offline",
      "ann delete job/1",
      "ann subscribe shops shop",
      "ann crash",
      "ann undo",
      "ann restart",
      "ann undo",
      "ann crash",
      "ann restart",
      "ann undo",
      "ann online",
      "ann sync",
      "show",
    ],
    [
      "[0] ann: job/1 arrived",
      "[0] line 7 skipped: there's nothing to undo",
      "[0] ann: went offline",
      "[0] ann: crashed",
      "[0] line 12 skipped: ann is down",
      "[0] ann: restarted",
      "[0] ann: crashed",
      "[0] ann: restarted",
      "[0] line 17 skipped: there's nothing to undo",
      "[0] ann: came online",
      "[0] ann holds 1 record, settled",
      "    filter all: job",
      "    filter shops: shop",
      "    job/1  note=gate status=open  [all]",
    ],
  )
}

test "a retry that's undone doesn't become a conflict again" with scenarios {
  expect_output(
    [
      "device ann",
      "server protect job status",
      "server create job/1 status=open",
      "server create job/2 status=open",
      "ann subscribe all job",
      "ann sync",
      "ann set job/1 status=done",
      "ann set job/2 status=done",
      "server set job/1 status=held",
      "server set job/2 status=held",
      "ann sync",
      "ann undo",
      "ann retry job/1",
      "ann undo",
      "ann set job/1 status=started",
      "ann sync",
      "show",
    ],
    [
      "[0] ann: job/1 arrived",
      "[0] ann: job/2 arrived",
      "[0] ann: set job/1 was refused: it clashes with status=held",
      "[0] ann: set job/2 was refused: it clashes with status=held",
      "[0] ann: job/1 changed",
      "[0] ann: job/2 changed",
      "[0] line 12 skipped: there's nothing to undo",
      "[0] ann holds 2 records, 1 conflict, settled",
      "    filter all: job",
      "    job/1  status=started  [all]",
      "    job/2  status=held     [all]",
      "    conflict: set job/2 status=done",
    ],
  )
}

test "an undo says so if the last edit has already gone out" with scenarios {
  expect_output(
    [
      "device ann",
      "server create job/1 status=open",
      "ann subscribe all job",
      "ann sync",
      "server crash",
      "ann set job/1 status=done",
      "tick",
      "ann set job/1 note=gate",
      "ann undo",
      "ann undo",
      "show",
      "server restart",
      "ann sync",
      "ann undo",
    ],
    [
      "[0] ann: job/1 arrived",
      "[0] server: crashed",
      "[1] line 10 skipped: the last edit has already gone out",
      "[1] ann holds 1 record, not settled",
      "    filter all: job",
      "    job/1  status=done  [all; 1 unsent edit]",
      "[1] server: restarted",
      "[1] line 14 skipped: there's nothing to undo",
    ],
  )
}

test "an edit that the server has applied isn't undone when a crash makes it unsent again"
    with scenarios {
  expect_output(
    [
      "device ann",
      "ann subscribe all job",
      "ann create job/1 status=open",
      "ann sync",
      "ann crash",
      "ann restart",
      "ann undo",
      "show",
      "ann set job/1 note=gate",
      "ann sync",
      "show server",
    ],
    [
      "[0] ann: crashed",
      "[0] ann: restarted",
      "[0] line 7 skipped: the last edit has already gone out",
      "[0] ann holds 1 record, not settled",
      "    filter all: job",
      "    job/1  status=open  [all; 1 unsent edit]",
      "[0] server holds 1 record, 0 deleted",
      "    job/1  note=gate status=open",
    ],
  )
}

test "an undo brings the news that its edit held back, once, even after a crash" with scenarios {
  expect_output(
    [
      "device ann",
      "server create job/1 status=open",
      "server create job/2 status=open",
      "server create job/3 status=open crew=ann",
      "ann subscribe open job status=open",
      "ann sync",
      "server set job/1 status=held",
      "server delete job/2",
      "server set job/3 crew=bob",
      "server create job/4 status=open",
      edits_ahead_of_reply([
        "ann set job/1 note=gate",
        "ann delete job/2",
        "ann set job/3 crew=cy",
        "ann create job/4 by=ann",
      ]),
      "show",
      "ann crash",
      "ann restart",
      "ann undo",
      "ann undo",
      "ann undo",
      "ann undo",
      "ann crash",
      "ann restart",
      "show",
      "settle",
    ],
    [
      "[0] ann: job/1 arrived",
      "[0] ann: job/2 arrived",
      "[0] ann: job/3 arrived",
      "[2] ann: went offline",
      "[3] ann: came online",
      "[4] ann holds 4 records, not settled",
      "    filter open: job status=open",
      "    job/1  note=gate status=open  [open; 1 unsent edit]",
      "    job/2  status=open            [1 unsent edit; being deleted]",
      "    job/3  crew=cy status=open    [open; 1 unsent edit]",
      "    job/4  by=ann                 [1 unsent edit]",
      "[4] ann: crashed",
      "[4] ann: restarted",
      "[4] ann: job/4 arrived",
      "[4] ann: job/3 changed",
      "[4] ann: job/2 was deleted",
      "[4] ann: job/1 left the slice",
      "[4] ann: crashed",
      "[4] ann: restarted",
      "[4] ann holds 2 records, settled",
      "    filter open: job status=open",
      "    job/3  crew=bob status=open  [open]",
      "    job/4  status=open           [open]",
    ],
  )
}
