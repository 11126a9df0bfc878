// What a crash keeps, and what it can undo.
import server/scenarios
import ../main { expect_output }

test "a crash takes a device back to what it had saved" with scenarios {
  expect_output(
    [
      "device ann",
      "ann subscribe all job",
      "ann create job/1 a=b",
      "ann sync",
      "ann crash",
      "show",
      "ann restart",
      "settle",
      "show",
      "traffic",
    ],
    [
      "[0] ann: crashed",
      "[0] ann holds 1 record, not settled, down",
      "    filter all: job",
      "    job/1  a=b  [all; 1 unsent edit]",
      "[0] ann: restarted",
      "[3] ann holds 1 record, settled",
      "    filter all: job",
      "    job/1  a=b  [all]",
      "[3] messages: 4 sent, 0 repeated, 0 lost, 0 ignored as stale",
    ],
  )
}

test "a record that arrived before a crash is reported when it's deleted" with scenarios {
  expect_output(
    [
      "device ann",
      "ann subscribe all job",
      "server create job/1 status=open",
      "ann sync",
      "ann crash",
      "server delete job/1",
      "ann restart",
      "settle",
    ],
    [
      "[0] ann: job/1 arrived",
      "[0] ann: crashed",
      "[0] ann: restarted",
      "[3] ann: job/1 was deleted",
    ],
  )
}

test "a crash doesn't bring back a record that was deleted" with scenarios {
  expect_output(
    [
      "device ann",
      "ann subscribe all job",
      "server create job/1 status=open",
      "ann sync",
      "server delete job/1",
      "ann sync",
      "ann crash",
      "ann restart",
      "ann set job/1 status=done",
      "settle",
      "show",
    ],
    [
      "[0] ann: job/1 arrived",
      "[0] ann: job/1 was deleted",
      "[0] ann: crashed",
      "[0] ann: restarted",
      "[0] line 9 skipped: it isn't on the device",
      "[1] ann holds 0 records, settled",
      "    filter all: job",
    ],
  )
}

test "a refusal isn't reported again after a crash" with scenarios {
  expect_output(
    [
      "device ann",
      "ann subscribe all job",
      "server create job/1 owner=office",
      "ann create job/1 owner=ann",
      "ann sync",
      "ann crash",
      "ann restart",
      "settle",
      "show",
    ],
    [
      "[0] ann: create job/1 was refused: the name is taken",
      "[0] ann: job/1 changed",
      "[0] ann: crashed",
      "[0] ann: restarted",
      "[1] ann holds 1 record, settled",
      "    filter all: job",
      "    job/1  owner=office  [all]",
    ],
  )
}

test "a crash keeps all of the reply that was reported in its tick" with scenarios {
  expect_output(
    [
      "device ann",
      "ann subscribe open job status=open",
      "server create job/1 status=open",
      "server create job/2 status=open",
      "settle",
      "server set job/1 status=done",
      "server set job/2 crew=ann",
      "server create job/3 status=open",
      "tick 3",
      "ann crash",
      "show",
      "ann restart",
      "settle",
    ],
    [
      "[3] ann: job/1 arrived",
      "[3] ann: job/2 arrived",
      "[6] ann: job/3 arrived",
      "[6] ann: job/2 changed",
      "[6] ann: job/1 left the slice",
      "[6] ann: crashed",
      "[6] ann holds 2 records, settled, down",
      "    filter open: job status=open",
      "    job/2  crew=ann status=open  [open]",
      "    job/3  status=open           [open]",
      "[6] ann: restarted",
    ],
  )
}

test "the news of a reply that's lost to a crash comes with a later one" with scenarios {
  expect_output(
    [
      "device ann",
      "ann subscribe all job",
      "server create job/1 status=open",
      "ann create job/2 status=open",
      "tick 2",
      "ann crash",
      "tick",
      "show",
      "ann restart",
      "settle",
      "show",
    ],
    [
      "[2] ann: crashed",
      "[3] ann holds 1 record, not settled, down",
      "    filter all: job",
      "    job/2  status=open  [all; 1 unsent edit]",
      "[3] ann: restarted",
      "[6] ann: job/1 arrived",
      "[6] ann holds 2 records, settled",
      "    filter all: job",
      "    job/1  status=open  [all]",
      "    job/2  status=open  [all]",
    ],
  )
}

test "a crash keeps a reply with no news once a listing has shown it" with scenarios {
  expect_output(
    [
      "device ann",
      "ann subscribe all job",
      "ann create job/1 a=b",
      "ann sync",
      "show",
      "ann crash",
      "show",
    ],
    [
      "[0] ann holds 1 record, settled",
      "    filter all: job",
      "    job/1  a=b  [all]",
      "[0] ann: crashed",
      "[0] ann holds 1 record, settled, down",
      "    filter all: job",
      "    job/1  a=b  [all]",
    ],
  )
}

test "a crash that undoes an unseen reply lets the one that's on its way bring news"
    with scenarios {
  expect_output(
    [
      "device ann",
      "ann subscribe all job",
      "tick",
      "ann sync",
      "ann crash",
      "ann restart",
      "server create job/1",
      "settle",
    ],
    ["[1] ann: crashed", "[1] ann: restarted", "[3] ann: job/1 arrived"],
  )
}

test "a reply that a reported one made stale is as stale after a crash as without one"
    with scenarios {
  before: List<Text> = [
    "device ann",
    "ann subscribe all job",
    "server create job/1",
    "tick",
    "ann sync",
  ]
  after: List<Text> = ["server create job/2", "settle"]
  expect_output(before + ["ann crash", "ann restart"] + after, [
    "[1] ann: job/1 arrived",
    "[1] ann: crashed",
    "[1] ann: restarted",
    "[4] ann: job/2 arrived",
  ])
  expect_output(before + after, ["[1] ann: job/1 arrived", "[6] ann: job/2 arrived"])
}

test "a reply with no news is saved at the end of settle, but not of sync" with scenarios {
  expect_output(
    [
      "device ann",
      "ann subscribe all job",
      "ann create job/1",
      "ann sync",
      "ann crash",
      "show",
      "ann restart",
      "settle",
      "ann crash",
      "show",
    ],
    [
      "[0] ann: crashed",
      "[0] ann holds 1 record, not settled, down",
      "    filter all: job",
      "    job/1    [all; 1 unsent edit]",
      "[0] ann: restarted",
      "[3] ann: crashed",
      "[3] ann holds 1 record, settled, down",
      "    filter all: job",
      "    job/1    [all]",
    ],
  )
}
