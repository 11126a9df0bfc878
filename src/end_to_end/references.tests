// Two creates of one name, and the references to the record that loses it.
import server/scenarios
import ../main { edits_ahead_of_reply, expect_output }

test "two devices choose the same name" with scenarios {
  expect_output(
    [
      "device ann bob",
      "ann create job/1 by=ann",
      "bob create job/1 by=bob",
      "bob delete job/1",
      "ann sync",
      "bob sync",
      "show server",
    ],
    [
      "[0] ann: job/1 left the slice",
      "[0] bob: create job/1 was refused: the name is taken",
      "[0] bob: delete job/1 was refused: the name belongs to another record",
      "[0] bob: job/1 left the slice",
      "[0] server holds 1 record, 0 deleted",
      "    job/1  by=ann",
    ],
  )
}

test "a job that refers to a customer whose create was refused is kept, and can be retried"
    with scenarios {
  expect_output(
    [
      "device ann bob",
      "ann subscribe all job",
      "ann create customer/7 name=Ada",
      "ann create job/1 customer=@customer/7 status=open",
      "bob create customer/7 name=Bo",
      "bob sync",
      "ann sync",
      "show ann server",
      "ann create customer/8 name=Ada",
      "ann retry job/1",
      "ann set job/1 customer=@customer/8",
      "ann sync",
      "show ann",
    ],
    [
      "[0] bob: customer/7 left the slice",
      "[0] ann: create customer/7 was refused: the name is taken",
      "[0] ann: create job/1 was refused: it refers to customer/7, whose create was refused",
      "[0] ann: customer/7 left the slice",
      "[0] ann: job/1 was never created",
      "[0] ann holds 0 records, 1 conflict, settled",
      "    filter all: job",
      "    conflict: create job/1 customer=@customer/7 status=open",
      "[0] server holds 1 record, 0 deleted",
      "    customer/7  name=Bo",
      "[0] ann holds 2 records, settled",
      "    filter all: job",
      "    customer/8  name=Ada                          [all via job/1]",
      "    job/1       customer=@customer/8 status=open  [all]",
    ],
  )
}

test "a create that's refused for its reference takes the edits that refer to it along"
    with scenarios {
  expect_output(
    [
      "device ann",
      "server create job/1 status=open",
      "server create customer/7 name=Bo",
      "server delete customer/7",
      "ann subscribe all job",
      "ann sync",
      "ann create customer/7 name=Ada",
      "ann create site/1 owner=@customer/7",
      "ann set site/1 gate=side",
      "ann set job/1 site=@site/1 crew=ann",
      "ann set job/1 status=done",
      "ann sync",
      "ann crash",
      "ann restart",
      "show",
      "ann discard site/1",
      "show ann server",
    ],
    [
      "[0] ann: job/1 arrived",
      "[0] ann: create customer/7 was refused: the name is taken",
      "[0] ann: create site/1 was refused: it refers to customer/7, whose create was refused",
      "[0] ann: set site/1 was refused: there's no such record",
      "[0] ann: set job/1 was refused: it refers to site/1, whose create was refused",
      "[0] ann: job/1 changed",
      "[0] ann: customer/7 was deleted",
      "[0] ann: site/1 was never created",
      "[0] ann: crashed",
      "[0] ann: restarted",
      "[0] ann holds 1 record, 2 conflicts, settled",
      "    filter all: job",
      "    job/1  status=done  [all]",
      "    conflict: create site/1 owner=@customer/7",
      "    conflict: set job/1 crew=ann site=@site/1",
      "[0] ann holds 1 record, 1 conflict, settled",
      "    filter all: job",
      "    job/1  status=done  [all]",
      "    conflict: set job/1 crew=ann site=@site/1",
      "[0] server holds 1 record, 1 deleted",
      "    job/1  status=done",
    ],
  )
}

test "a reference goes by name if it's written before the create, or after its refusal"
    with scenarios {
  expect_output(
    [
      "device ann",
      "server create customer/7 name=Bo",
      "ann subscribe all job",
      "ann create job/1 customer=@customer/7",
      "ann create customer/7 name=Ada",
      "ann create customer/8 name=Cy",
      "ann create job/2 customer=@customer/7 customer=@customer/8",
      "ann sync",
      "ann create job/3 customer=@customer/7",
      "ann sync",
      "show server",
    ],
    [
      "[0] ann: create customer/7 was refused: the name is taken",
      "[0] ann: customer/7 changed",
      "[0] server holds 5 records, 0 deleted",
      "    customer/7  name=Bo",
      "    customer/8  name=Cy",
      "    job/1       customer=@customer/7",
      "    job/2       customer=@customer/8",
      "    job/3       customer=@customer/7",
    ],
  )
}

test "a refused create comes before a clash and after other refusals, by the first field"
    with scenarios {
  expect_output(
    [
      "device ann",
      "server protect job status",
      "server create job/1 status=open",
      "server create job/2 status=open",
      "server create customer/7",
      "server create customer/8",
      "ann subscribe all job",
      "ann sync",
      "ann create customer/7",
      "ann create customer/8",
      "ann set job/1 payer=@customer/7 customer=@customer/8 status=done",
      "ann set job/2 customer=@customer/7",
      "server set job/1 status=held",
      "server delete job/2",
      "ann sync",
      "show",
    ],
    [
      "[0] ann: job/1 arrived",
      "[0] ann: job/2 arrived",
      "[0] ann: create customer/7 was refused: the name is taken",
      "[0] ann: create customer/8 was refused: the name is taken",
      "[0] ann: set job/1 was refused: it refers to customer/8, whose create was refused",
      "[0] ann: set job/2 was refused: it was deleted",
      "[0] ann: job/1 changed",
      "[0] ann: customer/7 left the slice",
      "[0] ann: customer/8 left the slice",
      "[0] ann: job/2 was deleted",
      "[0] ann holds 1 record, 1 conflict, settled",
      "    filter all: job",
      "    job/1  status=held  [all]",
      "    conflict: set job/1 customer=@customer/8 payer=@customer/7 status=done",
    ],
  )
}

test "a refused create stops showing beneath a later edit, and leaves its name free"
    with scenarios {
  expect_output(
    [
      "device ann",
      "server create customer/7 name=Bo",
      "ann create customer/7 name=Ada",
      "ann create job/1 customer=@customer/7",
      edits_ahead_of_reply(["ann set job/1 note=gate"]),
      "show",
      "ann undo",
      "server create job/1 by=office",
      "ann subscribe all job",
      "ann sync",
      "ann retry job/1",
      "show",
    ],
    [
      "[2] ann: went offline",
      "[3] ann: came online",
      "[4] ann: create customer/7 was refused: the name is taken",
      "[4] ann: create job/1 was refused: it refers to customer/7, whose create was refused",
      "[4] ann: job/1 changed",
      "[4] ann: customer/7 left the slice",
      "[4] ann holds 1 record, 1 conflict, not settled",
      "    job/1  note=gate  [1 unsent edit]",
      "    conflict: create job/1 customer=@customer/7",
      "[4] ann: job/1 was never created",
      "[4] ann: job/1 arrived",
      "[4] line 18 skipped: it's already on the device",
      "[4] ann holds 1 record, 1 conflict, settled",
      "    filter all: job",
      "    job/1  by=office  [all]",
      "    conflict: create job/1 customer=@customer/7",
    ],
  )
}

test "a reference to one's own record is accepted even if that has been deleted since"
    with scenarios {
  expect_output(
    [
      "device ann",
      "ann subscribe all customer",
      "ann create customer/7 name=Ada",
      "ann sync",
      "server delete customer/7",
      "ann create job/1 customer=@customer/7",
      "ann sync",
      "show server",
    ],
    [
      "[0] ann: customer/7 was deleted",
      "[0] ann: job/1 left the slice",
      "[0] server holds 1 record, 1 deleted",
      "    job/1  customer=@customer/7",
    ],
  )
}

test "a bare retry takes its reference by name" with scenarios {
  expect_output(
    [
      "device ann",
      "server create customer/7 name=Bo",
      "ann subscribe all job",
      "ann create customer/7 name=Ada",
      "ann create job/1 customer=@customer/7",
      "ann sync",
      "ann retry job/1",
      "ann sync",
      "show",
    ],
    [
      "[0] ann: create customer/7 was refused: the name is taken",
      "[0] ann: create job/1 was refused: it refers to customer/7, whose create was refused",
      "[0] ann: customer/7 left the slice",
      "[0] ann: job/1 was never created",
      "[0] ann: customer/7 arrived",
      "[0] ann holds 2 records, settled",
      "    filter all: job",
      "    customer/7  name=Bo               [all via job/1]",
      "    job/1       customer=@customer/7  [all]",
    ],
  )
}
