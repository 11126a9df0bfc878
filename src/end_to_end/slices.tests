// What a device holds and lists as records and filters change, and what its user hears.
import server/scenarios
import ../main { expect_output }

test "a tab in a value is listed as a tab" with scenarios {
  expect_output(
    ["server create job/1 note=\"a\tb\"", "show server"],
    ["[0] server holds 1 record, 0 deleted", "    job/1  note=\"a\tb\""],
  )
}

test "news of a delete waits until the record's edits are acknowledged" with scenarios {
  expect_output(
    [
      "device ann",
      "server create job/1",
      "ann subscribe f job",
      "ann sync",
      "server delete job/1",
      "tick 2",
      "ann set job/1 note=gate",
      "tick",
      "show",
      "settle",
    ],
    [
      "[0] ann: job/1 arrived",
      "[3] ann holds 1 record, not settled",
      "    filter f: job",
      "    job/1  note=gate  [f; 1 unsent edit]",
      "[5] ann: set job/1 was refused: it was deleted",
      "[5] ann: job/1 was deleted",
    ],
  )
}

test "a reply to older filters brings their news, and doesn't settle the device" with scenarios {
  expect_output(
    [
      "device ann",
      "server create job/1 district=north",
      "server create job/2 district=south",
      "ann subscribe near job district=north",
      "tick 2",
      "ann subscribe near job district=south",
      "tick",
      "show",
      "settle",
      "show",
    ],
    [
      "[3] ann: job/1 arrived",
      "[3] ann holds 1 record, not settled",
      "    filter near: job district=south",
      "    job/1  district=north  [awaiting sync]",
      "[5] ann: job/2 arrived",
      "[5] ann: job/1 left the slice",
      "[5] ann holds 1 record, settled",
      "    filter near: job district=south",
      "    job/2  district=south  [near]",
    ],
  )
}

test "a van that keeps changing its filters still syncs" with scenarios {
  expect_output(
    [
      "device ann",
      "server create job/1",
      "ann subscribe all job",
      "ann subscribe mine log",
      "ann create log/1",
      "ann sync",
      "server delete job/1",
      "ann subscribe near shop cell=1",
      "ann set log/1 r=1",
      "tick 2",
      "ann subscribe near shop cell=2",
      "ann set log/1 r=2",
      "tick 2",
      "ann subscribe near shop cell=3",
      "ann set log/1 r=3",
      "tick 2",
      "ann subscribe near shop cell=4",
      "ann set log/1 r=4",
      "tick 2",
      "ann subscribe near shop cell=5",
      "ann set log/1 r=5",
      "tick 2",
      "show",
    ],
    [
      "[0] ann: job/1 arrived",
      "[3] ann: job/1 was deleted",
      "[10] ann holds 1 record, not settled",
      "    filter all: job",
      "    filter mine: log",
      "    filter near: shop cell=5",
      "    log/1  r=5  [mine; 1 unsent edit]",
    ],
  )
}

test "a listing gives each filter's reasons, and each record that goes is told apart"
    with scenarios {
  expect_output(
    [
      "device ann",
      "server create customer/ada",
      "server create job/1 district=north customer=@customer/ada",
      "server create job/2 crew=ann customer=@customer/ada",
      "server create job/3 district=north",
      "ann subscribe north job district=north status!=done",
      "ann subscribe mine job crew=ann",
      "ann sync",
      "ann delete job/3",
      "ann create log/1",
      "show",
      "server set job/1 status=done",
      "server delete job/2",
      "ann sync",
      "show ann server",
    ],
    [
      "[0] ann: customer/ada arrived",
      "[0] ann: job/1 arrived",
      "[0] ann: job/2 arrived",
      "[0] ann: job/3 arrived",
      "[0] ann holds 5 records, not settled",
      "    filter mine: job crew=ann",
      "    filter north: job district=north status!=done",
      "    customer/ada                                         [mine via job/2; north via job/1]",
      "    job/1         customer=@customer/ada district=north  [north]",
      "    job/2         crew=ann customer=@customer/ada        [mine]",
      "    job/3         district=north                         [1 unsent edit; being deleted]",
      "    log/1                                                [1 unsent edit]",
      "[0] ann: customer/ada left the slice",
      "[0] ann: job/1 left the slice",
      "[0] ann: job/2 was deleted",
      "[0] ann: job/3 was deleted",
      "[0] ann: log/1 left the slice",
      "[0] ann holds 0 records, settled",
      "    filter mine: job crew=ann",
      "    filter north: job district=north status!=done",
      "[0] server holds 3 records, 2 deleted",
      "    customer/ada",
      "    job/1         customer=@customer/ada district=north status=done",
      "    log/1",
    ],
  )
}
