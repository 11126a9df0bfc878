import ./samples { assignments, filter_of, id }

fn command(line: Str) -> Command { parse("device ann\n{line}")[1].command }

fn complaint(line: Str) -> Text {
  _ = parse("device ann\n{line}") catch e { return "{e.number}: {e.message}" }
  "accepted"
}

test "each command" {
  expect command("seed -3") == :seed(-3)
  expect command("faults crash=1 loss=100") == :faults(Faults { loss: 100, crash: 1 })
  expect command("device bob cy") == :add_devices(["bob", "cy"])
  expect command("server create job/1") == :change(:server, id("job/1"), :create([]))
  expect command("ann set job/1 a=@b/c d=")
    == :change(:device("ann"), id("job/1"), :update(assignments("a=@b/c d=")))
  expect command("ann delete job/1") == :change(:device("ann"), id("job/1"), :delete)
  expect command("server protect job") == :protect("job", [])
  expect command("server protect job status crew") == :protect("job", ["status", "crew"])
  expect command("ann undo") == :undo("ann")
  expect command("ann retry job/1") == :retry("ann", id("job/1"))
  expect command("ann discard job/1") == :discard("ann", id("job/1"))
  expect command("ann subscribe f job a=b c!=d")
    == :subscribe("ann", "f", filter_of("job", "a=b c!=d"))
  expect command("ann unsubscribe f") == :unsubscribe("ann", "f")
  expect command("ann offline") == :go_offline("ann") and command("ann online") == :go_online("ann")
  expect command("server crash") == :crash(:server)
    and command("ann restart") == :restart(:device("ann"))
  expect command("tick") == :tick(1) and command("tick 9 # wait") == :tick(9)
  expect command("show server ann") == :show([:server, :device("ann")])
}

test "blank lines, comments and a byte-order mark are passed over, but counted" {
  expect parse("\u{feff}# hello\r\n\r\n  settle\r\n") == [Line { number: 3, command: :settle }]
}

table Ending | text: Str {
  lf         | "\n"
  cr_lf      | "\r\n"
  cr         | "\r"
}

// What an editor might show as one line.
data Row { has_command: Bool, comment: Text?, ending: Ending }

test "every command is read whatever the comments hold, unless a lone CR is refused" (
  rows: List<Row>,
) {
  var text = "", wanted = List<Line>()
  for row in rows {
    if row.has_command {
      wanted.push(Line { number: text.count("\n") + 1, command: :settle })
      text += "settle "
    }

    if row.comment is some(comment) { text += "#" + comment.replace("\n", "") }
    text += row.ending.text
  }

  if text.replace("\r\n", "\n").cut('\r') is (before, some(_)) {
    number = before.count("\n") + 2  // `complaint` adds a first line.
    expect complaint(text) == "{number}: the line has a control character"
  } else {
    expect parse(text) == wanted
  }
}

test "a comment may hold any other control character" {
  control = each("\u{0}", "\t", "\u{b}", "\u{c}", "\u{1b}", "\u{7f}", "\u{85}", "\u{2028}")
  expect command("settle # a{control}b") == :settle
}

test "mistakes" {
  expect complaint("bob sync") == "2: expected a command or a declared device, but found 'bob'"
  expect complaint("show bob") == "2: expected server or a declared device, but found 'bob'"
  expect complaint("device ann") == "2: the name 'ann' is taken"
  expect complaint("device server") == "2: the name 'server' is taken"
  expect complaint("settle now") == "2: wrong number of words for 'settle'"
  expect complaint("tick -1") == "2: expected a number of ticks, but found '-1'"
  expect complaint("faults loss=101") == "2: expected a percentage from 0 to 100, but found '101'"
  expect complaint(each("ann", "ann set job/1", "ann subscribe f", "server sync"))
    .starts_with("2: expected create ID")
}

test "only the server protects, and it names a kind and fields" {
  expect complaint(each("ann protect job status", "server protect"))
    .starts_with("2: expected create ID")
  expect complaint(each("server protect job/1", "server protect job crew status=open"))
    .starts_with("2: expected a name")
}

test "only a device retries or discards, and it names one record" {
  verb = each("retry", "discard")
  for line in ["server {verb} job/1", "ann {verb}", "ann {verb} job/1 job/2"] {
    expect complaint(line).starts_with("2: expected create ID")
  }

  expect complaint("ann {verb} job").starts_with("2: expected a record's name")
}

test "only a device undoes, and it names nothing" {
  expect complaint(each("server undo", "ann undo job/1", "ann undo 2"))
    .starts_with("2: expected create ID")
}

table Word   | text: Str {
  ann        | "ann"
  server     | "server"
  device     | "device"
  tick       | "tick"
  faults     | "faults"
  create     | "create"
  set        | "set"
  subscribe  | "subscribe"
  record     | "job/1"
  assignment | "a=@"
  quote      | "\""
  huge       | "9223372036854775807"
}

test "any line is read or refused, without a panic" (words: List<Word>, noise: Text) {
  _ = complaint(words.map(word => word.text).join(" "))
  _ = complaint(noise)
}
