import ./plain { squeezed }
import ./records { Assignment }
import ./samples { assignments, filter_of, id }
import ./server { Server }

fn ann() -> Device {
  var server = Server(), device = Device("ann")
  for (name, text) in [
    ("job/2", "status=open for=@shop/a"),
    ("job/1", "status=open for=@shop/a"),
    ("job/3", "status=late for=@shop/b"),
    ("shop/a", "big=yes"),
    ("shop/b", ""),
  ] {
    _ = server.edit_record(id(name), :create(assignments(text)))
  }

  device.set_filter("open", filter_of("job", "status=open"))
  device.set_filter("jobs", filter_of("job", "status!=done"))
  device.set_filter("big", filter_of("shop", "big!="))
  _ = device.receive(server.handle(device.request()))
  device
}

test "each record is listed with every filter that justifies it" {
  expect of_device(ann()) == [
    "filter big: shop big!=",
    "filter jobs: job status!=done",
    "filter open: job status=open",
    "job/1   for=@shop/a status=open  [jobs; open]",
    "job/2   for=@shop/a status=open  [jobs; open]",
    "job/3   for=@shop/b status=late  [jobs]",
    "shop/a  big=yes                  [big; jobs via job/1, job/2; open via job/1, job/2]",
    "shop/b                           [jobs via job/3]",
  ]
}

test "local changes show in the reasons before the server hears of them" {
  var device = ann()
  device.set_filter("big", none)
  device.set_filter("open", none)
  device.edit_record(id("job/1"), :update(assignments("status=late")))
  device.edit_record(id("job/2"), :delete)
  device.edit_record(id("job/3"), :update(assignments("status=open")))
  device.edit_record(id("job/3"), :update(assignments("status=done")))
  expect of_device(device) == [
    "filter jobs: job status!=done",
    "job/1   for=@shop/a status=late  [jobs; 1 unsent edit]",
    "job/2   for=@shop/a status=open  [1 unsent edit; being deleted]",
    "job/3   for=@shop/b status=done  [2 unsent edits]",
    "shop/a  big=yes                  [jobs via job/1]",
    "shop/b                           [awaiting sync]",
  ]
}

expect of_device(Device("bob")).is_empty() and of_server(Database()).is_empty()

// Ann's rows and the server's, once she has synced a job with each of these names and notes.
fn rows_for(jobs: [(Text, Text)]) -> (List<Text>, List<Text>) {
  var server = Server(), device = Device("ann")
  for (name, note) in jobs {
    written = Assignment { field: "note", value: :text(note) }
    expect server.edit_record(Id { kind: "job", name }, :create([written])) == :accepted
  }

  device.set_filter("all", filter_of("job", ""))
  _ = device.receive(server.handle(device.request()))
  (of_device(device)[1..], of_server(server.database))
}

// A part of a value, with a case for each character that scripts or columns treat specially.
type Piece = tab | space | quote | at_sign | other(Char)

fn Piece.written(self) -> Text {
  match self {
    :tab => "\t"
    :space => " "
    :quote => `""`
    :at_sign => "@"
    :other(char) => "{char}".replace(`"`, `""`)
  }
}

test "any value that a script can write reads back the same from a listing" (pieces: List<Piece>) {
  word = "note=\"{pieces.map(piece => piece.written()).join("")}\""
  _ = syntax.words(word) catch _ { return }  // Scripts can't have control characters.
  written = syntax.parse_assignment(word)
  some(:text(note)) = written.value else panic("a quoted value is text")

  (on_device, on_server) = rows_for([("1", note)])
  for row in [on_device[0], on_server[0]] {
    expect syntax.parse_assignment(syntax.words(row)[1]) == written
  }
}

test "one long note doesn't push the other records' reasons off the screen" {
  (rows, _) = rows_for([("1", "x".repeat(500)), ("2", "gate"), ("3", "dog")])
  expect rows[1..] == ["job/2  note=gate  [all]", "job/3  note=dog   [all]"]
  expect rows[0] == "job/1  note={"x".repeat(500)}  [all]"
}

type Length = Int where 0 <= it <= 2000

test "a row has all of its own record, and little padding however long the others are" (
  lengths: List<(Length, Length)>,
) {
  jobs = List.filled_by(lengths.size, at => {
    ("{at.zero_pad(6)}{"n".repeat(lengths[at].0)}", "x".repeat(lengths[at].1 + 1))
  })

  (on_device, on_server) = rows_for(jobs)
  expect squeezed(on_device) == jobs.map(((name, note)) => "job/{name} note={note} [all]")
  expect squeezed(on_server) == jobs.map(((name, note)) => "job/{name} note={note}")

  // No gap is wider than a terminal.
  expect not (on_device + on_server).any(row => row.contains(" ".repeat(100)))
}
