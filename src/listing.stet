// Lists what a node holds, and why.
import unicode
import ./conflicts { Conflicts }
import ./database { Database }
import ./device { Device }
import ./filters { Reason, reasons }
import ./records { Fields, Id, Node }
import ./simulation { Simulation }
import ./syntax

// A cell that's wider than this sticks out of its column, so that the other rows needn't grow.
const widest_column = 80

// Returns a heading, and the lines that go beneath it.
pub fn of_node(world: Simulation, node: Node) -> List<Text> {
  (facts, body) = match node {
    :server => (server_facts(world), of_server(world.cluster.server.database))
    :device(name) => (device_facts(world, name), of_device(world.cluster.links[name].device))
  }

  heading = "[{world.now}] {syntax.node_name(node)} holds {facts.join(", ")}"
  [heading] + body.map(line => "    {line}")
}

fn server_facts(world: Simulation) -> List<Text> {
  database = world.cluster.server.database
  var facts: List<Text> = [database.records.size.with_noun("record", "records")]
  facts.push("{database.deleted.size.with_commas()} deleted")
  if world.server_process is not :up { facts.push("down") }
  facts
}

fn device_facts(world: Simulation, name: Text) -> List<Text> {
  device = world.cluster.links[name].device
  var facts: List<Text> = [device.held().size.with_noun("record", "records")]
  conflicts = device.conflicts.map((_, kept) => kept.size).sum()
  if conflicts > 0 { facts.push(conflicts.with_noun("conflict", "conflicts")) }
  facts.push(if world.cluster.is_settled(name) { "settled" } else { "not settled" })
  if world.statuses[name].connection is not :up { facts.push("offline") }
  if world.statuses[name].process is not :up { facts.push("down") }
  facts
}

// Returns a line for each filter, then one for each record, with what keeps it on the device, and
// then one for each conflict.
pub fn of_device(device: Device) -> List<Text> {
  filter_lines = device.filters.keys()
    .sorted()
    .map(name => { "filter {name}: {syntax.filter_text(device.filters[name])}" })

  justified = reasons(device.visible(), device.filters).keys().group_by(reason => reason.id)
  var unsent = Map<Id, Int>()
  for made in device.outbox { unsent.increment(made.id) }

  record_lines = aligned(device.held().sorted().map(id => {
    record = device.record(id) else panic("a device has each record that it holds")
    var grounds = filter_grounds(justified.get(id) else [])
    if unsent.get(id) is some(count) {
      grounds.push(count.with_noun("unsent edit", "unsent edits"))
    }

    if device.is_deleting(id) { grounds.push("being deleted") }

    // A local edit or a change of filters took its reasons away, and the server has yet to answer.
    if grounds.is_empty() { grounds.push("awaiting sync") }
    record_row(id, record.fields) + ["[{grounds.join("; ")}]"]
  }))

  filter_lines + record_lines + conflict_lines(device.conflicts)
}

fn conflict_lines(conflicts: Conflicts) -> List<Text> {
  var lines = Map<Size, Text>()
  for id, kept in conflicts {
    for one in kept {
      lines[one.edit_number] = "conflict: {syntax.edit_text(id, one.change)}"
    }
  }

  lines.keys().sorted().map(number => copy lines[number])
}

pub fn of_server(database: Database) -> List<Text> {
  aligned(database.records.keys().sorted().map(id => record_row(id, database.records[id].fields)))
}

// Returns phrases such as `north` and `north via job/1, job/4`, for one record's reasons.
fn filter_grounds(found: [Reason]) -> List<Text> {
  by_filter = found.group_by(reason => reason.filter)
  var phrases = List<Text>()
  for name in by_filter.keys().sorted() {
    if by_filter[name].any(reason => reason.via is none) { phrases.push(name) }
    sources = by_filter[name].filter_map(reason => reason.via).sorted()
    if not sources.is_empty() {
      phrases.push("{name} via {sources.map(id => "{id}").join(", ")}")
    }
  }

  phrases
}

fn record_row(id: Id, fields: Fields) -> List<Text> { ["{id}", syntax.fields_text(fields)] }

// Lines up rows that have the same number of cells. `unicode.format_table` won't do, since it
// replaces a value's tabs.
fn aligned(rows: [List<Text>]) -> List<Text> {
  first = rows.first() else return []
  widths = List.filled_by(first.size - 1, column => column_width(rows, column))
  rows.map(row => {
    padded = List.filled_by(widths.size, column => unicode.pad_end(row[column], widths[column]))
    copy (padded + row[widths.size..]).join("  ").trim_end()
  })
}

fn column_width(rows: [List<Text>], column: Int) -> Int {
  widths = rows.map(row => unicode.display_width(row[column]))
  widths.filter(width => width <= widest_column).max() else 0
}
