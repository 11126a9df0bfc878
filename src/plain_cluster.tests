// A plain version of the whole protocol, which takes nothing from the program. It has no record
// versions, differences or drafts: a reply is a copy of the whole slice.
import ./plain { PlainDatabase, PlainEdit, PlainFilter, PlainFilters, PlainRecord, PlainRecords }
import ./records { Origin }

// A request stands for all of a person's first `edit_count` edits. It's outdated once they've
// subscribed or unsubscribed.
pub data PlainRequest {
  round: Int,
  edit_count: Int,
  filters: PlainFilters,
  is_outdated: Bool = false,
}

pub data PlainReply { request: PlainRequest, slice: PlainRecords, database: PlainDatabase }

// The part of a device that a crash can take back.
pub data Memory {
  round: Int = 0,
  acknowledged: Int = 0,
  slice: PlainRecords = Map(),
  shown: PlainRecords = Map(),
  changes_heard: Int? = none,
  conflicts: List<PlainEdit> = [],

  // The last copy that ever came of each record, and how many edits were acknowledged by then.
  copies: Map<(Text, Origin), (PlainRecord, Int)> = Map(),

  // What the last reply would have said if the person had only made this many edits, and what
  // they've been told of it.
  would_have_said: Map<Int, List<Text>> = Map(),
  told: List<Text> = [],
}

pub data PlainDevice {
  edits: List<PlainEdit> = [],
  sent: Int = 0,               // How many of the edits have been in a request.
  refusals: List<Text?> = [],  // One for each edit that the server has handled.
  filters: PlainFilters = Map(),
  memory: Memory = Memory {},
  disk: Memory = Memory {},
  requests: List<PlainRequest> = [],
  replies: List<PlainReply> = [],
}

pub fn PlainDevice.unsent(self) -> List<PlainEdit> { @edits[@memory.acknowledged..] }

pub fn PlainDevice.listing(self) -> List<Text> {
  plain.device_listing(@memory.shown, @filters, @unsent())
    + @memory.conflicts.map(plain.conflict_line)
}

pub fn PlainDevice.save(edit self) { @disk = @memory }
pub fn PlainDevice.crash(edit self) { @memory = @disk }

// Returns why the edit can't be made, or none if it was.
pub fn PlainDevice.make(edit self, person: Text, wanted: PlainEdit) -> Text? {
  @save()
  name = wanted.name
  if @unsent().any(made => made.name == name and made.verb is :delete) {
    return "it's being deleted"
  }

  var own = Map<Text, Origin>()
  for other, record in @memory.shown {
    if record.identity is :device(creator, _) and creator == person { own[other] = record.identity }
  }

  if wanted.verb is :create {
    if @memory.shown.has(name) { return "it's already on the device" }
    @memory.shown[name] = PlainRecord { identity: :device(person, @edits.size) }
  }

  edit record = @memory.shown.get(name) else return "it isn't on the device"
  @edits.push(PlainEdit { ..wanted, identity: record.identity, shown: copy record, own })
  record.write(wanted)
  @save()
  none
}

// Works everything out again without the last edit. Returns what the user is told, or none if
// there's nothing to undo.
pub fn PlainDevice.undo(edit self) -> List<Text>? {
  if @edits.size == @sent { return none }
  _ = @edits.pop()
  @memory.shown = @view(@memory.slice, @memory.acknowledged, @edits.size)

  owed = @memory.would_have_said.swap_remove(@edits.size) else []
  news = owed.filter(phrase => not @memory.told.has(phrase))
  @memory.told += news
  @save()
  news
}

// Returns why it stopped, or none if it made them all.
pub fn PlainDevice.retry(edit self, person: Text, name: Text) -> Text? {
  @save()
  while @memory.conflicts.find_where(made => made.name == name) is some(at) {
    if @make(person, @memory.conflicts[at]) is some(why) { return why }
    _ = @memory.conflicts.remove(at)
    @save()
  }

  none
}

pub fn PlainDevice.discard(edit self, name: Text) {
  @memory.conflicts.retain(made => made.name != name)
  @save()
}

pub fn PlainDevice.set_filter(edit self, label: Text, filter: PlainFilter?) {
  if filter is some(wanted) { @filters[label] = wanted } else { @filters.swap_remove(label) }
  for edit request in @requests { request.is_outdated = true }
  for edit reply in @replies { reply.request.is_outdated = true }
  @memory.changes_heard = none
  @save()
}

pub fn PlainDevice.send_request(edit self) {
  @save()
  @sent = @edits.size
  @requests.push(PlainRequest { round: @memory.round, edit_count: @edits.size, filters: @filters })
}

// Returns the last copy of an unsent edit's record, with the edits that have been acknowledged
// since and didn't become conflicts.
fn PlainDevice.last_known(self, unsent: PlainEdit, acknowledged: Int) -> PlainRecord {
  var (record, since) = copy @memory.copies.get((unsent.name, unsent.identity))
    else (PlainRecord { identity: unsent.identity }, 0)
  for number in since..acknowledged {
    made = @edits[number]
    is_same = made.name == unsent.name and made.identity == unsent.identity
    if is_same and not plain.is_conflict(@refusals[number]) { record.write(made) }
  }

  record
}

// The unsent edits go on top of the slice, or of what's last known if their record isn't in it.
fn PlainDevice.view(self, slice: PlainRecords, acknowledged: Int, edit_count: Int) -> PlainRecords {
  var shown = copy slice
  for made in @edits[acknowledged..edit_count] {
    if shown.get(made.name)?.identity != made.identity {
      shown[made.name] = @last_known(made, acknowledged)
    }

    shown[made.name].write(made)
  }

  shown
}

// Returns what the user is told, or none if the reply is stale.
pub fn PlainDevice.deliver_reply(edit self, at: Int) -> List<Text>? {
  reply = @replies.remove(at)
  if reply.request.round != @memory.round { return none }

  shown = @view(reply.slice, reply.request.edit_count, @edits.size)
  var would_have_said = Map<Int, List<Text>>()
  for count in @sent..@edits.size {
    would_have_said[count] = differences(
      @view(@memory.slice, @memory.acknowledged, count),
      @view(reply.slice, reply.request.edit_count, count),
      reply.database,
    )
  }

  var news = List<Text>()
  for number in @memory.acknowledged..reply.request.edit_count {
    made = @edits[number]
    if @refusals[number] is some(why) {
      news.push("{made.verb.name} {made.name} was refused: {why}")
      if plain.is_conflict(why) { @memory.conflicts.push(made) }
    }
  }

  for name, record in reply.slice {
    @memory.copies[(name, record.identity)] = (record, reply.request.edit_count)
  }

  news.append(differences(@memory.shown, shown, reply.database))
  @memory = Memory {
    ..@memory,
    round: @memory.round + 1,
    acknowledged: reply.request.edit_count,
    slice: reply.slice,
    shown,
    changes_heard: if reply.request.is_outdated { none } else { reply.database.changes },
    would_have_said,
    told: news,
  }

  if news.size > 0 { @save() }
  news
}

fn differences(before: PlainRecords, after: PlainRecords, database: PlainDatabase) -> List<Text> {
  arrived = after.keys().sorted().filter(name => not before.has(name))
  changed = after.keys()
    .sorted()
    .filter(name => before.has(name) and after[name].fields != before[name].fields)
  gone = before.keys().sorted().filter(name => not after.has(name))
  arrived.map(name => "{name} arrived")
    + changed.map(name => "{name} changed")
    + gone.map(name => if database.deleted.has(name) {
      "{name} was deleted"
    } else if database.records.has(name) {
      "{name} left the slice"
    } else {
      "{name} was never created"
    })
}

pub data PlainCluster {
  database: PlainDatabase = PlainDatabase {},
  devices: Map<Text, PlainDevice> = Map.of(plain.people, person => (person, PlainDevice {})),
}

pub fn PlainCluster.deliver_request(edit self, name: Text, at: Int) {
  edit device = @devices[name]
  request = device.requests.remove(at)
  while device.refusals.size < request.edit_count {
    device.refusals.push(@database.apply(device.edits[device.refusals.size]))
  }

  slice = @database.slice(request.filters)
  device.replies.push(PlainReply { request, slice, database: @database })
}

pub fn PlainCluster.is_settled(self, name: Text) -> Bool {
  @devices[name].unsent().is_empty() and @devices[name].memory.changes_heard == @database.changes
}
