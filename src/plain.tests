// A plain database, listing and source of random edits, for the models to share. It's written from
// the spec, works on text, and uses none of the program's logic.
import random
import ./filters { Filter }
import ./records { Change, Origin }
import ./samples { assignments, filter_of }

pub const people: List<Text> = ["ann", "bob", "cy"]
const kinds: List<Text> = ["job", "shop"]

// There are few of everything, so that edits collide and references form chains and loops.
pub const record_names: List<Text> = [
  "job/1", "job/2", "job/3", "job/4", "shop/1", "shop/2", "shop/3",
]

pub const filter_names: List<Text> = ["f", "g"]
const field_names: List<Text> = ["a", "b"]
const values: List<Text> = ["", "x", "y", "@job/1", "@job/2", "@shop/1", "@shop/2", "@shop/3"]

pub type Verb = create | set | delete

// Each create gets a new `identity`, and other edits name the one that their author was looking at.
pub data PlainEdit {
  verb: Verb,
  name: Text,
  identity: Origin = :server,
  writes: List<(Text, Text)>,      // Fields and their values, as they were typed.
  shown: PlainRecord? = none,      // The whole record as a device showed it. The office has none.
  own: Map<Text, Origin> = Map(),  // All the records that it showed from creates of its own.
}

pub data PlainRecord { identity: Origin, fields: Map<Text, Text> = Map() }
pub data PlainFilter { kind: Text, field: Text, value: Text, is_equal: Bool }
pub data PlainProtection { kind: Text, fields: List<Text> }
pub type PlainRecords = Map<Text, PlainRecord>
pub type PlainFilters = Map<Text, PlainFilter>

pub fn pick(edit rng: random.Rng, choices: [Text]) -> Text { choices[rng.below(choices.size)] }

pub fn random_edit(edit rng: random.Rng) -> PlainEdit {
  verb: Verb = match rng.below(20) {
    0 => :delete
    1..=5 => :create
    else => :set
  }

  count = if verb is :delete { 0 } else { rng.between(1, 3) }
  PlainEdit {
    verb,
    name: pick(edit rng, record_names),
    writes: List.filled_by(count, _ => (pick(edit rng, field_names), pick(edit rng, values))),
  }
}

// None stands for removing a filter.
pub fn random_filter(edit rng: random.Rng) -> PlainFilter? {
  if rng.below(4) == 0 { return none }
  PlainFilter {
    kind: pick(edit rng, kinds),
    field: pick(edit rng, field_names),
    value: pick(edit rng, values),
    is_equal: rng.below(2) == 0,
  }
}

pub fn random_protection(edit rng: random.Rng) -> PlainProtection {
  PlainProtection {
    kind: pick(edit rng, kinds),
    fields: field_names.filter(_ => rng.below(2) == 0),
  }
}

// Picks a record to retry or discard, which is mostly one that has a conflict.
pub fn random_conflict(edit rng: random.Rng, conflicts: [PlainEdit]) -> Text {
  any_name = pick(edit rng, record_names)
  pick(edit rng, conflicts.map(made => copy made.name) + [any_name])
}

pub fn PlainEdit.typed(self) -> Text {
  @writes.map(((field, value)) => "{field}={value}").join(" ")
}

// The last value that the edit gives this field.
pub fn PlainEdit.written(self, field: Text) -> Text? {
  (try @writes.last_where(write => write.0 == field)).1
}

// The names that the edit leaves references to, in the order of their fields.
pub fn PlainEdit.targets(self) -> List<Text> {
  field_names.filter_map(field => copy try (try @written(field)).strip_prefix("@"))
}

pub fn PlainEdit.change(self) -> Change {
  match @verb {
    :create => :create(assignments(@typed()))
    :set => :update(assignments(@typed()))
    :delete => :delete
  }
}

pub fn PlainFilter.condition(self) -> Text {
  "{@field}{if @is_equal { "=" } else { "!=" }}{@value}"
}

pub fn PlainFilter.real(self) -> Filter { filter_of(@kind, @condition()) }

fn PlainRecord.value(self, field: Text) -> Text { @fields.get(field) else "" }

pub fn PlainRecord.write(edit self, made: PlainEdit) {
  for (field, value) in made.writes {
    if value == "" { @fields.swap_remove(field) } else { @fields[field] = value }
  }
}

pub data PlainDatabase {
  records: PlainRecords = Map(),
  deleted: Set<Text> = Set(),
  refused_creates: Set<Origin> = Set(),
  changes: Int = 0,
  protections: List<PlainProtection> = [],
}

fn PlainDatabase.is_clashing(self, made: PlainEdit, field: Text) -> Bool {
  shown = made.shown else return false
  now = @records[made.name].value(field)
  is_protected = @protections.any(one => {
    made.name.starts_with("{one.kind}/") and (one.fields.is_empty() or one.fields.has(field))
  })

  is_protected and now != shown.value(field) and match made.verb {
    :create => false
    :set => made.written(field) is some(value) and value != now
    :delete => true
  }
}

pub fn is_conflict(refusal: Text?) -> Bool {
  refusal is some(why) and (why.starts_with("it clashes") or why.starts_with("it refers"))
}

fn PlainDatabase.refused_reference(self, made: PlainEdit) -> Text? {
  at = try made.targets()
    .find_where(one => made.own.get(one) is some(identity) and @refused_creates.has(identity))
  "it refers to {made.targets()[at]}, whose create was refused"
}

// Returns why the edit was refused, or none if it was accepted.
pub fn PlainDatabase.apply(edit self, made: PlainEdit) -> Text? {
  if made.verb is :create {
    is_taken = @records.has(made.name) or @deleted.has(made.name)
    if (if is_taken { "the name is taken" } else { @refused_reference(made) }) is some(why) {
      if made.shown is not none { @refused_creates.add(made.identity) }
      return why
    }

    @records[made.name] = PlainRecord { identity: made.identity }
  }

  if @deleted.has(made.name) { return "it was deleted" }
  record = @records.get(made.name) else return "there's no such record"
  if record.identity != made.identity { return "the name belongs to another record" }
  if @refused_reference(made) is some(why) { return why }

  clashing = field_names.filter(field => @is_clashing(made, field))
  if clashing.size > 0 {
    return "it clashes with {clashing.map(field => "{field}={record.value(field)}").join(" ")}"
  }

  @records[made.name].write(made)
  @changes += 1
  if made.verb is :delete {
    @records.swap_remove(made.name)
    @deleted.add(made.name)
  }

  none
}

// The office always has the server's record in front of it.
pub fn PlainDatabase.apply_in_office(edit self, made: PlainEdit) -> Text? {
  @apply(PlainEdit { ..made, identity: @records.get(made.name)?.identity else :server })
}

pub fn PlainDatabase.listing(self) -> List<Text> {
  @records.keys().sorted().map(name => describe(name, @records[name]))
}

pub fn PlainDatabase.slice(self, filters: PlainFilters) -> PlainRecords {
  @records.filter((name, _) => not grounds(name, @records, filters).is_empty())
}

fn PlainFilter.matches(self, name: Text, record: PlainRecord) -> Bool {
  value: Text = record.fields.get(@field) else ""
  name.starts_with("{@kind}/") and (value == @value) == @is_equal
}

fn grounds(name: Text, records: PlainRecords, filters: PlainFilters) -> List<Text> {
  var why = List<Text>()
  for label in filters.keys().sorted() {
    matched = records.keys().sorted().filter(other => filters[label].matches(other, records[other]))
    sources = matched.filter(other => records[other].fields.values().has("@{name}"))
    if matched.has(name) { why.push(label) }
    if sources.size > 0 { why.push("{label} via {sources.join(", ")}") }
  }

  why
}

fn describe(name: Text, record: PlainRecord) -> Text {
  (["{name}"] + record.fields.map((field, value) => "{field}={value}").sorted()).join(" ")
}

// What a device should list if its user sees the records in `shown`.
pub fn device_listing(
  shown: PlainRecords,
  filters: PlainFilters,
  unsent: [PlainEdit] = [],
) -> List<Text> {
  staying =
    shown.filter((name, _) => not unsent.any(made => made.name == name and made.verb is :delete))
  filter_lines = filters.keys().sorted().map(label => {
    "filter {label}: {filters[label].kind} {filters[label].condition()}"
  })

  filter_lines + shown.keys().sorted().map(name => {
    var why: List<Text> = if staying.has(name) { grounds(name, staying, filters) } else { [] }
    count = unsent.count(made => made.name == name)
    if count > 0 {
      why.push(if count == 1 { "1 unsent edit" } else { "{count} unsent edits" })
    }

    if not staying.has(name) { why.push("being deleted") }
    if why.is_empty() { why.push("awaiting sync") }
    "{describe(name, shown[name])} [{why.join("; ")}]"
  })
}

pub fn conflict_line(made: PlainEdit) -> Text {
  written = field_names.filter_map(field => made.written(field).map(value => " {field}={value}"))
  "conflict: {made.verb.name} {made.name}{written.join("")}"
}

// Takes out the spaces that line up a listing's columns.
pub fn squeezed(lines: [Text]) -> List<Text> { lines.map(line => line.words().list().join(" ")) }
