// The company's whole database, which only the server has.
import ./protection {
  Protection, Protections, adds_protection, are_clashes, clashes, clashes_on, is_protected,
}
import ./records {
  Change, Edit, Id, Node, Origin, OwnReference, Record, Records, Snapshot, assign, assigned,
  seen_in, snapshot, touches,
}

pub type Refusal =
  | name_taken
  | was_deleted
  | no_record
  | other_record
  | refused_reference(Frozen<Id>)  // The edit refers to this record, whose create was refused.
  | clash(Snapshot)                // What the server had in each field that the edit clashed on.

pub type Outcome = accepted | refused(Refusal)

// Says whether a device keeps the edit as a conflict, for its user to decide on.
pub fn Outcome.is_conflict(self) -> Bool { self is :refused(:refused_reference(_) | :clash(_)) }

// An edit that the database was given, who it came from, and what became of it.
pub data Ruling { author: Node, made: Edit, outcome: Outcome }

pub type Database {
  pub readonly records: Records = Map(),

  // Kept so that an old reference never finds a new record, and with the origin that each had.
  pub readonly deleted: Map<Id, Origin> = Map(),

  pub readonly protections: Protections = Map(),
  pub readonly version: Size = 0,  // The number of edits that have been accepted.
  pub readonly history: ProofOnly<List<Ruling>> = proof_only([]),  // Every call of `apply`.
}
  claim every id, record in @records { record.version <= @version and not @deleted.has(id) }

  // A record counts as deleted just if a delete of it was accepted.
  claim every id: Id {
    @deleted.has(id) == any ruling in @history { deletes(ruling, id) }
  }

  // A name belongs to the record whose create was accepted, and is never given to a second one.
  claim every ruling in @history {
    if ruling.made.change is :create(_) and ruling.outcome is :accepted {
      @origin_of(ruling.made.id) == ruling.made.origin
    }
  }
  claim every method { keeps_names(old self, self) }

  // No accepted reference to a record that its author created ever means another record.
  claim every ruling in @history {
    if ruling.outcome is :accepted { keeps_its_targets(ruling.made, self) }
  }

spec fn keeps_names(earlier: Database, later: Database) -> Bool {
  every id: Id {
    if has_known(earlier, id) { later.origin_of(id) == earlier.origin_of(id) }
  }
}

pub spec fn deletes(ruling: Ruling, id: Id) -> Bool {
  ruling.made.id == id and ruling.made.change is :delete and ruling.outcome is :accepted
}

pub fn Database.new() -> Database { Database {} }

// Says whether any record has ever had this name.
pub spec fn has_known(database: Database, id: Id) -> Bool {
  database.records.has(id) or database.deleted.has(id)
}

// Returns the origin of the one record that has ever had this name.
pub fn Database.origin_of(self, id: Id) -> Origin? {
  if @records.get(id) is some(record) { record.origin } else { @deleted.get(id) }
}

// Says that the reference's name isn't that of the record which it was meant for. A device's edits
// come in order, so that record's create has been refused.
pub spec fn is_refused_reference(reference: OwnReference, database: Database) -> Bool {
  database.origin_of(reference.target) != reference.origin
}

pub spec fn keeps_its_targets(asked: Edit, database: Database) -> Bool {
  every reference in asked.own_references.value { not is_refused_reference(reference, database) }
}

// Says that this is the target of the edit's first refused reference, by the names of their fields.
spec fn is_first_refused(target: Id, asked: Edit, database: Database) -> Bool {
  any first in asked.own_references.value {
    first.target == target
      and is_refused_reference(first, database)
      and every other in asked.own_references.value {
        if is_refused_reference(other, database) { first.field <= other.field }
      }
  }
}

// The edits that the database has had from one author, in order.
pub spec fn edits_by(history: [Ruling], author: Node) -> [Edit] {
  history.filter(ruling => ruling.author == author).map(ruling => ruling.made)
}

// What became of each of those edits.
pub spec fn outcomes_for(history: [Ruling], author: Node) -> [Outcome] {
  history.filter(ruling => ruling.author == author).map(ruling => ruling.outcome)
}

// Says that the database has been given just these edits in between, and all by this author.
pub spec fn is_given(earlier: Database, later: Database, author: Node, edits: [Edit]) -> Bool {
  earlier.history.is_prefix_of(later.history)
    and later.history.size == earlier.history.size + edits.size
    and identical(later.protections, earlier.protections)
    and edits_by(later.history, author) == edits_by(earlier.history, author) + edits
    and every other: Node {
      other == author
        or (edits_by(later.history, other) == edits_by(earlier.history, other)
          and outcomes_for(later.history, other) == outcomes_for(earlier.history, other))
    }
}

// Says that `later` can come after `earlier`: whatever has changed in between has a new version,
// no name is forgotten, and no deleted record comes back.
pub spec fn follows(earlier: Database, later: Database) -> Bool {
  later.version >= earlier.version
    and (every id, _ in earlier.deleted { later.deleted.has(id) })
    and (every id, _ in earlier.records { has_known(later, id) })
    and (if later.version == earlier.version {
      identical(later.records, earlier.records) and identical(later.deleted, earlier.deleted)
    })
    and every id, record in later.records {
      record.version > earlier.version or identical(earlier.records.get(id), later.records.get(id))
    }
}

// Says that any difference between the two databases was asked for by one of `edits`.
pub spec fn changes_only_as_asked(earlier: Database, later: Database, edits: [Edit]) -> Bool {
  (every id: Id {
    identical(later.records.get(id), earlier.records.get(id))
      or any asked in edits { asked.id == id }
  })
    and every id, _ in earlier.records {
      later.records.has(id) or any asked in edits { asked.id == id and asked.change is :delete }
    }
}

// Says that the protections have grown, and nothing else has changed, not even the version.
pub spec fn only_protects(earlier: Database, later: Database, kind: Text, fields: [Text]) -> Bool {
  adds_protection(earlier.protections, later.protections, kind, fields)
    and identical(later, Database { ..earlier, protections: later.protections })
}

// Protects these fields in every record of one kind, or all of their fields if none is named.
pub fn Database.protect(edit self, kind: Text, fields: [Text]) {
  claim only_protects(old self, self, kind, fields)

  edit protection = @protections.get_or_insert(kind, Protection {})
  if fields.is_empty() { protection.is_total = true } else { protection.fields.extend(fields) }
}

fn Database.refusal(self, author: Node, asked: Edit) -> Refusal? {
  if @deleted.has(asked.id) {
    return if asked.change is :create(_) { :name_taken } else { :was_deleted }
  }

  if asked.change is :create(_) {
    return if @records.has(asked.id) { :name_taken } else { @refused_reference(asked) }
  }

  record = @records.get(asked.id) else return :no_record
  if record.origin != asked.origin { return :other_record }
  if @refused_reference(asked) is some(reason) { return reason }
  if author is :server { return none }

  found = clashes(@protections, asked, record.fields)
  if found.is_empty() { none } else { :clash(snapshot(record.fields, found)) }
}

fn Database.refused_reference(self, asked: Edit) -> Refusal? {
  claim match result {
    none => keeps_its_targets(asked, self)
    some(reason) =>
      reason is :refused_reference(target) and is_first_refused(target.value, asked, self)
  }

  refused =
    asked.own_references.filter(reference => @origin_of(reference.target) != reference.origin)
  first = try refused.min_by(reference => reference.field[..])
  :refused_reference(Frozen.of(first.target))
}

pub fn Database.apply(edit self, author: Node, asked: Edit) -> Outcome {
  // A create needs a name that's never been used. Other edits need the record they were meant for,
  // and a device's mustn't clash. None may have a refused reference.
  claim (result is :accepted)
    == (keeps_its_targets(asked, old self)
      and if asked.change is :create(_) {
        not (old @records).has(asked.id) and not (old @deleted).has(asked.id)
      } else {
        (old @records).get(asked.id) is some(record)
          and record.origin == asked.origin
          and (author is :server
            or every field: Text { not clashes_on(@protections, asked, record.fields, field) })
      })

  // No device changes a protected field, or deletes its record, unless its user saw what's lost.
  claim every id, record in old @records {
    every field: Text {
      is_lost = not @records.has(id) or @records[id].fields.get(field) != record.fields.get(field)
      if is_lost and author is :device(_) and is_protected(@protections, id.kind, field) {
        id == asked.id
          and touches(asked.change, field)
          and seen_in(asked, field) == record.fields.get(field)
      }
    }
  }

  // A refusal changes nothing, and its reason is true.
  claim if result is :refused(reason) {
    identical(@records, old @records)
      and identical(@deleted, old @deleted)
      and @version == old @version
      and (asked.change is :create(_) and has_known(self, asked.id)) == (reason is :name_taken)
      and match reason {
        :name_taken => has_known(self, asked.id)
        :was_deleted => @deleted.has(asked.id)
        :no_record => asked.change is not :create(_) and not has_known(self, asked.id)
        :other_record => @records.get(asked.id) is some(record) and record.origin != asked.origin
        :refused_reference(target) => is_first_refused(target.value, asked, self)
          and (asked.change is :create(_) or @records.get(asked.id)?.origin == asked.origin)
        :clash(found) => @records.get(asked.id) is some(record)
          and record.origin == asked.origin
          and keeps_its_targets(asked, self)
          and are_clashes(found.value, @protections, asked, record.fields)
      }
  }

  claim if result is :accepted {
    match asked.change {
      :create(assignments) | :update(assignments) => @records.get(asked.id) is some(record)
        and record.origin == asked.origin
        and every field: Text {
          record.fields.get(field)
            == assigned((old @records).get(asked.id)?.fields.get(field), assignments, field)
        }
      :delete => not @records.has(asked.id) and @deleted.has(asked.id)
    }
  }

  claim changes_only_as_asked(old self, self, [asked])
  claim follows(old self, self)
  claim @history == old @history + [Ruling { author, made: asked, outcome: result }]
  claim is_given(old self, self, author, [asked])
  claim outcomes_for(@history, author) == outcomes_for(old @history, author) + [result]

  outcome: Outcome = if @refusal(author, asked) is some(reason) {
    :refused(reason)
  } else {
    :accepted
  }

  @history = proof_only(@history + [Ruling { author, made: asked, outcome }])
  if outcome is :refused(_) { return outcome }

  @version += 1
  match asked.change {
    :create(assignments) | :update(assignments) => {
      edit record =
        @records.get_or_insert(asked.id, Record { origin: asked.origin, version: 0, fields: Map() })
      record.version = @version
      assign(edit record.fields, assignments)
    }
    :delete => {
      @records.swap_remove(asked.id)
      @deleted[asked.id] = asked.origin
    }
  }

  :accepted
}
