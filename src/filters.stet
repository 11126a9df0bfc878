// Filters, and the slice of the database that they select.
import ./records { Fields, Id, Records, Value }

// A value of none stands for a field that the record doesn't have.
pub type Condition = equals(field: Text, value: Value?) | differs(field: Text, value: Value?)

// Matches the records of one kind that meet all the conditions.
pub data Filter { kind: Text, conditions: List<Condition> }

// A device's filters, by the names that it gave them.
pub type Filters = Map<Text, Filter>

pub spec fn satisfies(filter: Filter, id: Id, fields: Fields) -> Bool {
  id.kind == filter.kind and every condition in filter.conditions {
    match condition {
      :equals(field, value) => fields.get(field) == value
      :differs(field, value) => fields.get(field) != value
    }
  }
}

pub spec fn is_matched(records: Records, filters: Filters, id: Id) -> Bool {
  records.get(id) is some(record)
    and any _, filter in filters { satisfies(filter, id, record.fields) }
}

pub spec fn refers_to(fields: Fields, id: Id) -> Bool {
  any _, value in fields { value == :reference(id) }
}

// The spec's "the records its filters match and those they refer to".
pub spec fn is_in_slice(records: Records, filters: Filters, id: Id) -> Bool {
  records.has(id)
    and (is_matched(records, filters, id) or any source, record in records {
      is_matched(records, filters, source) and refers_to(record.fields, id)
    })
}

fn Filter.matches(self, id: Id, fields: Fields) -> Bool {
  claim result == satisfies(self, id, fields)

  id.kind == @kind and @conditions.all(condition => match condition {
    :equals(field, value) => fields.get(field) == value
    :differs(field, value) => fields.get(field) != value
  })
}

// Returns the records that these fields refer to, leaving out those that don't exist.
fn references(fields: Fields, records: Records) -> Set<Id> {
  claim every id: Id {
    result.has(id) == (records.has(id) and refers_to(fields, id))
  }

  var ids = Set<Id>()
  for _, value in fields {
    invariant every id: Id {
      ids.has(id)
        == (records.has(id)
          and any field, held in fields { not _rest.has(field) and held == :reference(id) })
    }

    if value is :reference(id) and records.has(id) { ids.add(id) }
  }

  ids
}

pub fn slice_of(records: Records, filters: Filters) -> Set<Id> {
  claim every id: Id { result.has(id) == is_in_slice(records, filters, id) }

  var slice = Set<Id>()
  for id, record in records {
    invariant every chosen in slice { is_in_slice(records, filters, chosen) }
    invariant every source, seen in records {
      if not _rest.has(source) and is_matched(records, filters, source) {
        slice.has(source) and every target: Id {
          if records.has(target) and refers_to(seen.fields, target) { slice.has(target) }
        }
      }
    }

    if filters.any((_, filter) => filter.matches(id, record.fields)) {
      slice.add(id)
      slice.add_all(references(record.fields, records))
    }
  }

  slice
}

// A filter justifies a record by matching it, or by matching `via`, which refers to it.
pub data Reason { id: Id, filter: Text, via: Id? }

spec fn justifies(filter: Filter, reason: Reason, records: Records) -> Bool {
  matched = reason.via else reason.id
  records.has(reason.id)
    and records.get(matched) is some(record)
    and satisfies(filter, matched, record.fields)
    and (reason.via is none or refers_to(record.fields, reason.id))
}

pub spec fn is_true_reason(reason: Reason, records: Records, filters: Filters) -> Bool {
  filters.get(reason.filter) is some(filter) and justifies(filter, reason, records)
}

// Returns every reason that the filters give for holding any of the records.
pub fn reasons(records: Records, filters: Filters) -> Set<Reason> {
  claim every reason: Reason {
    result.has(reason) == is_true_reason(reason, records, filters)
  }

  var found = Set<Reason>()
  for name, filter in filters {
    invariant every reason: Reason {
      found.has(reason)
        == (not _rest.has(reason.filter) and is_true_reason(reason, records, filters))
    }

    found.add_all(reasons_from(name, filter, records))
  }

  found
}

fn reasons_from(name: Text, filter: Filter, records: Records) -> Set<Reason> {
  claim every reason: Reason {
    result.has(reason) == (reason.filter == name and justifies(filter, reason, records))
  }

  var found = Set<Reason>()
  for id, record in records {
    invariant every reason: Reason {
      found.has(reason)
        == (reason.filter == name
          and not _rest.has(reason.via else reason.id)
          and justifies(filter, reason, records))
    }

    if not filter.matches(id, record.fields) { continue }
    found.add(Reason { id, filter: name, via: none })
    found.extend(references(record.fields, records)
      .map(target => Reason { id: target, filter: name, via: id }))
  }

  found
}
