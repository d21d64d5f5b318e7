// Adding, editing and deleting records.
import error
import ./fields { FieldId }
import ./history { Found, Stamp, Version }
import ./state { State }
import ./values { Value, Values, max_text_bytes }

// Every view scans the records, so this also bounds the memory that a page takes.
pub const max_records = 100_000

// The fields to set. None empties a field.
pub type Patch = Map<FieldId, Value?>

// Its value is none if it's the record's deletion.
pub type FoundRecord = Found<Frozen<Values>?>

// Returns none if the record hadn't been created by `revision`, or had been deleted.
pub fn values_at(state: State, id: Str, revision: Int) -> Frozen<Values>? {
  history.version_at(state.record_versions, id, revision)?.value
}

pub fn current(state: State, id: Str) -> Frozen<Values> {
  error.found(values_at(state, id, state.revision))
}

fn patched(take record: Values, patch: Patch) -> Values {
  for field, wanted in patch {
    if wanted is some(value) { record[field] = value } else { _ = record.swap_remove(field) }
  }

  if values.text_bytes(record) > max_text_bytes {
    fail error.bad_request("A record can hold {max_text_bytes} bytes of text.", code: "too_large")
  }

  record
}

fn save(edit state: State, id: Str, stamp: Stamp, value: Frozen<Values>?) {
  revision = state.next_revision()
  state.record_versions.insert((id, revision), Version { stamp, value })
}

pub fn create(edit state: State, id: Str, stamp: Stamp, patch: Patch) {
  if state.record_count >= max_records {
    fail error.conflict("The list can hold {max_records} records.", code: "over_quota")
  }

  save(edit state, id, stamp, Frozen.of(patched(Values(), patch)))
  state.record_ids.insert(id, state.revision)
  state.record_count += 1
}

pub fn update(edit state: State, id: Str, stamp: Stamp, patch: Patch) {
  before = current(state, id)
  after = patched(before.value, patch)
  if after != before.value { save(edit state, id, stamp, Frozen.of(after)) }
}

pub fn delete(edit state: State, id: Str, stamp: Stamp) {
  _ = current(state, id)
  save(edit state, id, stamp, none)
  state.record_count -= 1
}
