// Tables that keep every version of a thing, so that it can be read as it stood at any revision.
import time
import server/store
import ./calendar
import ./values { Person }

// Who made an edit, and when. The day is saved too, so that a change of time zone can't move it.
pub data Stamp { by: Person, at: Moment, day: time.Date }

pub data Version<T> { stamp: Stamp, value: T }

// The key is the thing's id, and the revision that made this version of it.
pub type History<T: Copy + Owned> = store.Table<(Text, Int), Version<T>>

// The version that's current at `revision`, found by counting down.
pub spec fn latest<T: Copy + Owned>(history: History<T>, id: Text, revision: Int) -> Version<T>? {
  decreases revision - Int.min_value()

  if revision < Int.min_value() or revision > Int.max_value() { return none }
  if history.row((id, revision)) is some(version) { return version }
  if revision == Int.min_value() { none } else { latest(history, id, revision - 1) }
}

// No version was made after `from`, up to and including `to`.
pub spec fn is_quiet<T: Copy + Owned>(history: History<T>, id: Text, from: Int, to: Int) -> Bool {
  every at: Int {
    if from < at <= to { history.row((id, at)) is none }
  }
}

pub proof fn quiet_keeps_latest<T: Copy + Owned>(
  history: History<T>,
  id: Text,
  from: Int,
  to: Int,
) {
  require Int.min_value() <= from <= to <= Int.max_value(), is_quiet(history, id, from, to)
  claim identical(latest(history, id, from), latest(history, id, to))
  decreases to - from

  if from < to { quiet_keeps_latest(history, id, from, to - 1) }
}

// A version that's been looked up. `made` is the revision that made it.
pub data Found<T> { made: Int, stamp: Stamp, value: T }

pub spec fn Found.version(self) -> Version<T> { Version { stamp: @stamp, value: @value } }

// `found` is the version that was current at `revision`, or none if there wasn't one yet.
pub spec fn is_version_at<T: Copy + Owned>(
  history: History<T>,
  id: Text,
  revision: Int,
  found: Found<T>?,
) -> Bool {
  match found {
    some(current) => current.made <= revision
      and identical(history.row((id, current.made)), some(current.version()))
      and is_quiet(history, id, current.made, revision)
      and identical(latest(history, id, revision), some(current.version()))
    none => not exists_at(history, id, revision) and latest(history, id, revision) is none
  }
}

pub fn version_at<T: Copy + Owned>(history: History<T>, id: Str, revision: Int) -> Found<T>? {
  claim is_version_at(history, id, revision, result)

  for row in history.all().under(id).through((id, revision)).reversed() {
    made = row.key().1
    prove made <= revision
    proof quiet_keeps_latest(history, id, made, revision)
    Version { stamp, value } = row.value()
    return Found { made, stamp, value }
  }

  proof quiet_keeps_latest(history, id, Int.min_value(), revision)
  none
}

// Returns whether this member made a version of this thing after revision `from`.
pub fn has_edit_by<T: Copy + Owned>(history: History<T>, id: Str, member: Str, from: Int) -> Bool {
  for row in history.all().under(id).after((id, from)) {
    if row.value().stamp.by.id == member { return true }
  }

  false
}

// Returns whether each version that was added since `before` names this member.
pub fn are_edits_by<T: Copy + Owned + Equal>(
  history: History<T>,
  before: History<T>,
  member: Str,
) -> Bool {
  history.all_new_values(before, version => version.stamp.by.id, id => id == member)
}

// Returns whether each version that was added since `before` is stamped with the time and the day
// of the change that added it.
pub fn are_edits_at<T: Copy + Owned + Equal>(
  history: History<T>,
  before: History<T>,
  tx_now: Moment,
) -> Bool {
  history.all_new_values(
    before,
    version => (version.stamp.at, version.stamp.day),
    ((at, day)) => calendar.is_now(tx_now, at, day),
  )
}

// Returns whether the two have the same versions of this thing, up to `revision`.
pub spec fn agree<T: Copy + Owned>(
  one: History<T>,
  other: History<T>,
  id: Text,
  revision: Int,
) -> Bool {
  every at: Int {
    if at <= revision { identical(one.row((id, at)), other.row((id, at))) }
  }
}

// Returns whether no version is from after `revision`.
pub spec fn ends_by<T: Copy + Owned>(history: History<T>, revision: Int) -> Bool {
  every id: Text {
    every at: Int { at <= revision or history.row((id, at)) is none }
  }
}

// Returns whether this thing had been made by `revision`.
pub spec fn exists_at<T: Copy + Owned>(history: History<T>, id: Text, revision: Int) -> Bool {
  any at: Int { at <= revision and history.row((id, at)) is not none }
}
