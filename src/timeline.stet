// The time between two visits, cut into steps. In each step just one thing happens that could
// affect a record's place in a view. There can be any number of them, so they're found one at a
// time, going back from the later visit.
import time { Date }
import ./history { Stamp, Version }
import ./invariants
import ./membership { Point }
import ./state { State }
import ./values { Values }

pub type Event = record_edit(Stamp) | view_edit(Stamp) | new_day

pub fn Event.is_edit_by(self, member: Str) -> Bool {
  match self {
    :record_edit(stamp) | :view_edit(stamp) => stamp.by.id == member
    :new_day => false
  }
}

pub data Step { event: Event, before: Point, after: Point }

// The step came after `from`. It's one saved edit of the record or of the view, on the day that it
// was made, or else one midnight.
pub spec fn is_real(state: State, view: Text, record: Text, from: Point, step: Step) -> Bool {
  Step { event, before, after } = step
  record_stamp = state.record_versions.row((record, after.revision))?.stamp
  view_stamp = state.definitions.row((view, after.revision))?.stamp
  is_one_edit = before.revision + 1 == after.revision and before.day == after.day
  last_edit_day = (record_stamp else view_stamp)?.day
  first_day = if after.revision == from.revision { some(from.day) } else { last_edit_day }
  from.revision <= before.revision and match event {
    :record_edit(stamp) =>
      is_one_edit and after.day == stamp.day and record_stamp == stamp and view_stamp is none
    :view_edit(stamp) =>
      is_one_edit and after.day == stamp.day and view_stamp == stamp and record_stamp is none

    // Between two edits, the days go one way. That's backward if the clock was set back.
    :new_day => before.revision == after.revision
      and days_apart(before.day, after.day) == 1
      and first_day is some(day)
      and days_apart(day, before.day) < days_apart(day, after.day)
  }
}

spec fn days_apart(one: Date, other: Date) -> Int { (one.day_number() - other.day_number()).abs() }

// Between these points the day is the same, and neither the record nor the view is edited.
pub spec fn nothing_happens(
  state: State,
  view: Text,
  record: Text,
  from: Point,
  to: Point,
) -> Bool {
  from.day == to.day
    and from.revision <= to.revision
    and history.is_quiet(state.record_versions, record, from.revision, to.revision)
    and history.is_quiet(state.definitions, view, from.revision, to.revision)
}

// Where the first `count` steps back from `to` end.
pub spec fn reached(to: Point, steps: [Step], count: Int) -> Point {
  if 0 < count <= steps.size { steps[count - 1].before } else { to }
}

// These are the last steps from `from` to `to`, newest first, with nothing left out.
pub spec fn are_last_steps(
  state: State,
  view: Text,
  record: Text,
  from: Point,
  to: Point,
  steps: [Step],
) -> Bool {
  every i, step in steps {
    is_real(state, view, record, from, step)
      and nothing_happens(state, view, record, step.after, reached(to, steps, i))
  }
}

fn edit_step(event: Event, revision: Int, day: Date) -> Step {
  Step { event, before: Point { revision: revision - 1, day }, after: Point { revision, day } }
}

// `edited` is the last edit of the record or the view after `from`, up to and including revision
// `to`, or none if there wasn't one.
pub spec fn is_last_edit(
  state: State,
  view: Text,
  record: Text,
  from: Point,
  to: Int,
  edited: Step?,
) -> Bool {
  start = edited?.after else from
  nothing_happens(state, view, record, start, Point { ..start, revision: to })
    and if edited is some(step) {
      step.event is not :new_day and is_real(state, view, record, from, step)
    }
}

// Returns the edit that made this version of a record, if that was after `from`.
pub fn record_edit(found: (Int, Version<Frozen<Values>?>)?, from: Point) -> Step? {
  some((at, version)) = found else return none
  if at <= from.revision { return none }
  edit_step(:record_edit(version.stamp), at, version.stamp.day)
}

// Returns the view's last edit after `from`, up to and including revision `to`.
pub fn last_view_edit(state: State, view: Str, from: Point, to: Int) -> Step? {
  (at, version) = try history.version_at(state.definitions, view, to)
  if at <= from.revision { return none }
  edit_step(:view_edit(version.stamp), at, version.stamp.day)
}

// Returns the last thing between these points that could affect the record's place in the view,
// given the last edit between them.
pub fn last_step(edited: Step?, from: Point, to: Point) -> Step? {
  start = edited?.after else from
  if start.day == to.day { return edited }
  direction = (to.day.day_number() - start.day.day_number()).sign()
  Step {
    event: :new_day,
    before: Point { ..start, day: Date.from_day_number(to.day.day_number() - direction) },
    after: Point { ..start, day: to.day },
  }
}

pub proof fn last_step_is_real(
  state: State,
  view: Text,
  record: Text,
  edited: Step?,
  from: Point,
  to: Point,
) {
  require is_last_edit(state, view, record, from, to.revision, edited)
  claim match last_step(edited, from, to) {
    some(step) => is_real(state, view, record, from, step)
      and nothing_happens(state, view, record, step.after, to)
      and if step.event is :new_day {
        is_last_edit(state, view, record, from, step.before.revision, edited)
      }
    none => nothing_happens(state, view, record, from, to)
  }
}
