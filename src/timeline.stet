// The time between two visits, cut into steps. In each step just one thing happens that could
// affect a record's place in a view. There can be any number of them, so they're found one at a
// time, going back from the later visit.
import time { Date }
import ./history { Stamp }
import ./membership { Point }
import ./records { FoundRecord }
import ./state { State }

pub type Event = record_edit(Stamp) | view_edit(Stamp) | new_day

pub fn Event.is_edit_by(self, member: Str) -> Bool {
  match self {
    :record_edit(stamp) | :view_edit(stamp) => stamp.by.id == member
    :new_day => false
  }
}

pub data Step { event: Event, before: Point, after: Point }

// A record, and the view whose edits count for it, which is none if they don't.
pub spec data Subject { record: Text, view: Text? }

spec fn view_stamp_at(state: State, subject: Subject, revision: Int) -> Stamp? {
  state.definitions.row((try subject.view, revision))?.stamp
}

// The day on which this revision began, if it's `from` or an edit.
spec fn first_day(state: State, subject: Subject, from: Point, revision: Int) -> Date? {
  record_stamp = state.record_versions.row((subject.record, revision))?.stamp
  edit_day = (record_stamp else view_stamp_at(state, subject, revision))?.day
  if revision == from.revision { some(from.day) } else { edit_day }
}

// The point is `from`, or just after an edit since then.
pub spec fn is_start(state: State, subject: Subject, from: Point, point: Point) -> Bool {
  from.revision <= point.revision and first_day(state, subject, from, point.revision) == point.day
}

// The step came after `from`. It's one saved edit of the record or of the view, on the day that it
// was made, or else one midnight.
pub spec fn is_real(state: State, subject: Subject, from: Point, step: Step) -> Bool {
  Step { event, before, after } = step
  record_stamp = state.record_versions.row((subject.record, after.revision))?.stamp
  view_stamp = view_stamp_at(state, subject, after.revision)
  is_one_edit = before.revision + 1 == after.revision and before.day == after.day
  from.revision <= before.revision and match event {
    :record_edit(stamp) =>
      is_one_edit and after.day == stamp.day and record_stamp == stamp and view_stamp is none
    :view_edit(stamp) =>
      is_one_edit and after.day == stamp.day and view_stamp == stamp and record_stamp is none

    // Between two edits, the days go one way. That's backward if the clock was set back.
    :new_day => before.revision == after.revision
      and days_apart(before.day, after.day) == 1
      and first_day(state, subject, from, after.revision) is some(day)
      and days_apart(day, before.day) < days_apart(day, after.day)
  }
}

pub spec fn days_apart(one: Date, other: Date) -> Int {
  (one.day_number() - other.day_number()).abs()
}

pub spec fn view_is_quiet(state: State, subject: Subject, from: Int, to: Int) -> Bool {
  if subject.view is some(view) { history.is_quiet(state.definitions, view, from, to) }
}

// Between these points the day is the same, and neither the record nor the view is edited.
pub spec fn nothing_happens(state: State, subject: Subject, from: Point, to: Point) -> Bool {
  from.day == to.day
    and from.revision <= to.revision
    and history.is_quiet(state.record_versions, subject.record, from.revision, to.revision)
    and view_is_quiet(state, subject, from.revision, to.revision)
}

// Where the first `count` steps back from `to` end.
pub spec fn reached(to: Point, steps: [Step], count: Int) -> Point {
  if 0 < count <= steps.size { steps[count - 1].before } else { to }
}

// These are the last steps from `from` to `to`, newest first, with nothing left out.
pub spec fn are_last_steps(
  state: State,
  subject: Subject,
  from: Point,
  to: Point,
  steps: [Step],
) -> Bool {
  every i, step in steps {
    is_real(state, subject, from, step)
      and nothing_happens(state, subject, step.after, reached(to, steps, i))
  }
}

fn edit_step(event: Event, revision: Int, day: Date) -> Step {
  Step { event, before: Point { revision: revision - 1, day }, after: Point { revision, day } }
}

// Returns the edit that made this version of a record, if that was after `from`.
pub fn record_edit(found: FoundRecord?, from: Point) -> Step? {
  version = try found
  if version.made <= from.revision { return none }
  edit_step(:record_edit(version.stamp), version.made, version.stamp.day)
}

// Returns the view's last edit after `from`, up to and including revision `to`.
pub fn last_view_edit(state: State, view: Str, from: Point, to: Int) -> Step? {
  version = try history.version_at(state.definitions, view, to)
  if version.made <= from.revision { return none }
  edit_step(:view_edit(version.stamp), version.made, version.stamp.day)
}

// Returns the last midnight on the way from `start` to another day.
pub fn last_midnight(start: Point, day: Date) -> Step {
  direction = (day.day_number() - start.day.day_number()).sign()
  Step {
    event: :new_day,
    before: Point { ..start, day: Date.from_day_number(day.day_number() - direction) },
    after: Point { ..start, day },
  }
}
