// The time between two visits, cut into steps. In each step just one thing happens that could
// affect a record's place in a view.
part proofs/timeline

import time { Date }
import ./history { Stamp }
import ./invariants
import ./membership { Point }
import ./state { State }

pub type Event = record_edit(Stamp) | view_edit(Stamp) | new_day

pub data Step { event: Event, before: Point, after: Point }

// The step is one saved edit of the record or of the view, on the day that it was made, or else one
// midnight.
pub spec fn is_real(state: State, view: Text, record: Text, step: Step) -> Bool {
  Step { event, before, after } = step
  record_stamp = state.record_versions.row((record, after.revision))?.stamp
  view_stamp = state.definitions.row((view, after.revision))?.stamp
  is_one_edit = before.revision + 1 == after.revision and before.day == after.day
  match event {
    :record_edit(stamp) =>
      is_one_edit and after.day == stamp.day and record_stamp == stamp and view_stamp is none
    :view_edit(stamp) =>
      is_one_edit and after.day == stamp.day and view_stamp == stamp and record_stamp is none
    :new_day => before.revision == after.revision
      and (after.day.day_number() - before.day.day_number()).abs() == 1
  }
}

// Between these points the day is the same, and neither the record nor the view is edited.
pub spec fn nothing_happens(
  state: State,
  view: Text,
  record: Text,
  from: Point,
  to: Point,
) -> Bool {
  from.day == to.day
    and from.revision <= to.revision
    and history.is_quiet(state.record_versions, record, from.revision, to.revision)
    and history.is_quiet(state.definitions, view, from.revision, to.revision)
}

// Where the first `count` steps end.
pub spec fn reached(from: Point, steps: [Step], count: Int) -> Point {
  if 0 < count <= steps.size { steps[count - 1].after } else { from }
}

// Each step is real, and nothing is left out before it. Between two edits, the days go one way.
pub spec fn leads_on(state: State, view: Text, record: Text, from: Point, steps: [Step]) -> Bool {
  every i, step in steps {
    is_real(state, view, record, step)
      and nothing_happens(state, view, record, reached(from, steps, i), step.before)
      and if i > 0 and step.event is :new_day and steps[i - 1].event is :new_day {
        step.after.day != steps[i - 1].before.day
      }
  }
}

// The steps are all that happened between these points, in order.
pub spec fn is_timeline(
  state: State,
  view: Text,
  record: Text,
  from: Point,
  to: Point,
  steps: [Step],
) -> Bool {
  leads_on(state, view, record, from, steps)
    and nothing_happens(state, view, record, reached(from, steps, steps.size), to)
}

// Returns a step for each midnight. They run backward if the clock or the time zone was set back.
fn midnights(from: Point, last_day: Date) -> List<Step> {
  claim result.size == (last_day.day_number() - from.day.day_number()).abs()
  claim reached(from, result, result.size) == Point { ..from, day: last_day }
  claim every i, step in result {
    is_midnight(from, last_day, i, step) and step.before == reached(from, result, i)
  }

  var steps = List<Step>(), before = from
  direction = (last_day.day_number() - from.day.day_number()).sign()
  for i in 0..(last_day.day_number() - from.day.day_number()).abs() {
    invariant steps.size == i
      and before == reached(from, steps, i)
      and before.revision == from.revision
    invariant before.day.day_number()
      == from.day.day_number() + if from.day.day_number() < last_day.day_number() { i } else { -i }

    day = Date.from_day_number(before.day.day_number() + direction)
    after = Point { ..before, day }
    steps.push(Step { event: :new_day, before, after })
    before = after
  }

  steps
}

spec fn is_midnight(from: Point, last_day: Date, i: Int, step: Step) -> Bool {
  start = from.day.day_number()
  step.event is :new_day
    and step.before.revision == from.revision
    and step.after.revision == from.revision
    and if start < last_day.day_number() {
      step.before.day.day_number() == start + i and step.after.day.day_number() == start + i + 1
    } else {
      step.before.day.day_number() == start - i and step.after.day.day_number() == start - i - 1
    }
}

fn edit_step(event: Event, revision: Int, day: Date) -> Step {
  Step { event, before: Point { revision: revision - 1, day }, after: Point { revision, day } }
}

spec fn is_edited_at(state: State, view: Text, record: Text, at: Int) -> Bool {
  state.record_versions.row((record, at)) is not none
    or state.definitions.row((view, at)) is not none
}

// Returns a step for each edit of the record or the view, in the order that they were made.
fn edits_between(state: State, view: Str, record: Str, from: Int, to: Int) -> List<Step> {
  claim if invariants.edits_are_apart(state) {
    every step in result {
      step.event is not :new_day
        and is_real(state, view, record, step)
        and from < step.after.revision <= to
    }
  }

  claim if invariants.edits_are_apart(state) {
    result.strictly_sorted((first, second) => first.after.revision < second.after.revision)
  }

  claim every at: Int {
    if from < at <= to and is_edited_at(state, view, record, at) {
      any step in result { step.after.revision == at }
    }
  }

  record_edits = history.stamps_between(state.record_versions, record, from, to)
  view_edits = history.stamps_between(state.definitions, view, from, to)
  edits = record_edits.map(((at, stamp)) => edit_step(:record_edit(stamp), at, stamp.day))
    + view_edits.map(((at, stamp)) => edit_step(:view_edit(stamp), at, stamp.day))
  prove if invariants.edits_are_apart(state) { edits.all_distinct(step => step.after.revision) }
  edits.sorted_by(step => step.after.revision)
}

// Returns all that could affect this record's place in the view, in the order that it happened.
pub fn steps_between(state: State, view: Str, record: Str, from: Point, to: Point) -> List<Step> {
  claim if invariants.edits_are_apart(state) and from.revision <= to.revision {
    is_timeline(state, view, record, from, to, result)
  }

  edits = edits_between(state, view, record, from.revision, to.revision)
  var steps = List<Step>(), point = from
  for i, step in edits {
    invariant point == reached(from, edits, i) and point == reached(from, steps, steps.size)

    // The steps so far leave nothing out, and don't end at a midnight.
    invariant if invariants.edits_are_apart(state) {
      leads_on(state, view, record, from, steps) and steps.last()?.event != :new_day
    }

    days = midnights(point, step.before.day)
    proof if invariants.edits_are_apart(state) {
      add_midnights(state, view, record, from, steps, days, step.before.day)
      add_edit(state, view, record, from, steps + days, step)
    }

    steps.append(days)
    steps.push(step)
    point = step.after
  }

  days = midnights(point, to.day)
  proof if invariants.edits_are_apart(state) {
    add_midnights(state, view, record, from, steps, days, to.day)
  }

  steps + days
}
