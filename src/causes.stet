// Finding the edit or the date that's responsible for a change in a report.
//
// The time between two visits is cut into steps, in each of which just one thing happens. A change
// is blamed on the last step that made a difference to it.
import time { Date }
import ./history { Stamp }
import ./membership { Point, Reading }
import ./reports { Change }
import ./state { State }

pub type Event = record_edit(Stamp) | view_edit(Stamp) | new_day

pub data Step { event: Event, before: Point, after: Point }

// Adds a step for each midnight. They run backward if the clock or the time zone was set back.
fn pass_days(edit steps: List<Step>, from: Point, last_day: Date) {
  var before = from
  while before.day != last_day {
    day = before.day.plus_days(if before.day < last_day { 1 } else { -1 })
      else panic("a day between two dates is a date")
    after = Point { ..before, day }
    steps.push(Step { event: :new_day, before, after })
    before = after
  }
}

fn edit_step(event: Event, revision: Int, day: Date) -> Step {
  Step { event, before: Point { revision: revision - 1, day }, after: Point { revision, day } }
}

// Returns all that could affect this record's place in the view, in the order that it happened.
fn steps_between(state: State, view: Str, record: Str, from: Point, to: Point) -> List<Step> {
  record_edits = history.stamps_between(state.record_versions, record, from.revision, to.revision)
  view_edits = history.stamps_between(state.definitions, view, from.revision, to.revision)
  edits = record_edits.map(((at, stamp)) => edit_step(:record_edit(stamp), at, stamp.day))
    + view_edits.map(((at, stamp)) => edit_step(:view_edit(stamp), at, stamp.day))

  var steps = List<Step>(), reached = from
  for step in edits.sorted_by(step => step.after.revision) {
    pass_days(edit steps, reached, step.before.day)
    steps.push(step)
    reached = step.after
  }

  pass_days(edit steps, reached, to.day)
  steps
}

// An arrival or a departure is about whether the record matches, so a later change of group doesn't
// take the blame for it. A move is about the record's group, even while it doesn't match.
fn makes_difference(state: State, reading: Reading, change: Change, step: Step) -> Bool {
  id = change.row.id
  match change.kind {
    :arrived | :left => reading.has(state, step.before, id) != reading.has(state, step.after, id)
    :moved(_) => reading.group_at(state, step.before, id) != reading.group_at(state, step.after, id)
  }
}

// `change` has to be from the report between these two points.
pub fn cause_of(state: State, reading: Reading, change: Change, from: Point, to: Point) -> Step {
  steps = steps_between(state, reading.view, change.row.id, from, to)
  steps.last_where(step => makes_difference(state, reading, change, step))
    else panic("nothing changes without a step that changes it")
}
