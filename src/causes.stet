// Finding the edit or the date that's responsible for a change in a report. It's the last step of
// the timeline that made a difference to it.
import time { Date }
import ./days { Days }
import ./definitions { Group }
import ./history
import ./invariants
import ./membership { Lens, Point, Reading, group_then, row_then, values_then }
import ./records
import ./reports { Change }
import ./state { State }
import ./timeline { Step, are_last_steps, nothing_happens }
import ./values { Values }

// An arrival or a departure is about whether the record matches, so a later change of group doesn't
// take the blame for it. A move is about the record's group, even while it doesn't match.
pub spec fn differs(
  state: State,
  reading: Reading,
  change: Change,
  one: Point,
  other: Point,
) -> Bool {
  id = change.row.id
  if change.kind is :moved(_) {
    group_then(state, reading, one, id) != group_then(state, reading, other, id)
  } else {
    (row_then(state, reading, one, id) is none) != (row_then(state, reading, other, id) is none)
  }
}

// The part of a record's place in a view that a change is about.
type Standing = listed(Bool) | grouped(Group?)

// The record and the view as they've been since the last edit of either.
data Stretch { edited: Step?, lens: Lens, values: Frozen<Values>? }

fn stretch_at(state: State, reading: Reading, id: Str, from: Point, revision: Int) -> Stretch {
  claim if invariants.edits_are_apart(state) and from.revision <= revision {
    is_stretch(state, reading, id, from, revision, result)
  }

  Stretch {
    edited: timeline.last_edit(state, reading.view, id, from, revision),
    lens: reading.lens_at(state, revision),
    values: records.values_at(state, id, revision),
  }
}

spec fn is_stretch(
  state: State,
  reading: Reading,
  id: Text,
  from: Point,
  revision: Int,
  stretch: Stretch,
) -> Bool {
  timeline.is_last_edit(state, reading.view, id, from, revision, stretch.edited)
    and membership.is_lens(state, reading, revision, stretch.lens)
    and identical(stretch.values, values_then(state, Point { ..from, revision }, id))
}

fn Stretch.standing_on(self, change: Change, day: Date) -> Standing {
  match change.kind {
    :arrived | :left => :listed(@values is some(values) and @lens.matches(values, day))
    :moved(_) => :grouped(@values.map(values => @lens.definition.group_of(values, day)))
  }
}

// Returns some days around `day` on which the standing is the same.
fn Stretch.steady_days(self, change: Change, day: Date) -> Days {
  values = @values else return Days {}
  match change.kind {
    :arrived | :left => @lens.matcher.steady_days(values, day)
    :moved(_) => @lens.definition.steady_group_days(values, day)
  }
}

// The step really happened between the two visits. It left the record as the later one finds it,
// which it wasn't just before, and no step after it made a difference.
pub spec fn is_cause(
  state: State,
  reading: Reading,
  change: Change,
  from: Point,
  to: Point,
  cause: Step,
) -> Bool {
  opaque

  cause.after.revision <= to.revision
    and differs(state, reading, change, cause.before, to)
    and not differs(state, reading, change, cause.after, to)
    and any later: Later {
      timeline.is_real(state, reading.view, change.row.id, from, cause)
        and nothing_happens(state, reading.view, change.row.id, cause.after, later.start)
        and makes_no_difference(state, reading, change, from, to, later)
    }
}

// Every step from `start` to the later visit, newest first.
spec data Later { start: Point, steps: List<Step> }

spec fn makes_no_difference(
  state: State,
  reading: Reading,
  change: Change,
  from: Point,
  to: Point,
  later: Later,
) -> Bool {
  later.start == timeline.reached(to, later.steps, later.steps.size)
    and are_last_steps(state, reading.view, change.row.id, from, to, later.steps)
    and every step in later.steps { not differs(state, reading, change, step.before, step.after) }
}

// Returns none only if the state isn't valid.
pub fn cause_of(state: State, reading: Reading, change: Change, from: Point, to: Point) -> Step? {
  proved require if invariants.is_valid(state) {
    from.revision <= to.revision and differs(state, reading, change, from, to)
  }

  // Every change has a cause.
  claim if invariants.is_valid(state) {
    result is some(cause) and is_cause(state, reading, change, from, to, cause)
  }

  id = change.row.id
  var point = to, stretch = stretch_at(state, reading, id, from, to.revision)
  outcome = stretch.standing_on(change, to.day)
  spec var later = Later { start: to, steps: [] }
  loop {
    // Nothing after `point` has made a difference.
    invariant if invariants.is_valid(state) {
      from.revision <= point.revision <= to.revision
        and point == later.start
        and makes_no_difference(state, reading, change, from, to, later)
        and not differs(state, reading, change, point, to)
    }

    invariant if invariants.is_valid(state) {
      is_stretch(state, reading, id, from, point.revision, stretch)
    }

    // A mark may be years old, so skip the midnights that can't make a difference.
    start = stretch.edited?.after else from
    point = Point { ..point, day: stretch.steady_days(change, point.day).nearest(start.day) }
    last = timeline.last_step(stretch.edited, from, point)
    proof if invariants.is_valid(state) {
      timeline.last_step_is_real(state, reading.view, id, stretch.edited, from, point)
      nothing_differs(state, reading, change, last?.after else from, point)
    }

    step = try last
    if step.event is not :new_day {
      stretch = stretch_at(state, reading, id, from, step.before.revision)
    }

    if stretch.standing_on(change, step.before.day) != outcome { return step }
    point = step.before
    spec later = Later { start: point, steps: later.steps + [step] }
  }
}

proof fn nothing_differs(state: State, reading: Reading, change: Change, from: Point, to: Point) {
  require nothing_happens(state, reading.view, change.row.id, from, to)
  claim not differs(state, reading, change, from, to)
  claim identical(values_then(state, from, change.row.id), values_then(state, to, change.row.id))
  claim identical(
    history.latest(state.definitions, reading.view, from.revision),
    history.latest(state.definitions, reading.view, to.revision),
  )

  history.quiet_keeps_latest(state.record_versions, change.row.id, from.revision, to.revision)
  history.quiet_keeps_latest(state.definitions, reading.view, from.revision, to.revision)
}
