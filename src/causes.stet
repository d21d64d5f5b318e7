// Finding the edit or the date that's responsible for a change in a report. It's the last step of
// the timeline that made a difference to it.
import ./definitions { Group }
import ./history
import ./invariants
import ./membership { Point, Reading, group_then, row_then }
import ./reports { Change }
import ./state { State }
import ./timeline { Step, are_last_steps, nothing_happens }

// An arrival or a departure is about whether the record matches, so a later change of group doesn't
// take the blame for it. A move is about the record's group, even while it doesn't match.
pub spec fn differs(
  state: State,
  reading: Reading,
  change: Change,
  one: Point,
  other: Point,
) -> Bool {
  id = change.row.id
  if change.kind is :moved(_) {
    group_then(state, reading, one, id) != group_then(state, reading, other, id)
  } else {
    (row_then(state, reading, one, id) is none) != (row_then(state, reading, other, id) is none)
  }
}

// The part of a record's place in a view that a change is about.
type Standing = listed(Bool) | grouped(Group?)

fn standing_at(state: State, reading: Reading, change: Change, point: Point) -> Standing {
  match change.kind {
    :arrived | :left => :listed(reading.has(state, point, change.row.id))
    :moved(_) => :grouped(reading.group_at(state, point, change.row.id))
  }
}

// The step really happened between the two visits. It left the record as the later one finds it,
// which it wasn't just before, and no step after it made a difference.
pub spec fn is_cause(
  state: State,
  reading: Reading,
  change: Change,
  from: Point,
  to: Point,
  cause: Step,
) -> Bool {
  opaque

  cause.after.revision <= to.revision
    and differs(state, reading, change, cause.before, to)
    and not differs(state, reading, change, cause.after, to)
    and any later: Later {
      timeline.is_real(state, reading.view, change.row.id, from, cause)
        and nothing_happens(state, reading.view, change.row.id, cause.after, later.start)
        and makes_no_difference(state, reading, change, from, to, later)
    }
}

// Every step from `start` to the later visit, newest first.
spec data Later { start: Point, steps: List<Step> }

spec fn makes_no_difference(
  state: State,
  reading: Reading,
  change: Change,
  from: Point,
  to: Point,
  later: Later,
) -> Bool {
  later.start == timeline.reached(to, later.steps, later.steps.size)
    and are_last_steps(state, reading.view, change.row.id, from, to, later.steps)
    and every step in later.steps { not differs(state, reading, change, step.before, step.after) }
}

// Returns none only if the state isn't valid.
pub fn cause_of(state: State, reading: Reading, change: Change, from: Point, to: Point) -> Step? {
  proved require if invariants.is_valid(state) {
    from.revision <= to.revision and differs(state, reading, change, from, to)
  }

  // Every change has a cause.
  claim if invariants.is_valid(state) {
    result is some(cause) and is_cause(state, reading, change, from, to, cause)
  }

  outcome = standing_at(state, reading, change, to)
  var point = to
  spec var later = Later { start: to, steps: [] }
  loop {
    // Nothing after `point` has made a difference.
    invariant if invariants.is_valid(state) {
      from.revision <= point.revision <= to.revision
        and point == later.start
        and makes_no_difference(state, reading, change, from, to, later)
        and not differs(state, reading, change, point, to)
    }

    last = timeline.last_step(state, reading.view, change.row.id, from, point)
    proof if invariants.is_valid(state) {
      nothing_differs(state, reading, change, last?.after else from, point)
    }

    step = try last
    if standing_at(state, reading, change, step.before) != outcome { return step }
    point = step.before
    spec later = Later { start: point, steps: later.steps + [step] }
  }
}

proof fn nothing_differs(state: State, reading: Reading, change: Change, from: Point, to: Point) {
  require nothing_happens(state, reading.view, change.row.id, from, to)
  claim not differs(state, reading, change, from, to)

  history.quiet_keeps_latest(state.record_versions, change.row.id, from.revision, to.revision)
  history.quiet_keeps_latest(state.definitions, reading.view, from.revision, to.revision)
}
