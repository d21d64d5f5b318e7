// Finding the edit or the date that's responsible for a change in a report. It's the last step of
// the timeline that made a difference to it.
part proofs/causes

import ./history
import ./invariants
import ./membership { Point, Reading, group_then, row_then }
import ./reports { Change }
import ./state { State }
import ./timeline { Step, is_real, is_timeline, nothing_happens, steps_between }

// An arrival or a departure is about whether the record matches, so a later change of group doesn't
// take the blame for it. A move is about the record's group, even while it doesn't match.
pub spec fn differs(
  state: State,
  reading: Reading,
  change: Change,
  one: Point,
  other: Point,
) -> Bool {
  id = change.row.id
  if change.kind is :moved(_) {
    group_then(state, reading, one, id) != group_then(state, reading, other, id)
  } else {
    (row_then(state, reading, one, id) is none) != (row_then(state, reading, other, id) is none)
  }
}

fn makes_difference(state: State, reading: Reading, change: Change, step: Step) -> Bool {
  claim result == differs(state, reading, change, step.before, step.after)

  id = change.row.id
  match change.kind {
    :arrived | :left => reading.has(state, step.before, id) != reading.has(state, step.after, id)
    :moved(_) => reading.group_at(state, step.before, id) != reading.group_at(state, step.after, id)
  }
}

// The step really happened between the two visits. It left the record as the later one finds it,
// which it wasn't just before, and no step after it made a difference.
pub spec fn is_cause(
  state: State,
  reading: Reading,
  change: Change,
  from: Point,
  to: Point,
  cause: Step,
) -> Bool {
  opaque

  steps = steps_between(state, reading.view, change.row.id, from, to)
  is_real(state, reading.view, change.row.id, cause)
    and from.revision <= cause.before.revision
    and cause.after.revision <= to.revision
    and differs(state, reading, change, cause.before, to)
    and not differs(state, reading, change, cause.after, to)
    and is_timeline(state, reading.view, change.row.id, from, to, steps)
    and any i, step in steps {
      step == cause and every j in (i + 1)..steps.size {
        not differs(state, reading, change, steps[j].before, steps[j].after)
      }
    }
}

// Returns none only if the state isn't valid.
pub fn cause_of(state: State, reading: Reading, change: Change, from: Point, to: Point) -> Step? {
  proved require if invariants.is_valid(state) {
    from.revision <= to.revision and differs(state, reading, change, from, to)
  }

  // Every change has a cause.
  claim if invariants.is_valid(state) {
    result is some(cause) and is_cause(state, reading, change, from, to, cause)
  }

  steps = steps_between(state, reading.view, change.row.id, from, to)
  found = steps.find_last_where(step => makes_difference(state, reading, change, step))
  proof if invariants.is_valid(state) {
    if found is some(at) {
      stays_the_same(state, reading, change, from, to, steps, at + 1)
      is_between(state, reading.view, change.row.id, from, to, steps, at)
    } else {
      stays_the_same(state, reading, change, from, to, steps, 0)
    }
  }

  steps[try found]
}
