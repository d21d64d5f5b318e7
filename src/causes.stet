// What it means for an edit or a date to be responsible for a change in a report. It's the last
// step of the timeline that made a difference to it. If the part of the view that the change is
// about is the same at both visits, the view's edits are left out of that timeline.
//
// This is only what the claims say. cause_search.stet has the code that finds a cause.
part proofs/causes

import time { Date }
import ./days { is_between }
import ./definitions { Group }
import ./filters { Context }
import ./history
import ./membership { Point, Span, group_then, row_then, values_then }
import ./reports { Change }
import ./state { State }
import ./timeline { Step, Subject, are_last_steps, is_real, is_start, nothing_happens }

// Each record really did arrive or leave, or else has another group.
pub spec fn are_changes(state: State, span: Span, changes: [Change]) -> Bool {
  span.from.revision <= span.to.revision
    and every change in changes { is_change(state, span, change) }
}

pub spec fn is_change(state: State, span: Span, change: Change) -> Bool {
  (Span { reading, from, to }, id) = (span, change.row.id)
  if change.kind is :moved(_) {
    group_then(state, reading, from, id) != group_then(state, reading, to, id)
  } else {
    (row_then(state, reading, from, id) is none) != (row_then(state, reading, to, id) is none)
  }
}

// The part of a record's place in a view that a change is about. An arrival or a departure is about
// whether it matches, so a later change of group doesn't take the blame for it. A move is about its
// group, even while it doesn't match.
pub type Standing = listed(Bool) | grouped(Group?)

// The filter, or for a move the grouping, is the same at both visits.
pub spec fn has_stayed(state: State, span: Span, change: Change) -> Bool {
  history.latest(state.definitions, span.reading.view, span.from.revision) is some(was)
    and history.latest(state.definitions, span.reading.view, span.to.revision) is some(now)
    and if change.kind is :moved(_) {
      was.value.grouping == now.value.grouping
    } else {
      was.value.filter == now.value.filter
    }
}

// If it has stayed, the view's edits are no part of the timeline.
pub spec fn subject_of(state: State, span: Span, change: Change) -> Subject {
  Subject {
    record: change.row.id,
    view: if has_stayed(state, span, change) { none } else { span.reading.view },
  }
}

// And the view is then taken to have had its later definition all along.
pub spec fn defined_at(state: State, span: Span, change: Change, revision: Int) -> Int {
  if has_stayed(state, span, change) { span.to.revision } else { revision }
}

pub spec fn standing_then(state: State, span: Span, change: Change, point: Point) -> Standing? {
  revision = defined_at(state, span, change, point.revision)
  definition = (try history.latest(state.definitions, span.reading.view, revision)).value
  record = values_then(state, point, change.row.id)
  context = Context { reader: span.reading.reader, today: point.day }
  if change.kind is :moved(_) {
    Standing.grouped(
      if record is some(values) { definition.group_of(values, point.day) } else { none }
    )
  } else {
    Standing.listed(record is some(values) and definition.filter.matcher().accepts(values, context))
  }
}

pub spec fn differs(state: State, span: Span, change: Change, one: Point, other: Point) -> Bool {
  standing_then(state, span, change, one) != standing_then(state, span, change, other)
}

// The step really happened between the two visits. It left the record as the later one finds it,
// which it wasn't just before, and no step after it made a difference.
pub spec fn is_cause(state: State, span: Span, change: Change, cause: Step) -> Bool {
  opaque

  is_real(state, subject_of(state, span, change), span.from, cause)
    and differs(state, span, change, cause.before, span.to)
    and is_settled(state, span, change, cause.after)
}

// The record stands as the later visit finds it, and no step from here to there makes a difference.
pub spec fn is_settled(state: State, span: Span, change: Change, point: Point) -> Bool {
  opaque

  claim if result {
    point.revision <= span.to.revision and not differs(state, span, change, point, span.to)
  }

  point.revision <= span.to.revision
    and not differs(state, span, change, point, span.to)
    and any later: Later { makes_no_difference(state, span, change, point, later) }
}

// Every step from some point to the later visit, newest first.
spec data Later { steps: List<Step> }

spec fn makes_no_difference(
  state: State,
  span: Span,
  change: Change,
  point: Point,
  later: Later,
) -> Bool {
  subject = subject_of(state, span, change)
  nothing_happens(state, subject, point, timeline.reached(span.to, later.steps, later.steps.size))
    and are_last_steps(state, subject, span.from, span.to, later.steps)
    and every step in later.steps { not differs(state, span, change, step.before, step.after) }
}
