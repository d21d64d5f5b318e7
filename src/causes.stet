// Finding the edit or the date that's responsible for a change in a report. It's the last step of
// the timeline that made a difference to it.
import time { Date }
import ./days { Days }
import ./definitions { Definition, Group }
import ./filters { Context }
import ./history { Version }
import ./invariants
import ./membership { Lens, Point, Reading, Span, group_then, row_then, values_then }
import ./reports { Change }
import ./state { State }
import ./timeline { Step, are_last_steps, nothing_happens }
import ./values { Values }
import ./views

// An arrival or a departure is about whether the record matches, so a later change of group doesn't
// take the blame for it. A move is about the record's group, even while it doesn't match.
pub spec fn differs(
  state: State,
  reading: Reading,
  change: Change,
  one: Point,
  other: Point,
) -> Bool {
  id = change.row.id
  if change.kind is :moved(_) {
    group_then(state, reading, one, id) != group_then(state, reading, other, id)
  } else {
    (row_then(state, reading, one, id) is none) != (row_then(state, reading, other, id) is none)
  }
}

pub spec fn are_changes(state: State, span: Span, changes: [Change]) -> Bool {
  span.from.revision <= span.to.revision
    and every change in changes { differs(state, span.reading, change, span.from, span.to) }
}

// The part of a record's place in a view that a change is about.
type Standing = listed(Bool) | grouped(Group?)

fn standing_of(change: Change, lens: Lens, record: Frozen<Values>?, day: Date) -> Standing {
  match change.kind {
    :arrived | :left => :listed(record is some(values) and lens.matches(values, day))
    :moved(_) => :grouped(record.map(values => lens.definition.group_of(values, day)))
  }
}

// Returns some days around `day` on which the standing is the same.
fn steady_days(change: Change, lens: Lens, record: Frozen<Values>?, day: Date) -> Days {
  values = record else return Days {}
  match change.kind {
    :arrived | :left =>
      lens.matcher.steady_days(values, Context { reader: lens.reader, today: day })
    :moved(_) => lens.definition.steady_group_days(values, day)
  }
}

// Which parts two definitions have in common.
data Likeness { filter: Bool, grouping: Bool }

fn likeness(one: Definition, other: Definition) -> Likeness {
  Likeness { filter: one.filter == other.filter, grouping: one.grouping == other.grouping }
}

// Returns whether they have the part that this change is about in common.
fn Likeness.covers(self, change: Change) -> Bool {
  if change.kind is :moved(_) { @grouping } else { @filter }
}

// The step really happened between the two visits. It left the record as the later one finds it,
// which it wasn't just before, and no step after it made a difference.
pub spec fn is_cause(state: State, span: Span, change: Change, cause: Step) -> Bool {
  opaque

  Span { reading, from, to } = span
  cause.after.revision <= to.revision
    and differs(state, reading, change, cause.before, to)
    and not differs(state, reading, change, cause.after, to)
    and any later: Later {
      timeline.is_real(state, reading.view, change.row.id, from, cause)
        and nothing_happens(state, reading.view, change.row.id, cause.after, later.start)
        and makes_no_difference(state, reading, change, from, to, later)
    }
}

// Every step from `start` to the later visit, newest first.
spec data Later { start: Point, steps: List<Step> }

spec fn makes_no_difference(
  state: State,
  reading: Reading,
  change: Change,
  from: Point,
  to: Point,
  later: Later,
) -> Bool {
  later.start == timeline.reached(to, later.steps, later.steps.size)
    and are_last_steps(state, reading.view, change.row.id, from, to, later.steps)
    and every step in later.steps { not differs(state, reading, change, step.before, step.after) }
}

// The search for one change's cause, which goes back in time from the later visit.
data Search {
  outcome: Standing,  // at the later visit
  point: Point,       // Nothing after this has made a difference.

  // The record's version at `point`, and the days on which it would have the same standing.
  version: (Int, Version<Frozen<Values>?>)?,
  steady: Days,

  cause: Step? = none,
}

fn values_of(found: (Int, Version<Frozen<Values>?>)?) -> Frozen<Values>? { (try found).1.value }

fn start_search(state: State, change: Change, lens: Lens, point: Point) -> Search {
  version = history.version_at(state.record_versions, change.row.id, point.revision)
  values = values_of(version)
  Search {
    outcome: standing_of(change, lens, values, point.day),
    point,
    version,
    steady: steady_days(change, lens, values, point.day),
  }
}

// Goes back over a step, unless it's the cause. The lens and `@version` are from just before it.
fn Search.cross(edit self, change: Change, lens: Lens, step: Step) {
  values = values_of(@version)
  if standing_of(change, lens, values, step.before.day) != @outcome {
    @cause = step
  } else {
    @point = step.before
    @steady = steady_days(change, lens, values, step.before.day)
  }
}

// Goes back over the record's edits and the midnights, until it finds the cause or reaches `start`.
// The view is as the lens has it for all of that time.
fn Search.go_back(edit self, state: State, change: Change, lens: Lens, start: Point) {
  while @cause is none {
    edited = timeline.record_edit(@version, start)

    // A mark may be years old, so skip the midnights that can't make a difference.
    stop = edited?.after else start
    @point = Point { revision: stop.revision, day: @steady.nearest(stop.day) }

    step = timeline.last_step(edited, start, @point) else return
    if step.event is not :new_day {
      @version = history.version_at(state.record_versions, change.row.id, step.before.revision)
    }

    @cross(change, lens, step)
  }
}

// Returns the cause of each change. The searches go back together, so that each of the view's
// definitions is looked up and made ready once for all of them.
pub fn causes_of(state: State, span: Span, changes: [Change]) -> List<Step> {
  proved require if invariants.is_valid(state) { are_changes(state, span, changes) }

  claim result.size == changes.size
  claim if invariants.is_valid(state) {
    every i, change in changes { is_cause(state, span, change, result[i]) }
  }

  Span { reading, from, to } = span
  var revision = to.revision, lens = reading.lens_at(state, revision)
  var searches = changes.map(change => start_search(state, change, lens, to))

  // If the filter or the grouping is the same at both visits, it's taken to have stayed so.
  stayed = likeness(views.definition_at(state, reading.view, from.revision), lens.definition)
  for at, change in changes {
    if stayed.covers(change) { searches[at].go_back(state, change, lens, from) }
  }

  while searches.any(search => search.cause is none) {
    edited = timeline.last_view_edit(state, reading.view, from, revision)
    start = edited?.after else from
    for at, change in changes { searches[at].go_back(state, change, lens, start) }

    step = edited else break
    revision = step.before.revision
    definition = views.definition_at(state, reading.view, revision)
    alike = likeness(definition, lens.definition)
    if alike.filter {
      lens.definition = definition
    } else {
      lens = reading.lens_at(state, revision)
    }

    for at, change in changes {
      if searches[at].cause is not none { continue }
      if alike.covers(change) {
        searches[at].point = step.before
      } else {
        searches[at].cross(change, lens, step)
      }
    }
  }

  searches.map(search => search.cause else panic("nothing changes without a step that changes it"))
}

proof fn nothing_differs(state: State, reading: Reading, change: Change, from: Point, to: Point) {
  require nothing_happens(state, reading.view, change.row.id, from, to)
  claim not differs(state, reading, change, from, to)
  claim identical(values_then(state, from, change.row.id), values_then(state, to, change.row.id))
  claim identical(
    history.latest(state.definitions, reading.view, from.revision),
    history.latest(state.definitions, reading.view, to.revision),
  )

  history.quiet_keeps_latest(state.record_versions, change.row.id, from.revision, to.revision)
  history.quiet_keeps_latest(state.definitions, reading.view, from.revision, to.revision)
}
