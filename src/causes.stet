// Finding the edit or the date that's responsible for a change in a report. It's the last step of
// the timeline that made a difference to it. If the part of the view that the change is about is
// the same at both visits, the view's edits are left out of that timeline.
part proofs/causes

import time { Date }
import ./days { Days, is_between }
import ./definitions { Definition, Group }
import ./filters { Context }
import ./history
import ./invariants { is_valid }
import ./membership { Lens, Point, Span, group_then, is_lens, row_then, values_then }
import ./records { FoundRecord }
import ./reports { Change }
import ./state { State }
import ./timeline { Step, Subject, are_last_steps, is_real, is_start, nothing_happens }
import ./values { Values }
import ./views

// Each record really did arrive or leave, or else has another group.
pub spec fn are_changes(state: State, span: Span, changes: [Change]) -> Bool {
  span.from.revision <= span.to.revision
    and every change in changes { is_change(state, span, change) }
}

spec fn is_change(state: State, span: Span, change: Change) -> Bool {
  (Span { reading, from, to }, id) = (span, change.row.id)
  if change.kind is :moved(_) {
    group_then(state, reading, from, id) != group_then(state, reading, to, id)
  } else {
    (row_then(state, reading, from, id) is none) != (row_then(state, reading, to, id) is none)
  }
}

// The part of a record's place in a view that a change is about. An arrival or a departure is about
// whether it matches, so a later change of group doesn't take the blame for it. A move is about its
// group, even while it doesn't match.
type Standing = listed(Bool) | grouped(Group?)

fn standing_of(change: Change, lens: Lens, record: Frozen<Values>?, day: Date) -> Standing {
  match change.kind {
    :arrived | :left => :listed(record is some(values) and lens.matches(values, day))
    :moved(_) => :grouped(record.map(values => lens.definition.group_of(values, day)))
  }
}

// Returns some days around `day` on which the standing is the same.
fn steady_days(change: Change, lens: Lens, record: Frozen<Values>?, day: Date) -> Days {
  values = record else return Days {}
  match change.kind {
    :arrived | :left =>
      lens.matcher.steady_days(values, Context { reader: lens.reader, today: day })
    :moved(_) => lens.definition.steady_group_days(values, day)
  }
}

// Which parts two definitions have in common.
data Likeness { filter: Bool, grouping: Bool }

fn likeness(one: Definition, other: Definition) -> Likeness {
  Likeness { filter: one.filter == other.filter, grouping: one.grouping == other.grouping }
}

// Returns whether they have the part that this change is about in common.
fn Likeness.covers(self, change: Change) -> Bool {
  if change.kind is :moved(_) { @grouping } else { @filter }
}

// The filter, or for a move the grouping, is the same at both visits.
spec fn has_stayed(state: State, span: Span, change: Change) -> Bool {
  history.latest(state.definitions, span.reading.view, span.from.revision) is some(was)
    and history.latest(state.definitions, span.reading.view, span.to.revision) is some(now)
    and if change.kind is :moved(_) {
      was.value.grouping == now.value.grouping
    } else {
      was.value.filter == now.value.filter
    }
}

// If it has stayed, the view's edits are no part of the timeline.
spec fn subject_of(state: State, span: Span, change: Change) -> Subject {
  Subject {
    record: change.row.id,
    view: if has_stayed(state, span, change) { none } else { span.reading.view },
  }
}

// And the view is then taken to have had its later definition all along.
spec fn defined_at(state: State, span: Span, change: Change, revision: Int) -> Int {
  if has_stayed(state, span, change) { span.to.revision } else { revision }
}

spec fn standing_then(state: State, span: Span, change: Change, point: Point) -> Standing? {
  revision = defined_at(state, span, change, point.revision)
  definition = (try history.latest(state.definitions, span.reading.view, revision)).value
  record = values_then(state, point, change.row.id)
  context = Context { reader: span.reading.reader, today: point.day }
  if change.kind is :moved(_) {
    Standing.grouped(
      if record is some(values) { definition.group_of(values, point.day) } else { none }
    )
  } else {
    Standing.listed(record is some(values) and definition.filter.matcher().accepts(values, context))
  }
}

spec fn differs(state: State, span: Span, change: Change, one: Point, other: Point) -> Bool {
  standing_then(state, span, change, one) != standing_then(state, span, change, other)
}

// The step really happened between the two visits. It left the record as the later one finds it,
// which it wasn't just before, and no step after it made a difference.
pub spec fn is_cause(state: State, span: Span, change: Change, cause: Step) -> Bool {
  opaque

  is_real(state, subject_of(state, span, change), span.from, cause)
    and differs(state, span, change, cause.before, span.to)
    and is_settled(state, span, change, cause.after)
}

// The record stands as the later visit finds it, and no step from here to there makes a difference.
spec fn is_settled(state: State, span: Span, change: Change, point: Point) -> Bool {
  opaque

  claim if result {
    point.revision <= span.to.revision and not differs(state, span, change, point, span.to)
  }

  point.revision <= span.to.revision
    and not differs(state, span, change, point, span.to)
    and any later: Later { makes_no_difference(state, span, change, point, later) }
}

// Every step from some point to the later visit, newest first.
spec data Later { steps: List<Step> }

spec fn makes_no_difference(
  state: State,
  span: Span,
  change: Change,
  point: Point,
  later: Later,
) -> Bool {
  subject = subject_of(state, span, change)
  nothing_happens(state, subject, point, timeline.reached(span.to, later.steps, later.steps.size))
    and are_last_steps(state, subject, span.from, span.to, later.steps)
    and every step in later.steps { not differs(state, span, change, step.before, step.after) }
}

// The search for one change's cause, which goes back in time from the later visit.
data Search {
  outcome: Standing,  // at the later visit
  point: Point,       // Nothing after this has made a difference.

  // The record's version at `point`, and the days on which it would have the same standing.
  version: FoundRecord?,
  steady: Days,

  cause: Step? = none,
}

fn new_search(state: State, span: Span, change: Change, lens: Lens) -> Search {
  claim if span.from.revision <= span.to.revision
      and is_lens(state, span.reading, span.to.revision, lens) {
    result.cause is none and result.point == span.to and is_sound(state, span, change, result)
  }

  proof settled_at_the_end(state, span, change)
  point = span.to
  version = history.version_at(state.record_versions, change.row.id, point.revision)
  values = version?.value
  Search {
    outcome: standing_of(change, lens, values, point.day),
    point,
    version,
    steady: steady_days(change, lens, values, point.day),
  }
}

// Goes back over a step, unless it's the cause. The lens is from just before it.
fn Search.cross(edit self, state: State, span: Span, change: Change, lens: Lens, step: Step) {
  proved require if is_valid(state) {
    can_cross(state, span, change, self, step) and suits(state, span, change, step.before, lens)
  }

  claim if is_valid(state) {
    is_sound(state, span, change, self) and if @cause is none { @point == step.before }
  }

  if step.event is :record_edit(_) {
    @version = history.version_at(state.record_versions, change.row.id, step.before.revision)
  }

  values = @version?.value
  prove if is_valid(state) {
    history.is_version_at(state.record_versions, change.row.id, step.before.revision, @version)
  }

  standing = standing_of(change, lens, values, step.before.day)
  prove if is_valid(state) { standing_then(state, span, change, step.before) == standing }
  if standing != @outcome {
    @cause = step
  } else {
    proof if is_valid(state) { settled_before_step(state, span, change, step) }
    @point = step.before
    @steady = steady_days(change, lens, values, step.before.day)
  }
}

// Goes back over the record's edits and the midnights, until it finds the cause or reaches `start`.
// The view is as the lens has it for all of that time.
fn Search.go_back(edit self, state: State, span: Span, change: Change, lens: Lens, start: Point) {
  proved require if is_valid(state) { can_go_back(state, span, change, self, lens, start) }
  claim if is_valid(state) {
    is_sound(state, span, change, self) and if @cause is none { @point == start }
  }

  claim if old @cause is not none { @cause is not none }

  while @cause is none {
    invariant if is_valid(state) { can_go_back(state, span, change, self, lens, start) }

    edited = timeline.record_edit(@version, start)
    stop = edited?.after else start

    // A mark may be years old, so skip the midnights that can't make a difference.
    reached = Point { revision: stop.revision, day: @steady.nearest(stop.day) }
    proof if is_valid(state) { can_skip(state, span, change, self, stop, reached) }
    @point = reached

    step = if reached.day != stop.day {
      timeline.last_midnight(stop, reached.day)
    } else {
      edited else return
    }

    proof if is_valid(state) {
      same_definition(state, span, change, start.revision, step.before.revision)
    }

    @cross(state, span, change, lens, step)
  }
}

// Like `cross`, but it doesn't try the record again if the edit left this change's part alone.
fn Search.cross_view_edit(
  edit self,
  state: State,
  span: Span,
  change: Change,
  lens: Lens,
  step: Step,
  alike: Likeness,
) {
  proved require if is_valid(state) {
    is_sound(state, span, change, self)
      and if @cause is none {
        step.event is :view_edit(_)
          and can_cross(state, span, change, self, step)
          and suits(state, span, change, step.before, lens)
          and is_likeness(state, span, step, alike)
      }
  }

  claim if is_valid(state) {
    is_sound(state, span, change, self) and if @cause is none { @point == step.before }
  }

  claim if old @cause is not none { @cause is not none }

  if @cause is not none { return }
  if not alike.covers(change) { return @cross(state, span, change, lens, step) }
  proof if is_valid(state) { can_pass(state, span, change, self, step, alike) }
  @point = step.before
}

// Starts a search, and finishes it if the view's edits don't count for this change.
fn start_search(state: State, span: Span, change: Change, lens: Lens, stayed: Likeness) -> Search {
  proved require if is_valid(state) {
    span.from.revision <= span.to.revision
      and is_change(state, span, change)
      and is_lens(state, span.reading, span.to.revision, lens)
      and stayed.covers(change) == has_stayed(state, span, change)
  }

  claim if is_valid(state) { is_at(state, span, change, result, span.to) }

  var search = new_search(state, span, change, lens)
  if stayed.covers(change) { search.go_back(state, span, change, lens, span.from) }
  search
}

// Returns the cause of each change, or none only if the state isn't valid. The searches go back
// together, so that each of the view's definitions is looked up and made ready once for them all.
pub fn causes_of(state: State, span: Span, changes: [Change]) -> List<Step?> {
  proved require if is_valid(state) { are_changes(state, span, changes) }

  // Every change has a cause.
  claim result.size == changes.size
  claim if is_valid(state) {
    every i, change in changes {
      result[i] is some(cause) and is_cause(state, span, change, cause)
    }
  }

  Span { reading, from, to } = span
  var point = to, lens = reading.lens_at(state, to.revision)

  // If the filter or the grouping is the same at both visits, it's taken to have stayed so.
  stayed = likeness(views.definition_at(state, reading.view, from.revision), lens.definition)
  var searches = changes.map(change => start_search(state, span, change, lens, stayed))
  while searches.any(search => search.cause is none) {
    invariant if is_valid(state) {
      from.revision <= point.revision
        and is_lens(state, reading, point.revision, lens)
        and every i, change in changes { is_at(state, span, change, searches[i], point) }
    }

    edited = timeline.last_view_edit(state, reading.view, from, point.revision)
    start = edited?.after else from
    for at, change in changes {
      invariant if is_valid(state) {
        every i, each in changes {
          is_at(state, span, each, searches[i], if i < at { start } else { point })
        }
      }

      searches[at].go_back(state, span, change, lens, start)
    }

    proof if is_valid(state) and edited is none {
      prove every i, change in changes { searches[i].cause is not none } by {
        is_unsettled_at_first(state, span, change)
      }
    }

    step = edited else break
    point = step.before
    definition = views.definition_at(state, reading.view, point.revision)
    alike = likeness(definition, lens.definition)
    if alike.filter {
      lens.definition = definition
    } else {
      lens = reading.lens_at(state, point.revision)
    }

    for at, change in changes {
      invariant if is_valid(state) {
        every i, each in changes {
          is_at(state, span, each, searches[i], if i < at { point } else { start })
        }
      }

      searches[at].cross_view_edit(state, span, change, lens, step, alike)
    }
  }

  searches.map(search => search.cause)
}
