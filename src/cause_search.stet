// Finding the cause of each change in a report. causes.stet says what a cause is.
part proofs/cause_search

import time { Date }
import ./causes {
  Standing, are_changes, defined_at, differs, has_stayed, is_cause, is_change, is_settled,
  standing_then, subject_of,
}
import ./days { Days, is_between }
import ./definitions { Definition }
import ./filters { Context }
import ./history
import ./invariants { is_valid }
import ./membership { Lens, Point, Span, is_lens }
import ./records { FoundRecord }
import ./reports { Change }
import ./state { State }
import ./timeline { Step, is_real, is_start, nothing_happens }
import ./values { Values }
import ./views

fn standing_of(change: Change, lens: Lens, record: Frozen<Values>?, day: Date) -> Standing {
  match change.kind {
    :arrived | :left => :listed(record is some(values) and lens.matches(values, day))
    :moved(_) => :grouped(record.map(values => lens.definition.group_of(values, day)))
  }
}

// Returns some days around `day` on which the standing is the same.
fn steady_days(change: Change, lens: Lens, record: Frozen<Values>?, day: Date) -> Days {
  values = record else return Days {}
  match change.kind {
    :arrived | :left =>
      lens.matcher.steady_days(values, Context { reader: lens.reader, today: day })
    :moved(_) => lens.definition.steady_group_days(values, day)
  }
}

// Which parts two definitions have in common.
data Likeness { filter: Bool, grouping: Bool }

fn likeness(one: Definition, other: Definition) -> Likeness {
  Likeness { filter: one.filter == other.filter, grouping: one.grouping == other.grouping }
}

// Returns whether they have the part that this change is about in common.
fn Likeness.covers(self, change: Change) -> Bool {
  if change.kind is :moved(_) { @grouping } else { @filter }
}

// The search for one change's cause, which goes back in time from the later visit.
data Search {
  outcome: Standing,  // at the later visit
  point: Point,       // Nothing after this has made a difference.

  // The record's version at `point`, and the days on which it would have the same standing.
  version: FoundRecord?,
  steady: Days,

  cause: Step? = none,
}

fn new_search(state: State, span: Span, change: Change, lens: Lens) -> Search {
  claim if span.from.revision <= span.to.revision
      and is_lens(state, span.reading, span.to.revision, lens) {
    result.cause is none and result.point == span.to and is_sound(state, span, change, result)
  }

  proof causes.settled_at_the_end(state, span, change)
  point = span.to
  version = history.version_at(state.record_versions, change.row.id, point.revision)
  values = version?.value
  Search {
    outcome: standing_of(change, lens, values, point.day),
    point,
    version,
    steady: steady_days(change, lens, values, point.day),
  }
}

// Goes back over a step, unless it's the cause. The lens is from just before it.
fn Search.cross(edit self, state: State, span: Span, change: Change, lens: Lens, step: Step) {
  proved require if is_valid(state) {
    can_cross(state, span, change, self, step) and suits(state, span, change, step.before, lens)
  }

  claim if is_valid(state) {
    is_sound(state, span, change, self) and if @cause is none { @point == step.before }
  }

  if step.event is :record_edit(_) {
    @version = history.version_at(state.record_versions, change.row.id, step.before.revision)
  }

  values = @version?.value
  prove if is_valid(state) {
    history.is_version_at(state.record_versions, change.row.id, step.before.revision, @version)
  }

  standing = standing_of(change, lens, values, step.before.day)
  prove if is_valid(state) { standing_then(state, span, change, step.before) == standing }
  if standing != @outcome {
    @cause = step
  } else {
    proof if is_valid(state) { causes.settled_before_step(state, span, change, step) }
    @point = step.before
    @steady = steady_days(change, lens, values, step.before.day)
  }
}

// Goes back over the record's edits and the midnights, until it finds the cause or reaches `start`.
// The view is as the lens has it for all of that time.
fn Search.go_back(edit self, state: State, span: Span, change: Change, lens: Lens, start: Point) {
  proved require if is_valid(state) { can_go_back(state, span, change, self, lens, start) }
  claim if is_valid(state) {
    is_sound(state, span, change, self) and if @cause is none { @point == start }
  }

  claim if old @cause is not none { @cause is not none }

  while @cause is none {
    invariant if is_valid(state) { can_go_back(state, span, change, self, lens, start) }

    edited = timeline.record_edit(@version, start)
    stop = edited?.after else start

    // A mark may be years old, so skip the midnights that can't make a difference.
    reached = Point { revision: stop.revision, day: @steady.nearest(stop.day) }
    proof if is_valid(state) { can_skip(state, span, change, self, stop, reached) }
    @point = reached

    step = if reached.day != stop.day {
      timeline.last_midnight(stop, reached.day)
    } else {
      edited else return
    }

    proof if is_valid(state) {
      causes.same_definition(state, span, change, start.revision, step.before.revision)
    }

    @cross(state, span, change, lens, step)
  }
}

// Like `cross`, but it doesn't try the record again if the edit left this change's part alone.
fn Search.cross_view_edit(
  edit self,
  state: State,
  span: Span,
  change: Change,
  lens: Lens,
  step: Step,
  alike: Likeness,
) {
  proved require if is_valid(state) {
    is_sound(state, span, change, self)
      and if @cause is none {
        step.event is :view_edit(_)
          and can_cross(state, span, change, self, step)
          and suits(state, span, change, step.before, lens)
          and is_likeness(state, span, step, alike)
      }
  }

  claim if is_valid(state) {
    is_sound(state, span, change, self) and if @cause is none { @point == step.before }
  }

  claim if old @cause is not none { @cause is not none }

  if @cause is not none { return }
  if not alike.covers(change) { return @cross(state, span, change, lens, step) }
  proof if is_valid(state) { can_pass(state, span, change, self, step, alike) }
  @point = step.before
}

// Starts a search, and finishes it if the view's edits don't count for this change.
fn start_search(state: State, span: Span, change: Change, lens: Lens, stayed: Likeness) -> Search {
  proved require if is_valid(state) {
    span.from.revision <= span.to.revision
      and is_change(state, span, change)
      and is_lens(state, span.reading, span.to.revision, lens)
      and stayed.covers(change) == has_stayed(state, span, change)
  }

  claim if is_valid(state) { is_at(state, span, change, result, span.to) }

  var search = new_search(state, span, change, lens)
  if stayed.covers(change) { search.go_back(state, span, change, lens, span.from) }
  search
}

// Returns the cause of each change, or none only if the state isn't valid. The searches go back
// together, so that each of the view's definitions is looked up and made ready once for them all.
pub fn causes_of(state: State, span: Span, changes: [Change]) -> List<Step?> {
  proved require if is_valid(state) { are_changes(state, span, changes) }

  // Every change has a cause.
  claim result.size == changes.size
  claim if is_valid(state) {
    every i, change in changes {
      result[i] is some(cause) and is_cause(state, span, change, cause)
    }
  }

  Span { reading, from, to } = span
  var point = to, lens = reading.lens_at(state, to.revision)

  // If the filter or the grouping is the same at both visits, it's taken to have stayed so.
  stayed = likeness(views.definition_at(state, reading.view, from.revision), lens.definition)
  var searches = changes.map(change => start_search(state, span, change, lens, stayed))
  while searches.any(search => search.cause is none) {
    invariant if is_valid(state) {
      from.revision <= point.revision
        and is_lens(state, reading, point.revision, lens)
        and every i, change in changes { is_at(state, span, change, searches[i], point) }
    }

    edited = timeline.last_view_edit(state, reading.view, from, point.revision)
    start = edited?.after else from
    for at, change in changes {
      invariant if is_valid(state) {
        every i, each in changes {
          is_at(state, span, each, searches[i], if i < at { start } else { point })
        }
      }

      searches[at].go_back(state, span, change, lens, start)
    }

    proof if is_valid(state) and edited is none {
      prove every i, change in changes { searches[i].cause is not none } by {
        causes.is_unsettled_at_first(state, span, change)
      }
    }

    step = edited else break
    point = step.before
    definition = views.definition_at(state, reading.view, point.revision)
    alike = likeness(definition, lens.definition)
    if alike.filter {
      lens.definition = definition
    } else {
      lens = reading.lens_at(state, point.revision)
    }

    for at, change in changes {
      invariant if is_valid(state) {
        every i, each in changes {
          is_at(state, span, each, searches[i], if i < at { point } else { start })
        }
      }

      searches[at].cross_view_edit(state, span, change, lens, step, alike)
    }
  }

  searches.map(search => search.cause)
}
