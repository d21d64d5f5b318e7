// Finding the cause of each change in a report. causes.stet says what a cause is.
//
// A search starts at the later visit, and goes back a step at a time until the record's standing
// is different.
part proofs/cause_search

import time { Date }
import ./causes {
  Standing, are_changes, defined_at, differs, has_stayed, is_cause, is_change, is_settled,
  standing_then, subject_of,
}
import ./days { Days, is_between }
import ./filters { Context }
import ./history
import ./invariants { is_valid }
import ./membership { Lens, Point, Span, is_lens }
import ./records { FoundRecord }
import ./reports { Change }
import ./state { State }
import ./stretches { Ending, Stretch, is_ending, is_stretch }
import ./timeline { Step, is_real, is_start, nothing_happens }
import ./values { Values }
import ./views

// Returns the cause of each change, or none only if the state isn't valid. The searches go back
// together, so that each of the view's definitions is looked up and made ready once for them all.
pub fn causes_of(state: State, span: Span, changes: [Change]) -> List<Step?> {
  proved require if is_valid(state) { are_changes(state, span, changes) }

  // Every change has a cause.
  claim result.size == changes.size
  claim if is_valid(state) {
    every i, change in changes {
      result[i] is some(cause) and is_cause(state, span, change, cause)
    }
  }

  var stretch = stretches.last(state, span)
  was = views.definition_at(state, span.reading.view, span.from.revision)
  now = stretch.lens.definition
  (filter_stayed, grouping_stayed) = (was.filter == now.filter, was.grouping == now.grouping)
  var searches = changes.map(change => {
    ignores_view_edits = if change.kind is :moved(_) { grouping_stayed } else { filter_stayed }
    Search(state, span, change, stretch.lens, ignores_view_edits)
  })

  // Without this step, the loop's proof needs a long search.
  prove if is_valid(state) {
    every i, change in changes { has_reached(state, span, change, searches[i], stretch) }
  }

  loop {
    invariant if is_valid(state) {
      is_stretch(state, span, stretch)
        and every i, change in changes { has_reached(state, span, change, searches[i], stretch) }
    }

    for at, change in changes {
      invariant if is_valid(state) {
        every i, each in changes {
          if i < at {
            has_passed(state, span, each, searches[i], stretch)
          } else {
            has_reached(state, span, each, searches[i], stretch)
          }
        }
      }

      searches[at].go_through(state, span, change, stretch)
    }

    if searches.all(search => search.cause is not none) { break }
    stretch = stretch.previous(state, span) else break
  }

  searches.map(search => search.cause)
}

// The search for one change's cause.
data Search {
  outcome: Standing,  // at the later visit

  // The filter, or for a move the grouping, is the same at both visits.
  ignores_view_edits: Bool,

  point: Point,  // Nothing after this has made a difference.

  // The record's version at `point`, and the days on which it would have the same standing.
  version: FoundRecord?,
  steady: Days,

  cause: Step? = none,
}

// Starts at the later visit, which the lens is from.
fn Search.new(
  state: State,
  span: Span,
  change: Change,
  lens: Lens,
  ignores_view_edits: Bool,
) -> Search {
  claim if span.from.revision <= span.to.revision
      and is_lens(state, span.reading, span.to.revision, lens)
      and ignores_view_edits == has_stayed(state, span, change) {
    result.cause is none and result.point == span.to and is_sound(state, span, change, result)
  }

  proof causes.settled_at_the_end(state, span, change)
  point = span.to
  version = history.version_at(state.record_versions, change.row.id, point.revision)
  values = version?.value
  Search {
    outcome: standing_of(change, lens, values, point.day),
    ignores_view_edits,
    point,
    version,
    steady: steady_days(change, lens, values, point.day),
  }
}

// Goes back until it finds the cause or reaches the stretch's start.
fn Search.go_through(edit self, state: State, span: Span, change: Change, stretch: Stretch) {
  proved require if is_valid(state) {
    is_change(state, span, change)
      and is_stretch(state, span, stretch)
      and has_reached(state, span, change, self, stretch)
  }

  claim if is_valid(state) { has_passed(state, span, change, self, stretch) }

  if @cause is none and stretch.ending is some(ending) {
    @cross(state, span, change, stretch, ending.step)
  }

  // If the view's edits don't count, its last stretch might as well be the only one.
  start = if @ignores_view_edits { span.from } else { stretch.start(span) }
  proof if is_valid(state) {
    causes.is_unsettled_at_first(state, span, change)
    if @cause is none {
      causes.same_definition(state, span, change, start.revision, @point.revision)
    }
  }

  while @cause is none {
    invariant if is_valid(state) { can_go_back(state, span, change, self, stretch.lens, start) }

    edited = timeline.record_edit(@version, start)
    stop = edited?.after else start

    // A mark may be years old, so skip the midnights that can't make a difference.
    reached = Point { revision: stop.revision, day: @steady.nearest(stop.day) }
    proof if is_valid(state) { can_skip(state, span, change, self, stop, reached) }
    @point = reached

    step = if reached.day != stop.day {
      timeline.last_midnight(stop, reached.day)
    } else {
      edited else return
    }

    proof if is_valid(state) {
      causes.same_definition(state, span, change, start.revision, step.before.revision)
    }

    @cross(state, span, change, stretch, step)
  }
}

// Goes back over a step, unless it's the cause. The stretch is the one just before it.
// It's inline because an inbox may call it for each change and each of the view's edits.
inline fn Search.cross(
  edit self,
  state: State,
  span: Span,
  change: Change,
  stretch: Stretch,
  step: Step,
) {
  proved require if is_valid(state) {
    can_cross(state, span, change, self, step)
      and suits(state, span, change, step.before, stretch.lens)
      and if step.event is :view_edit(_) {
        stretch.ending is some(ending) and ending.step == step and is_ending(state, span, ending)
      }
  }

  claim if is_valid(state) {
    is_sound(state, span, change, self) and if @cause is none { @point == step.before }
  }

  match step.event {
    :new_day => {}
    :record_edit(_) =>
      @version = history.version_at(state.record_versions, change.row.id, step.before.revision)

    // Trying the record again is slow, and a view can be saved any number of times.
    :view_edit(_) => if stretch.ending is some(ending) and not ending.bears_on(change) {
      proof if is_valid(state) { can_pass(state, span, change, self, ending) }
      @point = step.before
      return
    }
  }

  values = @version?.value
  prove if is_valid(state) {
    history.is_version_at(state.record_versions, change.row.id, step.before.revision, @version)
  }

  standing = standing_of(change, stretch.lens, values, step.before.day)
  prove if is_valid(state) { standing_then(state, span, change, step.before) == standing }
  if standing != @outcome {
    @cause = step
  } else {
    proof if is_valid(state) { causes.settled_before_step(state, span, change, step) }
    @point = step.before
    @steady = steady_days(change, stretch.lens, values, step.before.day)
  }
}

fn standing_of(change: Change, lens: Lens, record: Frozen<Values>?, day: Date) -> Standing {
  match change.kind {
    :arrived | :left => :listed(record is some(values) and lens.matches(values, day))
    :moved(_) => :grouped(record.map(values => lens.definition.group_of(values, day)))
  }
}

// Returns some days around `day` on which the standing is the same.
fn steady_days(change: Change, lens: Lens, record: Frozen<Values>?, day: Date) -> Days {
  values = record else return Days {}
  match change.kind {
    :arrived | :left =>
      lens.matcher.steady_days(values, Context { reader: lens.reader, today: day })
    :moved(_) => lens.definition.steady_group_days(values, day)
  }
}
