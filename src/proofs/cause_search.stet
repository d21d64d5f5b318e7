// What a search knows as it goes, and why it may skip what it does.
part of cause_search

// The search has found the cause, or else nothing after its point has made a difference.
spec fn is_sound(state: State, span: Span, change: Change, search: Search) -> Bool {
  if search.cause is some(cause) { return is_cause(state, span, change, cause) }
  revision = search.point.revision
  span.from.revision <= revision
    and search.ignores_view_edits == has_stayed(state, span, change)
    and is_settled(state, span, change, search.point)
    and standing_then(state, span, change, span.to) == search.outcome
    and history.is_version_at(state.record_versions, change.row.id, revision, search.version)
    and search.steady.has(search.point.day)
    and every day: Date {
      if search.steady.has(day) {
        standing_then(state, span, change, Point { revision, day }) == search.outcome
      }
    }
}

// It has found the cause, or else is about to enter the stretch, from its later end.
spec fn has_reached(
  state: State,
  span: Span,
  change: Change,
  search: Search,
  stretch: Stretch,
) -> Bool {
  is_sound(state, span, change, search)
    and if search.cause is none {
      match stretch.ending {
        some(ending) => search.point == ending.step.after and not search.ignores_view_edits
        none => search.point == span.to
      }
    }
}

// It has found the cause, or else there's an earlier stretch for it to enter.
spec fn has_passed(
  state: State,
  span: Span,
  change: Change,
  search: Search,
  stretch: Stretch,
) -> Bool {
  is_sound(state, span, change, search)
    and if search.cause is none {
      stretch.beginning?.after == search.point and not search.ignores_view_edits
    }
}

spec fn suits(state: State, span: Span, change: Change, point: Point, lens: Lens) -> Bool {
  is_lens(state, span.reading, defined_at(state, span, change, point.revision), lens)
}

spec fn can_cross(state: State, span: Span, change: Change, search: Search, step: Step) -> Bool {
  search.cause is none
    and is_sound(state, span, change, search)
    and search.point == step.after
    and is_real(state, subject_of(state, span, change), span.from, step)
}

spec fn can_go_back(
  state: State,
  span: Span,
  change: Change,
  search: Search,
  lens: Lens,
  start: Point,
) -> Bool {
  subject = subject_of(state, span, change)
  is_sound(state, span, change, search)
    and if search.cause is none {
      is_start(state, subject, span.from, start)
        and start.revision <= search.point.revision
        and timeline.view_is_quiet(state, subject, start.revision, search.point.revision)
        and suits(state, span, change, start, lens)
    }
}

// A search may go straight to any of its steady days that's on the way to the last edit.
proof fn can_skip(
  state: State,
  span: Span,
  change: Change,
  search: Search,
  stop: Point,
  point: Point,
) {
  require search.cause is none, is_sound(state, span, change, search)
  require is_start(state, subject_of(state, span, change), span.from, stop)
  require nothing_happens(
    state,
    subject_of(state, span, change),
    Point { ..stop, day: search.point.day },
    search.point,
  )
  require point.revision == stop.revision, search.steady.has(point.day)
  require is_between(point.day, stop.day, search.point.day)
  claim is_sound(state, span, change, Search { ..search, point })

  causes.same_definition(state, span, change, stop.revision, search.point.revision)
  history.quiet_keeps_latest(
    state.record_versions, change.row.id, stop.revision, search.point.revision,
  )

  causes.settled_before_lull(
    state,
    span,
    change,
    Point { ..stop, day: search.point.day },
    search.point,
  )
  causes.settled_before_midnights(state, span, change, stop, point.day, search.point.day)
}

// A search may pass over an edit of the view that left its part alone.
proof fn can_pass(state: State, span: Span, change: Change, search: Search, ending: Ending) {
  require is_ending(state, span, ending), not ending.bears_on(change)
  require can_cross(state, span, change, search, ending.step)
  claim is_sound(state, span, change, Search { ..search, point: ending.step.before })

  Step { before, after, .. } = ending.step
  history.quiet_keeps_latest(state.record_versions, change.row.id, before.revision, after.revision)
  prove every day: Date {
    not differs(state, span, change, Point { ..before, day }, Point { ..after, day })
  }

  causes.settled_before_step(state, span, change, ending.step)
}
