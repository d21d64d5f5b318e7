// Lemmas that carry `is_settled` back in time, from the later visit.
part of causes

pub proof fn is_unsettled_at_first(state: State, span: Span, change: Change) {
  require is_change(state, span, change)
  claim not is_settled(state, span, change, span.from)
}

pub proof fn settled_at_the_end(state: State, span: Span, change: Change) {
  claim is_settled(state, span, change, span.to)

  prove makes_no_difference(state, span, change, span.to, Later { steps: [] })
}

pub proof fn settled_before_step(state: State, span: Span, change: Change, step: Step) {
  require is_real(state, subject_of(state, span, change), span.from, step)
  require is_settled(state, span, change, step.after)
  require not differs(state, span, change, step.before, step.after)
  claim is_settled(state, span, change, step.before)

  prove every later: Later {
    if makes_no_difference(state, span, change, step.after, later) {
      makes_no_difference(state, span, change, step.before, Later { steps: later.steps + [step] })
    }
  }
}

pub proof fn same_definition(state: State, span: Span, change: Change, from: Int, to: Int) {
  require Int.min_value() <= from <= to <= Int.max_value()
  require timeline.view_is_quiet(state, subject_of(state, span, change), from, to)
  claim identical(
    history.latest(state.definitions, span.reading.view, defined_at(state, span, change, from)),
    history.latest(state.definitions, span.reading.view, defined_at(state, span, change, to)),
  )
}

pub proof fn settled_before_lull(state: State, span: Span, change: Change, from: Point, to: Point) {
  require nothing_happens(state, subject_of(state, span, change), from, to)
  require is_settled(state, span, change, to)
  claim is_settled(state, span, change, from)

  same_definition(state, span, change, from.revision, to.revision)
  history.quiet_keeps_latest(state.record_versions, change.row.id, from.revision, to.revision)
}

// `first` and `last` are days on the way from `start`, and no midnight between them matters.
pub proof fn settled_before_midnights(
  state: State,
  span: Span,
  change: Change,
  start: Point,
  first: Date,
  last: Date,
) {
  require is_start(state, subject_of(state, span, change), span.from, start)
  require is_between(first, start.day, last)
  require is_settled(state, span, change, Point { ..start, day: last })
  require every day: Date {
    if is_between(day, first, last) {
      not differs(state, span, change, Point { ..start, day }, span.to)
    }
  }

  claim is_settled(state, span, change, Point { ..start, day: first })
  decreases timeline.days_apart(first, last)

  if first != last {
    step = timeline.last_midnight(start, last)
    settled_before_step(state, span, change, step)
    settled_before_midnights(state, span, change, start, first, step.before.day)
  }
}
