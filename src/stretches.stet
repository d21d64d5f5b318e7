// A view's edits cut the time between two visits into stretches, in each of which it has one
// definition. There can be any number of them, so they're found one at a time, newest first.
import ./history
import ./membership { Lens, Point, Span, is_lens }
import ./reports { Change }
import ./state { State }
import ./timeline { Step }
import ./views

// The edit of the view that ended a stretch.
pub data Ending { step: Step, alters_filter: Bool, alters_grouping: Bool }

// Returns whether it altered the part of the view that this change is about.
pub fn Ending.bears_on(self, change: Change) -> Bool {
  if change.kind is :moved(_) { @alters_grouping } else { @alters_filter }
}

pub data Stretch {
  lens: Lens,
  beginning: Step?,  // none if it reaches back to the earlier visit
  ending: Ending?,   // none if it lasts until the later visit
}

pub fn Stretch.start(self, span: Span) -> Point { @beginning?.after else span.from }

spec fn Stretch.end(self, span: Span) -> Point { @ending?.step.before else span.to }

pub fn last(state: State, span: Span) -> Stretch {
  claim result.ending is none
  claim if span.from.revision <= span.to.revision { is_stretch(state, span, result) }

  Span { reading, from, to } = span
  Stretch {
    lens: reading.lens_at(state, to.revision),
    beginning: timeline.last_view_edit(state, reading.view, from, to.revision),
    ending: none,
  }
}

// Returns the stretch before this one, or none if this is the first.
pub fn Stretch.previous(take self, state: State, span: Span) -> Stretch? {
  claim (result is none) == (old @beginning is none)
  claim if result is some(earlier) and is_stretch(state, span, old self) {
    is_stretch(state, span, earlier) and earlier.ending?.step == old @beginning
  }

  step = try @beginning
  (reading, revision) = (span.reading, step.before.revision)
  definition = views.definition_at(state, reading.view, revision)
  ending = Ending {
    step,
    alters_filter: definition.filter != @lens.definition.filter,
    alters_grouping: definition.grouping != @lens.definition.grouping,
  }

  proof if is_stretch(state, span, self) {
    history.quiet_keeps_latest(
      state.definitions,
      reading.view,
      step.after.revision,
      @end(span).revision,
    )
  }

  // A long filter is slow to make ready, and many edits only alter the sort. So the matcher is
  // kept for as long as the filter is the same.
  lens = if ending.alters_filter {
    reading.lens_at(state, revision)
  } else {
    Lens { ..take @lens, definition }
  }

  Stretch {
    lens,
    beginning: timeline.last_view_edit(state, reading.view, span.from, revision),
    ending,
  }
}

// The view has the lens's definition from the stretch's start to its end.
pub spec fn is_stretch(state: State, span: Span, stretch: Stretch) -> Bool {
  (start, end) = (stretch.start(span).revision, stretch.end(span).revision)
  start <= end
    and is_lens(state, span.reading, end, stretch.lens)
    and history.is_quiet(state.definitions, span.reading.view, start, end)
    and (if stretch.beginning is some(step) { is_view_edit(state, span, step) })
    and if stretch.ending is some(ending) { is_ending(state, span, ending) }
}

spec fn is_view_edit(state: State, span: Span, step: Step) -> Bool {
  Step { event, before, after } = step
  event is :view_edit(stamp)
    and state.definitions.row((span.reading.view, after.revision))?.stamp == stamp
    and span.from.revision <= before.revision
    and before.revision + 1 == after.revision
    and before.day == stamp.day
    and after.day == stamp.day
}

pub spec fn is_ending(state: State, span: Span, ending: Ending) -> Bool {
  is_view_edit(state, span, ending.step)
    and history.latest(state.definitions, span.reading.view, ending.step.before.revision)
      is some(was)
    and history.latest(state.definitions, span.reading.view, ending.step.after.revision)
      is some(now)
    and ending.alters_filter == (was.value.filter != now.value.filter)
    and ending.alters_grouping == (was.value.grouping != now.value.grouping)
}
