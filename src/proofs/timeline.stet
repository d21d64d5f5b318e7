// The lemmas for timeline.stet.
part of timeline

proof fn add_midnights(
  state: State,
  view: Text,
  record: Text,
  from: Point,
  steps: [Step],
  days: [Step],
  last_day: Date,
) {
  require leads_on(state, view, record, from, steps), steps.last()?.event != :new_day
  require every i, step in days {
    is_midnight(reached(from, steps, steps.size), last_day, i, step)
      and step.before == reached(reached(from, steps, steps.size), days, i)
  }

  claim leads_on(state, view, record, from, steps + days)
  claim reached(from, steps + days, steps.size + days.size)
    == reached(reached(from, steps, steps.size), days, days.size)
}

proof fn add_edit(state: State, view: Text, record: Text, from: Point, steps: [Step], step: Step) {
  require leads_on(state, view, record, from, steps), step.event is not :new_day
  require is_real(state, view, record, step)
  require nothing_happens(state, view, record, reached(from, steps, steps.size), step.before)
  claim leads_on(state, view, record, from, steps + [step])
}
