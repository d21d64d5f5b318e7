// The lemmas for causes.stet.
part of causes

// If none of the steps after the first `count` makes a difference, then they make none together.
proof fn stays_the_same(
  state: State,
  reading: Reading,
  change: Change,
  from: Point,
  to: Point,
  steps: [Step],
  count: Int,
) {
  require is_timeline(state, reading.view, change.row.id, from, to, steps), 0 <= count <= steps.size
  require every j in count..steps.size {
    not differs(state, reading, change, steps[j].before, steps[j].after)
  }

  claim not differs(state, reading, change, timeline.reached(from, steps, count), to)
  decreases steps.size - count

  start = timeline.reached(from, steps, count)
  if count == steps.size {
    // Nothing happens after the last step.
    nothing_differs(state, reading, change, start, to)
  } else {
    nothing_differs(state, reading, change, start, steps[count].before)
    stays_the_same(state, reading, change, from, to, steps, count + 1)
  }
}

proof fn nothing_differs(state: State, reading: Reading, change: Change, from: Point, to: Point) {
  require nothing_happens(state, reading.view, change.row.id, from, to)
  claim not differs(state, reading, change, from, to)

  history.quiet_keeps_latest(state.record_versions, change.row.id, from.revision, to.revision)
  history.quiet_keeps_latest(state.definitions, reading.view, from.revision, to.revision)
}

proof fn is_between(
  state: State,
  view: Text,
  record: Text,
  from: Point,
  to: Point,
  steps: [Step],
  at: Int,
) {
  require is_timeline(state, view, record, from, to, steps), 0 <= at < steps.size
  claim from.revision <= steps[at].before.revision and steps[at].after.revision <= to.revision

  prove every i in 0..steps.size { from.revision <= steps[i].before.revision }
  prove every i in 0..steps.size { steps[steps.size - 1 - i].after.revision <= to.revision }
}
