// Compares causes with those of a model that stops at every edit and every midnight. Unlike
// main.tests, it has weeks and months of any offset, and a clock that can go either way.
import ./definitions { Definition, Grouping }
import ./fields { FieldId }
import ./filters { Comparison, Filter, Period, Unit }
import ./history { Stamp }
import ./membership { Reading }
import ./samples { date, day_at, draft, stamp, text }
import ./values { Value }
import ./views
import ./records

const due = FieldId(0)
const note = FieldId(1)

type Member = ann | bo
type Slot = Int where 0 <= it <= 2
type Day = Int where -20 <= it <= 45  // counted from 2027-03-01
type Ahead = i32 where -2 <= it <= 2

data Term { comparison: Comparison, unit: Unit, ahead: Ahead }
type Layout = flat | by_due | by_urgency

// A view has one of a few filters, so that it often gets an earlier one back.
data Design { filter: Slot, layout: Layout, is_sorted: Bool }

fn Term.filter(self) -> Filter {
  :field(due, :compare_to_period(@comparison, Period { unit: @unit, ahead: @ahead }))
}

fn Design.definition(self, terms: [Term; 2]) -> Definition {
  Definition {
    filter: match @filter {
      0 => terms[0].filter()
      1 => :any_of([terms[0].filter(), :negated(terms[1].filter())])
      else => :all_of([])
    },
    grouping: match @layout {
      :flat => none
      :by_due => Grouping { field: due }
      :by_urgency => Grouping { field: due, by: :urgency }
    },
    sort: if @is_sorted { [definitions.SortTerm { field: note }] } else { [] },
  }
}

type Action = set_due(Member, Slot, Day?) | redefine(Design) | set_clock(Day)
type Actions = List<Action> where it.size <= 16

// Something that was saved: a version of one record, or else of the view.
type Saved = record(Slot, Values) | view(Definition)
data Edit { saved: Saved, day: Int, revision: Int }

// One record and the view, on one day. `event` is what led to them.
data World { values: Values?, definition: Definition, day: Int, event: Text = "" }

fn World.standing(self, is_move: Bool) -> Standing {
  today = day_at(@day)
  if is_move {
    return :grouped(@values.map(values => @definition.group_of(values, today)))
  }

  context = Context { reader: "ann", today }
  :listed(@values is some(values) and @definition.filter.matcher().matches(values, context))
}

fn pass_days(edit worlds: List<World>, until: Int) {
  while worlds.last() is some(last) and last.day != until {
    day = last.day + (until - last.day).sign()
    worlds.push(World { ..last, day, event: "{day_at(day)}" })
  }
}

fn expected_cause(first: World, edits: [Edit], today: Int, slot: Slot, is_move: Bool) -> Text {
  var worlds: List<World> = [first]

  // If the filter or the grouping is the same at both visits, it might as well have stayed so.
  last_saved = edits.filter_map(each => if each.saved is :view(saved) { saved } else { none })
  (was, is_now) = (first.definition, last_saved.last() else first.definition)
  has_stayed = if is_move { was.grouping == is_now.grouping } else { was.filter == is_now.filter }

  for Edit { saved, day, revision } in edits {
    if saved is :view(_) and has_stayed { continue }
    if saved is :record(other, _) and other != slot { continue }
    pass_days(edit worlds, day)
    now = World { ..worlds[worlds.size - 1], event: "edit {revision}" }
    worlds.push(match saved {
      :record(_, values) => World { ..now, values }
      :view(definition) => World { ..now, definition }
    })
  }

  pass_days(edit worlds, today)
  outcome = worlds[worlds.size - 1].standing(is_move)
  last_unlike =
    worlds.find_last_where(world => world.standing(is_move) != outcome) else panic("it's a change")
  worlds[last_unlike + 1].event
}

// A list and a view that actions are played on. Ann last visited at `from`.
data Run { state: State, terms: [Term; 2], from: Point, today: Int = 0, edits: List<Edit> = [] }

fn Run.new(terms: [Term; 2], design: Design, dues: [Day; 2]) -> Run {
  var state = State {}
  views.create(edit state, "v", stamp("ann"), draft(design.definition(terms)))
  for slot, day in dues { set_due(edit state, stamp("bo"), slot, day) }
  from = Point { revision: state.revision, day: day_at(0) }
  Run { state, terms, from }
}

fn set_due(edit state: State, made: Stamp, slot: Slot, day: Day?) {
  patch: records.Patch = Map.of_pairs([(due, day.map(days => Value.date(day_at(days))))])
  if state.record_ids.has("{slot}") {
    records.update(edit state, "{slot}", made, patch)
  } else {
    records.create(edit state, "{slot}", made, patch)
  }
}

fn Run.play(edit self, action: Action) {
  (revision, today) = (@state.revision + 1, "{day_at(@today)}")
  saved: Saved = match action {
    :set_due(by, slot, day) => {
      set_due(edit @state, stamp(by.name, today), slot, day)
      :record(slot, records.current(@state, "{slot}").value)
    }
    :redefine(design) => {
      definition = design.definition(@terms)
      views.update(edit @state, "v", stamp("ann", today), draft(definition))
      :view(definition)
    }
    :set_clock(day) => {
      @today = day
      return
    }
  }

  // An edit that changes nothing isn't saved.
  if @state.revision == revision { @edits.push(Edit { saved, day: @today, revision }) }
}

// Returns what Ann would be told if she came back now.
fn Run.report(self) -> List<(Change, Step)> {
  reading = Reading { view: "v", reader: "ann" }
  to = Point { revision: @state.revision, day: day_at(@today) }
  changes = reports.compare(reading.rows_at(@state, @from), reading.rows_at(@state, to))
  found = causes_of(@state, Span { reading, from: @from, to }, changes)
  expect found.size == changes.size
  List.filled_by(changes.size, at => (changes[at], found[at] else panic("a change has a cause")))
}

test "each cause is the last edit or midnight that made the difference" (
  terms: [Term; 2],
  design: Design,
  dues: [Day; 2],
  actions: Actions,
) {
  var run = Run(terms, design, dues)
  for action in actions {
    run.play(action)
    for (change, step) in run.report() {
      first = World {
        values: records.values_at(run.state, change.row.id, run.from.revision)?.value,
        definition: design.definition(terms),
        day: 0,
      }

      slot = change.row.id.to_int() else panic("an id is its slot")
      expect event_of(step)
        == expected_cause(first, run.edits, run.today, slot, change.kind is :moved(_))
    }
  }
}

fn event_of(step: Step) -> Text {
  if step.event is :new_day { "{step.after.day}" } else { "edit {step.after.revision}" }
}

// Returns the changes and their causes. The view is saved as it first was just before the end.
fn report_after(terms: [Term; 2], design: Design, actions: [Action]) -> List<(Change, Text)> {
  var run = Run(terms, design, [0, 9])
  for action in actions { run.play(action) }
  run.play(:redefine(design))
  run.report().map(((change, step)) => (change, described(step)))
}

// This leaves out the revision, which other saves would change.
fn described(step: Step) -> Text {
  match step.event {
    :record_edit(made) => "{made.by.name} edited it on {made.day}"
    :view_edit(_) => "the view was edited"
    :new_day => "{step.after.day} began"
  }
}

test "if my view is the same at both visits, its edits between them change nothing" (
  terms: [Term; 2],
  design: Design,
  actions: Actions,
) {
  expect report_after(terms, design, actions)
    == report_after(terms, design, actions.filter(action => action is not :redefine(_)))
}

test "a change still has a cause if the clock was set back, or far ahead" {
  var state = State {}
  due_today = Definition {
    filter: :field(0, :compare_to_period(:equal, Period { unit: :day, ahead: 0 })),
  }

  views.create(edit state, "v", stamp("ann"), draft(due_today, is_shared: false))
  records.create(
    edit state,
    "r",
    stamp("ann"),
    Map.of_pairs([(FieldId(0), some(Value.date(date("2027-03-01"))))]),
  )
  from = Point { revision: state.revision, day: date("2027-03-01") }
  records.update(
    edit state,
    "r",
    stamp("bo", "2037-01-01"),
    Map.of_pairs([(FieldId(1), some(text("a")))]),
  )
  to = Point { revision: state.revision, day: date("2027-02-20") }

  reading = Reading { view: "v", reader: "ann" }
  [change] = reports.compare(reading.rows_at(state, from), reading.rows_at(state, to))
    else panic("one change")
  step = causes_of(state, Span { reading, from, to }, [change])[0] else panic("it has a cause")
  expect change.kind is :left and step.event is :new_day and step.after.day == date("2027-02-28")
}
