import ./definitions { Definition, Grouping }
import ./fields { FieldId }
import ./filters { Comparison, Filter, Period, Unit }
import ./membership { Reading }
import ./samples { date, day_at, draft, stamp, text }
import ./values { Value }
import ./views
import ./records

test "a change still has a cause if the clock was set back, or far ahead" {
  var state = State {}
  due_today = Definition {
    filter: :field(0, :compare_to_period(:equal, Period { unit: :day, ahead: 0 })),
  }

  views.create(edit state, "v", stamp("ann"), draft(due_today, is_shared: false))
  records.create(
    edit state,
    "r",
    stamp("ann"),
    Map.of_pairs([(FieldId(0), some(Value.date(date("2027-03-01"))))]),
  )
  from = Point { revision: state.revision, day: date("2027-03-01") }
  records.update(
    edit state,
    "r",
    stamp("bo", "2037-01-01"),
    Map.of_pairs([(FieldId(1), some(text("a")))]),
  )
  to = Point { revision: state.revision, day: date("2027-02-20") }

  reading = Reading { view: "v", reader: "ann" }
  [change] = reports.compare(reading.rows_at(state, from), reading.rows_at(state, to))
    else panic("one change")
  step = causes_of(state, Span { reading, from, to }, [change])[0] else panic("it has a cause")
  expect change.kind is :left and step.event is :new_day and step.after.day == date("2027-02-28")
}

// The rest compares causes with those of a model that stops at every edit and every midnight.
// Unlike main.tests, it has weeks and months of any offset, and a clock that can go either way.

const due = FieldId(0)
const note = FieldId(1)

type Member = ann | bo
type Slot = Int where 0 <= it <= 2
type Day = Int where -20 <= it <= 45  // counted from 2027-03-01
type Ahead = i32 where -2 <= it <= 2

data Term { comparison: Comparison, unit: Unit, ahead: Ahead }
type Layout = flat | by_due | by_urgency

// A view has one of a few filters, so that it often gets an earlier one back.
data Design { filter: Slot, layout: Layout, is_sorted: Bool }

fn Term.filter(self) -> Filter {
  :field(due, :compare_to_period(@comparison, Period { unit: @unit, ahead: @ahead }))
}

fn Design.definition(self, terms: [Term; 2]) -> Definition {
  Definition {
    filter: match @filter {
      0 => terms[0].filter()
      1 => :any_of([terms[0].filter(), :negated(terms[1].filter())])
      else => :all_of([])
    },
    grouping: match @layout {
      :flat => none
      :by_due => Grouping { field: due }
      :by_urgency => Grouping { field: due, by: :urgency }
    },
    sort: if @is_sorted { [definitions.SortTerm { field: note }] } else { [] },
  }
}

type Action = set_due(Member, Slot, Day?) | redefine(Design) | set_clock(Day)
type Actions = List<Action> where it.size <= 16

// Something that was saved: a version of one record, or else of the view.
type Saved = record(Slot, Values) | view(Definition)
data Edit { saved: Saved, day: Int, revision: Int }

// One record and the view, on one day. `event` is what led to them.
data World { values: Values?, definition: Definition, day: Int, event: Text = "" }

fn World.standing(self, is_move: Bool) -> Standing {
  today = day_at(@day)
  if is_move {
    return :grouped(@values.map(values => @definition.group_of(values, today)))
  }

  context = Context { reader: "ann", today }
  :listed(@values is some(values) and @definition.filter.matcher().matches(values, context))
}

fn pass_days(edit worlds: List<World>, until: Int) {
  while worlds.last() is some(last) and last.day != until {
    day = last.day + (until - last.day).sign()
    worlds.push(World { ..last, day, event: "{day_at(day)}" })
  }
}

fn expected_cause(first: World, edits: [Edit], today: Int, slot: Slot, is_move: Bool) -> Text {
  var worlds: List<World> = [first]

  // If the filter or the grouping is the same at both visits, it might as well have stayed so.
  last_saved = edits.filter_map(each => if each.saved is :view(saved) { saved } else { none })
  (was, is_now) = (first.definition, last_saved.last() else first.definition)
  has_stayed = if is_move { was.grouping == is_now.grouping } else { was.filter == is_now.filter }

  for Edit { saved, day, revision } in edits {
    if saved is :view(_) and has_stayed { continue }
    if saved is :record(other, _) and other != slot { continue }
    pass_days(edit worlds, day)
    now = World { ..worlds[worlds.size - 1], event: "edit {revision}" }
    worlds.push(match saved {
      :record(_, values) => World { ..now, values }
      :view(definition) => World { ..now, definition }
    })
  }

  pass_days(edit worlds, today)
  outcome = worlds[worlds.size - 1].standing(is_move)
  last_unlike =
    worlds.find_last_where(world => world.standing(is_move) != outcome) else panic("it's a change")
  worlds[last_unlike + 1].event
}

fn set_due(edit state: State, by: Member, slot: Slot, day: Day?, today: Int) {
  patch: records.Patch = Map.of_pairs([(due, day.map(days => Value.date(day_at(days))))])
  made = stamp(by.name, "{day_at(today)}")
  if state.record_ids.has("{slot}") {
    records.update(edit state, "{slot}", made, patch)
  } else {
    records.create(edit state, "{slot}", made, patch)
  }
}

test "each cause is the last edit or midnight that made the difference" (
  terms: [Term; 2],
  design: Design,
  dues: [Day; 2],
  actions: Actions,
) {
  var state = State {}, today = 0, edits = List<Edit>()
  views.create(edit state, "v", stamp("ann"), draft(design.definition(terms)))
  for slot, day in dues { set_due(edit state, :bo, slot, day, today) }
  from = Point { revision: state.revision, day: day_at(today) }
  reading = Reading { view: "v", reader: "ann" }

  for action in actions {
    revision = state.revision + 1
    match action {
      :set_due(by, slot, day) => {
        set_due(edit state, by, slot, day, today)
        saved: Saved = :record(slot, records.current(state, "{slot}").value)
        if state.revision == revision { edits.push(Edit { saved, day: today, revision }) }
      }
      :redefine(next) => {
        definition = next.definition(terms)
        views.update(edit state, "v", stamp("ann", "{day_at(today)}"), draft(definition))
        saved: Saved = :view(definition)
        if state.revision == revision { edits.push(Edit { saved, day: today, revision }) }
      }
      :set_clock(day) => today = day
    }

    to = Point { revision: state.revision, day: day_at(today) }
    changes = reports.compare(reading.rows_at(state, from), reading.rows_at(state, to))
    expected = changes.map(change => {
      first = World {
        values: records.values_at(state, change.row.id, from.revision)?.value,
        definition: design.definition(terms),
        day: 0,
      }

      slot = change.row.id.to_int() else panic("an id is its slot")
      expected_cause(first, edits, today, slot, change.kind is :moved(_))
    })

    expect causes_of(state, Span { reading, from, to }, changes).map(event_of) == expected
  }
}

fn event_of(cause: Step?) -> Text {
  step = cause else return "no cause"
  if step.event is :new_day { "{step.after.day}" } else { "edit {step.after.revision}" }
}

// Returns the changes and their causes. The view is saved as it first was just before the end.
fn report_after(first: Definition, terms: [Term; 2], actions: [Action]) -> List<(Change, Text)> {
  var state = State {}, today = 0
  views.create(edit state, "v", stamp("ann"), draft(first))
  for slot in 0..2 { set_due(edit state, :bo, slot, slot * 9, today) }
  from = Point { revision: state.revision, day: day_at(today) }
  for action in actions {
    made = stamp("ann", "{day_at(today)}")
    match action {
      :set_due(by, slot, day) => set_due(edit state, by, slot, day, today)
      :redefine(next) => views.update(edit state, "v", made, draft(next.definition(terms)))
      :set_clock(day) => today = day
    }
  }

  views.update(edit state, "v", stamp("ann", "{day_at(today)}"), draft(first))
  to = Point { revision: state.revision, day: day_at(today) }
  reading = Reading { view: "v", reader: "ann" }
  changes = reports.compare(reading.rows_at(state, from), reading.rows_at(state, to))
  causes = causes_of(state, Span { reading, from, to }, changes)
  List.filled_by(changes.size, at => (changes[at], described(causes[at])))
}

// This leaves out the revision, which other saves would change.
fn described(cause: Step?) -> Text {
  step = cause else panic("a change has a cause")
  match step.event {
    :record_edit(made) => "{made.by.name} edited it on {made.day}"
    :view_edit(_) => "the view was edited"
    :new_day => "{step.after.day} began"
  }
}

test "if my view is the same at both visits, its edits between them change nothing" (
  terms: [Term; 2],
  design: Design,
  actions: Actions,
) {
  first = design.definition(terms)
  expect report_after(first, terms, actions)
    == report_after(first, terms, actions.filter(action => action is not :redefine(_)))
}
