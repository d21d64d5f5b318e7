// A test measures CPU time by counting steps, so these give the same answer on any machine. Their
// lists are a hundredth of a full one, and so are their limits, roughly. test/inbox_speed.py has
// full lists and real time, but it can't make a mark old.
import tasks
import time { Date }
import ./definitions { Definition, Grouping, SortTerm }
import ./fields { FieldId }
import ./filters { Comparison, Filter, Period, Unit }
import ./history { Stamp }
import ./inbox_routes
import ./marks
import ./membership { Reading }
import ./paging { WantedViews }
import ./records { Patch }
import ./samples { date, day_at, draft, person, stamp, text }
import ./state { State }
import ./tallies { Counts }
import ./values { Value }
import ./views
import ./visits

const notes = FieldId(0)
const owner = FieldId(1)
const due = FieldId(2)

fn task(words: Str, due_on: Str) -> Patch {
  Map.of_pairs([
    (notes, some(text(words))),
    (owner, some(Value.person(person("ann")))),
    (due, some(Value.date(date(due_on)))),
  ])
}

fn mine_and_due(comparison: Comparison, unit: Unit) -> Filter {
  :all_of([
    :field(owner, :is_me),
    :field(due, :compare_to_period(comparison, Period { unit, ahead: 0 })),
  ])
}

// Ann makes the view, and she and Bo follow it.
fn follow_new(edit state: State, view: Str, definition: Definition) {
  views.create(edit state, view, stamp("ann"), draft(definition))
  for reader in ["ann", "bo"] {
    number = visits.open(edit state, view, stamp(reader))
    _ = marks.advance(edit state, Reading { view, reader }, number)
  }
}

fn add_records(edit state: State, count: Int, by: Stamp, record: Patch) {
  for n in 0..count { records.create(edit state, "r{n}", by, record) }
}

fn inbox_within(limit: Duration, state: State, reader: Str, today: Date) -> List<Counts> {
  inbox = tasks.isolated(limits: tasks.Limits { cpu: :total(limit) }, () => {
    inbox_routes.inbox_reply(state, reader, today, WantedViews {})
  })

  inbox.views.map(entry => entry.counts.value)
}

const a_year_later = date("2028-02-29")

test "a search of long notes is counted in time a year after its mark" {
  var state = State {}
  follow_new(edit state, "v", Definition { filter: :field(notes, :contains("доставка")) })
  prose = "Клиент сказал, что доставка опоздала. ".repeat(30)
  add_records(edit state, 150, stamp("ann"), task(prose, "2020-01-01"))
  for (reader, news) in [("ann", 0), ("bo", 150)] {
    expect inbox_within(30ms, state, reader, a_year_later)
      == [Counts { arrived: 150, total: 150, news }]
  }
}

test "twenty views are counted in time a year after their marks" {
  var state = State {}
  for n in 0..20 {
    follow_new(edit state, "v{n}", Definition { filter: mine_and_due(:at_most, :week) })
  }

  add_records(edit state, 1_000, stamp("ann"), task("Задача", "2020-01-01"))
  expect inbox_within(300ms, state, "ann", a_year_later)
    == List.filled(20, Counts { arrived: 1_000, total: 1_000 })
}

test "a long filter is counted in time" {
  var state = State {}
  parts = List.filled(98, Filter.field(notes, :contains("Я".repeat(270))))
  follow_new(edit state, "v", Definition { filter: :negated(:any_of(parts)) })
  add_records(edit state, 1_000, stamp("ann"), task("Задача", "2020-01-01"))
  expect inbox_within(30ms, state, "ann", a_year_later) == [Counts { arrived: 1_000, total: 1_000 }]
}

// Returns another sort for each `n` than for the one before.
fn sort_for(n: Int) -> List<SortTerm> { [SortTerm { field: notes, descending: n % 2 == 0 }] }

test "a view is counted in time after 200 saves of its sort" {
  var state = State {}
  filter = mine_and_due(:equal, :week)
  follow_new(edit state, "v", Definition { filter })
  add_records(edit state, 1_000, stamp("bo"), task("Задача", "2027-03-03"))
  for n in 0..200 {
    views.update(edit state, "v", stamp("ann"), draft(Definition { filter, sort: sort_for(n) }))
  }

  expect inbox_within(30ms, state, "ann", date("2027-03-01"))
    == [Counts { arrived: 1_000, total: 1_000, news: 1_000 }]
}

type Offset = i32 where -400 <= it <= 400

// A part of a filter that each of the records below passes, now or at some time.
type Part = mine | has_word | lacks_long_word | due_in(Comparison, Unit, Offset)
type Parts = List<Part> where it.size <= 4
type Age = Int where 0 <= it <= 36_500

fn Part.filter(self) -> Filter {
  match self {
    :mine => :field(owner, :is_me)
    :has_word => :field(notes, :contains("ЗАДАЧА"))
    :lacks_long_word => :negated(:field(notes, :contains("Я".repeat(5_000))))
    :due_in(comparison, unit, ahead) =>
      :field(due, :compare_to_period(comparison, Period { unit, ahead }))
  }
}

test "a view is counted in time, whatever it asks and however old its mark is" (
  parts: Parts,
  needs_all: Bool,
  due_after: Age,
  age: Age,
) {
  var state = State {}
  tests = parts.map(part => part.filter())
  follow_new(edit state, "v", Definition {
    filter: if needs_all { :all_of(tests) } else { :any_of(tests) },
    grouping: Grouping { field: due, by: :urgency },
  })

  // Ann's records arrive in her first view, and move in her second.
  add_records(edit state, 200, stamp("ann"), task("Задача", "2020-01-01"))
  follow_new(edit state, "w", views.definition_at(state, "v", state.revision).value)
  for n in 0..200 {
    records.update(edit state, "r{n}", stamp("ann"), task("Задача", "{day_at(due_after)}"))
  }

  expect inbox_within(30ms, state, "ann", day_at(age)).size == 2
}

// What a long run of saves keeps changing. None of them changes whether a record is listed.
type Fiddle = sort | grouping
type Pace = same_day | daily

test "a view is counted in time, however its reader has fiddled with it" {
  (fiddle, pace) = (each(Fiddle.all), each(Pace.all))
  first = Part.lacks_long_word.filter()

  // They may also have changed the filter once, to one that lists the same records.
  changed_at = each(0, 100, 199, 200)
  var state = State {}, today = day_at(0)
  follow_new(edit state, "v", Definition { filter: first })
  add_records(edit state, 1_000, stamp("bo"), task("Задача", "2027-03-03"))
  for n in 0..200 {
    filter = if n < changed_at {
      first
    } else {
      Filter.all_of([first, mine_and_due(:at_most, :week)])
    }

    definition = match fiddle {
      :sort => Definition { filter, sort: sort_for(n) }
      :grouping => Definition { filter, grouping: Grouping { field: n % 2 } }
    }

    if pace is :daily { today = day_at(n) }
    views.update(edit state, "v", stamp("ann", "{today}"), draft(definition))
  }

  expect inbox_within(30ms, state, "ann", today)
    == [Counts { arrived: 1_000, total: 1_000, news: 1_000 }]
}
