import ./marks
import ./membership { Reading }
import ./samples { draft, stamp }
import ./visits

test "each member can have 200 views" {
  var state = State {}
  private = draft(is_shared: false)
  for i in 0..200 { create(edit state, "v{i}", stamp("ann"), private) }
  expect create(edit state, "more", stamp("ann"), private) fails error.Error { status: 409, .. }
  create(edit state, "more", stamp("bo"), private)
}

test "an edit of just a view's group or sort is saved" {
  var state = State {}
  create(edit state, "v", stamp("ann"), draft(is_shared: false))
  definition = each(
    Definition { grouping: definitions.Grouping { field: 0 } },
    Definition { sort: [definitions.SortTerm { field: 0 }] },
  )
  update(edit state, "v", stamp("ann"), draft(definition, is_shared: false))
  expect definition_at(state, "v", state.revision).value == definition
}

// Each thing that gives a view more rows, and can happen any number of times.
type Use = visit | follow | redefine

fn use_often(edit state: State, id: Str, use: Use, times: Int) {
  for n in 0..times {
    match use {
      :visit => _ = visits.open(edit state, id, stamp("reader {n / 100}"))
      :follow => {
        number = visits.open(edit state, id, stamp("follower {n}"))
        _ = marks.advance(edit state, Reading { view: id, reader: "follower {n}" }, number)
      }
      :redefine => {
        definition = Definition {
          sort: [definitions.SortTerm { field: 0, descending: n % 2 == 0 }],
        }

        update(edit state, id, stamp("ann"), draft(definition))
      }
    }
  }
}

fn row_count(state: State) -> Int {
  state.definitions.size() + state.visits.size() + state.marks.size()
}

// A change has a fixed amount of CPU time, which `stet doc STORE.long` puts at this many rows.
const max_rows_in_a_change = 10_000

test "a view is deleted in changes that each fit, however it has been used" {
  var state = State {}
  create(edit state, "v2", stamp("ann"), draft())
  for use in Use.all { use_often(edit state, "v2", use, 2) }
  others = row_count(state)
  create(edit state, "v", stamp("ann"), draft())
  use_often(edit state, "v", each(Use.all), max_rows_in_a_change + 1)

  var before = row_count(state)
  delete(edit state, "v", stamp("ann"))
  expect before - row_count(state) <= max_rows_in_a_change
  expect visible(state, "ann", "v") fails error.Error { status: 404, .. }

  while state.deleted_views.get("v") is some(due) {
    before = row_count(state)
    sweep(edit state, "v", due)
    expect before - row_count(state) <= max_rows_in_a_change
  }

  expect row_count(state) == others
}
