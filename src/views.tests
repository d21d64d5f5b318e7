import ./samples { stamp }

test "each member can have 200 views" {
  var state = State {}
  draft = Draft { name: "All", is_shared: false, definition: Definition {} }
  for i in 0..200 { create(edit state, "v{i}", stamp("ann"), draft) }
  expect create(edit state, "more", stamp("ann"), draft) fails error.Error { status: 409, .. }
  create(edit state, "more", stamp("bo"), draft)
}

test "an edit of just a view's group or sort is saved" {
  var state = State {}
  draft = Draft { name: "All", is_shared: false, definition: Definition {} }
  create(edit state, "v", stamp("ann"), draft)
  definition = each(
    Definition { grouping: definitions.Grouping { field: 0 } },
    Definition { sort: [definitions.SortTerm { field: 0 }] },
  )
  update(edit state, "v", stamp("ann"), Draft { ..draft, definition })
  expect definition_at(state, "v", state.revision).value == definition
}
