import ./samples { stamp }

test "each member can have 200 views" {
  var state = State {}
  draft = Draft { name: "All", is_shared: false, definition: Definition {} }
  for i in 0..200 { create(edit state, "v{i}", stamp("ann"), draft) }
  expect create(edit state, "more", stamp("ann"), draft) fails error.Error { status: 409, .. }
  create(edit state, "more", stamp("bo"), draft)
}
