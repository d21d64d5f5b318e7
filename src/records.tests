import ./samples { stamp, text }

fn title(words: Str) -> Patch { Map.of_pairs([(FieldId(0), some(text(words)))]) }

test "a record can be read as it stood at each revision" {
  var state = State {}
  create(edit state, "r1", stamp("ann"), title("first"))
  create(edit state, "r10", stamp("ann"), title("other"))
  update(edit state, "r1", stamp("ann"), title("second"))

  // This changes nothing, so it isn't saved.
  update(edit state, "r1", stamp("ann"), title("second"))
  delete(edit state, "r1", stamp("ann"))
  titles =
    List.filled_by(5, revision => values_at(state, "r1", revision).map(record => record.value[0]))
  expect titles == [none, text("first"), text("first"), text("second"), none]
}

test "moving a value to another field is an edit" {
  var state = State {}
  create(edit state, "r1", stamp("ann"), title("tea"))
  update(
    edit state,
    "r1",
    stamp("ann"),
    Map.of_pairs([(FieldId(0), none), (FieldId(1), some(text("tea")))]),
  )
  expect current(state, "r1").value == Map.of_pairs([(FieldId(1), text("tea"))])
}

test "a record's text is limited, over all of its fields" {
  var state = State {}
  create(edit state, "r1", stamp("ann"), title("a".repeat(16_384)))
  more = Map.of_pairs([(FieldId(1), some(text("a")))])
  expect update(edit state, "r1", stamp("ann"), more) fails error.Error { status: 400, .. }
}

test "a full list takes another record once one is deleted" {
  var state = State { record_count: 99_999 }
  create(edit state, "r1", stamp("ann"), Map())
  expect create(edit state, "r2", stamp("ann"), Map()) fails error.Error { status: 409, .. }
  delete(edit state, "r1", stamp("ann"))
  create(edit state, "r2", stamp("ann"), Map())
}
