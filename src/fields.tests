test "there can be 100 fields, and 200 choices in each" {
  var schema = Schema {}
  for i in 0..100 { expect schema.add_field("field {i}", :choice) == i }
  expect schema.add_field("one more", :text) fails error.Error { status: 409, .. }
  for i in 0..200 { schema.fields[0].add_choice("choice {i}") }
  expect schema.fields[0].add_choice("one more") fails error.Error { status: 409, .. }
}
