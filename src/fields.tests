test "there can be 100 fields, and 200 choices in each" {
  var schema = Schema {}
  for i in 0..100 { expect schema.add_field("field {i}", :choice) == i }
  expect schema.add_field("one more", :text) fails error.Error { status: 409, .. }
  for i in 0..200 { schema.fields[0].add_choice("choice {i}") }
  expect schema.fields[0].add_choice("one more") fails error.Error { status: 409, .. }
}

type Slot = Int where 0 <= it <= 7
type Edit = add | rename(Slot) | move_to_front(Slot)
type Edits = List<Edit> where it.size <= 40

test "a field lists its choices as a plain list would, after any edits" (edits: Edits) {
  var schema = Schema {}, listed = List<(Int, Text)>()
  id = schema.add_field("Status", :choice)
  for n, step in edits {
    name = "name {n}"
    match step {
      :add => {
        schema.fields[id].add_choice(name)
        listed.push((listed.size, name))
      }
      :rename(at) => if at < listed.size {
        schema.fields[id].rename_choice(listed[at].0, name)
        listed[at].1 = name
      }
      :move_to_front(at) => {
        if at < listed.size {
          moved = listed.remove(at)
          listed.insert(0, moved)
        }

        schema.put_in_order(id, listed.map(((choice, _)) => choice))
      }
    }

    expect schema.choice_ids(id) == listed.map(((choice, _)) => choice)
    expect listed.all(((choice, called)) => schema.fields[id].choices[choice] == called)
  }
}
