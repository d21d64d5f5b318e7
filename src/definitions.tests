import ./samples { date, person, text }

// Makes a row from each pair of values, for fields 0 and 1. Returns their positions once arranged.
fn arranged(definition: Definition, pairs: [(Value?, Value?)]) -> Text {
  var rows = List<Row>()
  for at, (first, second) in pairs {
    var record = Values()
    if first is some(value) { record[0] = value }
    if second is some(value) { record[1] = value }
    group = definition.group_of(record, date("2027-03-03"))
    rows.push(Row { id: "{at}", values: Frozen.of(record), group })
  }

  definition.arrange(edit rows, ChoiceOrder {})
  rows.map(row => row.id).join("")
}

test "each kind of value sorts both ways, with ties in order and empty fields last" {
  kinds: List<(Value, Value)> = [
    (text("apple"), text("Banana")),
    (:number(9), :number(10)),
    (:date(date("1969-12-31")), :date(date("2027-01-01"))),
    (:choice(0), :choice(1)),
    (:person(person("ann")), :person(person("Bo"))),
    (
      :person(values.Person { name: "ann", id: "2" }),
      :person(values.Person { name: "bo", id: "1" }),
    ),
  ]

  for (low, high) in kinds {
    column: List<Value?> = [none, high, low, none, high, low]
    pairs: List<(Value?, Value?)> = column.map(value => (value, none))
    expect arranged(Definition { sort: [SortTerm { field: 0 }] }, pairs) == "251403"
    expect arranged(Definition { sort: [SortTerm { field: 0, descending: true }] }, pairs)
      == "142503"
  }
}

test "a later sort term breaks ties, as the first does within a group" {
  pairs: List<(Value?, Value?)> = [
    (:choice(1), :number(1)),
    (none, :number(9)),
    (:choice(0), :number(2)),
    (:choice(1), :number(3)),
    (:choice(0), none),
  ]

  dearest = SortTerm { field: 1, descending: true }
  expect arranged(Definition { sort: [SortTerm { field: 0 }, dearest] }, pairs) == "24301"
  expect arranged(Definition { grouping: Grouping { field: 0 }, sort: [dearest] }, pairs) == "24301"
}

type SmallField = Int where 0 <= it <= 2
type SmallValue = Int where 0 <= it <= 2
type Terms = List<(SmallField, Bool)> where it.size <= 5

// The order that a field was given, before any other choices were added, and the places that
// result.
table Shuffle | given: [Int] | places: [Int] {
  untouched   | []           | [0, 1, 2]
  early_swap  | [1, 0]       | [1, 0, 2]
  late_swap   | [0, 2, 1]    | [0, 2, 1]
  rotated     | [2, 0, 1]    | [1, 2, 0]
  reversed    | [2, 1, 0]    | [2, 1, 0]
}

test "rows are in the order of one key, made of the group, each term and the position" (
  group: SmallField?,
  terms: Terms,
  records: List<[SmallValue?; 3]>,
  shuffles: [Shuffle; 3],
) {
  var schema = fields.Schema {}
  for field, shuffle in shuffles {
    _ = schema.add_field("field {field}", :choice)
    for choice in 0..3 {
      schema.fields[field].add_choice("choice {choice}")
      if choice + 1 == shuffle.given.size { schema.put_in_order(field, shuffle.given) }
    }
  }

  definition = Definition {
    grouping: group.map(field => Grouping { field }),
    sort: terms.map(((field, descending)) => SortTerm { field, descending }),
  }

  var rows = List<Row>(), keys = List<(List<Int>, Int)>()
  for at, cells in records {
    var record = Values()
    for field in 0..3 {
      if cells[field] is some(n) { record[field] = :choice(n) }
    }

    rows.push(Row {
      id: "{at}",
      values: Frozen.of(record),
      group: definition.group_of(record, date("2027-03-03")),
    })

    places = List.filled_by(3, field => cells[field].map(n => shuffles[field].places[n]))
    var key = List<Int>()
    if group is some(field) { key.push(places[field] else 9) }
    for (field, descending) in terms {
      key.push(places[field].map(n => if descending { -n } else { n }) else 9)
    }

    keys.push((key, at))
  }

  definition.arrange(edit rows, schema.order)
  expect rows.map(row => row.id) == keys.sorted().map(((_, at)) => "{at}")
}

test "a group stays together beside one whose text is nearly the same" {
  long = "a".repeat(300)
  for (one, other) in [("Tea", "tea"), ("{long}1", "{long}2")] {
    pairs: List<(Value?, Value?)> = [(text(one), none), (text(other), none), (text(one), none)]
    expect arranged(Definition { grouping: Grouping { field: 0 } }, pairs) == "021"
  }
}

test "dates are grouped by how soon they're due" {
  by_urgency = Definition { grouping: Grouping { field: 0, by: :urgency } }
  var pairs: List<(Value?, Value?)> = [(none, none)]
  for (due, urgency) in [
    ("2027-03-08", Urgency.later),
    ("2027-03-07", Urgency.this_week),
    ("2027-03-04", Urgency.this_week),
    ("2027-03-03", Urgency.today),
    ("2027-03-02", Urgency.overdue),
  ] {
    expect urgency_of(date(due), date("2027-03-03")) == urgency
    pairs.push((:date(date(due)), none))
  }

  expect arranged(by_urgency, pairs) == "542310"
}
