import ./samples { date, person, text }

// Makes a row from each pair of values, for fields 0 and 1. Returns their positions once arranged.
fn arranged(definition: Definition, pairs: [(Value?, Value?)]) -> Text {
  var rows = List<Row>()
  for at, (first, second) in pairs {
    var record = Values()
    if first is some(value) { record[0] = value }
    if second is some(value) { record[1] = value }
    group = definition.group_of(record, date("2027-03-03"))
    rows.push(Row { id: "{at}", values: Frozen.of(record), group })
  }

  definition.arrange(edit rows)
  rows.map(row => row.id).join("")
}

test "each kind of value sorts both ways, with ties in order and empty fields last" {
  kinds: List<(Value, Value)> = [
    (text("apple"), text("Banana")),
    (:number(9), :number(10)),
    (:date(date("1969-12-31")), :date(date("2027-01-01"))),
    (:choice(0), :choice(1)),
    (:person(person("ann")), :person(person("Bo"))),
  ]

  for (low, high) in kinds {
    column: List<Value?> = [none, high, low, none, high, low]
    pairs: List<(Value?, Value?)> = column.map(value => (value, none))
    expect arranged(Definition { sort: [SortTerm { field: 0 }] }, pairs) == "251403"
    expect arranged(Definition { sort: [SortTerm { field: 0, descending: true }] }, pairs)
      == "142503"
  }
}

test "a later sort term breaks ties, as the first does within a group" {
  pairs: List<(Value?, Value?)> = [
    (:choice(1), :number(1)),
    (none, :number(9)),
    (:choice(0), :number(2)),
    (:choice(1), :number(3)),
    (:choice(0), none),
  ]

  dearest = SortTerm { field: 1, descending: true }
  expect arranged(Definition { sort: [SortTerm { field: 0 }, dearest] }, pairs) == "24301"
  expect arranged(Definition { grouping: Grouping { field: 0 }, sort: [dearest] }, pairs) == "24301"
}

test "a group stays together beside one whose text is nearly the same" {
  long = "a".repeat(300)
  for (one, other) in [("Tea", "tea"), ("{long}1", "{long}2")] {
    pairs: List<(Value?, Value?)> = [(text(one), none), (text(other), none), (text(one), none)]
    expect arranged(Definition { grouping: Grouping { field: 0 } }, pairs) == "021"
  }
}

test "dates are grouped by how soon they're due" {
  by_urgency = Definition { grouping: Grouping { field: 0, by: :urgency } }
  var pairs: List<(Value?, Value?)> = [(none, none)]
  for (due, urgency) in [
    ("2027-03-08", Urgency.later),
    ("2027-03-07", Urgency.this_week),
    ("2027-03-04", Urgency.this_week),
    ("2027-03-03", Urgency.today),
    ("2027-03-02", Urgency.overdue),
  ] {
    expect urgency_of(date(due), date("2027-03-03")) == urgency
    pairs.push((:date(date(due)), none))
  }

  expect arranged(by_urgency, pairs) == "542310"
}
