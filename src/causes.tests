import ./definitions { Definition }
import ./fields { FieldId }
import ./filters { Period }
import ./samples { date, stamp, text }
import ./values { Value }
import ./views
import ./records

test "a change still has a cause if the clock was set back, or far ahead" {
  var state = State {}
  due_today = Definition {
    filter: :field(0, :compare_to_period(:equal, Period { unit: :day, ahead: 0 })),
  }

  views.create(edit state, "v", stamp("ann"), views.Draft {
    name: "Today",
    is_shared: false,
    definition: due_today,
  })

  records.create(
    edit state,
    "r",
    stamp("ann"),
    Map.of_pairs([(FieldId(0), some(Value.date(date("2027-03-01"))))]),
  )
  from = Point { revision: state.revision, day: date("2027-03-01") }
  records.update(
    edit state,
    "r",
    stamp("bo", "2037-01-01"),
    Map.of_pairs([(FieldId(1), some(text("a")))]),
  )
  to = Point { revision: state.revision, day: date("2027-02-20") }

  reading = Reading { view: "v", reader: "ann" }
  [change] = reports.compare(reading.rows_at(state, from), reading.rows_at(state, to))
    else panic("one change")
  step = cause_of(state, reading, change, from, to) else panic("it has a cause")
  expect change.kind is :left and step.event is :new_day and step.after.day == date("2027-02-28")
}
