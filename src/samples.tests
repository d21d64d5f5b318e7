// Values for the tests that call the code directly.
import time
import ./definitions { Definition }
import ./history { Stamp }
import ./values { Person, Value }
import ./views { Draft }

pub fn text(take words: Text) -> Value { :text(Frozen.of(words)) }

pub fn date(day: Str) -> time.Date { time.Date.parse(day) else panic("that isn't a date") }

// Counts days from 1 March 2027, which is a Monday.
pub fn day_at(days: Int) -> time.Date {
  date("2027-03-01").plus_days(days) else panic("that's a date")
}

pub fn person(name: Str) -> Person { Person { name, id: name } }

pub fn stamp(name: Str, day: Str = "2027-03-01") -> Stamp {
  Stamp { by: person(name), at: date(day).start_of_day(), day: date(day) }
}

pub fn draft(definition: Definition = Definition {}, is_shared: Bool = true) -> Draft {
  Draft { name: "V", is_shared, definition }
}
