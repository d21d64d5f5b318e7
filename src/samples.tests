// Values for the tests that call the code directly.
import time
import ./history { Stamp }
import ./values { Person, Value }

pub fn text(take words: Text) -> Value { :text(Frozen.of(words)) }

pub fn date(day: Str) -> time.Date { time.Date.parse(day) else panic("that isn't a date") }

pub fn person(name: Str) -> Person { Person { name, id: name } }

pub fn stamp(name: Str, day: Str = "2027-03-01") -> Stamp {
  Stamp { by: person(name), at: date(day).start_of_day(), day: date(day) }
}
