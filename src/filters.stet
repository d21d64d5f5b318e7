// Which records a view matches.
//
// A filter has ids and no names, and nothing here is given the schema. That's why renaming a field
// or a choice can't change what matches.
import time { Date }
import unicode
import ./fields { FieldId }
import ./values { Value, Values }

pub type Unit = day | week | month

// A day, a week or a month, counted from the one that today is in. Next week is one week ahead.
pub data Period { unit: Unit, ahead: i32 }

pub type Comparison = equal | less_than | at_most | greater_than | at_least

pub type Test =
  | is_empty
  | is_me
  | contains(Text)
  | compare(Comparison, Value)
  | compare_to_period(Comparison, Period)

pub type Filter =
  | all_of(List<Filter>)
  | any_of(List<Filter>)
  | negated(Filter)
  | field(FieldId, Test)

// What the relative terms refer to. `reader` is a member's id.
pub data Context { reader: Str, today: Date }

// Numbers the days, weeks or months in order. Day 0 is a Thursday, and a week starts on Monday.
pub fn Unit.number_of(self, date: Date) -> Int {
  match self {
    :day => date.day_number()
    :week => (date.day_number() + 3).floor_div(7)
    :month => date.year * 12 + date.month
  }
}

fn Comparison.holds(self, left: Int, right: Int) -> Bool {
  match self {
    :equal => left == right
    :less_than => left < right
    :at_most => left <= right
    :greater_than => left > right
    :at_least => left >= right
  }
}

fn Test.passes(self, value: Value, context: Context) -> Bool {
  match self {
    :is_empty => false
    :is_me => value is :person(person) and person.id == context.reader
    :contains(part) => {
      value is :text(text) and unicode.fold_simple(text).contains(unicode.fold_simple(part))
    }
    :compare(comparison, other) => match (value, other) {
      (:number(left), :number(right)) => comparison.holds(left.units, right.units)
      (:date(left), :date(right)) => comparison.holds(left.day_number(), right.day_number())
      else => comparison is :equal and value == other
    }
    :compare_to_period(comparison, Period { unit, ahead }) => {
      value is :date(date)
        and comparison.holds(unit.number_of(date), unit.number_of(context.today) + ahead)
    }
  }
}

pub fn Filter.matches(self, record: Values, context: Context) -> Bool {
  match self {
    :all_of(parts) => parts.all(part => part.matches(record, context))
    :any_of(parts) => parts.any(part => part.matches(record, context))
    :negated(inner) => not inner.matches(record, context)
    :field(id, wanted) => {
      if record.get(id) is some(value) {
        wanted.passes(value, context)
      } else {
        wanted is :is_empty
      }
    }
  }
}
