// Which records a view matches.
//
// A filter has ids and no names, and nothing here is given the schema. That's why renaming a field
// or a choice can't change what matches.
import time { Date }
import unicode
import ./days { Days, side_of }
import ./fields { FieldId }
import ./values { Value, Values }

pub type Unit = day | week | month

// A day, a week or a month, counted from the one that today is in. Next week is one week ahead.
pub data Period { unit: Unit, ahead: i32 }

pub type Comparison = equal | less_than | at_most | greater_than | at_least

pub type Test =
  | is_empty
  | is_me
  | contains(Text)
  | compare(Comparison, Value)
  | compare_to_period(Comparison, Period)

pub type Filter =
  | all_of(List<Filter>)
  | any_of(List<Filter>)
  | negated(Filter)
  | field(FieldId, Test)

// What the relative terms refer to. `reader` is a member's id.
pub data Context { reader: Str, today: Date }

// Numbers the days, weeks or months in order. Day 0 is a Thursday, and a week starts on Monday.
pub fn Unit.number_of(self, date: Date) -> Int {
  match self {
    :day => date.day_number()
    :week => (date.day_number() + 3).floor_div(7)
    :month => date.year * 12 + date.month
  }
}

// Returns the number of the first day of the day, week or month that has this number.
pub fn Unit.start_of(self, number: Int) -> Int {
  claim every date: Date { (@number_of(date) < number) == (date.day_number() < result) }

  match self {
    :day => number
    :week => number * 7 - 3
    :month => match Date.of((number - 1).floor_div(12), (number - 1).floor_mod(12) + 1, 1) {
      some(date) => date.day_number()

      // A large offset can reach past either end of the calendar.
      none => if number <= 0 { Int.min_value() } else { Int.max_value() }
    }
  }
}

fn Comparison.holds(self, left: Int, right: Int) -> Bool {
  match self {
    :equal => left == right
    :less_than => left < right
    :at_most => left <= right
    :greater_than => left > right
    :at_least => left >= right
  }
}

// A filter that's ready to try on many records. Folding case is slow, so the text that it looks for
// is folded once, here, and each of a record's texts is folded at most once.
pub type Matcher { filter: Filter }

pub fn Filter.matcher(self) -> Matcher { Matcher { filter: @with_case_folded() } }

fn Filter.with_case_folded(self) -> Filter {
  match self {
    :all_of(parts) => :all_of(parts.map(part => part.with_case_folded()))
    :any_of(parts) => :any_of(parts.map(part => part.with_case_folded()))
    :negated(inner) => :negated(inner.with_case_folded())
    :field(id, :contains(part)) => :field(id, :contains(unicode.fold_simple(part)))
    :field(_, _) => self
  }
}

pub fn Matcher.matches(self, record: Values, context: Context) -> Bool {
  claim result == @accepts(record, context)

  var folded = Map<FieldId, Text>()
  @filter.holds(record, context, edit folded)
}

// What a match means, without the cache of folded texts.
pub spec fn Matcher.accepts(self, record: Values, context: Context) -> Bool {
  @filter.accepts(record, context)
}

spec fn Filter.accepts(self, record: Values, context: Context) -> Bool {
  match self {
    :all_of(parts) => every part in parts { part.accepts(record, context) }
    :any_of(parts) => any part in parts { part.accepts(record, context) }
    :negated(inner) => not inner.accepts(record, context)
    :field(id, wanted) => if record.get(id) is some(value) {
      wanted.passes(value, context)
    } else {
      wanted is :is_empty
    }
  }
}

spec fn are_folded(record: Values, folded: Map<FieldId, Text>) -> Bool {
  every id, done in folded {
    record.get(id) is some(:text(text)) and done == unicode.fold_simple(text)
  }
}

// `folded` has those of the record's texts that have been searched so far.
fn Filter.holds(self, record: Values, context: Context, edit folded: Map<FieldId, Text>) -> Bool {
  claim if are_folded(record, old folded) {
    are_folded(record, folded) and result == @accepts(record, context)
  }

  match self {
    :all_of(parts) => parts.all(part => part.holds(record, context, edit folded))
    :any_of(parts) => parts.any(part => part.holds(record, context, edit folded))
    :negated(inner) => not inner.holds(record, context, edit folded)
    :field(id, wanted) => {
      value = record.get(id) else return wanted is :is_empty
      if wanted is :contains(part) and value is :text(text) {
        folded.get_or_insert_by(id, () => unicode.fold_simple(text)).contains(part)
      } else {
        wanted.passes(value, context)
      }
    }
  }
}

fn Test.passes(self, value: Value, context: Context) -> Bool {
  match self {
    :is_empty => false
    :is_me => value is :person(person) and person.id == context.reader
    :contains(part) => value is :text(text) and unicode.fold_simple(text).contains(part)
    :compare(comparison, other) => match (value, other) {
      (:number(left), :number(right)) => comparison.holds(left.units, right.units)
      (:date(left), :date(right)) => comparison.holds(left.day_number(), right.day_number())
      else => comparison is :equal and value == other
    }
    :compare_to_period(comparison, Period { unit, ahead }) => {
      value is :date(date)
        and comparison.holds(unit.number_of(date), unit.number_of(context.today) + ahead)
    }
  }
}

// Returns some days around today, on each of which this matches the record just if it does today.
pub fn Matcher.steady_days(self, record: Values, context: Context) -> Days {
  claim result.has(context.today) and every today: Date {
    if result.has(today) {
      @accepts(record, Context { ..context, today }) == @accepts(record, context)
    }
  }

  @filter.steady_days(record, context)
}

spec fn Filter.is_steady(self, record: Values, context: Context, days: Days) -> Bool {
  days.has(context.today) and every today: Date {
    if days.has(today) {
      @accepts(record, Context { ..context, today }) == @accepts(record, context)
    }
  }
}

fn Filter.steady_days(self, record: Values, context: Context) -> Days {
  claim @is_steady(record, context, result)

  match self {
    :all_of(parts) | :any_of(parts) => {
      var steady = Days {}
      for at, part in parts {
        invariant every done in parts[..at] { done.is_steady(record, context, steady) }

        steady = steady.overlap(part.steady_days(record, context))
      }

      steady
    }
    :negated(inner) => inner.steady_days(record, context)

    // The answer can only change when the period reaches the record's date, and when it leaves it.
    :field(id, :compare_to_period(_, Period { unit, ahead })) => {
      some(:date(date)) = record.get(id) else return Days {}
      (reached, today) = (unit.number_of(date) - ahead, context.today)
      side_of(unit.start_of(reached), today).overlap(side_of(unit.start_of(reached + 1), today))
    }
    :field(_, :is_empty | :is_me | :contains(_) | :compare(_, _)) => Days {}
  }
}
