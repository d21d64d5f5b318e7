import ./samples { date, person, text }

fn passes(wanted: Test, value: Value, today: Str = "2027-03-03") -> Bool {
  record: Values = Map.of_pairs([(FieldId(0), value)])
  Filter.field(0, wanted).matcher().matches(record, Context { reader: "ann", today: date(today) })
}

expect passes(:is_me, :person(person("ann")))
expect not passes(:is_me, :person(person("bo")))
expect not passes(:is_empty, text("a"))
expect passes(:contains("ÉT"), text("L'été"))
expect not passes(:contains("et"), text("L'été"))
expect passes(:compare(:equal, :choice(1)), :choice(1))
expect not passes(:compare(:equal, text("tea")), text("Tea"))

test "each comparison, below, at and above its value" {
  for (comparison, expected) in [
    (Comparison.equal, [false, true, false]),
    (Comparison.less_than, [true, false, false]),
    (Comparison.at_most, [true, true, false]),
    (Comparison.greater_than, [false, false, true]),
    (Comparison.at_least, [false, true, true]),
  ] {
    numbers: List<values.Number> = [-2, 1.5, 1.5001]
    days = ["2027-02-28", "2027-03-07", "2027-03-08"]
    this_week = Period { unit: :week, ahead: 0 }
    for i in 0..3 {
      expect passes(:compare(comparison, :number(1.5)), :number(numbers[i])) == expected[i]
      expect passes(:compare(comparison, :date(date(days[1]))), :date(date(days[i]))) == expected[i]
      expect passes(:compare_to_period(comparison, this_week), :date(date(days[i]))) == expected[i]
    }
  }
}

test "a period has just its own days, across the ends of years" {
  for (today, unit, ahead, first, last) in [
    ("2027-01-01", Unit.week, 0, "2026-12-28", "2027-01-03"),
    ("2027-01-03", :week, 1, "2027-01-04", "2027-01-10"),
    ("1969-12-29", :week, -1, "1969-12-22", "1969-12-28"),
    ("2027-12-31", :month, 2, "2028-02-01", "2028-02-29"),
    ("2027-01-31", :month, -1, "2026-12-01", "2026-12-31"),
    ("2027-01-01", :day, -1, "2026-12-31", "2026-12-31"),
  ] {
    wanted = Test.compare_to_period(:equal, Period { unit, ahead: i32(ahead) })
    for offset in -100..100 {
      day = date(today).plus_days(offset) else panic("that's in range")
      expect passes(wanted, :date(day), today) == (date(first) <= day <= date(last))
    }
  }
}

test "an empty field passes no test but is_empty" (wanted: Test, today: Date) {
  context = Context { reader: "ann", today }
  expect Filter.field(0, wanted).matcher().matches(Map(), context) == (wanted is :is_empty)
}

test "all, any and not" {
  (yes, no) = (Filter.field(0, :is_empty), Filter.field(0, :is_me))
  context = Context { reader: "ann", today: date("2027-03-03") }
  for filter in [Filter.all_of([]), :all_of([yes, yes]), :any_of([no, yes]), :negated(no)] {
    expect filter.matcher().matches(Map(), context)
  }

  for filter in [Filter.any_of([]), :all_of([yes, no]), :any_of([no, no]), :negated(yes)] {
    expect not filter.matcher().matches(Map(), context)
  }
}

type SmallField = Int where 0 <= it <= 1
type Word = Int where 0 <= it <= 3

test "each part of a filter searches its own field, in either case" (
  texts: [Word?; 2],
  searches: List<(SmallField, Word, Bool)>,
) {
  (held, sought) = (["Tea", "ÉTÉ", "milk", "чай"], ["tEA", "été", "MILK", "ЧАЙ"])
  var record = Values()
  for field in 0..2 {
    if texts[field] is some(word) { record[field] = text("some {held[word]}.") }
  }

  parts = searches.map(((field, word, is_wanted)) => {
    search = Filter.field(field, :contains(sought[word]))
    if is_wanted { search } else { :negated(search) }
  })

  answers = searches.map(((field, word, is_wanted)) => (texts[field] == word) == is_wanted)
  context = Context { reader: "ann", today: date("2027-03-03") }
  expect Filter.all_of(parts).matcher().matches(record, context) == answers.all(it => it)
  expect Filter.any_of(parts).matcher().matches(record, context) == answers.any(it => it)
}

test "a filter's answer is the same on each of its steady days" (
  comparison: Comparison,
  period: Period,
  due: Date,
  today: Date,
  other: Date,
) {
  matcher = Filter.field(0, :compare_to_period(comparison, period)).matcher()
  record: Values = Map.of_pairs([(0, Value.date(due))])
  steady = matcher.steady_days(record, Context { reader: "ann", today })
  expect steady.has(today)
  expect matcher.matches(record, Context { reader: "ann", today: steady.nearest(other) })
    == matcher.matches(record, Context { reader: "ann", today })
}
