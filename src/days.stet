// A run of days, over which something stays the same.
import time { Date }

// Both ends are day numbers, and are included. `Days {}` is every day.
pub data Days { first: Int = Int.min_value(), last: Int = Int.max_value() }

pub fn Days.has(self, day: Date) -> Bool { @first <= day.day_number() <= @last }

pub fn Days.overlap(self, other: Days) -> Days {
  Days { first: max(@first, other.first), last: min(@last, other.last) }
}

// Returns the days before the one with this number, or else the rest, whichever has `today`.
pub fn side_of(number: Int, today: Date) -> Days {
  if today.day_number() < number { Days { last: number - 1 } } else { Days { first: number } }
}

// Returns the one of these days that's nearest to `day`.
pub fn Days.nearest(self, day: Date) -> Date {
  // It's no further from any of them than `day` is.
  claim every other: Date {
    if @has(other) { @has(result) and is_between(result, day, other) }
  }

  if @has(day) { day } else { Date.from_day_number(day.day_number().clamp(@first, @last)) }
}

pub spec fn is_between(day: Date, one: Date, other: Date) -> Bool {
  min(one.day_number(), other.day_number())
    <= day.day_number()
    <= max(one.day_number(), other.day_number())
}
