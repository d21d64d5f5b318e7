// Each time that a reader opens a view is a visit. It saves just a point in the list's history,
// from which its pages are worked out.
import error
import ./history { Stamp }
import ./membership { Point, Reading }
import ./state { State }
import ./views

// How many of a reader's visits to a view count as recent.
pub const recent_visits = 100

// `mark` is the reader's mark when they opened it. It's saved so that the visit's report stays the
// same when the mark moves.
pub data Visit { point: Point, opened_at: Moment, mark: Int? = none }

// Visits are numbered from 1, so this is 0 for a reader who has never opened the view.
fn last_number(state: State, reading: Reading) -> Int {
  claim every number: Int {
    number <= result or state.visits.row((reading.view, reading.reader, number)) is none
  }

  claim result == 0 or state.visits.row((reading.view, reading.reader, result)) is not none

  for row in state.visits.all().under((reading.view, reading.reader)).reversed() {
    return row.key().2
  }

  0
}

// The reader has made 100 visits since this one, and none of the last 100 has it as its mark.
spec fn has_expired(state: State, reading: Reading, number: Int) -> Bool {
  any last: Int {
    state.visits.row((reading.view, reading.reader, last)) is not none
      and number <= last - recent_visits
      and is_not_a_mark_after(state, reading, number, last - recent_visits)
  }
}

spec fn is_not_a_mark_after(state: State, reading: Reading, number: Int, after: Int) -> Bool {
  every later: Int {
    later <= after or state.visits.row((reading.view, reading.reader, later))?.mark != number
  }
}

// A visit is needed while it's recent, or a recent one was opened while it was the mark.
pub fn is_needed(state: State, reading: Reading, number: Int) -> Bool {
  claim result != has_expired(state, reading, number)

  Reading { view, reader } = reading
  last = last_number(state, reading)
  if not state.visits.has((view, reader, last)) or number > last - recent_visits { return true }
  for row in state.visits.all().under((view, reader)) {
    invariant every later: Int {
      later <= last - recent_visits
        or _rest.rows_left().get((view, reader, later)) is not none
        or state.visits.row((view, reader, later))?.mark != number
    }

    if row.key().2 > last - recent_visits and row.value().mark == number { return true }
  }

  prove is_not_a_mark_after(state, reading, number, last - recent_visits)
  false
}

fn drop_unless_needed(edit state: State, reading: Reading, number: Int) {
  claim every other: Int {
    if has_expired(old state, reading, other) { has_expired(state, reading, other) }
  }

  if not is_needed(state, reading, number) {
    state.visits.remove((reading.view, reading.reader, number))
  }
}

// Returns the new visit's number.
pub fn open(edit state: State, view: Str, stamp: Stamp) -> Int {
  // Whoever may see a view can open it, and then has a visit to it as it stands now.
  claim succeeds == views.may_see(old state, stamp.by.id, view)
  claim if succeeds {
    state.visits.row((view, stamp.by.id, result))?.point
      == Point { revision: state.revision, day: stamp.day }
  }

  // Only a visit that has expired is dropped.
  claim every dropped: Int {
    if (old state).visits.row((view, stamp.by.id, dropped)) is not none
        and state.visits.row((view, stamp.by.id, dropped)) is none {
      has_expired(state, Reading { view, reader: stamp.by.id }, dropped)
    }
  }

  // Opening never moves a mark, or changes anything else but the visits.
  claim identical(state, State { ..old state, visits: state.visits })

  // The new visit's report starts from the mark, whose visit is still kept.
  claim if succeeds {
    standing = state.marks.row((view, stamp.by.id))
    state.visits.row((view, stamp.by.id, result)) is some(visit)
      and visit.mark == standing
      and if standing is some(marked)
          and (old state).visits.row((view, stamp.by.id, marked)) is some(start) {
            marked < result and state.visits.row((view, stamp.by.id, marked)) == start
          }
  }

  reader = stamp.by.id
  _ = views.visible(state, reader, view)
  reading = Reading { view, reader }
  number = last_number(state, reading) + 1
  point = Point { revision: state.revision, day: stamp.day }
  mark = state.marks.get((view, reader))
  state.visits.insert((view, reader, number), Visit { point, opened_at: stamp.at, mark })

  // One visit has stopped being recent, so it and its mark are all that can stop being needed.
  aged = number - recent_visits
  if state.visits.get((view, reader, aged))?.mark is some(its_mark) {
    drop_unless_needed(edit state, reading, its_mark)
  }

  drop_unless_needed(edit state, reading, aged)
  number
}

// The reader may still see the view, and the visit is still one of those that are kept.
pub spec fn is_kept(state: State, reading: Reading, number: Int) -> Bool {
  views.may_see(state, reading.reader, reading.view)
    and state.visits.row((reading.view, reading.reader, number)) is not none
}

pub fn find(state: State, reading: Reading, number: Int) -> Visit {
  claim succeeds == is_kept(state, reading, number)
  claim if succeeds {
    state.visits.row((reading.view, reading.reader, number)) == result
  }

  _ = views.visible(state, reading.reader, reading.view)
  state.visits.get((reading.view, reading.reader, number)) else {
    if not (1 <= number <= last_number(state, reading)) { fail error.not_found() }
    fail error.new(
      410,
      "Only your last {recent_visits} visits to a view are kept.",
      code: "visit_gone",
    )
  }
}

// Returns the visits that are kept, with their numbers, newest first.
pub fn list(state: State, reading: Reading) -> List<(Int, Visit)> {
  _ = views.visible(state, reading.reader, reading.view)
  rows = state.visits.all().under((reading.view, reading.reader)).reversed().to_list()
  rows.map((((_, _, number), visit)) => (number, visit))
}
