// A reader's mark on a view is the visit that they've read it up to. They follow the views on which
// they have one.
import ./membership { Reading }
import ./state { State }
import ./views
import ./visits

// Returns none if the reader doesn't follow the view.
pub fn find(state: State, reading: Reading) -> Int? {
  _ = views.visible(state, reading.reader, reading.view)
  state.marks.get((reading.view, reading.reader))
}

// In particular, no visit has been altered or dropped.
spec fn only_mark_differs(after: State, before: State, reading: Reading) -> Bool {
  identical(after, State { ..before, marks: after.marks })
    and after.marks.differs_only_at(before.marks, (reading.view, reading.reader))
}

// Marks the visit, unless a later one is marked already. Returns the mark that stands.
pub fn advance(edit state: State, reading: Reading, number: Int) -> Int {
  // Any visit that's kept can be marked, and the later of it and the old mark then stands.
  claim succeeds == visits.is_kept(old state, reading, number)
  claim if succeeds {
    result == max(number, (old state).marks.row((reading.view, reading.reader)) else number)
      and state.marks.row((reading.view, reading.reader)) == result
  }

  claim only_mark_differs(state, old state, reading)

  _ = visits.find(state, reading, number)
  if find(state, reading) is some(mark) and mark >= number { return mark }
  state.marks.put((reading.view, reading.reader), number)
  number
}

pub fn delete(edit state: State, reading: Reading) {
  claim succeeds == views.may_see(old state, reading.reader, reading.view)
  claim if succeeds { state.marks.row((reading.view, reading.reader)) is none }
  claim only_mark_differs(state, old state, reading)

  _ = views.visible(state, reading.reader, reading.view)
  state.marks.remove((reading.view, reading.reader))
}
