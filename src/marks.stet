// A reader's mark on a view is the visit that they've read it up to. They follow the views on which
// they have one.
import ./membership { Reading }
import ./state { State }
import ./views
import ./visits

// Returns none if the reader doesn't follow the view.
pub fn find(state: State, reading: Reading) -> Int? {
  _ = views.visible(state, reading.reader, reading.view)
  state.marks.get((reading.view, reading.reader))
}

// Marks the visit, unless a later one is marked already. Returns the mark that stands.
pub fn advance(edit state: State, reading: Reading, number: Int) -> Int {
  _ = visits.find(state, reading, number)
  if find(state, reading) is some(mark) and mark >= number { return mark }
  state.marks.put((reading.view, reading.reader), number)
  number
}

pub fn delete(edit state: State, reading: Reading) {
  _ = views.visible(state, reading.reader, reading.view)
  state.marks.remove((reading.view, reading.reader))
}
