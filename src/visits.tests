import ./marks
import ./samples { draft, stamp }

// Runs of these lengths end on either side of where a visit stops being recent.
table Run | length: Int {
  one     | 1
  half    | 50
  nearly  | 99
  full    | 100
  further | 101
}

// A visit to mark is counted from the oldest one that's kept, or back from the newest.
type Action = open(Run) | mark_old(Near) | mark_new(Near) | unmark
type Near = Int where 0 <= it <= 2
type Actions = List<Action> where it.size <= 10

// Returns the visits that should be kept, newest first. `opened_with` has each visit's mark.
fn expected_visits(opened_with: [Int?]) -> List<Int> {
  numbers = List.filled_by(opened_with.size, i => opened_with.size - i)
  numbers.filter(number => {
    numbers.first_items(100).has(number) or opened_with.last_items(100).has(some(number))
  })
}

test "just the last 100 visits are kept, and those that were the mark for them" (actions: Actions) {
  var state = State {}, opened_with = List<Int?>(), mark: Int? = none
  views.create(edit state, "v", stamp("bo"), draft())
  reading = Reading { view: "v", reader: "ann" }
  for action in actions {
    kept = expected_visits(opened_with)
    wanted = match action {
      :mark_old(at) => kept.get(kept.size - 1 - at)
      :mark_new(at) => kept.get(at)
      else => none
    }

    if wanted is some(number) {
      mark = max(mark else 0, number)
      expect marks.advance(edit state, reading, number) == mark
    } else if action is :unmark {
      mark = none
      marks.delete(edit state, reading)
    } else if action is :open(run) {
      for _ in 0..run.length {
        opened_with.push(mark)
        expect open(edit state, "v", stamp("ann")) == opened_with.size
      }
    }

    expect list(state, reading).map(((number, _)) => number) == expected_visits(opened_with)
    if mark is some(number) { _ = find(state, reading, number) }
  }
}
