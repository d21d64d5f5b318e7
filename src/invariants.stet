// What's true of every state that the server can reach. A new store starts out this way, and
// `State.rules` proves that each change keeps it so. None of this is tested as the server runs.
import ./history
import ./state { State }

// A scan of the ids reaches every record.
pub spec fn every_record_has_an_id(state: State) -> Bool {
  every id: Text {
    every at: Int {
      state.record_versions.row((id, at)) is none or state.record_ids.row(id) is not none
    }
  }
}

// A revision that edits a record doesn't also edit a view, so the two can be blamed separately.
pub spec fn edits_are_apart(state: State) -> Bool {
  every record: Text {
    every view: Text {
      every at: Int {
        state.record_versions.row((record, at)) is none or state.definitions.row((view, at)) is none
      }
    }
  }
}

pub spec fn views_are_defined(state: State) -> Bool {
  every view: Text {
    state.views.row(view) is none or history.exists_at(state.definitions, view, state.revision)
  }
}

// A visit's revision isn't still to come, nor from before its view was made. A visit that has
// outlasted its view is due to be removed.
pub spec fn visits_are_of_the_past(state: State) -> Bool {
  every view: Text {
    every reader: Text {
      every number: Int {
        if state.visits.row((view, reader, number)) is some(visit) {
          visit.point.revision <= state.revision
            and history.exists_at(state.definitions, view, visit.point.revision)
            and (state.views.row(view) is not none or state.deleted_views.row(view) is not none)
        }
      }
    }
  }
}

// A reader's later visit is never of an earlier revision.
pub spec fn visits_are_in_order(state: State) -> Bool {
  every view: Text {
    every reader: Text {
      every first: Int {
        every second: Int {
          if first < second
              and state.visits.row((view, reader, first)) is some(earlier)
              and state.visits.row((view, reader, second)) is some(later) {
            earlier.point.revision <= later.point.revision
          }
        }
      }
    }
  }
}

// So a mark can't be taken for the 0 that starts a report from nothing.
pub spec fn visits_are_numbered_from_1(state: State) -> Bool {
  every view: Text {
    every reader: Text {
      every number: Int {
        number >= 1 or state.visits.row((view, reader, number)) is none
      }
    }
  }
}

// A mark never expires. So a deleted view's marks are due to be removed too.
pub spec fn marked_visits_are_kept(state: State) -> Bool {
  every view: Text {
    every reader: Text {
      if state.marks.row((view, reader)) is some(mark) {
        state.visits.row((view, reader, mark)) is not none
      }
    }
  }
}

pub spec fn is_valid(state: State) -> Bool {
  history.ends_by(state.record_versions, state.revision)
    and history.ends_by(state.definitions, state.revision)
    and every_record_has_an_id(state)
    and edits_are_apart(state)
    and views_are_defined(state)
    and visits_are_of_the_past(state)
    and visits_are_in_order(state)
    and visits_are_numbered_from_1(state)
    and marked_visits_are_kept(state)
}

pub proof fn new_state_is_valid() { claim is_valid(State {}) }

// The two have the same versions of the records, the fields and this view, up to `revision`.
pub spec fn share_past(one: State, other: State, view: Text, revision: Int) -> Bool {
  history.agree(one.definitions, other.definitions, view, revision)
    and (every id: Text {
      history.agree(one.record_versions, other.record_versions, id, revision)
    })
    and every at: Int {
      if at <= revision { identical(one.schemas.row(at), other.schemas.row(at)) }
    }
}

// The number of a visit to this view is never given to another visit.
spec fn keeps_visit_numbers(later: State, earlier: State, view: Text) -> Bool {
  every reader: Text {
    every used: Int {
      if earlier.visits.row((view, reader, used)) is not none {
        (any number: Int {
          number >= used and later.visits.row((view, reader, number)) is not none
        })
          and every number: Int {
            if number <= used and later.visits.row((view, reader, number)) is some(visit) {
              earlier.visits.row((view, reader, number)) == visit
            }
          }
      }
    }
  }
}

// How a state relates to an earlier one, until the view is deleted. `State.rules` proves it of each
// change, and the lemma below extends that to any number of them.
pub spec fn follows(later: State, earlier: State, view: Text) -> Bool {
  earlier.revision <= later.revision
    and share_past(earlier, later, view, earlier.revision)
    and keeps_visit_numbers(later, earlier, view)
}

pub proof fn follows_is_transitive(first: State, second: State, third: State, view: Text) {
  require follows(second, first, view), follows(third, second, view)
  claim follows(third, first, view)
}
