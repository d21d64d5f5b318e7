// What's different about a view between two visits.
part proofs/reports

import ./definitions { Group, Row }

pub type Kind = arrived | left | moved(from: Group)

// The row is as it is now, or for a record that left, as it was at the earlier visit.
pub data Change { kind: Kind, row: Row }

pub spec fn lists(rows: [Row], id: Text) -> Bool {
  any row in rows { row.id == id }
}

spec fn has_row(rows: [Row], wanted: Row) -> Bool {
  any row in rows { identical(row, wanted) }
}

spec fn reports(changes: [Change], kind: Kind, id: Text) -> Bool {
  any change in changes { change.kind == kind and change.row.id == id }
}

// Returns what became of one record, given its row at each visit, or none where it wasn't listed.
pub fn change_of(take before: Row?, take after: Row?) -> Change? {
  match take (before, after) {
    (none, none) => none
    (none, some(row)) => Change { kind: :arrived, row }
    (some(row), none) => Change { kind: :left, row }
    (some(was), some(row)) => if was.group == row.group {
      none
    } else {
      Change { kind: :moved(was.group), row }
    }
  }
}

// `earlier` has the group that each record was in.
fn moves(earlier: Map<Text, Group>, after: [Row]) -> List<Change> {
  claim if after.all_distinct(row => row.id) { result.all_distinct(change => change.row.id) }
  claim every change in result {
    change.kind is :moved(from)
      and earlier.get(change.row.id) == from
      and from != change.row.group
      and has_row(after, change.row)
  }

  claim every row in after {
    if earlier.get(row.id) is some(from) and from != row.group {
      reports(result, :moved(from), row.id)
    }
  }

  var moved = List<Change>()
  for at, row in after {
    invariant every change in moved { has_row(after[..at], change.row) }

    from = earlier.get(row.id) else continue
    if from != row.group { moved.push(Change { kind: :moved(from), row }) }
  }

  moved
}

// Lists the arrivals, then the departures, and then the records that changed group.
pub fn compare(before: [Row], after: [Row]) -> List<Change> {
  // The previous membership, plus arrivals, minus departures, is the current membership.
  claim every id: Text {
    lists(after, id)
      == ((lists(before, id) or reports(result, :arrived, id)) and not reports(result, :left, id))
  }

  // No record is reported twice, so the counts add up too.
  claim if before.all_distinct(row => row.id) and after.all_distinct(row => row.id) {
    result.all_distinct(change => change.row.id)
      and before.size
          + result.count(change => change.kind is :arrived)
          - result.count(change => change.kind is :left)
        == after.size
  }

  // No change of group is missed.
  claim if before.all_distinct(row => row.id) {
    every was in before {
      every now in after {
        if was.id == now.id and was.group != now.group {
          reports(result, :moved(was.group), now.id)
        }
      }
    }
  }

  // There's no false news.
  claim every change in result {
    match change.kind {
      :arrived => has_row(after, change.row) and not lists(before, change.row.id)
      :left => has_row(before, change.row) and not lists(after, change.row.id)
      :moved(from) => from != change.row.group
        and (any row in before { row.id == change.row.id and row.group == from })
        and has_row(after, change.row)
    }
  }

  earlier = Map.of(before, row => (row.id, row.group))
  later = Set.of(after.map(row => row.id))
  arrived = after.filter(row => not earlier.has(row.id)).map(row => Change { kind: :arrived, row })
  left = before.filter(row => not later.has(row.id)).map(row => Change { kind: :left, row })
  moved = moves(earlier, after)

  prove every id: Text {
    earlier.has(id) == lists(before, id) and later.has(id) == lists(after, id)
  }

  prove every change in arrived {
    change.kind is :arrived and has_row(after, change.row) and not lists(before, change.row.id)
  }

  prove every change in left {
    change.kind is :left and has_row(before, change.row) and not lists(after, change.row.id)
  }

  prove every change in moved {
    change.kind is :moved(_) and lists(before, change.row.id) and lists(after, change.row.id)
  }

  proof if before.all_distinct(row => row.id) and after.all_distinct(row => row.id) {
    as_many_stay(before, after)
    as_many_stay(after, before)
    prove arrived.size == after.count(row => not lists(before, row.id))
    prove left.size == before.count(row => not lists(after, row.id))
    prove before.size + arrived.size - left.size == after.size
    prove arrived.all_distinct(change => change.row.id)
    prove left.all_distinct(change => change.row.id)
    prove moved.all_distinct(change => change.row.id)
    distinct_join(arrived, left)
    distinct_join(arrived + left, moved)
    three_kinds(arrived, left, moved)
  }

  arrived + left + moved
}
