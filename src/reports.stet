// What's different about a view between two visits.
import ./definitions { Group, Row }

pub type Kind = arrived | left | moved(from: Group)

// The row is as it is now, or for a record that left, as it was at the earlier visit.
pub data Change { kind: Kind, row: Row }

pub spec fn lists(rows: [Row], id: Text) -> Bool {
  any row in rows { row.id == id }
}

spec fn reports(changes: [Change], kind: Kind, id: Text) -> Bool {
  any change in changes { change.kind == kind and change.row.id == id }
}

// Lists the arrivals, then the departures, and then the records that changed group.
pub fn compare(before: [Row], after: [Row]) -> List<Change> {
  // The previous membership, plus arrivals, minus departures, is the current membership.
  claim every id: Text {
    lists(after, id)
      == ((lists(before, id) or reports(result, :arrived, id)) and not reports(result, :left, id))
  }

  // No change of group is missed.
  claim if before.all_distinct(row => row.id) {
    every was in before {
      every now in after {
        if was.id == now.id and was.group != now.group {
          reports(result, :moved(was.group), now.id)
        }
      }
    }
  }

  // There's no false news.
  claim every change in result {
    match change.kind {
      :arrived => lists(after, change.row.id) and not lists(before, change.row.id)
      :left => lists(before, change.row.id) and not lists(after, change.row.id)
      :moved(from) => from != change.row.group
        and (any row in before { row.id == change.row.id and row.group == from })
        and (any row in after { identical(row, change.row) })
    }
  }

  earlier = Map.of(before, row => (row.id, row.group))
  later = Set.of(after.map(row => row.id))
  arrived = after.filter(row => not earlier.has(row.id)).map(row => Change { kind: :arrived, row })
  left = before.filter(row => not later.has(row.id)).map(row => Change { kind: :left, row })
  moved = after.filter_map(row => {
    from = try earlier.get(row.id)
    if from == row.group { none } else { Change { kind: :moved(from), row } }
  })

  arrived + left + moved
}
