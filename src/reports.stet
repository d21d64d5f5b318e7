// What's different about a view between two visits.
import ./definitions { Group, Row }

pub type Kind = arrived | left | moved(from: Group)

// The row is as it is now, or for a record that left, as it was at the earlier visit.
pub data Change { kind: Kind, row: Row }

// Lists the arrivals, then the departures, and then the records that changed group.
pub fn compare(before: [Row], after: [Row]) -> List<Change> {
  earlier = Map.of(before, row => (row.id, row.group))
  later = Set.of(after.map(row => row.id))
  arrived = after.filter(row => not earlier.has(row.id)).map(row => Change { kind: :arrived, row })
  left = before.filter(row => not later.has(row.id)).map(row => Change { kind: :left, row })
  moved = after.filter_map(row => {
    from = try earlier.get(row.id)
    if from == row.group { none } else { Change { kind: :moved(from), row } }
  })

  arrived + left + moved
}
