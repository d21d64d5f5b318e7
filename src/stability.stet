// Proves that a visit never changes under its reader, nor a view by a rename, and that an inbox's
// counts are still the same in the report. Nothing calls this code.
import time { Date }
import ./fields { Schema }
import ./history { Stamp }
import ./inbox_routes { inbox_reply }
import ./invariants { follows, is_valid, share_past }
import ./membership { Point, Reading, Span, row_then }
import ./paging { WantedViews }
import ./report_routes { ReportResponse, WantedReport, report_reply }
import ./state { State }
import ./tallies
import ./visit_routes { WantedPage, page_reply }
import ./visits { is_kept }

proof fn same_latest<T: Copy + Owned>(
  one: history.History<T>,
  other: history.History<T>,
  id: Text,
  revision: Int,
) {
  require history.agree(one, other, id, revision)
  claim identical(history.latest(one, id, revision), history.latest(other, id, revision))
  decreases revision - Int.min_value()

  if revision > Int.min_value() { same_latest(one, other, id, revision - 1) }
}

proof fn same_row(one: State, other: State, reading: Reading, point: Point, id: Text) {
  require share_past(one, other, reading.view, point.revision)
  claim identical(row_then(one, reading, point, id), row_then(other, reading, point, id))

  same_latest(one.definitions, other.definitions, reading.view, point.revision)
  same_latest(one.record_versions, other.record_versions, id, point.revision)
}

proof fn same_rows(one: State, other: State, reading: Reading, point: Point) {
  require invariants.every_record_has_an_id(one), invariants.every_record_has_an_id(other)
  require share_past(one, other, reading.view, point.revision)
  claim if reading.rows_at(one, point) returns first
      and reading.rows_at(other, point) returns second {
    identical(first, second)
  } by {
    prove every id: Text {
      identical(row_then(one, reading, point, id), row_then(other, reading, point, id))
    } by {
      same_row(one, other, reading, point, id)
    }

    same_members_sorted(
      reading.rows_at(one, point),
      reading.rows_at(other, point),
      (a, b) => a.id < b.id,
    )
  }
}

// Once a page has been served, it's served again just as it was, for as long as its visit is kept.
// That covers its records, their order, their values, the fields' names and the total.
pub fn page_never_changes(
  earlier: State,
  later: State,
  reading: Reading,
  number: Int,
  wanted: WantedPage,
) -> ProofOnly<Bool> fails nothing {
  proved require is_valid(earlier), is_valid(later), follows(later, earlier, reading.view)
  claim result

  first = page_reply(earlier, reading, number, wanted) catch _ { return proof_only(true) }
  second = page_reply(later, reading, number, wanted) catch _ {
    return proof_only(not is_kept(later, reading, number))
  }

  proof if earlier.visits.row((reading.view, reading.reader, number)) is some(visit) {
    same_rows(earlier, later, reading, visit.point)
  }

  proof_only(identical(first, second))
}

// Once a page of a report has been served, it has the same counts and the same changes whenever
// it's served again. This leaves out how each record and its cause are shown.
pub fn report_never_changes(
  earlier: State,
  later: State,
  reading: Reading,
  number: Int,
  wanted: WantedReport,
) -> ProofOnly<Bool> fails nothing {
  proved require is_valid(earlier), is_valid(later), follows(later, earlier, reading.view)
  claim result

  first = report_reply(earlier, reading, number, wanted) catch _ { return proof_only(true) }
  second = report_reply(later, reading, number, wanted) catch _ {
    return proof_only(
      not is_kept(later, reading, number)
        or (first.since != 0 and not is_kept(later, reading, first.since))
    )
  }

  proof {
    if earlier.visits.row((reading.view, reading.reader, number)) is some(visit) {
      same_rows(earlier, later, reading, visit.point)
    }

    if earlier.visits.row((reading.view, reading.reader, first.since)) is some(visit) {
      same_rows(earlier, later, reading, visit.point)
    }
  }

  proof_only(
    identical(first, ReportResponse { ..second, changes: first.changes })
      and first.changes.size == second.changes.size
      and every i in 0..first.changes.size {
        first.changes[i].record.id == second.changes[i].record.id
          and first.changes[i].change == second.changes[i].change
      }
  )
}

// A reader who opens a view that's in their inbox gets a report from their mark, with the counts
// that the inbox gave.
pub fn inbox_agrees_with_report(
  edit state: State,
  stamp: Stamp,
  wanted: WantedViews,
  at: Int,
) -> ProofOnly<Bool> fails nothing {
  proved require is_valid(state)
  claim result

  inbox = inbox_reply(state, stamp.by.id, stamp.day, wanted)
  entry = inbox.views.get(at) else return proof_only(true)
  (view, counts) = (entry.view.value, entry.counts.value)
  reading = Reading { view: view.id, reader: stamp.by.id }
  marked = state.visits.get((view.id, stamp.by.id, view.mark)) else return proof_only(false)
  now = Point { revision: state.revision, day: stamp.day }
  (before, after) = (reading.rows_at(state, marked.point), reading.rows_at(state, now))
  proof tallies.tally_is_report(
    state,
    Span { reading, from: marked.point, to: now },
    counts,
    before,
    after,
  )

  spec earlier = state
  number = visits.open(edit state, view.id, stamp) catch _ { return proof_only(false) }
  report = report_reply(state, reading, number, WantedReport { since: none }) catch _ {
    return proof_only(false)
  }

  proof same_rows(earlier, state, reading, marked.point)
  proof same_rows(earlier, state, reading, now)
  proof_only(
    report.since == view.mark
      and report.previous_total == counts.previous_total
      and report.arrived == counts.arrived
      and report.left == counts.left
      and report.moved == counts.moved
      and report.total == counts.total
  )
}

// Renaming a field or a choice, or any other change to the fields, leaves each view with the same
// records, in the same groups. They're in the same order too, unless the choices' order changed.
pub fn renaming_changes_no_view(
  edit state: State,
  schema: Schema,
  reading: Reading,
  day: Date,
) -> ProofOnly<Bool> {
  proved require is_valid(state)
  claim result

  spec earlier = state
  then = Point { revision: state.revision, day }
  old_order = state.schema().order
  (had, before) = (reading.rows_at(state, then), reading.arranged_at(state, then))
  state.save_schema(schema)
  now = Point { revision: state.revision, day }
  (has, after) = (reading.rows_at(state, now), reading.arranged_at(state, now))

  proof history.quiet_keeps_latest(state.definitions, reading.view, then.revision, now.revision)
  prove every id: Text {
    identical(row_then(earlier, reading, then, id), row_then(state, reading, now, id))
  }

  proof same_members_sorted(had, has, (a, b) => a.id < b.id)
  prove identical(state.schema_at(now.revision), schema)
  proof_only(
    identical(had, has) and if identical(schema.order, old_order) { identical(before, after) }
  )
}
