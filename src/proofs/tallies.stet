// What the counts in tallies.stet mean, and why they're the same as a report's.
part of tallies

spec fn is_comparer(state: State, comparer: Comparer) -> Bool {
  Span { reading, from, to } = comparer.span
  is_lens(state, reading, from.revision, comparer.before)
    and is_lens(state, reading, to.revision, comparer.after)
}

// It's a version of the record, and there's no later one.
spec fn is_last(state: State, id: Text, last: FoundRecord) -> Bool {
  identical(state.record_versions.row((id, last.made)), some(last.version()))
    and history.is_quiet(state.record_versions, id, last.made, Int.max_value())
}

spec fn was_listed(state: State, span: Span, id: Text) -> Bool {
  row_then(state, span.reading, span.from, id) is not none
}

spec fn is_listed(state: State, span: Span, id: Text) -> Bool {
  row_then(state, span.reading, span.to, id) is not none
}

spec fn has_arrived(state: State, span: Span, id: Text) -> Bool {
  is_listed(state, span, id) and not was_listed(state, span, id)
}

spec fn has_left(state: State, span: Span, id: Text) -> Bool {
  was_listed(state, span, id) and not is_listed(state, span, id)
}

spec fn has_moved(state: State, span: Span, id: Text) -> Bool {
  row_then(state, span.reading, span.from, id) is some(was)
    and row_then(state, span.reading, span.to, id) is some(now)
    and was.group != now.group
}

spec fn has_added(state: State, span: Span, id: Text, before: Counts, after: Counts) -> Bool {
  after.previous_total == before.previous_total + Int(was_listed(state, span, id))
    and after.arrived == before.arrived + Int(has_arrived(state, span, id))
    and after.left == before.left + Int(has_left(state, span, id))
    and after.moved == before.moved + Int(has_moved(state, span, id))
    and after.total == before.total + Int(is_listed(state, span, id))
}

// The counts, apart from `news`, are those of these records.
spec fn is_tally_of(state: State, span: Span, ids: [Text], counts: Counts) -> Bool {
  counts.previous_total == ids.count(id => was_listed(state, span, id))
    and counts.arrived == ids.count(id => has_arrived(state, span, id))
    and counts.left == ids.count(id => has_left(state, span, id))
    and counts.moved == ids.count(id => has_moved(state, span, id))
    and counts.total == ids.count(id => is_listed(state, span, id))
}

spec fn are_all_ids(state: State, ids: [Text]) -> Bool {
  ids.all_distinct(id => id)
    and every id: Text { ids.has(id) == (state.record_ids.row(id) is not none) }
}

spec data Scan { ids: List<Text> }

spec fn is_tally_by(state: State, span: Span, scan: Scan, counts: Counts) -> Bool {
  (every id in scan.ids { id.size <= Size.max_items() })
    and are_all_ids(state, scan.ids)
    and is_tally_of(state, span, scan.ids, counts)
}

// Each record has been counted once.
pub spec fn is_tally(state: State, span: Span, counts: Counts) -> Bool {
  any scan: Scan { is_tally_by(state, span, scan, counts) }
}

proof fn one_more(state: State, span: Span, ids: [Text], id: Text, before: Counts, after: Counts) {
  require is_tally_of(state, span, ids, before), has_added(state, span, id, before, after)
  claim is_tally_of(state, span, ids + [id], after)
}

// If the items that pass one test have just the ids that pass another, there are as many of each.
proof fn as_many<T: Exact>(
  items: [T],
  id_of: fn(T) -> Text,
  passes: fn(T) -> Bool,
  ids: [Text],
  is_wanted: fn(Text) -> Bool,
) {
  require items.all_distinct(id_of), ids.all_distinct(id => id)
  require every item in items {
    if passes(item) { ids.has(id_of(item)) and is_wanted(id_of(item)) }
  }

  require every id in ids {
    if is_wanted(id) {
      any item in items { passes(item) and id_of(item) == id }
    }
  }

  claim items.count(passes) == ids.count(is_wanted)

  pigeonhole(items.filter(passes), id_of, ids.filter(is_wanted))
  pigeonhole(ids.filter(is_wanted), id => id, items.filter(passes).map(id_of))
}

// What `Reading.rows_at` claims of its result.
pub spec fn are_rows(state: State, reading: Reading, point: Point, rows: [Row]) -> Bool {
  rows.all_distinct(row => row.id)
    and (every row in rows {
      identical(row_then(state, reading, point, row.id), some(row))
    })
    and every id: Text {
      reports.lists(rows, id) == (row_then(state, reading, point, id) is not none)
    }
}

proof fn rows_are_counted(state: State, reading: Reading, point: Point, rows: [Row], ids: [Text]) {
  require invariants.every_record_has_an_id(state), are_all_ids(state, ids)
  require are_rows(state, reading, point, rows)
  claim every row in rows { ids.has(row.id) }
  claim rows.size == ids.count(id => row_then(state, reading, point, id) is not none)

  as_many(
    rows,
    row => row.id,
    _ => true,
    ids,
    id => row_then(state, reading, point, id) is not none,
  )
}

pub spec fn are_counts_of(counts: Counts, before: [Row], after: [Row], changes: [Change]) -> Bool {
  counts.previous_total == before.size
    and counts.arrived == changes.count(change => change.kind is :arrived)
    and counts.left == changes.count(change => change.kind is :left)
    and counts.moved == changes.count(change => change.kind is :moved(_))
    and counts.total == after.size
}

// Counting a record at a time gives the same as comparing the two lists.
pub proof fn tally_is_report(
  state: State,
  span: Span,
  counts: Counts,
  before: List<Row>,
  after: List<Row>,
) {
  require invariants.every_record_has_an_id(state), is_tally(state, span, counts)
  require are_rows(state, span.reading, span.from, before)
  require are_rows(state, span.reading, span.to, after)
  claim if reports.compare(before, after) returns changes {
    are_counts_of(counts, before, after, changes)
  } by {
    changes = reports.compare(before, after)
    prove every scan: Scan {
      if is_tally_by(state, span, scan, counts) { are_counts_of(counts, before, after, changes) }
    } by {
      rows_are_counted(state, span.reading, span.from, before, scan.ids)
      rows_are_counted(state, span.reading, span.to, after, scan.ids)
      as_many(
        changes,
        it => it.row.id,
        it => it.kind is :arrived,
        scan.ids,
        id => has_arrived(state, span, id),
      )
      as_many(
        changes,
        it => it.row.id,
        it => it.kind is :left,
        scan.ids,
        id => has_left(state, span, id),
      )
      as_many(
        changes,
        it => it.row.id,
        it => it.kind is :moved(_),
        scan.ids,
        id => has_moved(state, span, id),
      )
    }
  }
}
