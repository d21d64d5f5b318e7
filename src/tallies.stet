// Counting what has changed in several views since their marks, without listing the changes.
//
// Most of a scan's time goes on finding each record's values. So where a report scans the list
// twice for its one view, this scans it once for all of them.
import json { Json }
import ./causes
import ./history
import ./membership { Lens, Point, Reading }
import ./records
import ./reports { Change }
import ./state { State }
import ./values { Values }

// The first five are as in a report. `news` is the changes that the reader didn't cause.
pub data Counts is Json {
  previous_total: Int = 0,
  arrived: Int = 0,
  left: Int = 0,
  moved: Int = 0,
  total: Int = 0,
  news: Int = 0,
}

// A view as one reader has it, from one point to a later one.
pub data Span { reading: Reading, from: Point, to: Point }

// What's looked up once for a span, and used for each record.
data Comparer { span: Span, before: Lens, after: Lens, has_own_view_edit: Bool }

fn comparer_for(state: State, span: Span) -> Comparer {
  Span { reading, from, to } = span
  Comparer {
    span,
    before: reading.lens_at(state, from.revision),
    after: reading.lens_at(state, to.revision),
    has_own_view_edit: history.has_edit_by(
      state.definitions, reading.view, reading.reader, from.revision,
    ),
  }
}

// A record's last version, and the revision that made it.
data Latest { id: Text, made: Int, values: Frozen<Values>? }

fn Latest.values_at(self, state: State, revision: Int) -> Frozen<Values>? {
  if @made <= revision { @values } else { records.values_at(state, @id, revision) }
}

fn Comparer.is_news(self, state: State, record: Latest, change: Change) -> Bool {
  Span { reading, from, to } = @span

  // A new week can change every record, and the search for a cause is slow. It's only needed where
  // the reader has made an edit.
  has_own_record_edit = record.made > from.revision
    and history.has_edit_by(state.record_versions, record.id, reading.reader, from.revision)
  if not (has_own_record_edit or @has_own_view_edit) { return true }

  cause = causes.cause_of(state, reading, change, from, to)
    else panic("nothing changes without a step that changes it")
  not cause.event.is_edit_by(reading.reader)
}

fn Counts.add(edit self, state: State, comparer: Comparer, record: Latest) {
  Span { from, to, .. } = comparer.span
  before = comparer.before.row_of(record.id, record.values_at(state, from.revision), from.day)
  after = comparer.after.row_of(record.id, record.values_at(state, to.revision), to.day)
  if before is not none { @previous_total += 1 }
  if after is not none { @total += 1 }

  change = reports.change_of(before, after) else return
  match change.kind {
    :arrived => @arrived += 1
    :left => @left += 1
    :moved(_) => @moved += 1
  }

  if comparer.is_news(state, record, change) { @news += 1 }
}

// Returns the counts for each span.
pub fn count(state: State, spans: [Span]) -> List<Counts> {
  comparers = spans.map(span => comparer_for(state, span))
  var counts = List.filled(spans.size, Counts {})
  if spans.is_empty() { return counts }

  for entry in state.record_ids.all() {
    id = entry.key()
    (made, version) = history.version_at(state.record_versions, id, state.revision)
      else panic("a record is saved with its first version")
    record = Latest { id, made, values: version.value }
    for at, comparer in comparers { counts[at].add(state, comparer, record) }
  }

  counts
}
