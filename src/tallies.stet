// Counting what has changed in several views since their marks, without listing the changes.
//
// Most of a scan's time goes on finding each record's values. So where a report scans the list
// twice for its one view, this scans it once for all of them.
part proofs/tallies

import json { Json }
import ./cause_search
import ./causes
import ./definitions { Row }
import ./history
import ./invariants { is_valid }
import ./membership { Lens, Point, Reading, Span, is_lens, row_then, values_then }
import ./records { FoundRecord }
import ./reports { Change }
import ./state { State }
import ./timeline { Step }
import ./values { Values }

// The first five are as in a report. `news` is the changes that the reader didn't cause.
pub data Counts is Json {
  previous_total: Int = 0,
  arrived: Int = 0,
  left: Int = 0,
  moved: Int = 0,
  total: Int = 0,
  news: Int = 0,
}

// What's looked up once for a span, and used for each record.
data Comparer { span: Span, before: Lens, after: Lens, has_own_view_edit: Bool }

fn comparer_for(state: State, span: Span) -> Comparer {
  claim is_comparer(state, result) and identical(result.span, span)

  Span { reading, from, to } = span
  Comparer {
    span,
    before: reading.lens_at(state, from.revision),
    after: reading.lens_at(state, to.revision),
    has_own_view_edit: history.has_edit_by(
      state.definitions, reading.view, reading.reader, from.revision,
    ),
  }
}

// Most records haven't been edited since `revision`, so their last version saves a lookup.
fn values_at(state: State, id: Str, last: FoundRecord, revision: Int) -> Frozen<Values>? {
  claim if is_last(state, id, last) {
    match history.latest(state.record_versions, id, revision) {
      some(version) => identical(result, version.value)
      none => result is none
    }
  }

  proof if is_last(state, id, last) and last.made <= revision {
    history.quiet_keeps_latest(state.record_versions, id, last.made, revision)
  }

  if last.made <= revision { last.value } else { records.values_at(state, id, revision) }
}

// A new week can change every record, and the search for a cause is slow. It's only needed where
// the reader has made an edit.
fn Comparer.has_own_edit(self, state: State, id: Str, last: FoundRecord) -> Bool {
  Span { reading, from, .. } = @span
  if @has_own_view_edit { return true }
  if last.made <= from.revision { return false }
  last.stamp.by.id == reading.reader
    or history.has_edit_by(state.record_versions, id, reading.reader, from.revision)
}

// Returns whether each change is news.
fn are_news(state: State, span: Span, changes: [Change]) -> List<Bool> {
  proved require if is_valid(state) { causes.are_changes(state, span, changes) }

  // Only the reader's own edit keeps a change from being news.
  claim result.size == changes.size
  claim if is_valid(state) {
    every i, change in changes {
      result[i] or any cause: Step {
        causes.is_cause(state, span, change, cause)
          and (cause.event is :record_edit(stamp) | :view_edit(stamp))
          and stamp.by.id == span.reading.reader
      }
    }
  }

  cause_search.causes_of(state, span, changes).map(found => {
    cause = found else panic("nothing changes without a step that changes it")
    not cause.event.is_edit_by(span.reading.reader)
  })
}

// Causes are quicker to find together, but a page of views hasn't the memory for all of theirs.
const search_size = 500

// A span's counts so far. `news` leaves out the changes whose causes are still to be found.
data Tally { counts: Counts = Counts {}, unexplained: List<Change> = [] }

fn Tally.explained(self, state: State, span: Span) -> Counts {
  proved require if is_valid(state) { causes.are_changes(state, span, @unexplained) }
  claim result == Counts { ..@counts, news: result.news }

  news = are_news(state, span, @unexplained).count(is_news => is_news)
  Counts { ..@counts, news: @counts.news + news }
}

fn Tally.add(edit self, state: State, comparer: Comparer, id: Str, last: FoundRecord) {
  proved require if is_valid(state) {
    is_comparer(state, comparer)
      and is_last(state, id, last)
      and causes.are_changes(state, comparer.span, @unexplained)
  }

  claim if is_valid(state) {
    has_added(state, comparer.span, id, old @counts, @counts)
      and causes.are_changes(state, comparer.span, @unexplained)
  }

  Span { from, to, .. } = comparer.span
  before = comparer.before.row_of(id, values_at(state, id, last, from.revision), from.day)
  after = comparer.after.row_of(id, values_at(state, id, last, to.revision), to.day)
  prove if is_valid(state) {
    identical(before, row_then(state, comparer.span.reading, from, id))
      and identical(after, row_then(state, comparer.span.reading, to, id))
  }

  if before is not none { @counts.previous_total += 1 }
  if after is not none { @counts.total += 1 }

  change = reports.change_of(before, after) else return
  match change.kind {
    :arrived => @counts.arrived += 1
    :left => @counts.left += 1
    :moved(_) => @counts.moved += 1
  }

  if comparer.has_own_edit(state, id, last) { @unexplained.push(change) } else { @counts.news += 1 }
  if @unexplained.size == search_size {
    @counts = @explained(state, comparer.span)
    @unexplained.clear()
  }
}

fn add_to_each(
  edit tallies: List<Tally>,
  state: State,
  comparers: [Comparer],
  id: Str,
  last: FoundRecord,
) {
  require tallies.size == comparers.size
  proved require if is_valid(state) {
    is_last(state, id, last) and every i, comparer in comparers {
      is_comparer(state, comparer)
        and causes.are_changes(state, comparer.span, tallies[i].unexplained)
    }
  }

  claim tallies.size == comparers.size
  claim if is_valid(state) {
    every i, comparer in comparers {
      has_added(state, comparer.span, id, (old tallies)[i].counts, tallies[i].counts)
        and causes.are_changes(state, comparer.span, tallies[i].unexplained)
    }
  }

  for at, comparer in comparers { tallies[at].add(state, comparer, id, last) }
}

// Returns the counts for each span.
pub fn count(state: State, spans: [Span]) -> List<Counts> {
  proved require if is_valid(state) {
    every span in spans { span.from.revision <= span.to.revision }
  }

  claim result.size == spans.size
  claim if is_valid(state) {
    every i, span in spans { is_tally(state, span, result[i]) }
  }

  if spans.is_empty() { return [] }
  comparers = spans.map(span => comparer_for(state, span))
  var tallies = List.filled(spans.size, Tally {})

  spec var seen = List<Text>()
  for entry in state.record_ids.all() {
    invariant seen.all_distinct(id => id)
    invariant every id: Text {
      seen.has(id) == (state.record_ids.row(id) is not none and _rest.rows_left().get(id) is none)
    }

    invariant if is_valid(state) {
      every i, span in spans {
        is_tally_of(state, span, seen, tallies[i].counts)
          and causes.are_changes(state, span, tallies[i].unexplained)
      }
    }

    id = entry.key()
    last = history.version_at(state.record_versions, id, state.revision)
      else panic("a record is saved with its first version")
    spec earlier = tallies
    add_to_each(edit tallies, state, comparers, id, last)
    prove if is_valid(state) {
      every i, span in spans { is_tally_of(state, span, seen + [id], tallies[i].counts) }
    } by {
      prove every i, span in spans { is_tally_of(state, span, seen + [id], tallies[i].counts) } by {
        one_more(state, span, seen, id, earlier[i].counts, tallies[i].counts)
      }
    }

    spec seen = seen + [id]
  }

  counts = List.filled_by(spans.size, at => tallies[at].explained(state, spans[at]))
  prove if is_valid(state) {
    every i, span in spans { is_tally_by(state, span, Scan { ids: seen }, counts[i]) }
  }

  counts
}
