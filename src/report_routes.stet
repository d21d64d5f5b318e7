// The route that reports what changed between two of a reader's visits.
import error
import json { Json }
import server/http { Request, SignedIn }
import server/verbs { Verbs }
import ./cause_json { ShownCause }
import ./cause_search
import ./causes
import ./definitions { Row }
import ./fields { Schema }
import ./invariants
import ./membership { Point, Reading, Span }
import ./paging { PageSize }
import ./reports { Change }
import ./row_json { ShownGroup, ShownRow }
import ./state { State, database }
import ./timeline { Step }
import ./visit_routes { scans_the_list }
import ./visits

pub fn add_routes(edit router: http.Router<Text>) {
  router.with(scans_the_list, group => group.read("GET /views/:id/visits/:number/changes", report))
}

// `since` is the number of an earlier visit, or 0 to start from nothing.
pub data WantedReport is http.Query { since: Size?, from: Size = 0, limit: PageSize = 50 }

pub data ShownChange is Json {
  change: Text,
  record: ShownRow,
  from_group: ShownGroup?,
  cause: ShownCause,
}

pub data ReportResponse {
  since: Int,
  previous_total: Int,
  arrived: Int,
  left: Int,
  moved: Int,
  total: Int,
  changes: List<ShownChange>,
  next: Int?,
}

ReportResponse is Json { writes_null = true }

fn show_change(schema: Schema, change: Change, cause: ShownCause) -> ShownChange {
  claim result.record.id == change.row.id and result.change == word_for(change.kind)
  claim identical(result.cause, cause)

  (word, from_group): (Str, ShownGroup?) = match change.kind {
    :arrived => ("arrived", none)
    :left => ("left", none)
    :moved(from) => ("moved", row_json.show_group(schema, from))
  }

  ShownChange { change: word, record: row_json.show_row(schema, change.row), from_group, cause }
}

fn report(
  caller: SignedIn<Text>,
  request: Request,
  id: Str,
  number: Int,
  wanted: WantedReport,
) -> ReportResponse {
  reading = Reading { view: id, reader: caller.id }
  database.read(request, state => report_reply(state, reading, number, wanted))
}

pub fn report_reply(
  state: State,
  reading: Reading,
  number: Int,
  wanted: WantedReport,
) -> ReportResponse {
  // A reader can have the report between any two of their visits that are kept.
  claim if visits.is_kept(state, reading, number)
      and state.visits.row((reading.view, reading.reader, number)) is some(later) {
    start = wanted.since else later.mark else (number - 1)
    succeeds == (start < number and (start == 0 or visits.is_kept(state, reading, start)))
  } else {
    fails
  }

  claim if succeeds {
    result.previous_total + result.arrived - result.left == result.total
  }

  // It's a page of the comparison of the two visits that were asked for, and counts all of it.
  claim if succeeds {
    state.visits.row((reading.view, reading.reader, number)) is some(later)
      and result.since == (wanted.since else later.mark else (number - 1))
      and if result.since == 0 {
        shows(result, wanted, [], reading.rows_at(state, later.point))
      } else {
        state.visits.row((reading.view, reading.reader, result.since)) is some(earlier)
          and shows(
            result,
            wanted,
            reading.rows_at(state, earlier.point),
            reading.rows_at(state, later.point),
          )
      }
  }

  // Each change is shown with its cause between those visits.
  claim if succeeds
      and invariants.is_valid(state)
      and result.since != 0
      and state.visits.row((reading.view, reading.reader, result.since)) is some(earlier)
      and state.visits.row((reading.view, reading.reader, number)) is some(later) {
    changes =
      reports.compare(reading.rows_at(state, earlier.point), reading.rows_at(state, later.point))
    every i, shown in result.changes {
      changes.get(wanted.from + i) is some(change)
        and blames(state, reading, change, earlier.point, later.point, shown.cause)
    }
  }

  visit = visits.find(state, reading, number)
  now = visit.point
  since = wanted.since else visit.mark else (number - 1)
  if since >= number {
    fail error.with_field(error.bad_request("must be an earlier visit"), "since")
  }

  previous = if since == 0 { none } else { some(visits.find(state, reading, since).point) }

  before = if previous is some(point) { reading.rows_at(state, point) } else { List<Row>() }
  after = reading.rows_at(state, now)
  changes = reports.compare(before, after)
  page = paging.page_of(changes, wanted.from, wanted.limit)
  schema = state.schema_at(now.revision)
  steps =
    previous.map(from => cause_search.causes_of(state, Span { reading, from, to: now }, page.items))
  shown = List.filled_by(page.items.size, at => {
    change = page.items[at]
    found = steps else return show_change(schema, change, :first_visit)
    step = found[at] else panic("nothing changes without a step that changes it")
    show_change(schema, change, cause_json.show_cause(state, schema, change.row.id, step))
  })

  prove shown.size == page.items.size and every i, each in shown {
    each.record.id == page.items[i].row.id and each.change == word_for(page.items[i].kind)
  }

  ReportResponse {
    since,
    previous_total: before.size,
    arrived: changes.count(change => change.kind is :arrived),
    left: changes.count(change => change.kind is :left),
    moved: changes.count(change => change.kind is :moved(_)),
    total: after.size,
    changes: shown,
    next: page.next,
  }
}

// Whether what's shown is this change's cause.
spec fn blames(
  state: State,
  reading: Reading,
  change: Change,
  from: Point,
  to: Point,
  cause: ShownCause,
) -> Bool {
  any step: Step {
    causes.is_cause(state, Span { reading, from, to }, change, step)
      and cause_json.names(cause, step)
  }
}

spec fn word_for(kind: reports.Kind) -> Str {
  match kind {
    :arrived => "arrived"
    :left => "left"
    :moved(_) => "moved"
  }
}

// Whether the reply has the right counts for these two lists, and the right page of their changes.
pub spec fn shows(
  reply: ReportResponse,
  wanted: WantedReport,
  before: [Row],
  after: [Row],
) -> Bool {
  changes = reports.compare(before, after)
  reply.previous_total == before.size
    and reply.total == after.size
    and reply.arrived == changes.count(change => change.kind is :arrived)
    and reply.left == changes.count(change => change.kind is :left)
    and reply.moved == changes.count(change => change.kind is :moved(_))
    and paging.is_page(
      reply.changes.map(shown => shown.record.id),
      reply.next,
      changes.map(change => change.row.id),
      wanted.from,
      wanted.limit,
    )
    and every i, shown in reply.changes {
      changes.get(wanted.from + i) is some(change) and shown.change == word_for(change.kind)
    }
}
