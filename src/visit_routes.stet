// The routes that open a view, and read it as it stood then.
import json { Json, Tree }
import time { Date }
import server/http { Created, Reply, Request, Response, SignedIn }
import server/verbs { Verbs }
import ./accounts
import ./definitions { Row }
import ./fields { Schema }
import ./marks
import ./membership { Reading }
import ./paging { PageSize }
import ./row_json { ShownRow }
import ./state { State, database }
import ./visits { Visit }

// A scan of a long list takes more CPU time than a busy server would otherwise give it.
pub const scans_the_list = http.Options { slow: :finish }

pub fn add_routes(edit router: http.Router<Text>) {
  router.write("POST /views/:id/visits", open)
  router.read("GET /views/:id/visits", list)
  router.with(scans_the_list, group => group.read("GET /views/:id/visits/:number/records", page))
}

data VisitResponse is Json { number: Int, opened_at: Moment, date: Date }
data VisitsResponse { visits: List<VisitResponse>, mark: Int? }
VisitsResponse is Json { writes_null = true }

fn show_visit(number: Int, visit: Visit) -> VisitResponse {
  VisitResponse { number, opened_at: visit.opened_at, date: visit.point.day }
}

fn open(caller: SignedIn<Text>, request: Request, id: Str) -> Response {
  database.write(request, caller, (state, tx) => {
    number = visits.open(edit state, id, accounts.stamp(tx))
    visit = visits.find(state, Reading { view: id, reader: tx.user_id }, number)
    Created(show_visit(number, visit)).respond()
  })
}

fn list(caller: SignedIn<Text>, id: Str) -> VisitsResponse {
  list_reply(database.state(), Reading { view: id, reader: caller.id })
}

pub fn list_reply(state: State, reading: Reading) -> VisitsResponse {
  VisitsResponse {
    visits: visits.list(state, reading).map(((number, visit)) => show_visit(number, visit)),
    mark: marks.find(state, reading),
  }
}

pub data WantedPage is http.Query { from: Size = 0, limit: PageSize = 50 }

pub data RecordsResponse { total: Int, records: List<ShownRow>, next: Int? }
RecordsResponse is Json { writes_null = true }

fn page(
  caller: SignedIn<Text>,
  request: Request,
  id: Str,
  number: Int,
  wanted: WantedPage,
) -> RecordsResponse {
  reading = Reading { view: id, reader: caller.id }
  database.read(request, state => page_reply(state, reading, number, wanted))
}

pub fn page_reply(
  state: State,
  reading: Reading,
  number: Int,
  wanted: WantedPage,
) -> RecordsResponse {
  claim succeeds == visits.is_kept(state, reading, number)

  // A page has the next `limit` of the visit's rows, and `next` is where the rest begin.
  claim if succeeds {
    state.visits.row((reading.view, reading.reader, number)) is some(visit)
      and paging.is_page(
        result.records.map(record => record.id),
        result.next,
        reading.arranged_at(state, visit.point).map(row => row.id),
        wanted.from,
        wanted.limit,
      )
      and result.total == reading.arranged_at(state, visit.point).size
  }

  point = visits.find(state, reading, number).point
  show_page(state.schema_at(point.revision), reading.arranged_at(state, point), wanted)
}

fn show_page(schema: Schema, rows: [Row], wanted: WantedPage) -> RecordsResponse {
  found = paging.page_of(rows, wanted.from, wanted.limit)
  RecordsResponse {
    total: rows.size,
    records: found.items.map(row => row_json.show_row(schema, row)),
    next: found.next,
  }
}
