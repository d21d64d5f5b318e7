// The route that shows a reader what has changed in each view that they follow.
import format
import json { Json }
import time { Date }
import server/http { Request, SignedIn }
import server/verbs { Verbs }
import ./calendar
import ./membership { Point, Reading }
import ./state { State, database }
import ./tallies { Counts, Span }
import ./view_routes { Wanted }
import ./visit_routes { scans_the_list }

pub fn add_routes(edit router: http.Router<Text>) {
  router.with(scans_the_list, group => group.read("GET /inbox", inbox))
}

pub data Followed is Json { id: Text, name: Text, owner: Text, mark: Int }
pub data Entry is Json { view: format.Flat<Followed>, counts: format.Flat<Counts> }

pub data InboxResponse { views: List<Entry>, next: Text? }
InboxResponse is Json { writes_null = true }

fn inbox(caller: SignedIn<Text>, request: Request, wanted: Wanted) -> InboxResponse {
  // The list and the day are read together, so that a wait can't put midnight between them.
  (state, today) = (database.state(), calendar.day_of(Clock.now()))
  request.compute(() => inbox_reply(state, caller.id, today, wanted))
}

pub fn inbox_reply(state: State, reader: Str, today: Date, wanted: Wanted) -> InboxResponse {
  page = state.views.all().page<Followed>(wanted.from, wanted.limit, (id, view) => {
    if not view.is_visible_to(reader) { return none }
    Followed {
      id,
      name: view.name,
      owner: view.owner.name,
      mark: try state.marks.get((id, reader)),
    }
  })

  now = Point { revision: state.revision, day: today }
  spans = page.items.map(view => {
    marked = state.visits.get((view.id, reader, view.mark)) else panic("a mark never expires")
    Span { reading: Reading { view: view.id, reader }, from: marked.point, to: now }
  })

  counts = tallies.count(state, spans)
  InboxResponse {
    views: List.filled_by(counts.size, at => {
      Entry { view: format.Flat(page.items[at]), counts: format.Flat(counts[at]) }
    }),
    next: page.next,
  }
}
