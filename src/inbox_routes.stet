// The route that shows a reader what has changed in each view that they follow.
import format
import json { Json }
import time { Date }
import server/http { Request, SignedIn }
import server/verbs { Verbs }
import ./calendar
import ./invariants
import ./membership { Point, Reading, Span }
import ./paging { WantedViews }
import ./state { State, database }
import ./tallies { Counts }
import ./views
import ./visit_routes { scans_the_list }

pub fn add_routes(edit router: http.Router<Text>) {
  router.with(scans_the_list, group => group.read("GET /inbox", inbox))
}

pub data Followed is Json { id: Text, name: Text, owner: Text, mark: Int }
pub data Entry is Json { view: format.Flat<Followed>, counts: format.Flat<Counts> }

pub data InboxResponse { views: List<Entry>, next: Text? }
InboxResponse is Json { writes_null = true }

fn inbox(caller: SignedIn<Text>, request: Request, wanted: WantedViews) -> InboxResponse {
  // The list and the day are read together, so that a wait can't put midnight between them.
  (state, today) = (database.state(), calendar.day_of(Clock.now()))
  request.compute(() => inbox_reply(state, caller.id, today, wanted))
}

pub fn inbox_reply(state: State, reader: Str, today: Date, wanted: WantedViews) -> InboxResponse {
  // Each entry is a view that the reader may see and has marked, with their own mark.
  claim every entry in result.views {
    views.may_see(state, reader, entry.view.value.id)
      and state.marks.row((entry.view.value.id, reader)) == entry.view.value.mark
  }

  // It's counted from the marked visit, up to the last edit and today.
  claim if invariants.is_valid(state) {
    every entry in result.views {
      state.visits.row((entry.view.value.id, reader, entry.view.value.mark)) is some(marked)
        and tallies.is_tally(
          state,
          Span {
            reading: Reading { view: entry.view.value.id, reader },
            from: marked.point,
            to: Point { revision: state.revision, day: today },
          },
          entry.counts.value,
        )
    }
  }

  page = state.views.all().page<Followed>(wanted.from, wanted.limit, (id, view) => {
    if not view.is_visible_to(reader) { return none }
    Followed {
      id,
      name: view.name,
      owner: view.owner.name,
      mark: try state.marks.get((id, reader)),
    }
  })

  now = Point { revision: state.revision, day: today }
  spans = page.items.map(view => {
    marked = state.visits.get((view.id, reader, view.mark)) else panic("a mark never expires")
    Span { reading: Reading { view: view.id, reader }, from: marked.point, to: now }
  })

  counts = tallies.count(state, spans)
  InboxResponse {
    views: List.filled_by(counts.size, at => {
      Entry { view: format.Flat(page.items[at]), counts: format.Flat(counts[at]) }
    }),
    next: page.next,
  }
}
