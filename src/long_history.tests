// The list's size is limited, but its history isn't. A request has a fixed amount of memory, so a
// read whose memory grew with the history would one day fail for good.
import tasks
import time { Date }
import ./definitions { Definition }
import ./fields { Schema }
import ./history { Stamp }
import ./inbox_routes
import ./marks
import ./membership { Reading }
import ./paging { WantedViews }
import ./records
import ./report_routes { WantedReport }
import ./samples { draft, stamp, text }
import ./state { State }
import ./tallies
import ./views
import ./visit_routes { WantedPage }
import ./visits

// Each thing that can happen any number of times.
type Event = record_edit | view_edit | midnight | record_comes_and_goes | rename | visit

fn happen(edit state: State, edit now: Stamp, event: Event, n: Int) {
  match event {
    :record_edit => records.update(edit state, "r", now, Map.of_pairs([(0, some(text("{n}")))]))
    :view_edit => {
      definition = Definition { filter: :negated(:field(0, :contains("not {n}"))) }
      views.update(edit state, "v", now, draft(definition))
    }
    :midnight => now.day = Date.from_day_number(now.day.day_number() + 1)
    :record_comes_and_goes => {
      records.create(edit state, n.zero_pad(32), now, Map())
      records.delete(edit state, n.zero_pad(32), now)
    }
    :rename => {
      var schema = state.schema()
      schema.rename_field(0, "Title {n}")
      state.save_schema(schema)
    }
    :visit => _ = visits.open(edit state, "v", now)
  }
}

test "a page, a report and an inbox take little memory, whatever has happened and however often" {
  event = each(Event.all)
  var state = State {}, schema = Schema {}, now = stamp("ann")
  _ = schema.add_field("Title", :text)
  state.save_schema(schema)
  views.create(edit state, "v", now, draft())
  _ = visits.open(edit state, "v", now)

  // Bo follows the view, and the search for his own edit has to go back through all of the history.
  _ = marks.advance(
    edit state,
    Reading { view: "v", reader: "bo" },
    visits.open(edit state, "v", stamp("bo")),
  )
  records.create(edit state, "r", stamp("bo"), Map())
  for n in 0..5_000 { happen(edit state, edit now, event, n) }
  records.create(edit state, "s", Stamp { ..stamp("cy"), day: now.day }, Map())

  (reading, number) = (Reading { view: "v", reader: "ann" }, visits.open(edit state, "v", now))
  (page, report, inbox) = tasks.isolated(limits: tasks.Limits { memory: 128 << 10 }, () => {
    (
      visit_routes.page_reply(state, reading, number, WantedPage {}),
      report_routes.report_reply(state, reading, number, WantedReport { since: none }),
      inbox_routes.inbox_reply(state, "bo", now.day, WantedViews {}),
    )
  })

  expect page.records.map(record => record.id) == ["r", "s"]
  creators = report.changes.map(change => {
    if change.cause is :record_created(made) { made.by } else { "someone else" }
  })

  expect creators == if event is :visit { ["cy"] } else { ["bo", "cy"] }
  expect inbox.views[0].counts.value == tallies.Counts { arrived: 2, total: 2, news: 1 }
}
