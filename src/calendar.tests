// Edits, visits and inboxes have to agree on the day, even when the clock is set back.
import server/scenarios { TestClient, day, kill, move_clock, start, wait }
import ./scenes {
  add_record, follow_new, log_in, next_report, overdue, set_up_team, visit, with_server,
}

with scenarios

const count_names: List<Text> = ["previous_total", "arrived", "left", "moved", "total"]

// Reads the inbox, whose one entry is for this view, and then opens the view at once.
fn expect_inbox_is_report(client: TestClient, view: Str) {
  inbox = client.get("/inbox")
  changes = next_report(client, view)
  expect count_names.map(name => inbox.int_at("views.0.{name}"))
    == count_names.map(name => changes.int_at(name))
}

fn time_to_midnight() -> Duration { day - Duration.from_ms(Clock.now().ms() % day.ms()) }

test "the inbox and the report use the same day after the clock is set back across midnight" {
  with_server(() => {
    (ann, _) = set_up_team()
    _ = add_record(ann, `{"Due":"2027-03-01"}`)
    view = follow_new(ann, overdue)
    wait(time_to_midnight() + 5s)
    _ = add_record(ann, `{"Title":"Another"}`)
    move_clock(-40s)
    expect_inbox_is_report(ann, view)
  })
}

// Steps on either side of the minute through which the store's own clock stands still.
table ClockStep | by: Duration {
  just_back     | -10s
  back          | -40s
  far_back      | -70s
  a_day_back    | -24h
  ahead         | 30s
}

type Event =
  | set_clock(ClockStep)
  | pass_midnight
  | log_in
  | refused_write
  | restart
  | look
  | edit_and_look

type Events = List<Event> where it.size <= 8

test "an inbox, a visit and an edit agree on the day, whatever the clock has done" (
  events: Events,
  last: ClockStep,
) {
  set_time_limit(120s)
  with_server(() => {
    (ann, _) = set_up_team()

    // Each day has a different number of records due.
    for at, due in ["2027-02-28", "2027-03-01", "2027-03-02", "2027-03-03"] {
      for _ in 0..=at { _ = add_record(ann, "\{\"Due\":\"{due}\"}") }
    }

    view = follow_new(ann, `{"name":"Today","filter":{"field":"Due","op":"equal","value":"today"}}`)
    start_with: List<Event> = [:pass_midnight]
    end_with: List<Event> = [:set_clock(last), :look, :edit_and_look]
    for event in start_with + events + end_with {
      match event {
        :set_clock(step) => move_clock(step.by)
        :pass_midnight => move_clock(time_to_midnight() + 5s)
        :log_in => _ = log_in("root")
        :refused_write => expect ann.delete("/records/none").status() == 404
        :restart => {
          kill()
          start([])
        }
        :look => expect_inbox_is_report(ann, view)
        :edit_and_look => {
          opened = ann.post("{view}/visits", "")
          _ = add_record(ann, "\{\"Due\":{opened.json_at("date")}}")
          changes = ann.get("{visit(ann, view)}/changes?since={opened.int_at("number")}")
          expect changes.text_at("changes.0.cause.type") == "record_created"
        }
      }
    }
  })
}
