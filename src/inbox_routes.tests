import tasks
import server/scenarios { Reply, TestClient, day, kill, move_clock, start, wait }
import ./scenes {
  add_record, add_task, add_view, cause, edit_record, log_in, mark, next_report, set_up_team,
  summary, visit, with_server,
}

with scenarios

// Returns a line such as "Mine from 1: 2 +1 -1 ~1 = 2, news 2" for each entry. `~` is the moves.
fn entries(reply: Reply) -> List<Text> {
  List.filled_by(reply.int_at("views.size"), i => {
    [mark, before, arrived, left, moved, total, news] = [
      "mark", "previous_total", "arrived", "left", "moved", "total", "news",
    ].map(name => reply.int_at("views.{i}.{name}")) else panic("that's seven")
    name = reply.text_at("views.{i}.name")
    "{name} from {mark}: {before} +{arrived} -{left} ~{moved} = {total}, news {news}"
  })
}

fn inbox_of(client: TestClient) -> List<Text> { entries(client.get("/inbox")) }

const is_mine = `{"field":"Owner","op":"is_me"}`
const is_open = `{"field":"Status","op":"equal","value":"Open"}`
const overdue = `{"name":"Overdue","filter":{"field":"Due","op":"less_than","value":"today"}}`

fn mine(is_shared: Bool, filter: Str) -> Text {
  "\{\"name\":\"Mine\",\"is_shared\":{is_shared},\"filter\":{filter},\"group\":\{\"field\":\"Status\"}}"
}

test "news is kept until it's marked as read" {
  with_server(() => {
    (ann, bo) = set_up_team()
    view = add_view(bo, mine(true, is_mine))
    (a, b, c) = (
      add_task(ann, "A", owner: "ann"),
      add_task(ann, "B", owner: "ann"),
      add_task(bo, "C", owner: "bo"),
    )

    // Marking a visit follows the view.
    _ = visit(ann, view)
    expect ann.get("/inbox").body == `{"views":[],"next":null}`
    expect ann.get("{view}/visits").json_at("mark") == "null"
    expect mark(ann, view, 1).body == `{"mark":1}`
    expect ann.get("/inbox").json_at("views.0")
      == "\{\"id\":\"{view.trim_prefix("/views/")}\","
        + `"name":"Mine","owner":"bo","mark":1,`
        + `"previous_total":2,"arrived":0,"left":0,"moved":0,"total":2,"news":0}`
    expect inbox_of(bo).is_empty()

    // Ann's own edit isn't news, and reading the inbox uses nothing up.
    edit_record(bo, c, `{"Owner":"ann"}`)
    expect bo.delete("/records/{b}").status() == 204
    edit_record(ann, a, `{"Status":"Doing"}`)
    for _ in 0..2 {
      expect inbox_of(ann) == ["Mine from 1: 2 +1 -1 ~1 = 2, news 2"]
    }

    expect ann.get("{view}/visits").int_at("visits.size") == 1

    // Nor does opening the view.
    three_changes = "since 1: C arrived, B left, A moved"
    for _ in 2..=3 { expect summary(next_report(ann, view)) == three_changes }

    expect inbox_of(ann) == ["Mine from 1: 2 +1 -1 ~1 = 2, news 2"]
    expect summary(ann.get("{view}/visits/3/changes?since=2")) == "since 2:"

    // What happened after the marked visit is still unread.
    _ = add_record(bo, `{"Title":"D","Owner":"ann","Status":"Open","Due":"2027-03-01"}`)
    expect mark(ann, view, 3).body == `{"mark":3}`
    expect inbox_of(ann) == ["Mine from 3: 2 +1 -0 ~0 = 3, news 1"]
    expect summary(ann.get("{view}/visits/3/changes")) == three_changes
    expect mark(ann, view, 2).body == `{"mark":3}` and mark(ann, view, 9).status() == 404
    expect ann.put("{view}/mark", `{"visit":"x"}`).status() == 400

    // A mark outlasts 100 visits, and a restart.
    for _ in 4..=153 { _ = visit(ann, view) }
    kill()
    start([])
    kept = json.parse(ann.get("{view}/visits").body)
    expect kept.at("visits").items().map(each => each.at("number").int())
      == List.filled_by(100, i => 153 - i) + [3]
    expect ann.get("{view}/visits/3/records").int_at("total") == 2
    expect summary(ann.get("{view}/visits/153/changes")) == "since 3: D arrived"
    expect mark(ann, view, 53).status() == 410
    expect ann.get("{view}/visits/1/records").status() == 410
    expect mark(ann, view, 153).body == `{"mark":153}`
    expect summary(ann.get("{view}/visits/153/changes")) == "since 3: D arrived"
    expect inbox_of(ann) == ["Mine from 153: 3 +0 -0 ~0 = 3, news 0"]

    // A view is left out while it's private, and returns with its mark.
    narrowed = "\{\"all\":[{is_mine},{is_open}]}"
    expect bo.put(view, mine(false, narrowed)).status() == 200
    expect inbox_of(ann).is_empty()
    expect mark(ann, view, 153).status() == 404 and ann.delete("{view}/mark").status() == 404
    expect bo.put(view, mine(true, narrowed)).status() == 200
    mine_entry = "Mine from 153: 3 +0 -1 ~0 = 2, news 1"
    expect inbox_of(ann) == [mine_entry]

    // A new day is news.
    late = add_view(ann, overdue)
    _ = visit(ann, late)
    expect mark(ann, late, 1).status() == 200
    wait(day)
    overdue_entry = "Overdue from 1: 0 +1 -0 ~0 = 1, news 1"
    expect inbox_of(ann) == [mine_entry, overdue_entry]
    first = ann.get("/inbox?limit=1")
    second = ann.get("/inbox?limit=1&from={first.text_at("next")}")
    expect entries(first) == [mine_entry] and entries(second) == [overdue_entry]
    expect second.json_at("next") == "null"

    // Without a mark, opening counts as looking again.
    for _ in 0..2 { expect ann.delete("{view}/mark").status() == 204 }
    expect inbox_of(ann) == [overdue_entry]
    _ = visit(ann, view)
    expect summary(next_report(ann, view)) == "since 154:"
    expect summary(ann.get("{view}/visits/153/changes")) == "since 3: D arrived"
  })
}

// Creates a view, and marks a first visit to it.
fn follow_new(client: TestClient, definition: Str) -> Text {
  view = add_view(client, definition)
  _ = visit(client, view)
  expect mark(client, view, 1).status() == 200
  view
}

test "a change is news by its cause, and not by who last edited the record" {
  with_server(() => {
    (ann, bo) = set_up_team()
    ids = ["a", "b", "c"].map(title => add_task(bo, title, owner: "ann"))
    view = follow_new(ann, mine(true, is_mine))
    _ = add_task(ann, "d", owner: "ann")
    expect ann.delete("/records/{ids[0]}").status() == 204
    edit_record(ann, ids[1], `{"Status":"Done"}`)
    edit_record(bo, ids[1], `{"Cost":1}`)
    expect inbox_of(ann) == ["Mine from 1: 3 +1 -1 ~1 = 3, news 0"]

    edit_record(bo, ids[2], `{"Status":"Doing"}`)
    edit_record(ann, ids[2], `{"Cost":1}`)
    expect inbox_of(ann) == ["Mine from 1: 3 +1 -1 ~2 = 3, news 1"]

    // Her own edit of the view then takes out both of the records that moved.
    expect ann.put(view, mine(true, is_open)).status() == 200
    expect inbox_of(ann) == ["Mine from 1: 3 +1 -3 ~0 = 1, news 0"]
  })
}

test "a new day is news even for a record that the reader made" {
  with_server(() => {
    (ann, _) = set_up_team()
    _ = follow_new(ann, overdue)
    _ = (add_record(ann, `{"Due":"2027-02-01"}`), add_record(ann, `{"Due":"2027-03-01"}`))
    wait(day)
    expect inbox_of(ann) == ["Overdue from 1: 0 +2 -0 ~0 = 2, news 1"]
  })
}

test "the inbox pages past views that aren't followed, and loses one that's deleted" {
  with_server(() => {
    (ann, _) = set_up_team()
    followed = ["a", "b", "c"].map(name => {
      _ = add_view(ann, overdue)
      follow_new(ann, "\{\"name\":\"{name}\"}")
    })

    _ = add_view(ann, overdue)
    expect ann.delete(followed[1]).status() == 204
    page = ann.get("/inbox?limit=2")
    expect entries(page).map(line => line.first_bytes(1)) == ["a", "c"]
    expect page.json_at("next") == "null"
    for limit in [0, 201] { expect ann.get("/inbox?limit={limit}").status() == 400 }
  })
}

test "an inbox that races with an edit counts each view at the same moment" {
  with_server(() => {
    (ann, bo) = set_up_team()
    for _ in 0..2 { _ = follow_new(ann, mine(true, is_mine)) }
    _ = simulate(only: [], () => tasks.map_index(2, i => {
      if i == 0 {
        _ = add_task(bo, "a", owner: "ann")
      } else {
        seen = inbox_of(ann)
        expect seen[0] == seen[1]
      }
    }))

    expect inbox_of(ann) == List.filled(2, "Mine from 1: 0 +1 -0 ~0 = 1, news 1")
  })
}

test "an edit that races with opening and marking is in the marked visit or in the inbox" {
  with_server(() => {
    (ann, bo) = set_up_team()
    view = follow_new(ann, mine(true, is_mine))
    _ = simulate(only: [], () => tasks.map_index(2, i => {
      _ = if i == 0 { add_task(bo, "a", owner: "ann") } else { visit(ann, view) }
      if i == 1 { expect mark(ann, view, 2).status() == 200 }
    }))

    read = ann.get("{view}/visits/2/changes").int_at("arrived")
    expect read + ann.get("/inbox").int_at("views.0.news") == 1
  })
}

// Saves a shared view that has just these members, such as its filter.
fn save(client: TestClient, view: Str, members: [Str]) {
  expect client.put(view, view_with(members)).status() == 200
}

fn view_with(members: [Str]) -> Text {
  "\{\"name\":\"V\",\"is_shared\":true{members.map(member => ",{member}").join("")}}"
}

const only_open = `"filter":{"field":"Status","op":"equal","value":"Open"}`
const by_status = `"group":{"field":"Status"}`

test "undoing an edit of my filter doesn't lose a colleague's news" {
  is_between_saves = each(false, true)
  with_server(() => {
    (ann, bo) = set_up_team()
    a = add_task(bo, "A", owner: "ann")
    view = follow_new(ann, view_with([only_open]))
    _ = visit(bo, view)
    expect mark(bo, view, 1).status() == 200

    if not is_between_saves { edit_record(bo, a, `{"Status":"Done"}`) }
    save(ann, view, [])
    if is_between_saves { edit_record(bo, a, `{"Status":"Done"}`) }

    // The filter is the same, whatever its field is called by now.
    expect log_in("root").patch("/fields/1", `{"name":"Phase"}`).status() == 200
    save(ann, view, [only_open.replace("Status", "Phase")])

    expect inbox_of(ann) == ["V from 1: 1 +0 -1 ~0 = 0, news 1"]
    expect inbox_of(bo) == ["V from 1: 1 +0 -1 ~0 = 0, news 0"]
    for reader in [ann, bo] {
      expect cause(next_report(reader, view), ["type", "by", "fields.0.from", "fields.0.to"])
        == "record_edited bo Open Done"
    }

    expect mark(ann, view, 2).status() == 200
    expect ann.get("{visit(ann, view)}/changes?since=1").text_at("changes.0.cause.by") == "bo"
  })
}

test "undoing an edit of my grouping doesn't lose a colleague's move" {
  filter = each(`"filter":null`, `"filter":{"not":{"field":"Title","op":"is_empty"}}`)
  with_server(() => {
    (ann, bo) = set_up_team()
    a = add_task(bo, "A", owner: "ann")
    view = follow_new(ann, view_with([by_status]))
    edit_record(bo, a, `{"Status":"Done"}`)
    save(ann, view, [])
    save(ann, view, [by_status, filter])
    expect inbox_of(ann) == ["V from 1: 1 +0 -0 ~1 = 1, news 1"]
    expect cause(next_report(ann, view), ["type", "by"]) == "record_edited bo"
    expect ann.get("{view}/visits/2/changes").text_at("changes.0.from_group.value") == "Open"
  })
}

test "a midnight is still the cause if my filter was off at the time" {
  with_server(() => {
    (ann, _) = set_up_team()
    _ = add_record(ann, `{"Due":"2027-03-01"}`)
    view = follow_new(ann, overdue)
    save(ann, view, [])
    wait(day * 2)
    expect ann.put(view, overdue).status() == 200
    expect inbox_of(ann) == ["Overdue from 1: 0 +1 -0 ~0 = 1, news 1"]
    expect cause(next_report(ann, view), ["type", "date"]) == "date_changed 2027-03-02"
  })
}

test "my edits are the cause if they leave me with another filter" {
  with_server(() => {
    (ann, bo) = set_up_team()
    a = add_task(bo, "A", owner: "ann")
    _ = add_record(bo, `{"Title":"B","Status":"Doing"}`)
    view = follow_new(ann, view_with([only_open]))
    edit_record(bo, a, `{"Status":"Done"}`)
    save(ann, view, [])
    save(ann, view, [only_open.replace("Open", "Doing")])
    expect inbox_of(ann) == ["V from 1: 1 +1 -1 ~0 = 1, news 0"]
    for at in 0..2 {
      expect cause(next_report(ann, view), ["type", "by"], at) == "view_edited ann"
    }
  })
}

const count_names: List<Text> = ["previous_total", "arrived", "left", "moved", "total"]

// Reads the inbox, whose one entry is for this view, and then opens the view at once.
fn expect_inbox_is_report(client: TestClient, view: Str) {
  inbox = client.get("/inbox")
  changes = next_report(client, view)
  expect count_names.map(name => inbox.int_at("views.0.{name}"))
    == count_names.map(name => changes.int_at(name))
}

fn time_to_midnight() -> Duration { day - Duration.from_ms(Clock.now().ms() % day.ms()) }

test "the inbox and the report use the same day after the clock is set back across midnight" {
  with_server(() => {
    (ann, _) = set_up_team()
    _ = add_record(ann, `{"Due":"2027-03-01"}`)
    view = follow_new(ann, overdue)
    wait(time_to_midnight() + 5s)
    _ = add_record(ann, `{"Title":"Another"}`)
    move_clock(-40s)
    expect_inbox_is_report(ann, view)
  })
}

// Steps on either side of the minute through which the store's own clock stands still.
table ClockStep | by: Duration {
  just_back     | -10s
  back          | -40s
  far_back      | -70s
  a_day_back    | -24h
  ahead         | 30s
}

type Event =
  | set_clock(ClockStep)
  | pass_midnight
  | log_in
  | refused_write
  | restart
  | look
  | edit_and_look

type Events = List<Event> where it.size <= 8

test "an inbox, a visit and an edit agree on the day, whatever the clock has done" (
  events: Events,
  last: ClockStep,
) {
  set_time_limit(120s)
  with_server(() => {
    (ann, _) = set_up_team()

    // Each day has a different number of records due.
    for at, due in ["2027-02-28", "2027-03-01", "2027-03-02", "2027-03-03"] {
      for _ in 0..=at { _ = add_record(ann, "\{\"Due\":\"{due}\"}") }
    }

    view = follow_new(ann, `{"name":"Today","filter":{"field":"Due","op":"equal","value":"today"}}`)
    start_with: List<Event> = [:pass_midnight]
    end_with: List<Event> = [:set_clock(last), :look, :edit_and_look]
    for event in start_with + events + end_with {
      match event {
        :set_clock(step) => move_clock(step.by)
        :pass_midnight => move_clock(time_to_midnight() + 5s)
        :log_in => _ = log_in("root")
        :refused_write => expect ann.delete("/records/none").status() == 404
        :restart => {
          kill()
          start([])
        }
        :look => expect_inbox_is_report(ann, view)
        :edit_and_look => {
          opened = ann.post("{view}/visits", "")
          _ = add_record(ann, "\{\"Due\":{opened.json_at("date")}}")
          changes = ann.get("{visit(ann, view)}/changes?since={opened.int_at("number")}")
          expect changes.text_at("changes.0.cause.type") == "record_created"
        }
      }
    }
  })
}
