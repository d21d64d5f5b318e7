import tasks
import server/scenarios { day, kill, start, wait }
import ./scenes {
  add_record, add_task, add_view, edit_record, entries, follow_new, inbox_of, mark, next_report,
  overdue, set_up_team, summary, visit, with_server,
}

with scenarios

const is_mine = `{"field":"Owner","op":"is_me"}`
const is_open = `{"field":"Status","op":"equal","value":"Open"}`

fn mine(is_shared: Bool, filter: Str) -> Text {
  "\{\"name\":\"Mine\",\"is_shared\":{is_shared},\"filter\":{filter},\"group\":\{\"field\":\"Status\"}}"
}

test "news is kept until it's marked as read" {
  with_server(() => {
    (ann, bo) = set_up_team()
    view = add_view(bo, mine(true, is_mine))
    (a, b, c) = (
      add_task(ann, "A", owner: "ann"),
      add_task(ann, "B", owner: "ann"),
      add_task(bo, "C", owner: "bo"),
    )

    // Marking a visit follows the view.
    _ = visit(ann, view)
    expect ann.get("/inbox").body == `{"views":[],"next":null}`
    expect ann.get("{view}/visits").json_at("mark") == "null"
    expect mark(ann, view, 1).body == `{"mark":1}`
    expect ann.get("/inbox").json_at("views.0")
      == "\{\"id\":\"{view.trim_prefix("/views/")}\","
        + `"name":"Mine","owner":"bo","mark":1,`
        + `"previous_total":2,"arrived":0,"left":0,"moved":0,"total":2,"news":0}`
    expect inbox_of(bo).is_empty()

    // Ann's own edit isn't news, and reading the inbox uses nothing up.
    edit_record(bo, c, `{"Owner":"ann"}`)
    expect bo.delete("/records/{b}").status() == 204
    edit_record(ann, a, `{"Status":"Doing"}`)
    for _ in 0..2 {
      expect inbox_of(ann) == ["Mine from 1: 2 +1 -1 ~1 = 2, news 2"]
    }

    expect ann.get("{view}/visits").int_at("visits.size") == 1

    // Nor does opening the view.
    three_changes = "since 1: C arrived, B left, A moved"
    for _ in 2..=3 { expect summary(next_report(ann, view)) == three_changes }

    expect inbox_of(ann) == ["Mine from 1: 2 +1 -1 ~1 = 2, news 2"]
    expect summary(ann.get("{view}/visits/3/changes?since=2")) == "since 2:"

    // What happened after the marked visit is still unread.
    _ = add_record(bo, `{"Title":"D","Owner":"ann","Status":"Open","Due":"2027-03-01"}`)
    expect mark(ann, view, 3).body == `{"mark":3}`
    expect inbox_of(ann) == ["Mine from 3: 2 +1 -0 ~0 = 3, news 1"]
    expect summary(ann.get("{view}/visits/3/changes")) == three_changes
    expect mark(ann, view, 2).body == `{"mark":3}` and mark(ann, view, 9).status() == 404
    expect ann.put("{view}/mark", `{"visit":"x"}`).status() == 400

    // A mark outlasts 100 visits, and a restart.
    for _ in 4..=153 { _ = visit(ann, view) }
    kill()
    start([])
    kept = json.parse(ann.get("{view}/visits").body)
    expect kept.at("visits").items().map(each => each.at("number").int())
      == List.filled_by(100, i => 153 - i) + [3]
    expect ann.get("{view}/visits/3/records").int_at("total") == 2
    expect summary(ann.get("{view}/visits/153/changes")) == "since 3: D arrived"
    expect mark(ann, view, 53).status() == 410
    expect ann.get("{view}/visits/1/records").status() == 410
    expect mark(ann, view, 153).body == `{"mark":153}`
    expect summary(ann.get("{view}/visits/153/changes")) == "since 3: D arrived"
    expect inbox_of(ann) == ["Mine from 153: 3 +0 -0 ~0 = 3, news 0"]

    // A view is left out while it's private, and returns with its mark.
    narrowed = "\{\"all\":[{is_mine},{is_open}]}"
    expect bo.put(view, mine(false, narrowed)).status() == 200
    expect inbox_of(ann).is_empty()
    expect mark(ann, view, 153).status() == 404 and ann.delete("{view}/mark").status() == 404
    expect bo.put(view, mine(true, narrowed)).status() == 200
    mine_entry = "Mine from 153: 3 +0 -1 ~0 = 2, news 1"
    expect inbox_of(ann) == [mine_entry]

    // A new day is news.
    late = add_view(ann, overdue)
    _ = visit(ann, late)
    expect mark(ann, late, 1).status() == 200
    wait(day)
    overdue_entry = "Overdue from 1: 0 +1 -0 ~0 = 1, news 1"
    expect inbox_of(ann) == [mine_entry, overdue_entry]
    first = ann.get("/inbox?limit=1")
    second = ann.get("/inbox?limit=1&from={first.text_at("next")}")
    expect entries(first) == [mine_entry] and entries(second) == [overdue_entry]
    expect second.json_at("next") == "null"

    // Without a mark, opening counts as looking again.
    for _ in 0..2 { expect ann.delete("{view}/mark").status() == 204 }
    expect inbox_of(ann) == [overdue_entry]
    _ = visit(ann, view)
    expect summary(next_report(ann, view)) == "since 154:"
    expect summary(ann.get("{view}/visits/153/changes")) == "since 3: D arrived"
  })
}

test "a change is news by its cause, and not by who last edited the record" {
  with_server(() => {
    (ann, bo) = set_up_team()
    ids = ["a", "b", "c"].map(title => add_task(bo, title, owner: "ann"))
    view = follow_new(ann, mine(true, is_mine))
    _ = add_task(ann, "d", owner: "ann")
    expect ann.delete("/records/{ids[0]}").status() == 204
    edit_record(ann, ids[1], `{"Status":"Done"}`)
    edit_record(bo, ids[1], `{"Cost":1}`)
    expect inbox_of(ann) == ["Mine from 1: 3 +1 -1 ~1 = 3, news 0"]

    edit_record(bo, ids[2], `{"Status":"Doing"}`)
    edit_record(ann, ids[2], `{"Cost":1}`)
    expect inbox_of(ann) == ["Mine from 1: 3 +1 -1 ~2 = 3, news 1"]

    // Her own edit of the view then takes out both of the records that moved.
    expect ann.put(view, mine(true, is_open)).status() == 200
    expect inbox_of(ann) == ["Mine from 1: 3 +1 -3 ~0 = 1, news 0"]
  })
}

test "a new day is news even for a record that the reader made" {
  with_server(() => {
    (ann, _) = set_up_team()
    _ = follow_new(ann, overdue)
    _ = (add_record(ann, `{"Due":"2027-02-01"}`), add_record(ann, `{"Due":"2027-03-01"}`))
    wait(day)
    expect inbox_of(ann) == ["Overdue from 1: 0 +2 -0 ~0 = 2, news 1"]
  })
}

test "the inbox pages past views that aren't followed, and loses one that's deleted" {
  with_server(() => {
    (ann, _) = set_up_team()
    followed = ["a", "b", "c"].map(name => {
      _ = add_view(ann, overdue)
      follow_new(ann, "\{\"name\":\"{name}\"}")
    })

    _ = add_view(ann, overdue)
    expect ann.delete(followed[1]).status() == 204
    page = ann.get("/inbox?limit=2")
    expect entries(page).map(line => line.first_bytes(1)) == ["a", "c"]
    expect page.json_at("next") == "null"
    for limit in [0, 201] { expect ann.get("/inbox?limit={limit}").status() == 400 }
  })
}

test "an inbox that races with an edit counts each view at the same moment" {
  with_server(() => {
    (ann, bo) = set_up_team()
    for _ in 0..2 { _ = follow_new(ann, mine(true, is_mine)) }
    _ = simulate(only: [], () => tasks.map_index(2, i => {
      if i == 0 {
        _ = add_task(bo, "a", owner: "ann")
      } else {
        seen = inbox_of(ann)
        expect seen[0] == seen[1]
      }
    }))

    expect inbox_of(ann) == List.filled(2, "Mine from 1: 0 +1 -0 ~0 = 1, news 1")
  })
}

test "an edit that races with opening and marking is in the marked visit or in the inbox" {
  with_server(() => {
    (ann, bo) = set_up_team()
    view = follow_new(ann, mine(true, is_mine))
    _ = simulate(only: [], () => tasks.map_index(2, i => {
      _ = if i == 0 { add_task(bo, "a", owner: "ann") } else { visit(ann, view) }
      if i == 1 { expect mark(ann, view, 2).status() == 200 }
    }))

    read = ann.get("{view}/visits/2/changes").int_at("arrived")
    expect read + ann.get("/inbox").int_at("views.0.news") == 1
  })
}
