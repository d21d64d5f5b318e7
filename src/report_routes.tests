import server/scenarios { day, wait }
import ./scenes {
  add_task, add_view, cause, edit_record, follow_new, log_in, mark, my_week, next_report,
  set_up_team, summary, visit, with_server,
}

with scenarios

test "a reader who returns is told what arrived, left and moved" {
  with_server(() => {
    (ann, bo) = set_up_team()
    ids = ["a", "b", "c", "d"].map(title => add_task(bo, title, owner: "ann", due: "2027-03-03"))
    view = add_view(bo, my_week)
    expect summary(next_report(ann, view)) == "since 0: a arrived, b arrived, c arrived, d arrived"

    edit_record(bo, ids[0], `{"Status":"Done"}`)
    edit_record(bo, ids[1], `{"Owner":"bo"}`)
    edit_record(bo, ids[2], `{"Owner":"bo"}`)
    edit_record(bo, ids[2], `{"Owner":"ann","Cost":3}`)
    expect bo.delete("/records/{ids[3]}").status() == 204
    expect bo.delete("/records/{add_task(bo, "gone", owner: "ann", due: "2027-03-03")}").status()
      == 204
    _ = add_task(bo, "e", owner: "ann", due: "2027-03-03")
    _ = visit(bo, view)  // This doesn't use up Ann's report.

    changes = "{visit(ann, view)}/changes"
    reply = ann.get(changes)
    expect summary(reply) == "since 1: e arrived, b left, d left, a moved"
    expect reply.text_at("changes.3.from_group.value") == "Open"
    expect reply.text_at("changes.3.record.group.value") == "Done"
    counts = ["since", "previous_total", "arrived", "left", "moved", "total"].map(
      name => reply.int_at(name)
    )
    expect counts == [1, 4, 1, 2, 1, 3]

    page = ann.get("{changes}?from=1&limit=2")
    expect summary(page) == "since 1: b left, d left" and page.int_at("next") == 3
  })
}

test "a new week alone changes what's due this week" {
  with_server(() => {
    (ann, _) = set_up_team()
    _ = (
      add_task(ann, "a", owner: "ann", due: "2027-03-07"),
      add_task(ann, "b", owner: "ann", due: "2027-03-08"),
    )
    view = add_view(ann, my_week)
    _ = visit(ann, view)
    wait(day * 6 + 14h)  // It's Sunday, after 23:00.
    expect summary(next_report(ann, view)) == "since 1:"
    wait(1h)
    expect summary(next_report(ann, view)) == "since 2: b arrived, a left"
  })
}

test "a report is the same after later edits, a rename, a new week and a crash" {
  with_server(() => {
    (ann, bo) = set_up_team()
    root = log_in("root")
    ids = ["a", "b"].map(title => add_task(bo, title, owner: "ann", due: "2027-03-03"))
    view = add_view(ann, my_week)
    _ = visit(ann, view)

    // The report needs a choice and a field that the earlier visit didn't have.
    expect root.post("/fields/1/choices", `{"name":"Stuck"}`).status() == 201
    expect root.post("/fields", `{"name":"Size","kind":"number"}`).status() == 201
    edit_record(bo, ids[0], `{"Status":"Stuck","Size":2}`)
    edit_record(bo, ids[1], `{"Owner":"bo"}`)
    changes = "{visit(ann, view)}/changes"
    report = ann.get(changes)
    expect summary(report) == "since 1: b left, a moved"
    expect report.json_at("changes.1.cause.fields")
      == `[{"field":"Status","from":"Open","to":"Stuck"},{"field":"Size","from":null,"to":2}]`

    edit_record(ann, ids[0], `{"Status":"Done"}`)
    edit_record(ann, ids[1], `{"Owner":"ann"}`)
    expect ann.delete("/records/{ids[1]}").status() == 204
    expect root.patch("/fields/1", `{"name":"Phase"}`).status() == 200
    expect ann.put(view, `{"name":"Everything"}`).status() == 200
    _ = visit(ann, view)
    wait(day * 7)
    scenarios.kill()
    scenarios.start([])
    expect ann.get(changes).body == report.body
  })
}

test "a rename is no news" {
  with_server(() => {
    (ann, _) = set_up_team()
    _ = add_task(ann, "a", owner: "ann", due: "2027-03-03")
    view = add_view(ann, my_week)
    _ = visit(ann, view)
    for (path, name) in [("1", "Phase"), ("1/choices/0", "New"), ("2", "Lead"), ("3", "Owner")] {
      expect log_in("root").patch("/fields/{path}", "\{\"name\":\"{name}\"}").status() == 200
    }

    expect summary(next_report(ann, view)) == "since 1:"
  })
}

test "a reader who missed a report asks for everything since an earlier visit" {
  with_server(() => {
    (ann, _) = set_up_team()
    view = add_view(ann, my_week)
    for title in ["a", "b", "c"] {
      _ = add_task(ann, title, owner: "ann", due: "2027-03-03")
      _ = visit(ann, view)
    }

    changes = "{view}/visits/3/changes"
    expect summary(ann.get(changes)) == "since 2: c arrived"
    expect summary(ann.get("{changes}?since=1")) == "since 1: b arrived, c arrived"
    expect summary(ann.get("{changes}?since=0")) == "since 0: a arrived, b arrived, c arrived"
    for since in [-1, 3] { expect ann.get("{changes}?since={since}").status() == 400 }
  })
}

test "a report starts from the mark that its visit was opened with, whatever becomes of the mark" {
  with_server(() => {
    (ann, _) = set_up_team()
    view = add_view(ann, my_week)
    for title in ["a", "b", "c"] {
      _ = add_task(ann, title, owner: "ann", due: "2027-03-03")
      _ = visit(ann, view)
      expect mark(ann, view, 1).status() == 200
    }

    changes = "{view}/visits/3/changes"
    expect summary(ann.get(changes)) == "since 1: b arrived, c arrived"
    expect summary(ann.get("{changes}?since=2")) == "since 2: c arrived"
    expect summary(ann.get("{changes}?since=0")) == "since 0: a arrived, b arrived, c arrived"

    paths = ["1/changes", "2/changes", "3/changes", "1/records", "3/records"]
    before = paths.map(path => ann.get("{view}/visits/{path}").body)
    expect mark(ann, view, 2).status() == 200
    expect paths.map(path => ann.get("{view}/visits/{path}").body) == before
    expect ann.delete("{view}/mark").status() == 204
    expect paths.map(path => ann.get("{view}/visits/{path}").body) == before
    expect next_report(ann, view).int_at("since") == 3
  })
}

test "a record that left has its earlier values, under the later visit's names" {
  with_server(() => {
    (ann, bo) = set_up_team()
    a = add_task(bo, "A")
    view = follow_new(ann, `{"name":"V","filter":{"field":"Status","op":"equal","value":"Open"}}`)
    edit_record(bo, a, `{"Title":"Z","Status":"Done"}`)
    for (path, name) in [("1", "Phase"), ("1/choices/0", "New")] {
      expect log_in("root").patch("/fields/{path}", "\{\"name\":\"{name}\"}").status() == 200
    }

    report = next_report(ann, view)
    expect summary(report) == "since 1: A left"
    expect report.json_at("changes.0.record.values") == `{"Title":"A","Phase":"New"}`
    expect cause(report, ["type", "by"]) == "record_edited bo"
    expect report.json_at("changes.0.cause.fields")
      == `[{"field":"Title","from":"A","to":"Z"},{"field":"Phase","from":"New","to":"Done"}]`
    expect ann.get("{view}/visits/1/records").json_at("records.0.values")
      == `{"Title":"A","Status":"Open"}`
  })
}

test "an old marked visit is kept, though the one that its own report starts from isn't" {
  with_server(() => {
    (ann, bo) = set_up_team()
    _ = add_task(bo, "A")
    view = add_view(ann, `{"name":"Everything"}`)
    for _ in 1..=2 { _ = visit(ann, view) }
    expect mark(ann, view, 2).status() == 200
    for _ in 3..=102 { _ = visit(ann, view) }
    expect ann.get("{view}/visits/2/records").int_at("total") == 1
    expect ann.get("{view}/visits/102/changes").int_at("since") == 2

    gone = ann.get("{view}/visits/2/changes")
    expect gone.status() == 410 and gone.text_at("error") == "visit_gone"
    report = ann.get("{view}/visits/2/changes?since=0")
    expect summary(report) == "since 0: A arrived" and cause(report, ["type"]) == "first_visit"
  })
}
