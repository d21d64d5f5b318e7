// The causes that a reader is given. cause_search.tests compares the search with a model.
import server/scenarios { Reply, TestClient, day, wait }
import ./scenes {
  add_record, add_task, add_view, cause, edit_record, follow_new, inbox_of, log_in, mark, my_week,
  next_report, overdue, set_up_team, summary, visit, with_server,
}

with scenarios

// Returns to the view, where one thing has to have changed.
fn only_change(client: TestClient, view: Str) -> Reply {
  reply = next_report(client, view)
  expect reply.int_at("changes.size") == 1
  reply
}

test "each kind of cause is named" {
  with_server(() => {
    (ann, bo) = set_up_team()
    id = add_task(bo, "a", owner: "ann", due: "2027-03-03")
    view = add_view(bo, my_week)
    expect cause(only_change(ann, view), ["type"]) == "first_visit"

    edit_record(bo, id, `{"Owner":null,"Cost":2}`)
    edited = only_change(ann, view)
    expect cause(edited, ["type", "by"]) == "record_edited bo"
    expect edited.is_time_near("changes.0.cause.at", 0s)
    expect edited.json_at("changes.0.cause.fields")
      == `[{"field":"Owner","from":"ann","to":null},{"field":"Cost","from":null,"to":2}]`

    other = add_task(ann, "b", owner: "ann", due: "2027-03-04")
    expect cause(only_change(ann, view), ["type", "by"]) == "record_created ann"
    wait(day * 10)
    expect cause(only_change(ann, view), ["type", "date"]) == "date_changed 2027-03-08"
    expect bo.put(view, `{"name":"Mine","is_shared":true,"filter":{"field":"Owner","op":"is_me"}}`)
        .status()
      == 200
    expect cause(only_change(ann, view), ["type", "by"]) == "view_edited bo"
    expect bo.delete("/records/{other}").status() == 204
    expect cause(only_change(ann, view), ["type", "by"]) == "record_deleted bo"
  })
}

test "the cause is the last thing that made the difference, and not just the last edit" {
  with_server(() => {
    (ann, bo) = set_up_team()
    view = add_view(ann, my_week)
    id = add_task(bo, "a", owner: "ann", due: "2027-04-01")
    _ = visit(ann, view)
    for edits in [
      `{"Due":"2027-03-02"}`,
      `{"Due":null}`,
      `{"Due":"2027-03-04"}`,
      `{"Status":"Doing"}`,
    ] {
      edit_record(bo, id, edits)
    }

    expect cause(only_change(ann, view), ["fields.0.to"]) == "2027-03-04"

    // Its group changes while it's out of the view.
    for edits in [`{"Owner":"bo"}`, `{"Status":"Done"}`, `{"Owner":"ann"}`] {
      edit_record(bo, id, edits)
    }

    expect cause(only_change(ann, view), ["fields.0.to"]) == "Done"

    // It has already left when it's deleted.
    wait(day * 8)
    expect bo.delete("/records/{id}").status() == 204
    expect cause(only_change(ann, view), ["date"]) == "2027-03-08"
  })
}

test "a record moves to overdue on the day after it's due" {
  with_server(() => {
    (ann, _) = set_up_team()
    _ = add_task(ann, "a", owner: "ann", due: "2027-03-09")
    view = add_view(ann, `{"name":"Soon","group":{"field":"Due","by":"urgency"}}`)
    _ = visit(ann, view)
    wait(day * 12)
    reply = only_change(ann, view)
    expect summary(reply) == "since 1: a moved" and cause(reply, ["date"]) == "2027-03-10"
    expect reply.text_at("changes.0.from_group.value") == "later"
    expect reply.text_at("changes.0.record.group.value") == "overdue"
  })
}

// Saves a shared view that has just these members, such as its filter.
fn save(client: TestClient, view: Str, members: [Str]) {
  expect client.put(view, view_with(members)).status() == 200
}

fn view_with(members: [Str]) -> Text {
  "\{\"name\":\"V\",\"is_shared\":true{members.map(member => ",{member}").join("")}}"
}

const only_open = `"filter":{"field":"Status","op":"equal","value":"Open"}`
const by_status = `"group":{"field":"Status"}`

test "undoing an edit of my filter doesn't lose a colleague's news" {
  is_between_saves = each(false, true)
  with_server(() => {
    (ann, bo) = set_up_team()
    a = add_task(bo, "A", owner: "ann")
    view = follow_new(ann, view_with([only_open]))
    _ = visit(bo, view)
    expect mark(bo, view, 1).status() == 200

    if not is_between_saves { edit_record(bo, a, `{"Status":"Done"}`) }
    save(ann, view, [])
    if is_between_saves { edit_record(bo, a, `{"Status":"Done"}`) }

    // The filter is the same, whatever its field is called by now.
    expect log_in("root").patch("/fields/1", `{"name":"Phase"}`).status() == 200
    save(ann, view, [only_open.replace("Status", "Phase")])

    expect inbox_of(ann) == ["V from 1: 1 +0 -1 ~0 = 0, news 1"]
    expect inbox_of(bo) == ["V from 1: 1 +0 -1 ~0 = 0, news 0"]
    for reader in [ann, bo] {
      expect cause(next_report(reader, view), ["type", "by", "fields.0.from", "fields.0.to"])
        == "record_edited bo Open Done"
    }

    expect mark(ann, view, 2).status() == 200
    expect ann.get("{visit(ann, view)}/changes?since=1").text_at("changes.0.cause.by") == "bo"
  })
}

test "undoing an edit of my grouping doesn't lose a colleague's move" {
  filter = each(`"filter":null`, `"filter":{"not":{"field":"Title","op":"is_empty"}}`)
  with_server(() => {
    (ann, bo) = set_up_team()
    a = add_task(bo, "A", owner: "ann")
    view = follow_new(ann, view_with([by_status]))
    edit_record(bo, a, `{"Status":"Done"}`)
    save(ann, view, [])
    save(ann, view, [by_status, filter])
    expect inbox_of(ann) == ["V from 1: 1 +0 -0 ~1 = 1, news 1"]
    expect cause(next_report(ann, view), ["type", "by"]) == "record_edited bo"
    expect ann.get("{view}/visits/2/changes").text_at("changes.0.from_group.value") == "Open"
  })
}

test "a midnight is still the cause if my filter was off at the time" {
  with_server(() => {
    (ann, _) = set_up_team()
    _ = add_record(ann, `{"Due":"2027-03-01"}`)
    view = follow_new(ann, overdue)
    save(ann, view, [])
    wait(day * 2)
    expect ann.put(view, overdue).status() == 200
    expect inbox_of(ann) == ["Overdue from 1: 0 +1 -0 ~0 = 1, news 1"]
    expect cause(next_report(ann, view), ["type", "date"]) == "date_changed 2027-03-02"
  })
}

test "my edits are the cause if they leave me with another filter" {
  with_server(() => {
    (ann, bo) = set_up_team()
    a = add_task(bo, "A", owner: "ann")
    _ = add_record(bo, `{"Title":"B","Status":"Doing"}`)
    view = follow_new(ann, view_with([only_open]))
    edit_record(bo, a, `{"Status":"Done"}`)
    save(ann, view, [])
    save(ann, view, [only_open.replace("Open", "Doing")])
    expect inbox_of(ann) == ["V from 1: 1 +1 -1 ~0 = 1, news 0"]
    for at in 0..2 {
      expect cause(next_report(ann, view), ["type", "by"], at) == "view_edited ann"
    }
  })
}

test "my edit of a record takes the blame from a colleague's earlier one" {
  with_server(() => {
    (ann, bo) = set_up_team()
    a = add_task(bo, "A")
    view = follow_new(ann, view_with([by_status]))
    edit_record(bo, a, `{"Status":"Done"}`)
    edit_record(ann, a, `{"Status":"Doing"}`)
    expect inbox_of(ann) == ["V from 1: 1 +0 -0 ~1 = 1, news 0"]

    report = only_change(ann, view)
    expect summary(report) == "since 1: A moved"
    expect report.text_at("changes.0.from_group.value") == "Open"
    expect cause(report, ["type", "by"]) == "record_edited ann"
    expect report.json_at("changes.0.cause.fields")
      == `[{"field":"Status","from":"Done","to":"Doing"}]`
  })
}

test "a filter that's only reworded isn't the same" {
  with_server(() => {
    (ann, bo) = set_up_team()
    a = add_task(bo, "A")
    view = follow_new(ann, view_with([only_open]))
    edit_record(bo, a, `{"Status":"Done"}`)
    reworded = `"filter":{"all":[{"field":"Status","op":"equal","value":"Open"}]}`
    save(ann, view, [reworded])
    expect inbox_of(ann) == ["V from 1: 1 +0 -1 ~0 = 0, news 1"]
    expect cause(only_change(ann, view), ["type", "by"]) == "record_edited bo"

    save(ann, view, [])
    save(ann, view, [reworded])
    expect inbox_of(ann) == ["V from 1: 1 +0 -1 ~0 = 0, news 0"]
    expect cause(only_change(ann, view), ["type", "by"]) == "view_edited ann"
  })
}

test "ungrouping my view moves its records" {
  with_server(() => {
    (ann, bo) = set_up_team()
    _ = add_task(bo, "A")
    view = follow_new(ann, view_with([by_status]))
    save(ann, view, [])
    expect inbox_of(ann) == ["V from 1: 1 +0 -0 ~1 = 1, news 0"]

    report = only_change(ann, view)
    expect summary(report) == "since 1: A moved"
    expect cause(report, ["type", "by"]) == "view_edited ann"
    expect report.json_at("changes.0.from_group") == `{"field":"Status","value":"Open"}`
    expect not report.json_at("changes.0.record").contains(`"group"`)
  })
}
