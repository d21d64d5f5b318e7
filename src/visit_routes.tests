import tasks
import server/scenarios { day, kill, start, wait }
import ./main
import ./scenes {
  add_record, add_view, edit_record, log_in, my_week, next_report, order_choices, set_up_team,
  titles, visit, with_server,
}

with scenarios

test "a shared view shows each reader their own week, grouped and sorted" {
  with_server(() => {
    (ann, bo) = set_up_team()
    for values in [
      `{"Title":"a","Owner":"ann","Due":"2027-03-01"}`,
      `{"Title":"b","Owner":"ann","Due":"2027-03-07","Status":"Open"}`,
      `{"Title":"c","Owner":"ann","Due":"2027-03-02","Status":"Open"}`,
      `{"Title":"d","Owner":"ann","Due":"2027-03-08","Status":"Open"}`,
      `{"Title":"e","Owner":"bo","Due":"2027-03-03","Status":"Done"}`,
    ] {
      _ = add_record(ann, values)
    }

    view = add_view(ann, my_week)
    anns = ann.get("{visit(ann, view)}/records")
    expect titles(anns) == "c b a" and anns.int_at("total") == 3 and anns.json_at("next") == "null"
    expect anns.json_at("records.0.group") == `{"field":"Status","value":"Open"}`
    expect anns.json_at("records.2.group") == `{"field":"Status","value":null}`
    expect bo.get("{view}/visits/1/records").status() == 404
    expect titles(bo.get("{visit(bo, view)}/records")) == "e"
  })
}

test "a page is the same after any edit, a rename, a new week and a crash" {
  with_server(() => {
    (ann, bo) = set_up_team()
    ids = List.filled_by(
      4,
      i => add_record(ann, "\{\"Title\":\"{i}\",\"Owner\":\"ann\",\"Due\":\"2027-03-0{i + 1}\"}"),
    )
    view = add_view(ann, my_week)
    pages = "{visit(ann, view)}/records?limit=2"
    (first, second) = (ann.get(pages), ann.get("{pages}&from=2"))
    expect titles(first) == "0 1" and first.int_at("next") == 2 and titles(second) == "2 3"

    edit_record(bo, ids[0], `{"Due":"2027-03-07"}`)
    edit_record(bo, ids[3], `{"Status":"Open","Title":"new"}`)
    expect bo.delete("/records/{ids[2]}").status() == 204
    _ = add_record(bo, `{"Title":"4","Owner":"ann","Due":"2027-03-01"}`)
    expect ann.put(view, `{"name":"Everything"}`).status() == 200
    expect log_in("root").patch("/fields/3", `{"name":"Deadline"}`).status() == 200
    _ = visit(ann, view)
    wait(day * 7)
    kill()
    start([])
    expect ann.get(pages).body == first.body and ann.get("{pages}&from=2").body == second.body
  })
}

test "a new order of choices shows from the next visit, and isn't a change to report" {
  with_server(() => {
    (ann, _) = set_up_team()
    root = log_in("root")
    for status in ["Open", "Doing", "Done"] {
      _ = add_record(ann, "\{\"Title\":\"{status}\",\"Status\":\"{status}\"}")
    }

    layout = each(`"group":{"field":"Status"}`, `"sort":[{"field":"Status"}]`)
    view = add_view(ann, "\{\"name\":\"Board\",{layout}}")
    first = visit(ann, view)
    expect scenes.mark(ann, view, 1).status() == 200
    expect titles(ann.get("{first}/records?limit=1")) == "Open"
    expect order_choices(root, 1, [2, 0, 1]).status() == 200
    expect titles(ann.get("{first}/records?from=1")) == "Doing Done"

    inbox = ann.get("/inbox")
    expect ["arrived", "left", "moved", "news"].all(count => inbox.int_at("views.0.{count}") == 0)
    second = visit(ann, view)
    expect ann.get("{second}/changes").int_at("changes.size") == 0

    expect order_choices(root, 1, [1, 2, 0]).status() == 200
    kill()
    start([])
    expect [first, second, visit(ann, view)].map(path => titles(ann.get("{path}/records")))
      == ["Open Doing Done", "Done Open Doing", "Doing Done Open"]
  })
}

test "a view matches the same records when names are swapped" {
  with_server(() => {
    (ann, _) = set_up_team()
    root = log_in("root")
    expect root.post("/fields", `{"name":"Stage","kind":"choice","choices":["Open"]}`).status()
      == 201
    _ = add_record(ann, `{"Title":"a","Status":"Open"}`)
    _ = add_record(ann, `{"Title":"b","Status":"Doing","Stage":"Open"}`)
    view = add_view(ann, `{"name":"Open","filter":{"field":"Status","op":"equal","value":"Open"}}`)
    for (path, name) in [
      ("1", "Phase"),
      ("5", "Status"),
      ("1/choices/0", "New"),
      ("1/choices/1", "Open"),
    ] {
      expect root.patch("/fields/{path}", "\{\"name\":\"{name}\"}").status() == 200
      expect titles(ann.get("{visit(ann, view)}/records")) == "a"
    }

    expect ann.get(view).json_at("filter") == `{"field":"Phase","op":"equal","value":"New"}`
  })
}

test "a search ignores only simple case" {
  with_server(() => {
    (ann, _) = set_up_team()
    _ = scenes.add_task(ann, "Straße")
    for (word, total) in [("STRAßE", 1), ("STRASSE", 0)] {
      filter = "\{\"field\":\"Title\",\"op\":\"contains\",\"value\":\"{word}\"}"
      view = add_view(ann, "\{\"name\":\"Search\",\"filter\":{filter}}")
      expect ann.get("{visit(ann, view)}/records").int_at("total") == total
    }
  })
}

test "a visit ends with the reader's access, or after 100 more" {
  with_server(() => {
    (ann, bo) = set_up_team()
    view = add_view(ann, my_week)
    for _ in 0..101 { _ = visit(bo, view) }
    for (number, status) in [(0, 404), (1, 410), (2, 200), (101, 200), (102, 404)] {
      expect bo.get("{view}/visits/{number}/records").status() == status
    }

    kept = bo.get("{view}/visits")
    expect kept.int_at("visits.size") == 100 and kept.int_at("visits.0.number") == 101
    expect ann.get("{view}/visits").int_at("visits.size") == 0
    expect ann.put(view, `{"name":"Private"}`).status() == 200
    expect bo.get("{view}/visits/101/records").status() == 404
    expect bo.get("{view}/visits").status() == 404 and bo.post("{view}/visits", "").status() == 404
    expect ann.delete(view).status() == 204
  })
}

test "the day is the one in the server's time zone" {
  settings = ["ADMIN_NAME=root", "ADMIN_PASSWORD=root password", "TIME_ZONE=Pacific/Honolulu"]
  scenarios.run(main.main, settings: settings, () => {
    root = log_in("root")
    view = add_view(root, `{"name":"All"}`)
    expect root.post("{view}/visits", "").text_at("date") == "2027-02-28"
    wait(1h)
    expect root.post("{view}/visits", "").text_at("date") == "2027-03-01"
  })
}

// Follows `next` to the end, a record at a time, and returns their ids.
fn page_through(client: scenarios.TestClient, path: Str) -> List<Text> {
  var ids = List<Text>(), next: Int? = 0
  while next is some(from) {
    page = json.parse(client.get("{path}/records?limit=1&from={from}").body)
    for row in page.at("records").items() { ids.push(row.at("id").text()) }
    next = page.at("next").opt_int()
  }

  ids
}

test "reports add up when a reader opens a view twice at once, while others edit" {
  with_server(() => {
    (ann, bo) = set_up_team()
    task = `{"Owner":"ann","Due":"2027-03-03"}`
    ids = List.filled_by(3, _ => add_record(bo, task))
    view = add_view(ann, my_week)
    _ = visit(ann, view)
    seen = simulate(only: [], () => tasks.map_index(4, i => {
      if i < 2 {
        path = visit(ann, view)
        return some((path, page_through(ann, path)))
      }

      edit_record(bo, ids[i - 2], if i == 2 { `{"Owner":"bo"}` } else { `{"Due":"2027-03-05"}` })
      _ = add_record(bo, task)
      none
    }))

    var had = Set.of(ids)
    for number in 2..=3 {
      path = "{view}/visits/{number}"
      for change in json.parse(ann.get("{path}/changes").body).at("changes").items() {
        id = change.at("record").at("id").text()
        expect had.has(id) == (change.at("change").text() == "left")
        if had.has(id) { _ = had.swap_remove(id) } else { had.add(id) }
      }

      paged = page_through(ann, path)
      expect paged.sorted() == had.keys().sorted() and seen.has(some((path, paged)))
    }
  })
}

test "paging skips and repeats nothing while the choices are put in order" {
  with_server(() => {
    (ann, _) = set_up_team()
    root = log_in("root")
    ids = ["Open", "Doing", "Done"].map(status => add_record(ann, "\{\"Status\":\"{status}\"}"))
    view = add_view(ann, `{"name":"Board","group":{"field":"Status"}}`)
    seen = simulate(only: [], () => tasks.map_index(2, i => {
      if i == 0 { return page_through(ann, visit(ann, view)) }
      expect order_choices(root, 1, [2, 1, 0]).status() == 200
      List<Text>()
    }))

    expect seen[0] == ids or seen[0] == ids.reversed()
    expect page_through(ann, "{view}/visits/1") == seen[0]
    expect page_through(ann, visit(ann, view)) == ids.reversed()
  })
}

test "whatever fails, retrying an edit and a visit reports the edit once" {
  with_server(() => {
    (ann, bo) = set_up_team()
    view = add_view(ann, `{"name":"Everything"}`)
    _ = visit(ann, view)
    (adding, opening) =
      (bo.with_header("idempotency-key", "a"), ann.with_header("idempotency-key", "b"))
    simulate(() => {
      if adding.post("/records", `{"values":{}}`).end is :status(201) {
        _ = opening.post("{view}/visits", "")
      }
    })

    id = add_record(adding, "\{}")
    expect visit(opening, view) == "{view}/visits/2"
    report = ann.get("{view}/visits/2/changes")
    expect report.int_at("arrived") == 1 and report.text_at("changes.0.record.id") == id
    expect next_report(ann, view).int_at("changes.size") == 0
  })
}

// This is short enough to be tried in many more orders than the race above.
test "an edit that races with a visit is in just one report" {
  with_server(() => {
    (ann, bo) = set_up_team()
    view = add_view(ann, `{"name":"Everything"}`)
    _ = simulate(only: [], () => tasks.map_index(2, i => {
      if i == 0 { visit(ann, view) } else { add_record(bo, "\{}") }
    }))

    reports = ["{view}/visits/1", visit(ann, view)].map(path => ann.get("{path}/changes"))
    expect reports.sum(report => report.int_at("arrived")) == 1
  })
}
