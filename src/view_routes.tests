import server/scenarios
import ./scenes { add_member, add_view, log_in, mark, my_week, set_up_team, visit, with_server }

with scenarios

test "a view is private until it's shared, and only its owner changes it" {
  with_server(() => {
    (ann, bo) = set_up_team()
    view = add_view(ann, `{"name":"Everything"}`)
    expect ann.get("/views").text_at("views.0.name") == "Everything"
    for other in [bo, log_in("root")] {
      expect other.get("/views").int_at("views.size") == 0
      for method in ["GET", "PUT", "DELETE"] {
        expect other.call(method, view, if method == "PUT" { my_week } else { "" }).status() == 404
      }
    }

    expect ann.put(view, my_week).status() == 200
    expect bo.get("/views").text_at("views.0.owner") == "ann"
    expect bo.get(view).text_at("filter.all.0.op") == "is_me"
    expect bo.put(view, my_week).status() == 403
    expect bo.delete(view).status() == 403
    expect ann.delete(view).status() == 204
    expect ann.get(view).status() == 404
  })
}

test "a view needs a name, and says what's wrong with its definition" {
  with_server(() => {
    (ann, _) = set_up_team()
    for (body, field) in [
      (`{}`, "name"),
      (`{"name":" "}`, "name"),
      (`{"name":"A","filters":{}}`, "filters"),
      (`{"name":"A","sort":[{"field":"Size"}]}`, "sort[0].field"),
    ] {
      reply = ann.post("/views", body)
      expect reply.status() == 400 and reply.text_at("field") == field
    }
  })
}

test "the deepest filter is shown as it was sent, after a restart" {
  with_server(() => {
    (ann, _) = set_up_team()
    filter = `{"all":[`.repeat(15) + `{"field":"Owner","op":"is_me"}` + "]}".repeat(15)
    view = add_view(ann, "\{\"name\":\"Deep\",\"filter\":{filter}}")
    scenarios.kill()
    scenarios.start([])
    expect ann.get(view).json_at("filter") == filter
  })
}

test "a much-read view is gone for everyone at once, and its rows follow, even after a crash" {
  set_time_limit(120s)
  with_server(() => {
    (ann, bo) = set_up_team()
    view = add_view(ann, my_week)
    for reader in List.filled_by(20, n => add_member("reader{n}")) + [bo] {
      for _ in 0..100 { _ = visit(reader, view) }
    }

    expect mark(bo, view, 1).status() == 200
    expect ann.delete(view).status() == 204
    scenarios.power_loss()
    expect not scenarios.stored_rows("visits").is_empty()
    scenarios.start([])

    expect ann.delete(view).status() == 404
    expect bo.get("/inbox").int_at("views.size") == 0 and mark(bo, view, 2).status() == 404
    for path in ["", "/visits", "/visits/1/records", "/visits/100/changes"] {
      expect bo.get("{view}{path}").status() == 404
    }

    scenarios.wait(10s)
    for name in ["definitions", "visits", "marks", "deleted_views"] {
      expect scenarios.stored_rows(name).is_empty()
    }
  })
}
