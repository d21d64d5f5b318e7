import tasks
import server/scenarios { TestClient, kill, start }
import ./scenes { add_view, mark, my_week, set_up_team, visit, with_server }

with scenarios

fn mark_of(client: TestClient, view: Str) -> Text { client.get("{view}/visits").json_at("mark") }

test "a mark only moves forward, until it's deleted" {
  with_server(() => {
    (ann, bo) = set_up_team()
    view = add_view(bo, my_week)
    for _ in 0..3 { _ = visit(ann, view) }
    expect mark_of(ann, view) == "null"
    for (number, standing) in [(2, 2), (2, 2), (1, 2), (3, 3), (2, 3)] {
      expect mark(ann, view, number).body == "\{\"mark\":{standing}}"
    }

    _ = visit(ann, view)
    kill()
    start([])
    expect mark_of(ann, view) == "3"
    for _ in 0..2 { expect ann.delete("{view}/mark").status() == 204 }
    expect mark_of(ann, view) == "null"
    expect mark(ann, view, 1).int_at("mark") == 1
  })
}

test "only a visit that's kept can be marked" {
  with_server(() => {
    (ann, bo) = set_up_team()
    view = add_view(bo, my_week)
    for _ in 0..101 { _ = visit(ann, view) }
    expect mark(ann, view, 2).status() == 200
    for (number, status) in [(-1, 404), (0, 404), (1, 410), (102, 404), (Int.max_value(), 404)] {
      expect mark(ann, view, number).status() == status
    }

    for body in [
      "",
      `{}`,
      `[3]`,
      `{"visit":"x"}`,
      `{"visit":"3"}`,
      `{"visit":3.5}`,
      `{"visit":null}`,
    ] {
      expect ann.put("{view}/mark", body).status() == 400
    }

    expect mark_of(ann, view) == "2"
  })
}

test "each reader has their own mark, which is out of reach while the view is private" {
  with_server(() => {
    (ann, bo) = set_up_team()
    view = add_view(bo, my_week)
    _ = (visit(ann, view), visit(ann, view), visit(bo, view))
    expect mark(ann, view, 1).status() == 200 and mark_of(bo, view) == "null"
    expect mark(bo, view, 2).status() == 404 and bo.delete("{view}/mark").status() == 204

    expect bo.put(view, `{"name":"Private"}`).status() == 200
    for path in [view, "/views/missing"] {
      expect mark(ann, path, 2).status() == 404 and ann.delete("{path}/mark").status() == 404
    }

    expect mark(bo, view, 1).status() == 200
    expect bo.put(view, my_week).status() == 200
    expect mark_of(ann, view) == "1"
  })
}

test "when tabs mark at once, the latest visit wins" {
  with_server(() => {
    (ann, _) = set_up_team()
    view = add_view(ann, my_week)
    for _ in 0..3 { _ = visit(ann, view) }
    marked =
      simulate(only: [], () => tasks.map_index(3, i => mark(ann, view, i + 1).int_at("mark")))
    for i, standing in marked { expect i + 1 <= standing <= 3 }
    expect mark_of(ann, view) == "3"
  })
}
