// Each of the two_worlds tests plays its scene with a secret and without it, and then has the
// outsiders try every route. It fails if they're sent anything different.
import server/scenarios { Reply, TestClient, anonymous }
import server/two_worlds { Worlds }
import ./scenes {
  add_record, add_view, edit_record, log_in, mark, my_week, next_report, set_up_team, visit,
  with_server,
}

with scenarios

const secret_plans =
  `{"name":"Secret plans","filter":{"field":"Title","op":"contains","value":"b"}}`

// Has the outsider use a view of their own, before and after `secret_step`. The test can't make up
// these requests by itself.
fn work_around(edit worlds: Worlds, outsider: TestClient, secret_step: fn(edit Worlds)) {
  record = add_record(outsider, `{"Title":"a"}`)
  own = add_view(outsider, `{"name":"Everything"}`)
  _ = visit(outsider, own)
  expect mark(outsider, own, 1).status() == 200
  secret_step(edit worlds)
  edit_record(outsider, record, `{"Title":"b","Owner":"bo","Due":"2027-03-02"}`)
  _ = add_view(outsider, secret_plans)
  expect outsider.put(own, my_week).status() == 200
  expect outsider.get("{visit(outsider, own)}/changes").status() == 200
  expect log_in("root").post("/fields/1/choices", `{"name":"Secret plans"}`).status() == 201
  expect scenes.order_choices(log_in("root"), 1, [3, 2, 0, 1]).status() == 200
  worlds.also_get(["/views?limit=1", "/inbox?limit=1"])
}

fn accepted(take reply: Reply) -> Reply {
  expect reply.status() < 300
  reply
}

test "nobody else can tell that Ann has a private view" {
  set_time_limit(5m)
  two_worlds.run(with_server, worlds => {
    (ann, bo) = set_up_team()
    outsiders = [bo, log_in("root"), anonymous()]
    work_around(edit worlds, bo, scene => {
      _ = scene.secretly(
        owner: ann,
        outsiders: outsiders,
        () => accepted(ann.post("/views", secret_plans)),
      )
    })
  })
}

test "nobody else can tell what Ann does with a private view, even one that was shared" {
  set_time_limit(5m)
  was_shared = each(false, true)
  two_worlds.run(with_server, worlds => {
    (ann, bo) = set_up_team()
    view = add_view(ann, if was_shared { my_week } else { `{"name":"Plans"}` })
    if was_shared {
      _ = visit(bo, view)
      _ = accepted(mark(bo, view, 1))
      expect ann.put(view, `{"name":"Plans"}`).status() == 200
    }

    outsiders = [bo, log_in("root"), anonymous()]
    work_around(edit worlds, bo, scene => {
      _ = scene.secretly(owner: ann, outsiders: outsiders, () => {
        _ = visit(ann, view)
        _ = accepted(mark(ann, view, 1))
        _ = accepted(ann.put(view, secret_plans))
        accepted(next_report(ann, view))
      })
    })
  })
}

test "nobody else can tell whether Ann made a shared view private or deleted it" {
  set_time_limit(5m)
  two_worlds.run(with_server, worlds => {
    (ann, bo) = set_up_team()
    view = add_view(ann, my_week)
    _ = (visit(bo, view), visit(bo, view), accepted(mark(bo, view, 1)))
    outsiders = [bo, log_in("root"), anonymous()]
    work_around(edit worlds, bo, scene => {
      _ = scene.secretly_either(
        owner: ann,
        outsiders: outsiders,
        () => accepted(ann.put(view, secret_plans)),
        () => accepted(ann.delete(view)),
      )
    })
  })
}

test "nobody else can tell that Ann looked at a shared view, not even its owner" {
  set_time_limit(5m)
  two_worlds.run(with_server, worlds => {
    (ann, bo) = set_up_team()
    view = add_view(bo, `{"name":"Shared","is_shared":true}`)
    _ = visit(bo, view)
    outsiders = [bo, log_in("root"), anonymous()]
    work_around(edit worlds, bo, scene => {
      _ = scene.secretly(owner: ann, outsiders: outsiders, () => {
        accepted(next_report(ann, view))
      })
    })

    expect next_report(bo, view).int_at("arrived") == 1
  })
}

test "nobody else can tell whether Ann follows a shared view, or how far she has read" {
  set_time_limit(5m)
  two_worlds.run(with_server, worlds => {
    (ann, bo) = set_up_team()
    view = add_view(bo, `{"name":"Shared","is_shared":true}`)
    for reader in [ann, bo] {
      _ = (visit(reader, view), visit(reader, view), accepted(mark(reader, view, 1)))
    }

    outsiders = [bo, log_in("root"), anonymous()]
    work_around(edit worlds, bo, scene => {
      _ = scene.secretly_either(
        owner: ann,
        outsiders: outsiders,
        () => accepted(mark(ann, view, 2)),
        () => accepted(ann.delete("{view}/mark")),
      )
    })
  })
}

test "when a view is shared again, its readers carry on, and a report may blame a private edit" {
  with_server(() => {
    (ann, bo) = set_up_team()
    _ = add_record(bo, `{"Title":"a"}`)
    view = add_view(ann, `{"name":"Plans","is_shared":true}`)
    first = "{visit(bo, view)}/records"
    page = bo.get(first).body
    expect ann.put(view, secret_plans).status() == 200
    expect bo.get(first).status() == 404

    scenarios.wait(1h)
    expect ann.put(view, my_week).status() == 200
    expect bo.get(first).body == page
    report = next_report(bo, view)
    expect report.int_at("left") == 1 and report.text_at("changes.0.cause.type") == "view_edited"
    expect report.is_time_near("changes.0.cause.at", -1h) and not report.contains("Secret")
  })
}

// Sharing a view again shares its past.
test "when a view is shared again, the causes can show which records it matched while private" {
  with_server(() => {
    (ann, bo) = set_up_team()
    _ = (add_record(bo, `{"Title":"a"}`), add_record(bo, `{"Title":"b"}`))
    view = add_view(ann, `{"name":"Nothing","is_shared":true,"filter":{"any":[]}}`)
    _ = visit(bo, view)
    expect ann.put(view, secret_plans).status() == 200
    scenarios.wait(1h)
    expect ann.put(view, `{"name":"Everything","is_shared":true}`).status() == 200
    report = next_report(bo, view)
    expect report.is_time_near("changes.0.cause.at", 0s)
    expect report.is_time_near("changes.1.cause.at", -1h)
  })
}
