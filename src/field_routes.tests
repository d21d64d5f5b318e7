import tasks
import server/scenarios { kill, start }
import ./scenes {
  add_member, add_record, add_view, define_fields, log_in, order_choices, titles, visit,
  with_server,
}

with scenarios

test "an administrator defines a field, and a member can't" {
  with_server(() => {
    status = `{"name":"Status","kind":"choice","choices":["Open","Done"]}`
    expect add_member("ann").post("/fields", status).status() == 403
    expect log_in("root").post("/fields", status).body
      == `{"id":0,"name":"Status","kind":"choice","choices":[{"id":0,"name":"Open"},{"id":1,"name":"Done"}]}`
  })
}

test "a field that's badly defined is refused" {
  with_server(() => {
    root = log_in("root")
    expect root.post("/fields", `{"name":"Due","kind":"date"}`).status() == 201
    for (body, status) in [
      (`{"name":"DUE","kind":"text"}`, 409),
      (`{"name":"","kind":"text"}`, 400),
      (`{"name":"A ","kind":"text"}`, 400),
      (`{"name":"A","kind":"color"}`, 400),
      (`{"name":"A","kind":"text","choices":["x"]}`, 400),
      (`{"name":"A","kind":"choice","choices":["x","X"]}`, 409),
    ] {
      expect root.post("/fields", body).status() == status
    }

    expect root.post("/fields", `{"name":"A","kind":"text"}`).int_at("id") == 1
  })
}

test "fields and choices keep their ids when they're renamed" {
  with_server(() => {
    (root, ann) = (log_in("root"), add_member("ann"))
    _ = root.post("/fields", `{"name":"status","kind":"choice","choices":["Open"]}`)
    _ = root.post("/fields", `{"name":"Due","kind":"date"}`)
    for (method, path, name, status) in [
      ("PATCH", "/fields/0", "Status", 200),
      ("PATCH", "/fields/0", "due", 409),
      ("PATCH", "/fields/2", "Other", 404),
      ("PATCH", "/fields/-1", "Other", 404),
      ("POST", "/fields/0/choices", "Done", 201),
      ("POST", "/fields/1/choices", "Done", 400),
      ("PATCH", "/fields/0/choices/0", "Done", 409),
      ("PATCH", "/fields/0/choices/0", "New", 200),
      ("PATCH", "/fields/0/choices/2", "Other", 404),
    ] {
      body = "\{\"name\":\"{name}\"}"
      expect ann.call(method, path, body).status() == 403
      expect root.call(method, path, body).status() == status
    }

    listed = ann.get("/fields")
    expect listed.json_at("fields.0")
      == `{"id":0,"name":"Status","kind":"choice","choices":[{"id":0,"name":"New"},{"id":1,"name":"Done"}]}`
    expect listed.json_at("fields.1") == `{"id":1,"name":"Due","kind":"date"}`
  })
}

test "a field with 200 long choices is accepted from a client that escapes them" {
  with_server(() => {
    choices = List.filled_by(200, i => "\"{`\u044f`.repeat(60)} {i}\"").join(",")
    body = "\{\"name\":\"Client\",\"kind\":\"choice\",\"choices\":[{choices}]}"
    expect log_in("root").post("/fields", body).status() == 201
  })
}

// Returns a line such as "Done 2, Open 0". `path` leads to a field's choices.
fn choices_at(reply: scenarios.Reply, path: Str = "choices") -> Text {
  lines = List.filled_by(reply.int_at("{path}.size"), i => {
    "{reply.text_at("{path}.{i}.name")} {reply.int_at("{path}.{i}.id")}"
  })

  lines.join(", ")
}

test "every reply lists the choices in the order that an administrator gave them" {
  with_server(() => {
    define_fields()
    root = log_in("root")
    expect choices_at(order_choices(root, 1, [2, 0, 1])) == "Done 2, Open 0, Doing 1"
    expect choices_at(root.patch("/fields/1", `{"name":"Phase"}`)) == "Done 2, Open 0, Doing 1"
    expect choices_at(root.patch("/fields/1/choices/0", `{"name":"New"}`))
      == "Done 2, New 0, Doing 1"
    expect choices_at(root.post("/fields/1/choices", `{"name":"Stuck"}`))
      == "Done 2, New 0, Doing 1, Stuck 3"

    kill()
    start([])
    for reader in [root, add_member("ann")] {
      expect choices_at(reader.get("/fields"), "fields.1.choices")
        == "Done 2, New 0, Doing 1, Stuck 3"
    }

    expect choices_at(order_choices(root, 1, [0, 1, 2, 3])) == "New 0, Doing 1, Done 2, Stuck 3"
  })
}

test "an order that's refused changes nothing" {
  with_server(() => {
    define_fields()
    (root, ann) = (log_in("root"), add_member("ann"))
    expect root.post("/fields", `{"name":"Bare","kind":"choice"}`).int_at("id") == 5
    expect order_choices(root, 5, []).status() == 200
    expect order_choices(root, 1, [2, 0, 1]).status() == 200
    before = ann.get("/fields").body

    refusals: List<(Int, List<Int>, Int)> = [
      (1, [], 400),
      (1, [0, 1], 400),
      (1, [0, 1, 1], 400),
      (1, [0, 1, 2, 2], 400),
      (1, [0, 1, 3], 400),
      (1, [0, 1, -1], 400),
      (1, [0, 1, Int.max_value()], 400),
      (5, [0], 400),
      (0, [], 400),
      (6, [], 404),
      (-1, [], 404),
      (100, [-1], 404),
    ]

    for (field, choices, status) in refusals {
      expect order_choices(root, field, choices).status() == status
      expect order_choices(ann, field, choices).status() == 403
    }

    // None of these is taken for the empty list, which this field would accept.
    for body in ["", `{}`, `[]`, `{"choices":null}`, `{"choices":""}`] {
      expect root.put("/fields/5/order", body).status() == 400
    }

    for body in [
      `{"choices":["0","1","2"]}`,
      `{"choices":[0,1,2.5]}`,
      `{"choices":[null,1,2]}`,
      `{"choices":"x"}`,
    ] {
      expect root.put("/fields/1/order", body).status() == 400
    }

    expect order_choices(ann, 1, [0, 1, 2]).status() == 403
    expect ann.get("/fields").body == before
  })
}

test "a choice that's added while the field is put in order isn't lost" {
  with_server(() => {
    define_fields()
    root = log_in("root")
    statuses = simulate(only: [], () => tasks.map_index(2, i => {
      if i == 0 { return order_choices(root, 1, [2, 0, 1]).status() }
      root.post("/fields/1/choices", `{"name":"Stuck"}`).status()
    }))

    // If the choice came first, the order left it out.
    expect (statuses, choices_at(root.get("/fields"), "fields.1.choices"))
      == if statuses[0] == 200 {
        ([200, 201], "Done 2, Open 0, Doing 1, Stuck 3")
      } else {
        ([400, 201], "Open 0, Doing 1, Done 2, Stuck 3")
      }
  })
}

// Saves a view with this group or sort, opens it, and returns its titles.
fn titles_in(client: scenarios.TestClient, layout: Str) -> Text {
  view = add_view(client, "\{\"name\":\"Board\",{layout}}")
  titles(client.get("{visit(client, view)}/records"))
}

test "boards follow the way that the work flows" {
  with_server(() => {
    (root, ann) = (log_in("root"), add_member("ann"))
    for (path, body) in [
      ("/fields", `{"name":"Title","kind":"text"}`),
      ("/fields", `{"name":"Status","kind":"choice","choices":["Open","Doing","Done"]}`),
      ("/fields", `{"name":"Priority","kind":"choice","choices":["Low","High","Medium"]}`),
      ("/fields/1/choices", `{"name":"Review"}`),
    ] {
      expect root.post(path, body).status() == 201
    }

    for values in [
      `{"Title":"A","Status":"Done","Priority":"Low"}`,
      `{"Title":"B","Status":"Open","Priority":"Medium"}`,
      `{"Title":"C","Status":"Review","Priority":"High"}`,
      `{"Title":"D","Priority":"High"}`,
      `{"Title":"E","Status":"Open","Priority":"High"}`,
      `{"Title":"F","Status":"Doing"}`,
    ] {
      _ = add_record(ann, values)
    }

    // Review goes before Done, and asking again gets the same reply.
    status = `{"id":1,"name":"Status","kind":"choice","choices":[{"id":0,"name":"Open"},{"id":1,"name":"Doing"},{"id":3,"name":"Review"},{"id":2,"name":"Done"}]}`
    for _ in 0..2 {
      reply = order_choices(root, 1, [0, 1, 3, 2])
      expect reply.status() == 200 and reply.body == status
      expect ann.get("/fields").json_at("fields.1") == status
      expect choices_at(ann.get("/fields"), "fields.2.choices") == "Low 0, High 1, Medium 2"
    }

    board = add_view(ann, `{"name":"Board","group":{"field":"Status"}}`)
    page = ann.get("{visit(ann, board)}/records")
    expect titles(page) == "B E F C A D"
    expect List.filled_by(6, i => page.json_at("records.{i}.group.value")).join(" ")
      == `"Open" "Open" "Doing" "Review" "Done" null`

    expect order_choices(root, 2, [1, 2, 0]).status() == 200
    expect titles_in(ann, `"sort":[{"field":"Priority"}]`) == "C D E B A F"
    expect titles_in(ann, `"sort":[{"field":"Priority","descending":true}]`) == "A B C D E F"

    expect order_choices(root, 1, [2, 3, 1, 0]).status() == 200
    expect titles_in(ann, `"group":{"field":"Status"},"sort":[{"field":"Priority"}]`)
      == "A C F E B D"
  })
}
