import server/scenarios
import ./scenes { add_member, log_in, with_server }

with scenarios

test "an administrator defines a field, and a member can't" {
  with_server(() => {
    status = `{"name":"Status","kind":"choice","choices":["Open","Done"]}`
    expect add_member("ann").post("/fields", status).status() == 403
    expect log_in("root").post("/fields", status).body
      == `{"id":0,"name":"Status","kind":"choice","choices":[{"id":0,"name":"Open"},{"id":1,"name":"Done"}]}`
  })
}

test "a field that's badly defined is refused" {
  with_server(() => {
    root = log_in("root")
    expect root.post("/fields", `{"name":"Due","kind":"date"}`).status() == 201
    for (body, status) in [
      (`{"name":"DUE","kind":"text"}`, 409),
      (`{"name":"","kind":"text"}`, 400),
      (`{"name":"A ","kind":"text"}`, 400),
      (`{"name":"A","kind":"color"}`, 400),
      (`{"name":"A","kind":"text","choices":["x"]}`, 400),
      (`{"name":"A","kind":"choice","choices":["x","X"]}`, 409),
    ] {
      expect root.post("/fields", body).status() == status
    }

    expect root.post("/fields", `{"name":"A","kind":"text"}`).int_at("id") == 1
  })
}

test "fields and choices keep their ids when they're renamed" {
  with_server(() => {
    (root, ann) = (log_in("root"), add_member("ann"))
    _ = root.post("/fields", `{"name":"status","kind":"choice","choices":["Open"]}`)
    _ = root.post("/fields", `{"name":"Due","kind":"date"}`)
    for (method, path, name, status) in [
      ("PATCH", "/fields/0", "Status", 200),
      ("PATCH", "/fields/0", "due", 409),
      ("PATCH", "/fields/2", "Other", 404),
      ("PATCH", "/fields/-1", "Other", 404),
      ("POST", "/fields/0/choices", "Done", 201),
      ("POST", "/fields/1/choices", "Done", 400),
      ("PATCH", "/fields/0/choices/0", "Done", 409),
      ("PATCH", "/fields/0/choices/0", "New", 200),
      ("PATCH", "/fields/0/choices/2", "Other", 404),
    ] {
      body = "\{\"name\":\"{name}\"}"
      expect ann.call(method, path, body).status() == 403
      expect root.call(method, path, body).status() == status
    }

    listed = ann.get("/fields")
    expect listed.json_at("fields.0")
      == `{"id":0,"name":"Status","kind":"choice","choices":[{"id":0,"name":"New"},{"id":1,"name":"Done"}]}`
    expect listed.json_at("fields.1") == `{"id":1,"name":"Due","kind":"date"}`
  })
}

test "a field with 200 long choices is accepted from a client that escapes them" {
  with_server(() => {
    choices = List.filled_by(200, i => "\"{`\u044f`.repeat(60)} {i}\"").join(",")
    body = "\{\"name\":\"Client\",\"kind\":\"choice\",\"choices\":[{choices}]}"
    expect log_in("root").post("/fields", body).status() == 201
  })
}
