import server/scenarios
import ./scenes { add_member, log_in, with_server }

with scenarios

test "an administrator defines a field, and a member can't" {
  with_server(() => {
    status = `{"name":"Status","kind":"choice","choices":["Open","Done"]}`
    expect add_member("ann").post("/fields", status).status() == 403
    expect log_in("root").post("/fields", status).body
      == `{"id":0,"name":"Status","kind":"choice","choices":[{"id":0,"name":"Open"},{"id":1,"name":"Done"}]}`
  })
}

test "a field that's badly defined is refused" {
  with_server(() => {
    root = log_in("root")
    expect root.post("/fields", `{"name":"Due","kind":"date"}`).status() == 201
    for (body, status) in [
      (`{"name":"DUE","kind":"text"}`, 409),
      (`{"name":"","kind":"text"}`, 400),
      (`{"name":"A ","kind":"text"}`, 400),
      (`{"name":"A","kind":"color"}`, 400),
      (`{"name":"A","kind":"text","choices":["x"]}`, 400),
      (`{"name":"A","kind":"choice","choices":["x","X"]}`, 409),
    ] {
      expect root.post("/fields", body).status() == status
    }

    expect root.post("/fields", `{"name":"A","kind":"text"}`).int_at("id") == 1
  })
}
