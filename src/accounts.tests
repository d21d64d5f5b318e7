import tasks
import server/access_test { Customer }
import server/request_search
import server/scenarios { TestClient, anonymous, as_user }
import ./scenes { add_member, credentials, with_server }

with scenarios

fn member_path(client: TestClient, name: Str) -> Text {
  everyone = json.decode<MembersResponse>(client.get("/members").body).members
  member = everyone.first_where(member => member.name == name) else panic("no such member")
  "/members/{member.id}"
}

test "only an administrator adds a member" {
  with_server(() => {
    ann = add_member("ann")
    expect anonymous().post("/members", credentials("bo")).status() == 401
    expect ann.post("/members", credentials("bo")).status() == 403
    expect scenes.log_in("root").post("/members", credentials("ann")).status() == 409
    expect ann.get("/members").int_at("members.size") == 2
  })
}

test "a disabled member is shut out until they're enabled" {
  with_server(() => {
    (root, ann) = (scenes.log_in("root"), add_member("ann"))
    path = member_path(root, "ann")
    expect root.patch(path, `{"is_disabled":true}`).status() == 200
    expect ann.get("/members").status() == 401
    expect anonymous().post("/login", credentials("ann")).status() == 403
    expect root.patch(path, `{"is_disabled":false}`).status() == 200
    expect scenes.log_in("ann").get("/members").status() == 200
  })
}

test "a disabled member's shared view stays, and a record can still name them" {
  with_server(() => {
    (ann, bo) = scenes.set_up_team()
    root = scenes.log_in("root")
    a = scenes.add_task(ann, "A")
    view = scenes.add_view(bo, `{"name":"Everything","is_shared":true}`)
    expect root.patch(member_path(root, "bo"), `{"is_disabled":true}`).status() == 200

    expect ann.get("/views").text_at("views.0.owner") == "bo"
    expect scenes.titles(ann.get("{scenes.visit(ann, view)}/records")) == "A"
    expect root.delete(view).status() == 403
    scenes.edit_record(ann, a, `{"Owner":"bo"}`)
  })
}

test "the last administrator can't be removed, even by two at once" {
  with_server(() => {
    admins = [scenes.log_in("root"), add_member("ann")]
    paths = [member_path(admins[0], "root"), member_path(admins[0], "ann")]
    expect admins[1].patch(paths[1], `{"is_admin":true}`).status() == 403
    expect admins[0].patch(paths[0], `{"is_admin":false}`).status() == 403
    expect admins[0].patch(paths[1], `{"is_admin":true}`).status() == 200
    statuses = simulate(only: [], () => {
      tasks.map_index(2, i => admins[i].patch(paths[1 - i], `{"is_admin":false}`).status())
    })

    expect statuses.sorted() == [200, 403]
  })
}

test "a member replaces the password that they were given" {
  with_server(() => {
    change = `{"old_password":"ann password","new_password":"nobody else knows"}`
    ann = as_user("ann").with_login(add_member("ann").post("/me/password", change))
    expect ann.get("/members").status() == 200
    expect anonymous().post("/login", credentials("ann")).status() == 401
  })
}

// Sends a working request to each route that takes free-form JSON, for the searches to start from.
fn set_up_customer(name: Str) -> Customer {
  (root, member) = (scenes.log_in("root"), add_member(name))
  field = "\{\"name\":\"{name}\",\"kind\":\"choice\",\"choices\":[\"Yes\",\"No\"]}"
  id = root.post("/fields", field).int_at("id")
  expect root.patch("/fields/{id}/choices/0", `{"name":"Maybe"}`).status() == 200
  expect scenes.order_choices(root, id, [1, 0]).status() == 200
  for kind in ["number", "date", "person"] {
    expect root.post("/fields", "\{\"name\":\"{name} {kind}\",\"kind\":\"{kind}\"}").status() == 201
  }

  record =
    scenes.add_record(member, "\{\"Title\":\"{name}\",\"Owner\":\"{name}\",\"Due\":\"2027-03-02\"}")
  view = scenes.add_view(member, "\{\"name\":\"{name}\"}")
  _ = scenes.visit(member, view)
  expect scenes.mark(member, view, 1).status() == 200
  scenes.edit_record(member, record, `{"Status":"Open","Cost":2}`)
  expect member.put(view, scenes.my_week).status() == 200
  expect member.get("{scenes.visit(member, view)}/changes").status() == 200
  Customer {
    people: [root, member],
    refused: [(member, "POST PUT PATCH /fields/*"), (member, "POST PATCH /members/*")],
  }
}

fn with_fields(scene: fn()) {
  with_server(() => {
    scenes.define_fields()
    scene()
  })
}

test "a stranger is refused everywhere, and a member wherever it's for administrators" {
  set_time_limit(5m)
  access_test.run(with_fields, set_up_customer, [:shared("/*")])
}

test "no sequence of requests breaks a rule or panics" (seed: request_search.Seed) {
  set_time_limit(5m)
  request_search.run(with_fields, seed, set_up_customer)
}
