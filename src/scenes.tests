// Helpers for the tests that run the real server on a simulated network, disk and clock. Each of
// those starts on Monday 2027-03-01, just after 09:00 UTC.
import json
import server/scenarios { TestClient, anonymous, as_user }
import ./main

pub fn with_server(scene: fn()) {
  scenarios.run(main.main, settings: ["ADMIN_NAME=root", "ADMIN_PASSWORD=root password"], scene)
}

pub fn credentials(name: Str) -> Text { "\{\"name\":\"{name}\",\"password\":\"{name} password\"}" }

pub fn log_in(name: Str) -> TestClient {
  as_user(name).with_login(anonymous().post("/login", credentials(name)))
}

pub fn add_member(name: Str) -> TestClient {
  expect log_in("root").post("/members", credentials(name)).status() == 201
  log_in(name)
}

pub fn define_fields() {
  root = log_in("root")
  for field in [
    `{"name":"Title","kind":"text"}`,
    `{"name":"Status","kind":"choice","choices":["Open","Doing","Done"]}`,
    `{"name":"Owner","kind":"person"}`,
    `{"name":"Due","kind":"date"}`,
    `{"name":"Cost","kind":"number"}`,
  ] {
    expect root.post("/fields", field).status() == 201
  }
}

// Defines a field of each kind, and returns Ann and Bo.
pub fn set_up_team() -> (TestClient, TestClient) {
  define_fields()
  (add_member("ann"), add_member("bo"))
}

pub fn order_choices(client: TestClient, field: Int, choices: [Int]) -> scenarios.Reply {
  client.put("/fields/{field}/order", "\{\"choices\":{json.encode(choices)}}")
}

pub fn add_record(client: TestClient, values: Str) -> Text {
  client.post("/records", "\{\"values\":{values}}").text_at("id")
}

// Adds a record that's Open, and returns its id.
pub fn add_task(client: TestClient, title: Str, owner: Str? = none, due: Str? = none) -> Text {
  values = json.object().put("Title", title).put("Status", "Open")
  add_record(client, values.put("Owner", owner).put("Due", due).finish())
}

pub fn edit_record(client: TestClient, id: Str, values: Str) {
  expect client.patch("/records/{id}", "\{\"values\":{values}}").status() == 200
}

pub const my_week = """
  \{"name":"My week","is_shared":true,"group":\{"field":"Status"},"sort":[\{"field":"Due"}],
  "filter":\{"all":[\{"field":"Owner","op":"is_me"},\{"field":"Due","op":"equal","value":"this_week"}]}}
  """

pub const overdue = `{"name":"Overdue","filter":{"field":"Due","op":"less_than","value":"today"}}`

// Returns the view's path.
pub fn add_view(client: TestClient, view: Str) -> Text {
  "/views/{client.post("/views", view).text_at("id")}"
}

// Opens the view, and returns the visit's path.
pub fn visit(client: TestClient, view: Str) -> Text {
  "{view}/visits/{client.post("{view}/visits", "").int_at("number")}"
}

// Opens the view, and returns the visit's report.
pub fn next_report(client: TestClient, view: Str) -> scenarios.Reply {
  client.get("{visit(client, view)}/changes")
}

pub fn mark(client: TestClient, view: Str, number: Int) -> scenarios.Reply {
  client.put("{view}/mark", "\{\"visit\":{number}}")
}

// Creates a view, and marks a first visit to it.
pub fn follow_new(client: TestClient, definition: Str) -> Text {
  view = add_view(client, definition)
  _ = visit(client, view)
  expect mark(client, view, 1).status() == 200
  view
}

// Returns the titles of a page's records.
pub fn titles(page: scenarios.Reply) -> Text {
  List
    .filled_by(page.int_at("records.size"), i => page.text_at("records.{i}.values.Title"))
    .join(" ")
}

// Returns a line such as "since 1: C arrived, B left".
pub fn summary(report: scenarios.Reply) -> Text {
  lines = List.filled_by(report.int_at("changes.size"), i => {
    " {report.text_at("changes.{i}.record.values.Title")} {report.text_at("changes.{i}.change")}"
  })

  "since {report.int_at("since")}:{lines.join(",")}"
}

// Returns these parts of one change's cause, as in "record_edited bo".
pub fn cause(report: scenarios.Reply, names: [Str], at: Int = 0) -> Text {
  names.map(name => report.text_at("changes.{at}.cause.{name}")).join(" ")
}

// Returns a line such as "Mine from 1: 2 +1 -1 ~1 = 2, news 2" for each entry. `~` is the moves.
pub fn entries(reply: scenarios.Reply) -> List<Text> {
  List.filled_by(reply.int_at("views.size"), i => {
    [mark, before, arrived, left, moved, total, news] = [
      "mark", "previous_total", "arrived", "left", "moved", "total", "news",
    ].map(name => reply.int_at("views.{i}.{name}")) else panic("that's seven")
    name = reply.text_at("views.{i}.name")
    "{name} from {mark}: {before} +{arrived} -{left} ~{moved} = {total}, news {news}"
  })
}

pub fn inbox_of(client: TestClient) -> List<Text> { entries(client.get("/inbox")) }
