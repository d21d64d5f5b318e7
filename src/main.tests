// Compares the server with a plain model, which is written from SPEC.md and README.md and calls
// none of the server's code. It keeps a whole copy of the world after every edit and every
// midnight.
import json { Json }
import time
import server/scenarios { TestClient, day, kill, start, wait }
import ./scenes { add_view, log_in, order_choices, set_up_team, with_server }

type Member = ann | bo
type Status = open | doing | done

// Days count from the scene's first, which is a Monday.
type Due = Int where 0 <= it <= 15
data Task { owner: Member?, status: Status?, due: Due? }

table Preset | filter: Str  | layout: Str {
  my_week    | `{"all":[{"field":"Owner","op":"is_me"},{"field":"DUE","op":"equal","value":"this_week"}]}` | `"group":{"field":"Status"},"sort":[{"field":"DUE"}]`
  unfinished | `{"not":{"field":"Status","op":"equal","value":"Done"}}` | `"group":{"field":"DUE","by":"urgency"}`
  pressing   | `{"any":[{"field":"Owner","op":"is_empty"},{"field":"DUE","op":"at_most","value":"today+2"}]}` | `"sort":[{"field":"DUE","descending":true}]`
  backwards  | `{"all":[]}` | `"sort":[{"field":"Status","descending":true}]`
}

// A deleted task is none. `event` is the cause that a report would give for what led to this world.
data World {
  tasks: List<Task?> = [],
  preset: Preset,
  statuses: List<Status> = [:open, :doing, :done],
  today: Int = 0,
  event: Text = "",
}

fn World.place(self, status: Status) -> Int {
  @statuses.find(status) else panic("each status has a place")
}

fn World.has(self, reader: Member, at: Int) -> Bool {
  some(some(task)) = @tasks.get(at) else return false
  match @preset {
    :my_week => task.owner == reader and task.due is some(due) and due / 7 == @today / 7
    :unfinished => task.status != :done
    :pressing => task.owner is none or (task.due is some(due) and due <= @today + 2)
    :backwards => true
  }
}

// Returns the group's place in the order, and its name.
fn World.group(self, at: Int) -> (Int, Text) {
  some(some(task)) = @tasks.get(at) else return (0, "no such task")
  match @preset {
    :my_week => task.status.map(it => (@place(it), "status \"{it}\"")) else (9, "status null")
    :pressing | :backwards => (0, "")
    :unfinished => match task.due {
      none => (9, "due null")
      some(due) if due < @today => (0, `due "overdue"`)
      some(due) if due == @today => (1, `due "today"`)
      some(due) if due / 7 == @today / 7 => (2, `due "this_week"`)
      some(_) => (3, `due "later"`)
    }
  }
}

// An empty field goes last.
fn World.place_in_group(self, at: Int) -> Int {
  task = @tasks[at] else panic("only a task that exists is listed")
  match @preset {
    :my_week => task.due.map(due => Int(due)) else 99
    :unfinished => 0
    :pressing => task.due.map(due => -due) else 99
    :backwards => task.status.map(status => -@place(status)) else 99
  }
}

fn World.rows(self, reader: Member) -> List<Text> {
  matching = List.filled_by(@tasks.size, at => at).filter(at => @has(reader, at))
  ordered = matching.sorted_by(at => (@group(at).0, @place_in_group(at), at))
  ordered.map(at => "{at} {@group(at).1}")
}

// `worlds` runs from one visit to the next.
fn expected_report(lived: [World], reader: Member) -> List<Text> {
  (before, after) = (lived[0], lived[lived.size - 1])

  // A view that's the same at both visits might as well have stayed so. No two presets share a
  // filter, or a grouping in which a task can move.
  worlds = lived.map(world => {
    if before.preset == after.preset { World { ..world, preset: after.preset } } else { world }
  })

  var lines = List<Text>()
  for at in 0..after.tasks.size {
    (had, has) = (before.has(reader, at), after.has(reader, at))
    var since = worlds.size - 1
    if had != has {
      while worlds[since - 1].has(reader, at) == has { since -= 1 }
      lines.push("{at} {if has { "arrived" } else { "left" }} {worlds[since].event}")
    } else if has and before.group(at).1 != after.group(at).1 {
      while worlds[since - 1].group(at).1 == after.group(at).1 { since -= 1 }
      lines.push("{at} moved {worlds[since].event}")
    }
  }

  lines.sorted()
}

// The counts of an inbox's entry. `worlds` runs from the marked visit to now.
fn expected_counts(worlds: [World], reader: Member) -> List<Int> {
  lines = expected_report(worlds, reader)
  [
    worlds[0].rows(reader).size,
    lines.count(line => line.contains(" arrived ")),
    lines.count(line => line.contains(" left ")),
    lines.count(line => line.contains(" moved ")),
    worlds[worlds.size - 1].rows(reader).size,
    lines.count(line => not line.contains(" {reader} ")),
  ]
}

fn date_of(days: Int) -> Text {
  "{time.Date.of(2027, 3, 1)?.plus_days(days) else panic("that's a date")}"
}

type Slot = Int where 0 <= it <= 3
type Days = Int where 1 <= it <= 6

type Action =
  | add(Member, Task)
  | change(Member, Slot, Task)
  | delete(Member, Slot)
  | redefine(Preset)
  | pass(Days)
  | rename
  | put_first(Status)
  | crash
  | open(Member)
  | turn_page(Member)
  | mark(Member, Slot)  // Its slot counts back from the last visit.
  | unmark(Member)

// A visit that's being paged through. `world` is a position in `Run.worlds`.
data Session { path: Text, world: Int, report: List<Text>, next: Int? = 0, seen: List<Text> = [] }

data Run {
  clients: List<TestClient>,
  worlds: List<World>,
  view: Text = "",
  ids: List<Text> = [],
  due_name: Text = "Due",
  sessions: List<Session?> = [none, none],

  // For each reader, the world of each visit, and the number of the one that's marked.
  visits: List<List<Int>> = [[], []],
  marks: List<Int?> = [none, none],
}

fn Run.now(self) -> World { @worlds[@worlds.size - 1] }

fn Run.view_body(self, preset: Preset) -> Text {
  "\{\"name\":\"V\",\"is_shared\":true,\"filter\":{preset.filter},{preset.layout}}".replace(
    "DUE",
    @due_name,
  )
}

fn Run.task_body(self, task: Task) -> Text {
  values = json.object()
    .put("Owner", task.owner.map(it => "{it}"))
    .put("Status", task.status.map(it => "{it}"))
    .put(@due_name, task.due.map(it => date_of(it)))
  json.object().object("values", values).finish()
}

// Each action has a minute to itself, which tells its edit from the others.
fn edit_event(kind: Str, by: Str, at: Moment) -> Text { "{kind} {by} {at.ms() / 60_000}" }

fn Run.note_task(edit self, kind: Str, by: Member, at: Int, task: Task?) {
  var world = World { ..@now(), event: edit_event(kind, by.name, Clock.now()) }
  world.tasks.grow_to(at + 1, none)
  world.tasks[at] = task
  @worlds.push(world)
}

fn Run.position(self, record: json.Node) -> Int {
  @ids.find(record.at("id").text()) else panic("that isn't a task")
}

fn Run.turn_page(edit self, reader: Member) {
  var session = @sessions[Int(reader)] else return
  from = session.next else return
  page = json.parse(@clients[Int(reader)].get("{session.path}/records?limit=2&from={from}").body)
  for row in page.at("records").items() {
    group = row.at("group")
    field = if group.has_value() { group.at("field").text().trim_suffix("Renamed") } else { "" }
    name = if field == "" { "" } else { "{field} {group.at("value").json()}".lower_ascii() }
    session.seen.push("{@position(row)} {name}")
  }

  session.next = page.at("next").opt_int()
  if session.next is none { expect session.seen == @worlds[session.world].rows(reader) }
  @sessions[Int(reader)] = session
}

fn Run.finish_paging(edit self, reader: Member) {
  while @sessions[Int(reader)]?.next is not none { @turn_page(reader) }
}

fn Run.report(self, reader: Member, path: Str) -> List<Text> {
  var lines = List<Text>(), next: Int? = 0
  while next is some(from) {
    page = json.parse(@clients[Int(reader)].get("{path}/changes?limit=2&from={from}").body)
    for change in page.at("changes").items() {
      cause = change.at("cause")
      event: Text = match cause.at("type").text()[..] {
        "first_visit" => "first_visit"
        "date_changed" => cause.at("date").text()
        kind =>
          edit_event(kind, cause.at("by").text(), cause.at("at").parse_text(at => time.parse(at)))
      }

      lines.push("{@position(change.at("record"))} {change.at("change").text()} {event}")
    }

    next = page.at("next").opt_int()
  }

  lines.sorted()
}

fn Run.worlds_since(self, reader: Member, visit: Int) -> List<World> {
  copy @worlds[@visits[Int(reader)][visit - 1]..]
}

fn Run.check_inbox(self, reader: Member) {
  inbox = @clients[Int(reader)].get("/inbox")
  expect inbox.int_at("views.size") == Int(@marks[Int(reader)] is not none)
  mark = @marks[Int(reader)] else return
  names = ["mark", "previous_total", "arrived", "left", "moved", "total", "news"]
  expect names.map(name => inbox.int_at("views.0.{name}"))
    == [mark] + expected_counts(@worlds_since(reader, mark), reader)
}

fn Run.mark(edit self, reader: Member, number: Int) {
  reply = scenes.mark(@clients[Int(reader)], @view, number)
  if number < 1 {
    expect reply.status() == 404
  } else {
    @marks[Int(reader)] = max(@marks[Int(reader)] else 0, number)
    expect reply.int_at("mark") == @marks[Int(reader)]
  }
}

fn Run.open(edit self, reader: Member) {
  @check_inbox(reader)
  path = scenes.visit(@clients[Int(reader)], @view)
  worlds = match @marks[Int(reader)] else @visits[Int(reader)].size {
    0 => [World { preset: :my_week }, World { ..@now(), event: "first_visit" }]
    since => @worlds_since(reader, since)
  }

  report = expected_report(worlds, reader)
  expect @report(reader, path) == report

  // Nothing that has happened since the last visit has changed its report.
  if @sessions[Int(reader)] is some(last) { expect @report(reader, last.path) == last.report }
  @finish_paging(reader)
  @sessions[Int(reader)] = Session { path, world: @worlds.size - 1, report }
  @visits[Int(reader)].push(@worlds.size - 1)
}

fn Run.act(edit self, action: Action) {
  wait(Duration.from_ms(60_000 - Clock.now().ms() % 60_000))
  match action {
    :add(by, task) => {
      @ids.push(@clients[Int(by)].post("/records", @task_body(task)).text_at("id"))
      @note_task("record_created", by, @ids.size - 1, task)
    }
    :change(by, at, task) => if @now().tasks.get(at) is some(some(_)) {
      expect @clients[Int(by)].patch("/records/{@ids[at]}", @task_body(task)).status() == 200
      @note_task("record_edited", by, at, task)
    }
    :delete(by, at) => if @now().tasks.get(at) is some(some(_)) {
      expect @clients[Int(by)].delete("/records/{@ids[at]}").status() == 204
      @note_task("record_deleted", by, at, none)
    }
    :redefine(preset) => {
      expect @clients[0].put(@view, @view_body(preset)).status() == 200
      @worlds.push(World { ..@now(), preset, event: edit_event("view_edited", "ann", Clock.now()) })
    }
    :pass(days) => {
      wait(day * days)
      @clients = [log_in("ann"), log_in("bo")]
      for _ in 0..days {
        today = @now().today + 1
        @worlds.push(World { ..@now(), today, event: date_of(today) })
      }
    }
    :rename => {
      @due_name = if @due_name == "Due" { "DueRenamed" } else { "Due" }
      expect log_in("root").patch("/fields/3", "\{\"name\":\"{@due_name}\"}").status() == 200
    }
    :put_first(status) => {
      statuses = [status] + @now().statuses.filter(other => other != status)
      expect order_choices(log_in("root"), 1, statuses.map(it => Int(it))).status() == 200
      @worlds.push(World { ..@now(), statuses, event: "a new order is never a cause" })
    }
    :crash => {
      kill()
      start([])
    }
    :open(reader) => @open(reader)
    :turn_page(reader) => @turn_page(reader)
    :mark(reader, back) => @mark(reader, @visits[Int(reader)].size - back)
    :unmark(reader) => {
      expect @clients[Int(reader)].delete("{@view}/mark").status() == 204
      @marks[Int(reader)] = none
    }
  }
}

type Actions = List<Action> where it.size <= 20

test "pages, reports, causes and inboxes agree with the model" (
  preset: Preset,
  first: [Task; 4],
  follower: Member?,
  actions: Actions,
  last_put_first: Status,
) with scenarios {
  set_time_limit(5m)
  with_server(() => {
    (ann, bo) = set_up_team()
    var run = Run { clients: [ann, bo], worlds: [World { preset }] }
    run.view = add_view(ann, run.view_body(preset))
    for task in first { run.act(:add(:bo, task)) }
    run.open(:ann)
    if follower is some(reader) {
      run.open(reader)
      run.mark(reader, 1)
    }

    for action in actions { run.act(action) }

    // Few runs would otherwise change the order while a reader still has pages to turn.
    run.act(:put_first(last_put_first))
    for reader in Member.all {
      run.open(reader)
      run.finish_paging(reader)
    }
  })
}
