// These tests break each rule in `State.rules` on purpose. The routes never do, so nothing else
// would notice if a rule were weakened.

import error
import settings
import zone { Zone }
import ./fields { Field }
import ./membership { Point }
import ./records
import ./samples { date, draft, person, stamp }

fn sample() -> State {
  var state = State {}, schema = Schema {}
  _ = schema.add_field("Status", :choice)
  schema.fields[0].add_choice("Open")
  state.save_schema(schema)
  records.create(edit state, "r1", stamp("ann"), Map())
  views.create(edit state, "v1", stamp("ann"), draft())
  _ = visits.open(edit state, "v1", stamp("bo"))
  state
}

// Bo has three visits, and has marked the second.
fn marked() -> State {
  var state = sample()
  _ = visits.open(edit state, "v1", stamp("bo"))
  state.marks.put(("v1", "bo"), 2)
  _ = visits.open(edit state, "v1", stamp("bo"))
  state
}

// Returns the name of the rule that stops `user` from making this edit to the sample, if any does.
fn broken_by(user: Str, make_edit: fn(edit State) fails error.Error) -> Text? {
  broken_from(sample(), user, make_edit)
}

fn broken_from(before: State, user: Str, make_edit: fn(edit State) fails error.Error) -> Text? {
  role = if user == "root" { admin_role } else { 0 }
  var after = copy before, tx = saved_state.fake_tx(user, stamp(user).at, role)
  make_edit(edit after)
  with settings.Given = settings.give(Zone.new_utc()) {
    saved_state.run_rules(before, after, edit tx)
  }

  tx.broken_rule.map(rule => "{rule.text()}")
}

const past = "the past never changes"

test "the past never changes" {
  expect broken_by("root", state => state.revision -= 1) == past
  expect broken_by("root", state => state.schemas.remove(1)) == past
  expect broken_by("root", state => state.schemas.put(1, Schema {})) == past
  expect broken_by("root", state => state.schemas.put(each(0, 99), state.schema())) == past
  expect broken_by("ann", state => state.record_ids.remove("r1")) == past
  expect broken_by("ann", state => state.record_versions.remove(("r1", 2))) == past
  expect broken_by("ann", state => state.definitions.remove(("v1", 3))) == past
  deletion = history.Version<Frozen<Values>?> { stamp: stamp("ann"), value: none }
  expect broken_by("ann", state => state.record_versions.put(("r1", each(1, 2, 99)), deletion))
    == past
}

test "only an administrator changes the fields" {
  expect broken_by("root", state => state.save_schema(state.schema())) is none
  expect broken_by("ann", state => state.save_schema(state.schema()))
    == "only an administrator changes the fields"

  var ordered = sample().schema()
  ordered.put_in_order(0, [0])
  expect broken_by("root", state => state.save_schema(ordered)) is none
  expect broken_by("ann", state => state.save_schema(ordered))
    == "only an administrator changes the fields"
}

test "a field keeps its id, its kind and its choices" {
  changed = each(
    Schema {},
    Schema { fields: [Field { name: "Status", kind: :text, choices: ["Open"] }] },
    Schema { fields: [Field { name: "Status", kind: :choice }] },
  )
  expect broken_by("root", state => state.save_schema(changed))
    == "a field keeps its id, its kind and its choices"
}

test "an edit names the member who made it" {
  expect broken_by("bo", state => records.delete(edit state, "r1", stamp("bo"))) is none
  expect broken_by("bo", state => records.delete(edit state, "r1", stamp("ann")))
    == "an edit names the member who made it"
}

test "an edit is dated when it's made" {
  wrong = each(
    history.Stamp { ..stamp("ann"), at: stamp("ann").at + 1s },
    history.Stamp { ..stamp("ann"), at: stamp("ann").at - 1s },
    history.Stamp { ..stamp("ann", "2027-02-28"), at: stamp("ann").at - 61s },
    history.Stamp { ..stamp("ann"), day: date("2027-02-28") },
    history.Stamp { ..stamp("ann"), day: date("2027-03-02") },
  )
  rule = "an edit is dated when it's made"
  expect broken_by("ann", state => records.delete(edit state, "r1", wrong)) == rule
  expect broken_by("ann", state => views.create(edit state, "v2", wrong, draft(is_shared: false)))
    == rule
}

test "only its owner changes a view" {
  rule = "only its owner changes a view"
  for_bo = View { owner: person("bo"), name: "All", is_shared: true }
  expect broken_by("ann", state => views.delete(edit state, "v1", stamp("ann"))) is none
  expect broken_by("bo", state => views.delete(edit state, "v1", stamp("ann"))) == rule
  expect broken_by("bo", state => state.views.put("v1", for_bo)) == rule

  // Once a view is gone, anyone may remove its definitions, but nobody adds one.
  var deleted = sample()
  deleted.views.remove("v1")
  expect broken_from(deleted, "", state => views.sweep(edit state, "v1", stamp("ann").at)) is none
  expect broken_from(deleted, "ann", state => {
    version = history.Version { stamp: stamp("ann"), value: Frozen.of(Definition {}) }
    state.definitions.insert(("v1", state.next_revision()), version)
  }) == rule

  expect broken_by("ann", state => state.views.put("v2", for_bo)) == rule
  expect broken_by("bo", state => {
    revision = state.next_revision()
    version = history.Version { stamp: stamp("bo"), value: Frozen.of(Definition {}) }
    state.definitions.insert(("v1", revision), version)
  }) == rule
}

test "only its reader adds or drops a visit, and nobody changes one" {
  rule = "only its reader adds or drops a visit, and nobody changes one"
  expect broken_by("bo", state => _ = visits.open(edit state, "v1", stamp("bo"))) is none
  expect broken_by("ann", state => _ = visits.open(edit state, "v1", stamp("bo"))) == rule
  expect broken_by("ann", state => state.visits.remove(("v1", "bo", 1))) == rule
  expect broken_by("bo", state => {
    _ = state.visits.update(("v1", "bo", 1), visit => { visit.point.revision = 0 })
  }) == rule
}

test "a visit is kept for as long as it's needed" {
  rule = "a visit is kept for as long as it's needed"
  expect broken_by("bo", state => state.visits.remove(("v1", "bo", 1))) == rule
  for (newer, broken) in [(100, some(rule)), (101, none)] {
    expect broken_by("bo", state => {
      state.visits.insert(("v1", "bo", newer), error.found(state.visits.get(("v1", "bo", 1))))
      state.visits.remove(("v1", "bo", 1))
    }) == broken
  }
}

test "an old visit is needed while a recent one has it as its mark" {
  var state = marked()
  for _ in 4..=200 { _ = visits.open(edit state, "v1", stamp("bo")) }
  state.marks.remove(("v1", "bo"))
  for _ in 201..=299 { _ = visits.open(edit state, "v1", stamp("bo")) }
  expect broken_from(state, "bo", after => after.visits.remove(("v1", "bo", 2)))
    == "a visit is kept for as long as it's needed"
  expect broken_from(state, "bo", after => {
    _ = visits.open(edit after, "v1", stamp("bo"))
    expect not after.visits.has(("v1", "bo", 2))
  }) is none
}

test "a new visit has the mark, and doesn't move it" {
  rule = "a new visit has the mark, and doesn't move it"
  third = error.found(marked().visits.get(("v1", "bo", 3)))
  expect broken_from(marked(), "bo", state => state.visits.insert(("v1", "bo", 4), third)) is none
  expect broken_from(marked(), "bo", state => {
    state.visits.insert(("v1", "bo", 4), Visit { ..third, mark: each(none, some(3)) })
  }) == rule

  expect broken_from(marked(), "bo", state => {
    state.marks.put(("v1", "bo"), visits.open(edit state, "v1", stamp("bo")))
  }) == rule
}

test "a new visit is of the list as it stands now" {
  now = Visit { point: Point { revision: 3, day: date("2027-03-01") }, opened_at: stamp("bo").at }
  expect broken_by("bo", state => state.visits.insert(("v1", "bo", 2), now)) is none
  wrong = each(
    Visit { ..now, point: Point { ..now.point, revision: 2 } },
    Visit { ..now, point: Point { ..now.point, revision: 4 } },
    Visit { ..now, point: Point { ..now.point, day: date("2027-03-02") } },
    Visit { ..now, opened_at: now.opened_at + 1s },
    Visit { point: Point { ..now.point, day: date("2027-02-28") }, opened_at: now.opened_at - 61s },
  )
  expect broken_by("bo", state => state.visits.insert(("v1", "bo", 2), wrong))
    == "a new visit is of the list as it stands now"
}

test "only its reader changes a mark" {
  rule = "only its reader changes a mark"
  expect broken_by("bo", state => state.marks.put(("v1", "bo"), 1)) is none
  expect broken_by("ann", state => state.marks.put(("v1", "bo"), 1)) == rule
  expect broken_from(marked(), "bo", state => state.marks.remove(("v1", "bo"))) is none
  expect broken_from(marked(), "ann", state => state.marks.remove(("v1", "bo"))) == rule
  expect broken_from(marked(), "ann", state => views.delete(edit state, "v1", stamp("ann"))) is none
}

test "a mark only moves forward, to a visit that's kept" {
  expect broken_from(marked(), "bo", state => state.marks.put(("v1", "bo"), 3)) is none
  expect broken_from(marked(), "bo", state => state.marks.put(("v1", "bo"), each(1, 4)))
    == "a mark only moves forward, to a visit that's kept"
}

test "a view's visits, marks and definitions are deleted with it, and no other view's" {
  var state = sample()
  views.create(edit state, "v10", stamp("ann"), draft())
  _ = visits.open(edit state, "v10", stamp("bo"))
  for view in ["v1", "v10"] { state.marks.put((view, "bo"), 1) }
  views.delete(edit state, "v1", stamp("ann"))
  expect state.marks.all().keys() == [("v10", "bo")]
  expect state.visits.all().keys() == [("v10", "bo", 1)]
  expect state.definitions.all().keys() == [("v10", 4)]
}
