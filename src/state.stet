// The stored data, and the rules that every change to it has to pass.
//
// Nothing that a view depends on is overwritten. Each edit takes the next revision number and adds
// a row under it, so the list can be read as it stood at any revision.
import server/saved_state { Tx }
import server/store
import ./calendar
import ./definitions { Definition }
import ./fields { Schema }
import ./history { History }
import ./invariants
import ./membership { Reading }
import ./values { Values }
import ./views { View }
import ./visits { Visit, is_needed }

pub const admin_role = 1

pub type State {
  pub revision: Int = 0,
  pub schemas: store.Table<Int, Schema> = store.Table(),  // by revision

  // The revision that created each record, including those that have been deleted.
  pub record_ids: store.Table<Text, Int> = store.Table(),
  pub record_versions: History<Frozen<Values>?> = store.Table(),  // None marks a deletion.
  pub record_count: Int = 0,                                      // not counting deleted ones

  pub views: store.Table<Text, View, store.InMemory, ViewIndexes> = store.Table(),
  pub definitions: History<Frozen<Definition>> = store.Table(),       // by view
  pub visits: store.Table<(Text, Text, Int), Visit> = store.Table(),  // by view, reader and number

  // The number of the visit that's marked as read, by view and reader.
  pub marks: store.Table<(Text, Text), Int> = store.Table(),

  // The deleted views that still have definitions, visits or marks, and when to remove more.
  pub deleted_views: store.Table<Text, Moment, store.InMemory, DeletedViewIndexes> = store.Table(),
}

pub State is store.Tables

pub data ViewIndexes { owner: store.Index<Text> }

pub ViewIndexes is store.Indexes<Text, View> {
  fn add_keys(edit self, _id: Text, view: View) { @owner.add(view.owner.id) }
}

pub data DeletedViewIndexes { due: store.Due }

pub DeletedViewIndexes is store.Indexes<Text, Moment> {
  fn add_keys(edit self, _id: Text, due: Moment) { @due.add(due) }
}

pub const database = saved_state.Database<State>.new()

pub fn State.next_revision(edit self) -> Int {
  @revision += 1
  @revision
}

// Returns the last schema that was saved by `revision`, and the revision that saved it.
fn State.saved_schema_at(self, revision: Int) -> (Int, Schema)? {
  claim if result is none {
    every at: Int {
      if at <= revision { @schemas.row(at) is none }
    }
  }

  claim if result is some((made, schema)) {
    made <= revision and identical(@schemas.row(made), some(schema)) and every at: Int {
      if made < at <= revision { @schemas.row(at) is none }
    }
  }

  for row in @schemas.all().through(revision).reversed() { return (row.key(), row.value()) }
  none
}

pub fn State.schema_at(self, revision: Int) -> Schema {
  (_, schema) = @saved_schema_at(revision) else return Schema {}
  schema
}

pub fn State.schema(self) -> Schema { @schema_at(@revision) }

pub fn State.save_schema(edit self, take schema: Schema) {
  revision = @next_revision()
  @schemas.insert(revision, schema)
}

pub State is saved_state.Stored {
  keeps_members = true

  fn rules(before: State, after: State, edit tx: Tx) {
    // A new table won't compile until it's listed here.
    State {
      revision,
      schemas,
      record_ids,
      record_versions,
      record_count: _,
      views,
      definitions,
      visits,
      marks,
      deleted_views: _,
    } = after

    // A row is only ever added, under a new revision. A view's definitions go once it has.
    past = before.revision
    past_is_fixed = past <= revision
      and record_ids.all_old_rows(before.record_ids, _ => false)
      and schemas.all_changes(before.schemas, (at, was, _) => was is none and past < at <= revision)
      and record_versions.all_changes(before.record_versions, ((_, at), was, _) => {
        was is none and past < at <= revision
      })
      and definitions.all_changes(before.definitions, ((view, at), was, _) => {
        not views.has(view) or (was is none and past < at <= revision)
      })

    kept_past_is_fixed = tx.keeps_rule("the past never changes", past_is_fixed)
    proved require kept_past_is_fixed

    is_signed = history.are_edits_by(record_versions, before.record_versions, tx.user_id)
      and history.are_edits_by(definitions, before.definitions, tx.user_id)
    kept_is_signed = tx.keeps_rule("an edit names the member who made it", is_signed)
    proved require kept_is_signed

    is_dated = history.are_edits_at(record_versions, before.record_versions, tx.now)
      and history.are_edits_at(definitions, before.definitions, tx.now)
    kept_is_dated = tx.keeps_rule("an edit is dated when it's made", is_dated)
    proved require kept_is_dated

    by_owner = views.all_old_rows(before.views, view => view.owner.id == tx.user_id)
      and views.all_new_values(before.views, view => view.owner.id, id => id == tx.user_id)
      and definitions.all_changes(before.definitions, ((id, _), _, now) => {
        view = (views.get(id) else before.views.get(id)) else return now is none
        view.owner.id == tx.user_id
      })

    kept_by_owner = tx.keeps_rule("only its owner changes a view", by_owner)
    proved require kept_by_owner

    by_reader = visits.all_changes(before.visits, ((view, reader, _), was, now) => {
      not views.has(view) or (reader == tx.user_id and (was is none or now is none))
    })

    kept_by_reader =
      tx.keeps_rule("only its reader adds or drops a visit, and nobody changes one", by_reader)
    proved require kept_by_reader

    visits_last = visits.all_changes(before.visits, ((view, reader, number), _, now) => {
      now is not none
        or not views.has(view)
        or not is_needed(after, Reading { view, reader }, number)
    })

    kept_visits_last = tx.keeps_rule("a visit is kept for as long as it's needed", visits_last)
    proved require kept_visits_last

    // A visit at a later revision would change under its reader, and one at an earlier revision or
    // on another day would hide news.
    is_of_now = visits.all_changes(before.visits, (_, _, saved) => {
      visit = saved else return true
      visit.point.revision == revision and calendar.is_now(tx.now, visit.opened_at, visit.point.day)
    })

    kept_is_of_now = tx.keeps_rule("a new visit is of the list as it stands now", is_of_now)
    proved require kept_is_of_now

    marks_are_own = marks.all_changes(before.marks, ((view, reader), _, now) => {
      reader == tx.user_id or (now is none and not views.has(view))
    })

    kept_marks_are_own = tx.keeps_rule("only its reader changes a mark", marks_are_own)
    proved require kept_marks_are_own

    marks_advance = marks.all_changes(before.marks, ((view, reader), was, now) => {
      mark = now else return true
      (was else mark) <= mark and visits.has((view, reader, mark))
    })

    kept_marks_advance =
      tx.keeps_rule("a mark only moves forward, to a visit that's kept", marks_advance)
    proved require kept_marks_advance

    has_its_mark = visits.all_changes(before.visits, ((view, reader, _), _, saved) => {
      visit = saved else return true
      visit.mark == before.marks.get((view, reader)) and visit.mark == marks.get((view, reader))
    })

    kept_has_its_mark = tx.keeps_rule("a new visit has the mark, and doesn't move it", has_its_mark)
    proved require kept_has_its_mark

    by_admin = schemas.all_changes(before.schemas, (_, _, _) => tx.role >= admin_role)
    kept_by_admin = tx.keeps_rule("only an administrator changes the fields", by_admin)
    proved require kept_by_admin

    ids_are_kept = schemas.all_changes(before.schemas, (_, _, saved) => {
      saved is some(schema) and schema.extends(before.schema())
    })

    kept_ids_are_kept =
      tx.keeps_rule("a field keeps its id, its kind and its choices", ids_are_kept)
    proved require kept_ids_are_kept

    // Only the tests that break a rule on purpose skip this, since package.stet lets no route do
    // so.
    if not tx.skips_proof {
      proved require if invariants.is_valid(before) { invariants.is_valid(after) }
      proved require every view: Text {
        if invariants.is_valid(before) and views.row(view) is not none {
          invariants.follows(after, before, view)
        }
      }
    }
  }
}
