// The stored data. rules.stet has the rules that every change to it has to pass.
//
// Nothing that a view depends on is overwritten. Each edit takes the next revision number and adds
// a row under it, so the list can be read as it stood at any revision.
import server/saved_state { Tx }
import server/store
import ./definitions { Definition }
import ./fields { Schema }
import ./history { History }
import ./invariants
import ./rules
import ./values { Values }
import ./views { View }
import ./visits { Visit }

pub const admin_role = 1

pub type State {
  pub revision: Int = 0,
  pub schemas: store.Table<Int, Schema> = store.Table(),  // by revision

  // The revision that created each record, including those that have been deleted.
  pub record_ids: store.Table<Text, Int> = store.Table(),
  pub record_versions: History<Frozen<Values>?> = store.Table(),  // None marks a deletion.
  pub record_count: Int = 0,                                      // not counting deleted ones

  pub views: store.Table<Text, View, store.InMemory, ViewIndexes> = store.Table(),
  pub definitions: History<Frozen<Definition>> = store.Table(),       // by view
  pub visits: store.Table<(Text, Text, Int), Visit> = store.Table(),  // by view, reader and number

  // The number of the visit that's marked as read, by view and reader.
  pub marks: store.Table<(Text, Text), Int> = store.Table(),

  // The deleted views that still have definitions, visits or marks, and when to remove more.
  pub deleted_views: store.Table<Text, Moment, store.InMemory, DeletedViewIndexes> = store.Table(),
}

pub State is store.Tables

pub data ViewIndexes { owner: store.Index<Text> }

pub ViewIndexes is store.Indexes<Text, View> {
  fn add_keys(edit self, _id: Text, view: View) { @owner.add(view.owner.id) }
}

pub data DeletedViewIndexes { due: store.Due }

pub DeletedViewIndexes is store.Indexes<Text, Moment> {
  fn add_keys(edit self, _id: Text, due: Moment) { @due.add(due) }
}

pub const database = saved_state.Database<State>.new()

pub fn State.next_revision(edit self) -> Int {
  @revision += 1
  @revision
}

// Returns the last schema that was saved by `revision`, and the revision that saved it.
fn State.saved_schema_at(self, revision: Int) -> (Int, Schema)? {
  claim if result is none {
    every at: Int {
      if at <= revision { @schemas.row(at) is none }
    }
  }

  claim if result is some((made, schema)) {
    made <= revision and identical(@schemas.row(made), some(schema)) and every at: Int {
      if made < at <= revision { @schemas.row(at) is none }
    }
  }

  for row in @schemas.all().through(revision).reversed() { return (row.key(), row.value()) }
  none
}

pub fn State.schema_at(self, revision: Int) -> Schema {
  (_, schema) = @saved_schema_at(revision) else return Schema {}
  schema
}

pub fn State.schema(self) -> Schema { @schema_at(@revision) }

pub fn State.save_schema(edit self, take schema: Schema) {
  revision = @next_revision()
  @schemas.insert(revision, schema)
}

pub State is saved_state.Stored {
  keeps_members = true

  fn rules(before: State, after: State, edit tx: Tx) {
    // A new table won't compile until it's listed here, so that its rules aren't forgotten.
    State {
      revision: _,
      schemas: _,
      record_ids: _,
      record_versions: _,
      record_count: _,
      views: _,
      definitions: _,
      visits: _,
      marks: _,
      deleted_views: _,
    } = after

    rules.for_history(before, after, edit tx)
    rules.for_views(before, after, edit tx)
    rules.for_visits(before, after, edit tx)
    rules.for_marks(before, after, edit tx)
    rules.for_fields(before, after, edit tx)

    // Only the tests that break a rule on purpose skip this, since package.stet lets no route do
    // so.
    if not tx.skips_proof {
      proved require if invariants.is_valid(before) { invariants.is_valid(after) }
      proved require every view: Text {
        if invariants.is_valid(before) and after.views.row(view) is not none {
          invariants.follows(after, before, view)
        }
      }
    }
  }
}
