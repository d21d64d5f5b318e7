// The stored data, and the rules that every change to it has to pass.
//
// Nothing that a view depends on is overwritten. Each edit takes the next revision number and adds
// a row under it, so the list can be read as it stood at any revision.
import server/saved_state { Tx }
import server/store
import ./fields { Schema }

pub const admin_role = 1

pub type State {
  pub revision: Int = 0,
  pub schemas: store.Table<Int, Schema> = store.Table(),  // by revision
}

pub State is store.Tables

pub const database = saved_state.Database<State>.new()

pub fn State.next_revision(edit self) -> Int {
  @revision += 1
  @revision
}

pub fn State.schema_at(self, revision: Int) -> Schema {
  @schemas.all().through(revision).reversed().limit(1).values().first() else Schema {}
}

pub fn State.schema(self) -> Schema { @schema_at(@revision) }

pub fn State.save_schema(edit self, take schema: Schema) {
  revision = @next_revision()
  @schemas.insert(revision, schema)
}

pub State is saved_state.Stored {
  keeps_members = true

  fn rules(before: State, after: State, edit tx: Tx) {
    // A new table won't compile until it's listed here.
    State { revision, schemas } = after

    past_is_fixed = revision >= before.revision
      and schemas.all_changes(
        before.schemas,
        (at, was, _) => was is none and before.revision < at <= revision,
      )
    tx.guard_rule("the past never changes", past_is_fixed)

    by_admin = schemas.all_changes(before.schemas, (_, _, _) => tx.role >= admin_role)
    tx.guard_rule("only an administrator changes the fields", by_admin)

    ids_are_kept = schemas.all_changes(before.schemas, (_, _, saved) => {
      saved is some(schema) and schema.extends(before.schema())
    })

    tx.guard_rule("a field keeps its id, its kind and its choices", ids_are_kept)
  }
}
