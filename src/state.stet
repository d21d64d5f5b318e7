// The stored data, and the rules that every change to it has to pass.
//
// Nothing that a view depends on is overwritten. Each edit takes the next revision number and adds
// a row under it, so the list can be read as it stood at any revision.
import server/saved_state { Tx }
import server/store
import ./fields { Schema }
import ./history { History }
import ./values { Values }

pub const admin_role = 1

pub type State {
  pub revision: Int = 0,
  pub schemas: store.Table<Int, Schema> = store.Table(),  // by revision

  // The revision that created each record, including those that have been deleted.
  pub record_ids: store.Table<Text, Int> = store.Table(),
  pub record_versions: History<Frozen<Values>?> = store.Table(),  // None marks a deletion.
  pub record_count: Int = 0,                                      // not counting deleted ones
}

pub State is store.Tables

pub const database = saved_state.Database<State>.new()

pub fn State.next_revision(edit self) -> Int {
  @revision += 1
  @revision
}

pub fn State.schema_at(self, revision: Int) -> Schema {
  @schemas.all().through(revision).reversed().limit(1).values().first() else Schema {}
}

pub fn State.schema(self) -> Schema { @schema_at(@revision) }

pub fn State.save_schema(edit self, take schema: Schema) {
  revision = @next_revision()
  @schemas.insert(revision, schema)
}

pub State is saved_state.Stored {
  keeps_members = true

  fn rules(before: State, after: State, edit tx: Tx) {
    // A new table won't compile until it's listed here.
    State { revision, schemas, record_ids, record_versions, record_count: _ } = after

    past_is_fixed = revision >= before.revision
      and schemas.all_changes(
        before.schemas,
        (at, was, _) => was is none and before.revision < at <= revision,
      )
      and record_ids.all_old_rows(before.record_ids, _ => false)
      and record_versions.all_changes(
        before.record_versions,
        ((_, at), was, _) => was is none and before.revision < at <= revision,
      )
    tx.guard_rule("the past never changes", past_is_fixed)

    is_signed = record_versions.all_new_values(
      before.record_versions,
      version => version.stamp.by.id,
      id => id == tx.user_id,
    )
    tx.guard_rule("an edit names the member who made it", is_signed)

    by_admin = schemas.all_changes(before.schemas, (_, _, _) => tx.role >= admin_role)
    tx.guard_rule("only an administrator changes the fields", by_admin)

    ids_are_kept = schemas.all_changes(before.schemas, (_, _, saved) => {
      saved is some(schema) and schema.extends(before.schema())
    })

    tx.guard_rule("a field keeps its id, its kind and its choices", ids_are_kept)
  }
}
