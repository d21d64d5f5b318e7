// Saving views, and who may use them.
import error
import ./definitions { Definition }
import ./fields { Name }
import ./history { Stamp, Version }
import ./state { State }
import ./values { Person }

pub const max_views_each = 200

pub data View { owner: Person, name: Name, is_shared: Bool }

// What a view's owner sends to create or replace it.
pub data Draft { name: Name, is_shared: Bool, definition: Definition }

pub fn View.is_visible_to(self, reader: Str) -> Bool { @is_shared or @owner.id == reader }

// The view exists, and is shared or is the reader's own. The claims use this and not
// `is_visible_to`, so that they'd catch a slip in that.
pub spec fn may_see(state: State, reader: Text, id: Text) -> Bool {
  state.views.row(id) is some(view) and (view.is_shared or view.owner.id == reader)
}

// Someone else's private view gets 404, as if it didn't exist.
pub fn visible(state: State, reader: Str, id: Str) -> View {
  claim succeeds == may_see(state, reader, id)

  view = error.found(state.views.get(id))
  if not view.is_visible_to(reader) { fail error.not_found() }
  view
}

fn check_owner(state: State, member: Str, id: Str) {
  if visible(state, member, id).owner.id != member {
    fail error.forbidden("Only its owner can change a view.")
  }
}

// The view has to have existed at `revision`.
pub fn definition_at(state: State, id: Str, revision: Int) -> Frozen<Definition> {
  history.version_at(state.definitions, id, revision)?.value else panic("a view has a definition")
}

fn save_definition(edit state: State, id: Str, stamp: Stamp, definition: Definition) {
  revision = state.next_revision()
  state.definitions.insert((id, revision), Version { stamp, value: Frozen.of(definition) })
}

pub fn create(edit state: State, id: Str, stamp: Stamp, draft: Draft) {
  if state.views.count_by(it => it.owner, stamp.by.id) >= max_views_each {
    fail error.conflict("You can have at most {max_views_each} views.", code: "over_quota")
  }

  state.views.insert(id, View { owner: stamp.by, name: draft.name, is_shared: draft.is_shared })
  save_definition(edit state, id, stamp, draft.definition)
}

pub fn update(edit state: State, id: Str, stamp: Stamp, draft: Draft) {
  // Its owner can always replace a view, and it then has the definition that they sent.
  claim succeeds == ((old state).views.row(id)?.owner.id == stamp.by.id)
  claim if succeeds {
    state.views.row(id)?.is_shared == draft.is_shared
      and history.latest(state.definitions, id, state.revision) is some(version)
      and (identical(version.value.value, draft.definition)
        or version.value.value == draft.definition)
  }

  check_owner(state, stamp.by.id, id)
  state.views.put(id, View { owner: stamp.by, name: draft.name, is_shared: draft.is_shared })
  if draft.definition != definition_at(state, id, state.revision).value {
    save_definition(edit state, id, stamp, draft.definition)
  }
}

// Every route starts from the view's own row, so its other rows are out of reach from now on.
pub fn delete(edit state: State, id: Str, stamp: Stamp) {
  // Its owner can always delete a view, and nobody else can.
  claim succeeds == ((old state).views.row(id)?.owner.id == stamp.by.id)
  claim if succeeds { state.views.row(id) is none }

  check_owner(state, stamp.by.id, id)
  state.views.remove(id)
  sweep(edit state, id, stamp.at)
}

// A view can have any number of rows, and a change only has time for some thousands.
const sweep_size = 1_000

// Removes some of a deleted view's rows. If that may leave any, it's due again just after `now`.
// allow(slow-guard): its `require` looks up one key.
pub fn sweep(edit state: State, id: Str, now: Moment) {
  require not state.views.has(id)

  // A mark needs its visit, and a visit its definition, so they go in this order.
  is_done = state.marks.remove_range(:under(id), sweep_size).size < sweep_size
    and state.visits.remove_range(:under(id), sweep_size).size < sweep_size
    and state.definitions.remove_range(:under(id), sweep_size).size < sweep_size
  if is_done { state.deleted_views.remove(id) } else { state.deleted_views.put(id, now + 1ms) }
}
