// The rules that every change to the stored data has to pass, by subject. `State.rules` calls each
// of these. They're inline so that each `proved require` is proved for every route.
import server/saved_state { Tx }
import ./calendar
import ./history
import ./membership { Reading }
import ./state { State, admin_role }
import ./visits { is_needed }

pub inline fn for_history(before: State, after: State, edit tx: Tx) {
  // A row is only ever added, under a new revision. A view's definitions go once it has.
  past = before.revision
  past_is_fixed = past <= after.revision
    and after.record_ids.all_old_rows(before.record_ids, _ => false)
    and after.schemas.all_changes(before.schemas, (at, was, _) => {
      was is none and past < at <= after.revision
    })
    and after.record_versions.all_changes(before.record_versions, ((_, at), was, _) => {
      was is none and past < at <= after.revision
    })
    and after.definitions.all_changes(before.definitions, ((view, at), was, _) => {
      not after.views.has(view) or (was is none and past < at <= after.revision)
    })

  kept_past_is_fixed = tx.keeps_rule("the past never changes", past_is_fixed)
  proved require kept_past_is_fixed

  is_signed = history.are_edits_by(after.record_versions, before.record_versions, tx.user_id)
    and history.are_edits_by(after.definitions, before.definitions, tx.user_id)
  kept_is_signed = tx.keeps_rule("an edit names the member who made it", is_signed)
  proved require kept_is_signed

  is_dated = history.are_edits_at(after.record_versions, before.record_versions, tx.now)
    and history.are_edits_at(after.definitions, before.definitions, tx.now)
  kept_is_dated = tx.keeps_rule("an edit is dated when it's made", is_dated)
  proved require kept_is_dated
}

pub inline fn for_views(before: State, after: State, edit tx: Tx) {
  by_owner = after.views.all_old_rows(before.views, view => view.owner.id == tx.user_id)
    and after.views.all_new_values(before.views, view => view.owner.id, id => id == tx.user_id)
    and after.definitions.all_changes(before.definitions, ((id, _), _, now) => {
      view = (after.views.get(id) else before.views.get(id)) else return now is none
      view.owner.id == tx.user_id
    })

  kept_by_owner = tx.keeps_rule("only its owner changes a view", by_owner)
  proved require kept_by_owner
}

pub inline fn for_visits(before: State, after: State, edit tx: Tx) {
  by_reader = after.visits.all_changes(before.visits, ((view, reader, _), was, now) => {
    not after.views.has(view) or (reader == tx.user_id and (was is none or now is none))
  })

  kept_by_reader =
    tx.keeps_rule("only its reader adds or drops a visit, and nobody changes one", by_reader)
  proved require kept_by_reader

  visits_last = after.visits.all_changes(before.visits, ((view, reader, number), _, now) => {
    now is not none
      or not after.views.has(view)
      or not is_needed(after, Reading { view, reader }, number)
  })

  kept_visits_last = tx.keeps_rule("a visit is kept for as long as it's needed", visits_last)
  proved require kept_visits_last

  // A visit at a later revision would change under its reader, and one at an earlier revision or
  // on another day would hide news.
  is_of_now = after.visits.all_changes(before.visits, (_, _, saved) => {
    visit = saved else return true
    visit.point.revision == after.revision
      and calendar.is_now(tx.now, visit.opened_at, visit.point.day)
  })

  kept_is_of_now = tx.keeps_rule("a new visit is of the list as it stands now", is_of_now)
  proved require kept_is_of_now

  has_its_mark = after.visits.all_changes(before.visits, ((view, reader, _), _, saved) => {
    visit = saved else return true
    visit.mark == before.marks.get((view, reader)) and visit.mark == after.marks.get((view, reader))
  })

  kept_has_its_mark = tx.keeps_rule("a new visit has the mark, and doesn't move it", has_its_mark)
  proved require kept_has_its_mark
}

pub inline fn for_marks(before: State, after: State, edit tx: Tx) {
  marks_are_own = after.marks.all_changes(before.marks, ((view, reader), _, now) => {
    reader == tx.user_id or (now is none and not after.views.has(view))
  })

  kept_marks_are_own = tx.keeps_rule("only its reader changes a mark", marks_are_own)
  proved require kept_marks_are_own

  marks_advance = after.marks.all_changes(before.marks, ((view, reader), was, now) => {
    mark = now else return true
    (was else mark) <= mark and after.visits.has((view, reader, mark))
  })

  kept_marks_advance =
    tx.keeps_rule("a mark only moves forward, to a visit that's kept", marks_advance)
  proved require kept_marks_advance
}

pub inline fn for_fields(before: State, after: State, edit tx: Tx) {
  by_admin = after.schemas.all_changes(before.schemas, (_, _, _) => tx.role >= admin_role)
  kept_by_admin = tx.keeps_rule("only an administrator changes the fields", by_admin)
  proved require kept_by_admin

  ids_are_kept = after.schemas.all_changes(before.schemas, (_, _, saved) => {
    saved is some(schema) and schema.extends(before.schema())
  })

  kept_ids_are_kept = tx.keeps_rule("a field keeps its id, its kind and its choices", ids_are_kept)
  proved require kept_ids_are_kept
}
