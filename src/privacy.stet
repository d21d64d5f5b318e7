// Proves that a private view can't be told from one that doesn't exist. Nothing calls this code.
import error
import ./history { Stamp }
import ./marks
import ./membership { Reading }
import ./report_routes { WantedReport }
import ./state { State }
import ./view_routes
import ./views { Draft }
import ./visit_routes { WantedPage }
import ./visits

// Every route that names a view, with its other inputs. Add a case for each new one.
pub type Ask =
  | show
  | replace(Draft)
  | delete
  | open
  | list_visits
  | page(Int, WantedPage)
  | report(Int, WantedReport)
  | mark(Int)
  | delete_mark

// Makes the call that the route's handler does.
fn carry_out(edit state: State, view: Str, stamp: Stamp, ask: Ask) {
  reading = Reading { view, reader: stamp.by.id }
  match ask {
    :show => _ = view_routes.show_view(state, reading.reader, view)
    :replace(draft) => views.update(edit state, view, stamp, draft)
    :delete => views.delete(edit state, view, stamp)
    :open => _ = visits.open(edit state, view, stamp)
    :list_visits => _ = visit_routes.list_reply(state, reading)
    :page(number, wanted) => _ = visit_routes.page_reply(state, reading, number, wanted)
    :report(number, wanted) => _ = report_routes.report_reply(state, reading, number, wanted)
    :mark(number) => _ = marks.advance(edit state, reading, number)
    :delete_mark => marks.delete(edit state, reading)
  }
}

fn refusal_of(edit state: State, view: Str, stamp: Stamp, ask: Ask) -> error.Error? {
  carry_out(edit state, view, stamp, ask) catch refusal { return refusal }
  none
}

// Whatever is asked of someone else's private view is refused, and the refusal is just what it
// would be in any other state that had no such view. So it doesn't depend on the view's name,
// definitions, visits or marks, even the asker's own from when it was shared.
pub fn private_view_seems_not_to_exist(
  edit state: State,
  edit other: State,
  id: Str,
  stamp: Stamp,
  ask: Ask,
) -> ProofOnly<Bool> fails nothing {
  proved require state.views.row(id) is not none, not views.may_see(state, stamp.by.id, id)
  proved require other.views.row(id) is none
  claim result

  if_private = refusal_of(edit state, id, stamp, ask)
  if_missing = refusal_of(edit other, id, stamp, ask)
  proof_only(if_private is not none and identical(if_private, if_missing))
}
