// The routes for single records. Any member may edit any of them.
import json { Json, Tree }
import server/http { Created, Reply, Request, Response, SignedIn }
import server/saved_state { Tx }
import server/verbs { Verbs }
import ./accounts
import ./records { Patch }
import ./state { State, database }
import ./value_json { Names }

pub fn add_routes(edit router: http.Router<Text>) {
  router.write("POST /records", create)
  router.read("GET /records/:id", show)
  router.write("PATCH /records/:id", update)
  router.write("DELETE /records/:id", delete)
}

data RecordResponse is Json { id: Text, values: Map<Text, Tree> }

fn show_record(state: State, id: Str) -> RecordResponse {
  RecordResponse { id, values: value_json.show_values(state.schema(), records.current(state, id)) }
}

fn read_patch(state: State, tx: Tx, body: json.Doc) -> Patch {
  names = Names { schema: state.schema(), members: tx.members }
  {
    body.deny_unknown_names(["values"])
    names.read_patch(body.at("values"))
  } catch e {
    fail value_json.bad_request(e)
  }
}

fn create(caller: SignedIn<Text>, request: Request, body: json.Doc) -> Response {
  database.write(request, caller, (state, tx) => {
    id = tx.new_id()
    records.create(edit state, id, accounts.stamp(tx), read_patch(state, tx, body))
    Created(show_record(state, id)).respond()
  })
}

fn show(_: SignedIn<Text>, id: Str) -> RecordResponse { show_record(database.state(), id) }

fn update(caller: SignedIn<Text>, request: Request, id: Str, body: json.Doc) -> Response {
  database.write(request, caller, (state, tx) => {
    records.update(edit state, id, accounts.stamp(tx), read_patch(state, tx, body))
    http.json_of(200, show_record(state, id))
  })
}

fn delete(caller: SignedIn<Text>, request: Request, id: Str) -> Response {
  database.write(request, caller, (state, tx) => {
    records.delete(edit state, id, accounts.stamp(tx))
    http.empty(204)
  })
}
