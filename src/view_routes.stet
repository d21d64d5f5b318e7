// The routes that save views.
import format
import json { Json }
import server/http { Created, Reply, Request, Response, SignedIn }
import server/jobs
import server/saved_state { Tx }
import server/verbs { Verbs }
import ./accounts
import ./definition_json { ShownDefinition }
import ./fields { Name }
import ./paging { WantedViews }
import ./state { State, database }
import ./value_json { Names }
import ./views { Draft }

pub fn add_routes(edit router: http.Router<Text>) {
  router.read("GET /views", list)
  router.write("POST /views", create)
  router.read("GET /views/:id", show)
  router.write("PUT /views/:id", update)
  router.write("DELETE /views/:id", delete)
  router.background(() => {
    jobs.when_due(database, state => state.deleted_views.times(it => it.due), sweep)
  })
}

pub data ViewSummary is Json { id: Text, name: Text, owner: Text, is_shared: Bool }

fn summarize(id: Str, view: views.View) -> ViewSummary {
  ViewSummary { id, name: view.name, owner: view.owner.name, is_shared: view.is_shared }
}

data ViewsResponse { views: List<ViewSummary>, next: Text? }
ViewsResponse is Json { writes_null = true }

fn list(caller: SignedIn<Text>, request: Request, wanted: WantedViews) -> ViewsResponse {
  database.read(request, state => list_reply(state, caller.id, wanted))
}

fn list_reply(state: State, reader: Str, wanted: WantedViews) -> ViewsResponse {
  claim every listed in result.views { views.may_see(state, reader, listed.id) }

  page = state.views.all().page<ViewSummary>(wanted.from, wanted.limit, (id, view) => {
    if view.is_visible_to(reader) { summarize(id, view) } else { none }
  })

  ViewsResponse { views: page.items, next: page.next }
}

pub data ViewResponse is Json {
  summary: format.Flat<ViewSummary>,
  definition: format.Flat<ShownDefinition>,
}

pub fn show_view(state: State, reader: Str, id: Str) -> ViewResponse {
  view = views.visible(state, reader, id)
  definition = views.definition_at(state, id, state.revision)
  ViewResponse {
    summary: format.Flat(summarize(id, view)),
    definition: format.Flat(definition_json.show_definition(state.schema(), definition)),
  }
}

fn show(caller: SignedIn<Text>, id: Str) -> ViewResponse {
  show_view(database.state(), caller.id, id)
}

fn read_draft(state: State, tx: Tx, body: json.Doc) -> Draft {
  names = Names { schema: state.schema(), members: tx.members }
  {
    body.deny_unknown_names(["name", "is_shared", "filter", "group", "sort"])
    Draft {
      name: body.at("name").decode<Name>(),
      is_shared: body.at("is_shared").opt_bool() else false,
      definition: definition_json.read_definition(names, body.root()),
    }
  } catch e {
    fail value_json.bad_request(e)
  }
}

fn create(caller: SignedIn<Text>, request: Request, body: json.Doc) -> Response {
  database.write(request, caller, (state, tx) => {
    id = tx.new_id()
    views.create(edit state, id, accounts.stamp(tx), read_draft(state, tx, body))
    Created(show_view(state, tx.user_id, id)).respond()
  })
}

fn update(caller: SignedIn<Text>, request: Request, id: Str, body: json.Doc) -> Response {
  database.write(request, caller, (state, tx) => {
    views.update(edit state, id, accounts.stamp(tx), read_draft(state, tx, body))
    http.json_of(200, show_view(state, tx.user_id, id))
  })
}

fn delete(caller: SignedIn<Text>, request: Request, id: Str) -> Response {
  database.write(request, caller, (state, tx) => {
    tx.allow_when_full()  // It may add a row to `deleted_views`, but it removes many more.
    views.delete(edit state, id, accounts.stamp(tx))
    http.empty(204)
  })
}

fn sweep(edit state: State, edit tx: Tx, id: Str) {
  tx.allow_when_full()
  views.sweep(edit state, id, tx.now)
}
