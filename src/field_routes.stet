// The routes that define fields.
import error
import json { Json }
import server/http { Created, Reply, Request, Response, SignedIn, Staff }
import server/verbs { Verbs }
import ./fields { Field, Kind, Name, Schema }
import ./state { State, database }

pub fn add_routes(edit router: http.Router<Text>) {
  router.read("GET /fields", list)
  router.write("POST /fields", create)
  router.write("PATCH /fields/:id", rename)
  router.write("POST /fields/:id/choices", add_choice)
  router.write("PATCH /fields/:id/choices/:choice", rename_choice)
}

data ChoiceResponse is Json { id: Int, name: Text }
data FieldResponse is Json { id: Int, name: Text, kind: Kind, choices: List<ChoiceResponse>? }

fn show_field(id: Int, field: Field) -> FieldResponse {
  choices =
    List.filled_by(field.choices.size, at => ChoiceResponse { id: at, name: field.choices[at] })
  FieldResponse {
    id,
    name: field.name,
    kind: field.kind,
    choices: if field.kind is :choice { choices } else { none },
  }
}

data FieldsResponse is Json { fields: List<FieldResponse> }

fn list(_: SignedIn<Text>) -> FieldsResponse {
  all = database.state().schema().fields
  FieldsResponse { fields: List.filled_by(all.size, id => show_field(id, all[id])) }
}

data NewField is Json { name: Name, kind: Kind, choices: List<Name> = [] }

fn create(admin: Staff<Text>, request: Request, new: NewField) -> Response {
  database.write(request, admin, (state, _) => {
    var schema = state.schema()
    id = schema.add_field(new.name, new.kind)
    for choice in new.choices { schema.fields[id].add_choice(choice) }
    state.save_schema(schema)
    Created(show_field(id, schema.fields[id])).respond()
  })
}

data Named is Json { name: Name }

// Saves the schema as `change` leaves it, and returns the field with this id.
fn change_field(
  edit state: State,
  id: Int,
  change: fn(edit Schema) fails error.Error,
) -> FieldResponse {
  var schema = state.schema()
  _ = error.found(schema.fields.get(id))
  change(edit schema)
  state.save_schema(schema)
  show_field(id, schema.fields[id])
}

fn rename(admin: Staff<Text>, request: Request, id: Int, named: Named) -> Response {
  database.write(request, admin, (state, _) => {
    http.json_of(200, change_field(edit state, id, schema => schema.rename_field(id, named.name)))
  })
}

fn add_choice(admin: Staff<Text>, request: Request, id: Int, named: Named) -> Response {
  database.write(request, admin, (state, _) => {
    field = change_field(edit state, id, schema => schema.fields[id].add_choice(named.name))
    Created(field).respond()
  })
}

fn rename_choice(
  admin: Staff<Text>,
  request: Request,
  id: Int,
  choice: Int,
  named: Named,
) -> Response {
  database.write(request, admin, (state, _) => {
    field =
      change_field(edit state, id, schema => schema.fields[id].rename_choice(choice, named.name))
    http.json_of(200, field)
  })
}
