// The routes that define fields.
import error
import json { Json }
import server/http { Created, Reply, Request, Response, SignedIn, Staff }
import server/verbs { Verbs }
import ./fields { FieldId, Kind, Name, Schema }
import ./state { State, database }

pub fn add_routes(edit router: http.Router<Text>) {
  router.read("GET /fields", list)
  router.write("POST /fields", create)
  router.write("PATCH /fields/:id", rename)
  router.write("POST /fields/:id/choices", add_choice)
  router.write("PATCH /fields/:id/choices/:choice", rename_choice)
  router.write("PUT /fields/:id/order", put_in_order)
}

data ChoiceResponse is Json { id: Int, name: Text }
data FieldResponse is Json { id: Int, name: Text, kind: Kind, choices: List<ChoiceResponse>? }

fn show_field(schema: Schema, id: FieldId) -> FieldResponse {
  // Whatever order is saved, each choice is listed exactly once, with its own id and name.
  claim (result.choices is not none) == (schema.fields[id].kind is :choice)
  claim if result.choices is some(listed) {
    ids = listed.map(choice => choice.id)
    ids == schema.choice_ids(id)
      and fields.has_each_choice_once(ids, schema.fields[id])
      and every choice in listed { schema.fields[id].choices.get(choice.id) == choice.name }
  }

  field = schema.fields[id]
  choices =
    schema.choice_ids(id).map(choice => ChoiceResponse { id: choice, name: field.choices[choice] })
  FieldResponse {
    id,
    name: field.name,
    kind: field.kind,
    choices: if field.kind is :choice { choices } else { none },
  }
}

data FieldsResponse is Json { fields: List<FieldResponse> }

fn list(_: SignedIn<Text>) -> FieldsResponse {
  schema = database.state().schema()
  FieldsResponse { fields: List.filled_by(schema.fields.size, id => show_field(schema, id)) }
}

data NewField is Json { name: Name, kind: Kind, choices: List<Name> = [] }

fn create(admin: Staff<Text>, request: Request, new: NewField) -> Response {
  database.write(request, admin, (state, _) => {
    var schema = state.schema()
    id = schema.add_field(new.name, new.kind)
    for choice in new.choices { schema.fields[id].add_choice(choice) }
    state.save_schema(schema)
    Created(show_field(schema, id)).respond()
  })
}

data Named is Json { name: Name }

// Saves the schema as `change` leaves it, and returns the field with this id.
fn change_field(
  edit state: State,
  id: Int,
  change: fn(edit Schema) fails error.Error,
) -> FieldResponse {
  var schema = state.schema()
  _ = error.found(schema.fields.get(id))
  change(edit schema)
  state.save_schema(schema)
  show_field(schema, id)
}

fn rename(admin: Staff<Text>, request: Request, id: Int, named: Named) -> Response {
  database.write(request, admin, (state, _) => {
    http.json_of(200, change_field(edit state, id, schema => schema.rename_field(id, named.name)))
  })
}

fn add_choice(admin: Staff<Text>, request: Request, id: Int, named: Named) -> Response {
  database.write(request, admin, (state, _) => {
    field = change_field(edit state, id, schema => schema.fields[id].add_choice(named.name))
    Created(field).respond()
  })
}

fn rename_choice(
  admin: Staff<Text>,
  request: Request,
  id: Int,
  choice: Int,
  named: Named,
) -> Response {
  database.write(request, admin, (state, _) => {
    field =
      change_field(edit state, id, schema => schema.fields[id].rename_choice(choice, named.name))
    http.json_of(200, field)
  })
}

data NewOrder is Json { choices: List<Int> }

fn put_in_order(admin: Staff<Text>, request: Request, id: Int, new: NewOrder) -> Response {
  database.write(request, admin, (state, _) => {
    http.json_of(200, change_field(edit state, id, schema => schema.put_in_order(id, new.choices)))
  })
}
