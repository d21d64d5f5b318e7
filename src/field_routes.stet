// The routes that define fields.
import json { Json }
import server/http { Created, Reply, Request, Response, Staff }
import server/verbs { Verbs }
import ./fields { Field, Kind, Name }
import ./state { database }

pub fn add_routes(edit router: http.Router<Text>) { router.write("POST /fields", create) }

data ChoiceResponse is Json { id: Int, name: Text }
data FieldResponse is Json { id: Int, name: Text, kind: Kind, choices: List<ChoiceResponse>? }

fn show_field(id: Int, field: Field) -> FieldResponse {
  choices =
    List.filled_by(field.choices.size, at => ChoiceResponse { id: at, name: field.choices[at] })
  FieldResponse {
    id,
    name: field.name,
    kind: field.kind,
    choices: if field.kind is :choice { choices } else { none },
  }
}

data NewField is Json { name: Name, kind: Kind, choices: List<Name> = [] }

fn create(admin: Staff<Text>, request: Request, new: NewField) -> Response {
  database.write(request, admin, (state, _) => {
    var schema = state.schema()
    id = schema.add_field(new.name, new.kind)
    for choice in new.choices { schema.fields[id].add_choice(choice) }
    state.save_schema(schema)
    Created(show_field(id, schema.fields[id])).respond()
  })
}
