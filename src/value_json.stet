// Values as clients write and read them, with names in place of ids.
import error
import json { Node, Tree }
import time
import server/members { Members }
import ./fields { Field, FieldId, Schema }
import ./records { Patch }
import ./values { Number, Person, Value, Values }

// What the names in a request refer to.
pub data Names { schema: Schema, members: read Members }

pub fn bad_request(e: json.Error) -> error.Error {
  e.copy_path_to(error.bad_request(e.reason_as_sentence()))
}

// `node` is the part of the request to blame if there's no such field.
pub fn Names.field(self, name: Str, node: Node) -> FieldId {
  @schema.find(name) else fail node.error("doesn't name a field")
}

// Numbers are under 10^14. This counts in their last decimal place.
const max_units = 999_999_999_999_999_999

pub fn Names.read_value(self, id: FieldId, node: Node) -> Value {
  field = @schema.fields[id]
  match field.kind {
    :text => :text(Frozen.of(node.text(min: 1)))
    :number => :number(Number.units(node.decimal(-max_units, max_units, Number.places)))
    :date =>
      :date(time.Date.parse(node.text()) else fail node.error("must be a date, as YYYY-MM-DD"))
    :choice =>
      :choice(field.find_choice(node.text()) else fail node.error("isn't one of the choices"))
    :person => {
      // Nobody confirms a name that's an e-mail address, but an administrator chose it.
      member = @members.any_by_name(node.text()) else fail node.error("doesn't name a member")
      :person(Person { name: member.name, id: member.id })
    }
  }
}

pub fn Names.read_patch(self, node: Node) -> Patch {
  var patch = Patch()
  for entry in node.entries() {
    id = @field(entry.name, entry.value)
    if patch.has(id) { fail entry.value.error("names a field for the second time") }
    patch[id] = if entry.value.has_value() { @read_value(id, entry.value) } else { none }
  }

  patch
}

pub fn show_value(field: Field, value: Value) -> Tree {
  match value {
    :text(text) => :text(text.value)
    :number(number) => {
      :number(
        json.Number.of(number.text().without_trailing_zeros()) else panic("a decimal is valid JSON")
      )
    }
    :date(date) => :text("{date}")
    :choice(at) => :text(field.choices[at])
    :person(person) => :text(person.name)
  }
}

pub fn show_values(schema: Schema, record: Values) -> Map<Text, Tree> {
  var shown = Map<Text, Tree>()
  for id in record.keys().sorted() {
    shown[schema.fields[id].name] = show_value(schema.fields[id], record[id])
  }

  shown
}
