// The fields that administrators define.
//
// Records and views refer to a field by its id, and never by its name. Names are only used to read
// requests and write responses.
import error
import unicode

pub const max_fields = 100
pub const max_choices = 200

pub type Name = Text where is_name(it), "must have 1 to 80 characters, and no space at either end"

fn is_name(text: Str) -> Bool { 1 <= text.char_count() <= 80 and unicode.trim(text) == text }

// A field's position in `Schema.fields`.
pub type FieldId = Int where 0 <= it < max_fields

pub type Kind = text | number | date | choice | person

pub data Field { name: Name, kind: Kind, choices: List<Name> = [] }

pub data Schema { fields: List<Field> = [] }

fn find_name(names: [Name], wanted: Str) -> Int? {
  key = unicode.name_key(wanted)
  names.find_where(name => unicode.name_key(name) == key)
}

pub fn Schema.find(self, name: Str) -> FieldId? {
  FieldId(try find_name(@fields.map(field => field.name), name))
}

pub fn Field.find_choice(self, name: Str) -> Int? { find_name(@choices, name) }

fn name_taken() -> error.Error { error.conflict("That name is in use.", code: "name_taken") }

pub fn Schema.add_field(edit self, name: Name, kind: Kind) -> FieldId {
  claim if succeeds {
    result == old @fields.size and @fields == old @fields + [Field { name, kind }]
  }

  if @find(name) is not none { fail name_taken() }
  id = FieldId.of(@fields.size)
    else fail error.conflict("There can be at most {max_fields} fields.", code: "over_quota")

  @fields.push(Field { name, kind })
  id
}

pub fn Field.add_choice(edit self, name: Name) {
  claim if succeeds { @choices == old @choices + [name] }

  if @kind is not :choice { fail error.bad_request("Only a choice field has choices.") }
  if find_name(@choices, name) is not none { fail name_taken() }
  if @choices.size >= max_choices {
    fail error.conflict("A field can have at most {max_choices} choices.", code: "over_quota")
  }

  @choices.push(name)
}

// A name may change its capitals, so it only clashes with the others.
fn check_rename(names: [Name], at: Int, name: Name) {
  if not (0 <= at < names.size) { fail error.not_found() }
  if find_name(names, name) is some(holder) and holder != at { fail name_taken() }
}

pub fn Schema.rename_field(edit self, id: Int, name: Name) {
  claim @extends(old self)
  claim if succeeds {
    @fields.size == old @fields.size and every at, was in old @fields {
      @fields[at] == if at == id { Field { ..was, name } } else { was }
    }
  }

  check_rename(@fields.map(field => field.name), id, name)
  @fields[id].name = name
}

pub fn Field.rename_choice(edit self, choice: Int, name: Name) {
  claim if succeeds {
    @choices.size == old @choices.size and every at, was in old @choices {
      @choices[at] == if at == choice { name } else { was }
    }
  }

  check_rename(@choices, choice, name)
  @choices[choice] = name
}

// Returns whether every id of a field or a choice in `earlier` is still valid, with the same kind.
pub fn Schema.extends(self, earlier: Schema) -> Bool {
  @fields.size >= earlier.fields.size and every id in 0..earlier.fields.size {
    @fields[id].kind == earlier.fields[id].kind
      and @fields[id].choices.size >= earlier.fields[id].choices.size
  }
}
