// The fields that administrators define.
//
// Records and views refer to a field by its id, and never by its name. Names are only used to read
// requests and write responses.
import error
import unicode

pub const max_fields = 100
pub const max_choices = 200

pub type Name = Text where is_name(it), "must have 1 to 80 characters, and no space at either end"

fn is_name(text: Str) -> Bool { 1 <= text.char_count() <= 80 and unicode.trim(text) == text }

// A field's position in `Schema.fields`.
pub type FieldId = Int where 0 <= it < max_fields

pub type Kind = text | number | date | choice | person

// A choice's id is its position in `choices`, whatever order they've been put in.
pub data Field { name: Name, kind: Kind, choices: List<Name> = [] }

// For each field that has been put in order, the place that each choice was given, by its id.
pub data ChoiceOrder { places: Map<FieldId, List<Int>> = Map() }

// A choice that hasn't been given a place is newer than all that have, so its id puts it last.
pub fn ChoiceOrder.place_of(self, field: FieldId, choice: Int) -> Int {
  places = @places.get(field) else return choice
  places.get(choice) else choice
}

pub data Schema { fields: List<Field> = [], order: ChoiceOrder = ChoiceOrder {} }

fn find_name(names: [Name], wanted: Str) -> Int? {
  key = unicode.name_key(wanted)
  names.find_where(name => unicode.name_key(name) == key)
}

pub fn Schema.find(self, name: Str) -> FieldId? {
  FieldId(try find_name(@fields.map(field => field.name), name))
}

pub fn Field.find_choice(self, name: Str) -> Int? { find_name(@choices, name) }

fn name_taken() -> error.Error { error.conflict("That name is in use.", code: "name_taken") }

fn has_no_choices() -> error.Error { error.bad_request("Only a choice field has choices.") }

pub fn Schema.add_field(edit self, name: Name, kind: Kind) -> FieldId {
  claim if succeeds {
    result == old @fields.size and @fields == old @fields + [Field { name, kind }]
  }

  claim identical(@order, old @order)

  if @find(name) is not none { fail name_taken() }
  id = FieldId.of(@fields.size)
    else fail error.conflict("There can be at most {max_fields} fields.", code: "over_quota")

  @fields.push(Field { name, kind })
  id
}

pub fn Field.add_choice(edit self, name: Name) {
  claim if succeeds { @choices == old @choices + [name] }

  if @kind is not :choice { fail has_no_choices() }
  if find_name(@choices, name) is not none { fail name_taken() }
  if @choices.size >= max_choices {
    fail error.conflict("A field can have at most {max_choices} choices.", code: "over_quota")
  }

  @choices.push(name)
}

// A name may change its capitals, so it only clashes with the others.
fn check_rename(names: [Name], at: Int, name: Name) {
  if not (0 <= at < names.size) { fail error.not_found() }
  if find_name(names, name) is some(holder) and holder != at { fail name_taken() }
}

pub fn Schema.rename_field(edit self, id: Int, name: Name) {
  claim @extends(old self) and identical(@order, old @order)
  claim if succeeds {
    @fields.size == old @fields.size and every at, was in old @fields {
      @fields[at] == if at == id { Field { ..was, name } } else { was }
    }
  }

  check_rename(@fields.map(field => field.name), id, name)
  @fields[id].name = name
}

pub fn Field.rename_choice(edit self, choice: Int, name: Name) {
  claim if succeeds {
    @choices.size == old @choices.size and every at, was in old @choices {
      @choices[at] == if at == choice { name } else { was }
    }
  }

  check_rename(@choices, choice, name)
  @choices[choice] = name
}

// The list has the id of each of the field's choices exactly once, and nothing else.
pub spec fn has_each_choice_once(ids: [Int], field: Field) -> Bool {
  ids.size == field.choices.size
    and ids.all_distinct(choice => choice)
    and (every choice in ids { 0 <= choice < field.choices.size })
    and every choice in 0..field.choices.size { ids.has(choice) }
}

// Returns the ids of the field's choices, first to last.
pub fn Schema.choice_ids(self, id: FieldId) -> List<Int> {
  claim has_each_choice_once(result, @fields[id])
  claim every i in 0..result.size {
    every j in 0..i {
      @order.place_of(id, result[j]) <= @order.place_of(id, result[i])
    }
  }

  List
    .filled_by(@fields[id].choices.size, choice => choice)
    .sorted_by(choice => @order.place_of(id, choice))
}

// `wanted` has the ids of all of the field's choices, first to last.
pub fn Schema.put_in_order(edit self, id: FieldId, wanted: [Int]) {
  claim succeeds == (@fields[id].kind is :choice and has_each_choice_once(wanted, @fields[id]))
  claim if succeeds and @choice_ids(id) returns listed { listed == wanted }
  claim if fails { identical(self, old self) }

  // No choice's id or name changes, nor any other field's order.
  claim identical(@fields, old @fields)
  claim every other: FieldId {
    other == id or @order.places.get(other) == (old @order).places.get(other)
  }

  if @fields[id].kind is not :choice { fail has_no_choices() }
  if wanted.size != @fields[id].choices.size { fail not_each_choice_once() }

  // The list has room for each choice just once, so if none is missing, it has nothing else.
  var places = List<Int>()
  for choice in 0..wanted.size {
    // Each choice so far has its position in `wanted` as its place.
    invariant places.size == choice and are_places_in(places, wanted)

    places.push(wanted.find(choice) else fail not_each_choice_once())
  }

  proof places_fill_the_list(places, wanted)
  @order.places[id] = places

  // Each choice's place is its position in `wanted`, so sorting by place gives `wanted` again.
  prove every at, choice in wanted { @order.place_of(id, choice) == at }
  proof if @choice_ids(id) returns listed {
    prove every choice in wanted { listed.has(choice) }
    same_members_sorted(listed, wanted, (a, b) => @order.place_of(id, a) < @order.place_of(id, b))
  }
}

spec fn are_places_in(places: [Int], ids: [Int]) -> Bool {
  every choice, at in places { 0 <= at < ids.size and ids[at] == choice }
}

proof fn places_fill_the_list(places: [Int], ids: [Int]) {
  require places.size == ids.size, are_places_in(places, ids)
  claim every at, choice in ids { 0 <= choice < places.size and places[choice] == at }

  pigeonhole_in_range(places, at => at, 0, ids.size)
}

fn not_each_choice_once() -> error.Error {
  error.with_field(error.bad_request("must have the id of each choice exactly once"), "choices")
}

// Returns whether every id of a field or a choice in `earlier` is still valid, with the same kind.
pub fn Schema.extends(self, earlier: Schema) -> Bool {
  @fields.size >= earlier.fields.size and every id in 0..earlier.fields.size {
    @fields[id].kind == earlier.fields[id].kind
      and @fields[id].choices.size >= earlier.fields[id].choices.size
  }
}
