// What a record holds.
import time
import ./fields { FieldId }

// A member's name never changes, so it can be saved beside their id.
pub data Person { name: Text, id: Text }

pub type Number = Decimal(4)

pub type Value =
  | text(Frozen<Text>)  // shared, since each row of a view that's grouped by it holds it too
  | number(Number)
  | date(time.Date)
  | choice(Int)  // its id, which says nothing of its place in the field's order
  | person(Person)

// A field that's empty has no entry.
pub type Values = Map<FieldId, Value>

pub const max_text_bytes = 16_384

pub fn text_bytes(values: Values) -> Int {
  values.values().sum(value => if value is :text(text) { text.size } else { 0 })
}
