// What a view shows: which records, in which groups, and in what order.
import time { Date }
import unicode
import ./days { Days, side_of }
import ./fields { ChoiceOrder, FieldId }
import ./filters { Filter, Unit }
import ./values { Value, Values }

pub type GroupBy = value | urgency  // Only a date has an urgency.
pub data Grouping { field: FieldId, by: GroupBy = :value }
pub data SortTerm { field: FieldId, descending: Bool = false }

pub data Definition {
  filter: Filter = :all_of([]),
  grouping: Grouping? = none,
  sort: List<SortTerm> = [],
}

pub type Urgency = overdue | today | this_week | later

pub type Group = ungrouped | empty(FieldId) | value(FieldId, Value) | urgency(FieldId, Urgency)

pub data Row { id: Text, values: Frozen<Values>, group: Group }

fn urgency_of(due: Date, today: Date) -> Urgency {
  if due < today { return :overdue }
  if due == today { return :today }
  if Unit.week.number_of(due) == Unit.week.number_of(today) { :this_week } else { :later }
}

pub fn Definition.group_of(self, record: Values, today: Date) -> Group {
  Grouping { field, by } = @grouping else return :ungrouped
  value = record.get(field) else return :empty(field)
  if by is :urgency and value is :date(due) {
    :urgency(field, urgency_of(due, today))
  } else {
    :value(field, value)
  }
}

// Returns some days around `today`, on each of which the record has the group that it has today.
pub fn Definition.steady_group_days(self, record: Values, today: Date) -> Days {
  claim result.has(today) and every day: Date {
    if result.has(day) { @group_of(record, day) == @group_of(record, today) }
  }

  some(Grouping { field, by: :urgency }) = @grouping else return Days {}
  some(:date(due)) = record.get(field) else return Days {}
  side_of(Unit.week.start_of(Unit.week.number_of(due)), today)
    .overlap(side_of(due.day_number(), today))
    .overlap(side_of(due.day_number() + 1, today))
}

// A sort keeps every row's key in memory, so case is only ignored in the start of a long text.
const folded_bytes = 200

// The whole text comes last, so that only equal values tie, which keeps each group together.
fn sort_key(value: Value, field: FieldId, order: ChoiceOrder) -> (Int, Text, Str) {
  match value {
    :text(text) => (0, unicode.fold_simple(text.first_bytes(folded_bytes)), text)
    :number(number) => (number.units, "", "")
    :date(date) => (date.day_number(), "", "")
    :choice(id) => (order.place_of(field, id), "", "")
    :person(person) => (0, unicode.fold_simple(person.name), person.id)
  }
}

// Rows that tie stay in order, and those whose field is empty go last in either direction.
fn sort_by_term(edit rows: List<Row>, term: SortTerm, order: ChoiceOrder) {
  claim is_permutation(rows, old rows)

  if term.descending { rows.reverse() }
  rows.sort_by(row => match row.values.get(term.field) {
    some(value) => (term.descending, sort_key(value, term.field, order))
    none => (not term.descending, (0, "", ""))
  })

  if term.descending { rows.reverse() }
}

// Orders the rows by group, and then by each sort term. Rows that tie stay in order.
pub fn Definition.arrange(self, edit rows: List<Row>, order: ChoiceOrder) {
  claim is_permutation(rows, old rows)

  // Each sort is stable, so the last one counts the most.
  for term in reverse @sort { sort_by_term(edit rows, term, order) }
  Grouping { field, by } = @grouping else return
  match by {
    :value => sort_by_term(edit rows, SortTerm { field }, order)
    :urgency => rows.sort_by_int(row => {
      if row.group is :urgency(_, urgency) { Int(urgency) } else { Urgency.all.size }
    })
  }
}
