// Which records a reader has in a view, at one point in the list's history.
//
// This reads nothing that's later than the point, and never the clock, so its answer for a visit is
// always the same. Pages, reports and the inbox all come from here.
import time { Date }
import ./definitions { Definition, Group, Row }
import ./filters { Context, Matcher }
import ./history
import ./invariants
import ./records
import ./reports { lists }
import ./state { State }
import ./values { Values }
import ./views

// The list after some edit, on some day.
pub data Point { revision: Int, day: Date }

// A view as one member sees it. Both fields are ids.
pub data Reading { view: Str, reader: Str }

// A view as one reader has it, from one point to a later one.
pub data Span { reading: Reading, from: Point, to: Point }

// The record's values at a point, or none if it hadn't been created or had been deleted.
pub spec fn values_then(state: State, point: Point, id: Text) -> Frozen<Values>? {
  (try history.latest(state.record_versions, id, point.revision)).value
}

// The row that this reader should have for the record, or none if it doesn't match.
pub spec fn row_then(state: State, reading: Reading, point: Point, id: Text) -> Row? {
  definition = (try history.latest(state.definitions, reading.view, point.revision)).value
  values = try values_then(state, point, id)
  context = Context { reader: reading.reader, today: point.day }
  if not definition.filter.matcher().accepts(values, context) { return none }
  Row { id, values, group: definition.group_of(values, point.day) }
}

// The group that the record would be in, whether or not it matches, or none if it doesn't exist.
pub spec fn group_then(state: State, reading: Reading, point: Point, id: Text) -> Group? {
  definition = (try history.latest(state.definitions, reading.view, point.revision)).value
  definition.group_of(try values_then(state, point, id), point.day)
}

// A view as it was defined at some revision, for one reader. It's ready to try on many records.
pub data Lens { definition: Frozen<Definition>, matcher: Matcher, reader: Text }

pub spec fn is_lens(state: State, reading: Reading, revision: Int, lens: Lens) -> Bool {
  history.latest(state.definitions, reading.view, revision) is some(version)
    and identical(lens.definition, version.value)
    and identical(lens.matcher, version.value.filter.matcher())
    and lens.reader == reading.reader
}

pub fn Reading.lens_at(self, state: State, revision: Int) -> Lens {
  claim is_lens(state, self, revision, result)

  definition = views.definition_at(state, @view, revision)
  Lens { definition, matcher: definition.filter.matcher(), reader: @reader }
}

pub fn Lens.matches(self, values: Values, day: Date) -> Bool {
  @matcher.matches(values, Context { reader: @reader, today: day })
}

// Returns none if the record has no values, or doesn't match.
pub fn Lens.row_of(self, id: Str, record: Frozen<Values>?, day: Date) -> Row? {
  values = try record
  if not @matches(values, day) { return none }
  Row { id, values, group: @definition.group_of(values, day) }
}

// Returns the rows in the order that their records were created.
pub fn Reading.rows_at(self, state: State, point: Point) -> List<Row> {
  claim result.all_distinct(row => row.id)
  claim result.strictly_sorted((first, second) => first.id < second.id)

  // A record is listed exactly when it matches, with the values and the group that it had then.
  claim every row in result { identical(row_then(state, self, point, row.id), some(row)) }
  claim if invariants.every_record_has_an_id(state) {
    every id: Text {
      lists(result, id) == (row_then(state, self, point, id) is not none)
    }
  }

  lens = @lens_at(state, point.revision)

  // Deleted records keep their ids, so there may be too many to copy into a list.
  var rows = List<Row>()
  for entry in state.record_ids.all() {
    invariant rows.strictly_sorted((first, second) => first.id < second.id)
    invariant every row in rows { identical(row_then(state, self, point, row.id), some(row)) }
    invariant every id: Text {
      if _rest.rows_left().get(id) is not none {
        every row in rows { row.id < id }
      } else if state.record_ids.row(id) is not none
          and row_then(state, self, point, id) is not none {
        lists(rows, id)
      }
    }

    values = records.values_at(state, entry.key(), point.revision)
    if lens.row_of(entry.key(), values, point.day) is some(row) { rows.push(row) }
  }

  rows
}

// Returns the rows in the view's own order, with the choices in the order that they had then.
pub fn Reading.arranged_at(self, state: State, point: Point) -> List<Row> {
  claim is_permutation(result, @rows_at(state, point))

  var rows = @rows_at(state, point)
  order = state.schema_at(point.revision).order
  views.definition_at(state, @view, point.revision).arrange(edit rows, order)
  rows
}
