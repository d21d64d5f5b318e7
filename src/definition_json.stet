// A view's definition as clients write and read it. Names become ids as it's read, and it's shown
// with whatever those ids are called now.
import json { Json, Node, Tree }
import time
import ./definitions { Definition, GroupBy, Grouping, SortTerm }
import ./fields { Field, FieldId, Schema }
import ./filters { Comparison, Filter, Period, Test, Unit }
import ./value_json { Names, show_value }

const max_filter_parts = 100
const max_filter_depth = 16
const max_sort_terms = 5

table current_period(unit: Unit) -> Str {
  :day   => "today"
  :week  => "this_week"
  :month => "this_month"
}

// Reads a period such as "today", "this_week+1" or "this_month-3".
fn parse_period(text: Str) -> Period? {
  unit = try Unit.all.first_where(unit => text.starts_with(current_period(unit)))
  offset = text.trim_prefix(current_period(unit))
  if offset.is_empty() { return Period { unit, ahead: 0 } }
  if offset[0] is not '+' | '-' { return none }
  Period { unit, ahead: try i32.of(try offset.to_int()) }
}

fn show_period(period: Period) -> Text {
  if period.ahead == 0 { return current_period(period.unit) }
  sign = if period.ahead > 0 { "+" } else { "" }
  "{current_period(period.unit)}{sign}{period.ahead}"
}

fn read_field(names: Names, node: Node) -> FieldId { names.field(node.text(), node) }

fn read_test(names: Names, id: FieldId, node: Node) -> Test {
  (op, value) = (node.at("op"), node.at("value"))
  (word, kind) = (op.text(), names.schema.fields[id].kind)
  if word == "is_empty" or (word == "is_me" and kind is :person) {
    node.deny_unknown_names(["field", "op"])
    return if word == "is_me" { :is_me } else { :is_empty }
  }

  node.deny_unknown_names(["field", "op", "value"])
  if word == "contains" and kind is :text { return :contains(value.text(min: 1)) }
  if Comparison.from_name(word) is some(comparison)
      and (comparison is :equal or kind is :number | :date) {
    if kind is not :date { return :compare(comparison, names.read_value(id, value)) }
    if time.Date.parse(value.text()) is some(date) { return :compare(comparison, :date(date)) }
    period = parse_period(value.text()) else fail value.error(
      "must be a date, or a period such as today, this_week+1 or this_month-3"
    )

    return :compare_to_period(comparison, period)
  }

  fail op.error("isn't an operator for a {kind} field")
}

// `parts` counts the parts of the whole filter that have been read so far.
fn read_filter(names: Names, node: Node, depth: Int, edit parts: Int) -> Filter {
  parts += 1
  if parts > max_filter_parts {
    fail node.error("is over the limit of {max_filter_parts} parts")
  }

  if depth > max_filter_depth {
    fail node.error("is over the limit of {max_filter_depth} levels")
  }

  for word in ["all", "any", "not"] {
    inner = node.get(word) else continue
    node.deny_unknown_names([word])

    // allow(may-not-terminate): each call goes one level deeper, and the depth is limited above.
    if word == "not" {
      return :negated(read_filter(names, inner, depth + 1, edit parts))
    }

    var list = List<Filter>()
    for item in inner.items() { list.push(read_filter(names, item, depth + 1, edit parts)) }
    return if word == "all" { :all_of(list) } else { :any_of(list) }
  }

  id = read_field(names, node.at("field"))
  :field(id, read_test(names, id, node))
}

fn read_grouping(names: Names, node: Node) -> Grouping {
  node.deny_unknown_names(["field", "by"])
  field = read_field(names, node.at("field"))
  by = node.at("by")
  if not by.has_value() { return Grouping { field } }
  grouping = Grouping { field, by: by.parse_text(GroupBy.from_name) }
  if grouping.by is :urgency and names.schema.fields[field].kind is not :date {
    fail by.error("can only be urgency for a date field")
  }

  grouping
}

fn read_sort_term(names: Names, node: Node) -> SortTerm {
  node.deny_unknown_names(["field", "descending"])
  descending = node.at("descending").opt_bool() else false
  SortTerm { field: read_field(names, node.at("field")), descending }
}

// Reads the "filter", "group" and "sort" of a view, each of which may be left out.
pub fn read_definition(names: Names, view: Node) -> Definition {
  var definition = Definition {}, parts = 0
  (filter, group) = (view.at("filter"), view.at("group"))
  if filter.has_value() {
    definition.filter = read_filter(names, filter, 1, edit parts)
  }

  if group.has_value() { definition.grouping = read_grouping(names, group) }
  terms = view.at("sort").opt_list(max_items: max_sort_terms, term => read_sort_term(names, term))
  definition.sort = terms else []
  definition
}

fn show_test(field: Field, wanted: Test) -> Tree {
  (op, value): (Str, Tree?) = match wanted {
    :is_empty => ("is_empty", none)
    :is_me => ("is_me", none)
    :contains(part) => ("contains", :text(part))
    :compare(comparison, value) => (comparison.name, show_value(field, value))
    :compare_to_period(comparison, period) => (comparison.name, :text(show_period(period)))
  }

  var shown = json.from_members([("field", :text(field.name)), ("op", :text(op))])
  if value is some(operand) { _ = shown.put("value", operand) }
  shown
}

fn show_filter(schema: Schema, filter: Filter) -> Tree {
  match filter {
    :all_of(parts) =>
      json.from_members([("all", :list(parts.map(part => show_filter(schema, part))))])
    :any_of(parts) =>
      json.from_members([("any", :list(parts.map(part => show_filter(schema, part))))])
    :negated(inner) => json.from_members([("not", show_filter(schema, inner))])
    :field(id, wanted) => show_test(schema.fields[id], wanted)
  }
}

pub data ShownGrouping { field: Text, by: GroupBy }
pub data ShownSortTerm { field: Text, descending: Bool }
pub data ShownDefinition is Json { filter: Tree, group: ShownGrouping?, sort: List<ShownSortTerm> }

pub fn show_definition(schema: Schema, definition: Definition) -> ShownDefinition {
  ShownDefinition {
    filter: show_filter(schema, definition.filter),
    group: definition.grouping.map(group => ShownGrouping {
      field: schema.fields[group.field].name,
      by: group.by,
    }),
    sort: definition.sort.map(term => ShownSortTerm {
      field: schema.fields[term.field].name,
      descending: term.descending,
    }),
  }
}
