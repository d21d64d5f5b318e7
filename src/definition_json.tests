import server/saved_state
import ./fields { Kind }

// Has a field of each kind, which is named after it.
fn sample_schema() -> Schema {
  var schema = Schema {}
  for kind in Kind.all { _ = schema.add_field(kind.name, kind) }
  schema.fields[Int(Kind.choice)].add_choice("Open")
  schema
}

fn parsed(text: Str) -> Definition {
  tx = saved_state.fake_tx("ann", Moment.epoch())
  read_definition(Names { schema: sample_schema(), members: tx.members }, json.parse(text).root())
}

fn refused_at(text: Str) -> Text? {
  _ = parsed(text) catch json.Error(e) { return e.path }
  none
}

test "a definition is shown as it was written" {
  filter = each(
    `{"all":[]}`,
    `{"any":[{"field":"person","op":"is_me"},{"not":{"field":"text","op":"is_empty"}}]}`,
    `{"field":"text","op":"contains","value":"tea"}`,
    `{"field":"text","op":"equal","value":"today"}`,
    `{"field":"choice","op":"equal","value":"Open"}`,
    `{"field":"number","op":"at_least","value":-2.5}`,
    `{"field":"date","op":"less_than","value":"2027-03-01"}`,
    `{"field":"date","op":"equal","value":"this_week"}`,
  )

  rest = `"group":{"field":"date","by":"urgency"},"sort":[{"field":"text","descending":true}]`
  text = "\{\"filter\":{filter},{rest}}"
  expect json.encode_deep(show_definition(sample_schema(), parsed(text))) == text
}

test "a period reads back" (period: Period) { expect parse_period(show_period(period)) == period }

expect parse_period("this_month-3") == Period { unit: :month, ahead: -3 }
expect parse_period(each("", "today1", "today+", "today+-1", "today+2147483648", "week")) is none
expect parsed("\{}") == Definition {}
expect parsed(`{"group":{"field":"date","by":"value"}}`).grouping?.by == :value

test "a definition that makes no sense is refused, at the part that's wrong" {
  for (text, path) in [
    (`{"filter":{"field":"color","op":"is_empty"}}`, "filter.field"),
    (`{"filter":{"not":{"field":"text","op":"is_me"}}}`, "filter.not.op"),
    (`{"filter":{"all":[{"field":"choice","op":"at_most","value":"Open"}]}}`, "filter.all[0].op"),
    (`{"filter":{"field":"number","op":"contains","value":"1"}}`, "filter.op"),
    (`{"filter":{"field":"number","op":"equal","value":"today"}}`, "filter.value"),
    (`{"filter":{"field":"date","op":"equal","value":"soon"}}`, "filter.value"),
    (`{"filter":{"field":"date","op":"equal"}}`, "filter.value"),
    (`{"filter":{"field":"date","op":"is_empty","value":false}}`, "filter.value"),
    (`{"filter":{"all":[],"any":[]}}`, "filter.any"),
    (`{"group":{"field":"text","by":"urgency"}}`, "group.by"),
    (`{"sort":[{"field":"text","up":true}]}`, "sort[0].up"),
  ] {
    expect refused_at(text) == path
  }
}

test "a definition's size is limited" {
  (leaf, term) = (`{"all":[]}`, `{"field":"text"}`)
  for over in [0, 1] {
    parts = List.filled(99 + over, leaf).join(",")
    nested = `{"not":`.repeat(15 + over) + leaf + "}".repeat(15 + over)
    terms = List.filled(5 + over, term).join(",")
    for text in [
      "\{\"filter\":\{\"any\":[{parts}]}}",
      "\{\"filter\":{nested}}",
      "\{\"sort\":[{terms}]}",
    ] {
      expect (refused_at(text) is none) == (over == 0)
    }
  }
}
