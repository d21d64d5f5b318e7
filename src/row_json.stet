// A view's rows as clients read them.
import json { Json, Tree }
import ./definitions { Group, Row }
import ./fields { Schema }
import ./value_json { show_value, show_values }

// The value is null for the group of records whose field is empty.
pub data ShownGroup { field: Text, value: Tree }

pub data ShownRow is Json { id: Text, group: ShownGroup?, values: Map<Text, Tree> }

pub fn show_group(schema: Schema, group: Group) -> ShownGroup? {
  match group {
    :ungrouped => none
    :empty(id) => ShownGroup { field: schema.fields[id].name, value: :null }
    :value(id, value) => {
      ShownGroup { field: schema.fields[id].name, value: show_value(schema.fields[id], value) }
    }
    :urgency(id, urgency) => ShownGroup {
      field: schema.fields[id].name,
      value: :text(urgency.name),
    }
  }
}

pub fn show_row(schema: Schema, row: Row) -> ShownRow {
  ShownRow {
    id: row.id,
    group: show_group(schema, row.group),
    values: show_values(schema, row.values),
  }
}
