// The cause of a change, as clients read it.
import json { Json, Tree }
import time { Date }

import ./fields { Field, Schema }
import ./history { Stamp }
import ./records
import ./state { State }
import ./timeline { Step }
import ./value_json
import ./values { Value, Values }

pub data Edit { by: Text, at: Moment }
pub data FieldChange { field: Text, from: Tree, to: Tree }
pub data RecordEdit { by: Text, at: Moment, fields: List<FieldChange> }
pub data NewDay { date: Date }

pub type ShownCause =
  | first_visit
  | record_created(Edit)
  | record_edited(RecordEdit)
  | record_deleted(Edit)
  | view_edited(Edit)
  | date_changed(NewDay)

pub ShownCause is Json { tag = :member("type") }

fn show_edit(stamp: Stamp) -> Edit { Edit { by: stamp.by.name, at: stamp.at } }

fn show_or_null(field: Field, value: Value?) -> Tree {
  value_json.show_value(field, value else return :null)
}

fn show_differences(schema: Schema, before: Values, after: Values) -> List<FieldChange> {
  Set.of(before.keys() + after.keys()).keys().sorted().filter_map(id => {
    (field, from, to) = (schema.fields[id], before.get(id), after.get(id))
    if from == to { return none }
    FieldChange { field: field.name, from: show_or_null(field, from), to: show_or_null(field, to) }
  })
}

// Whether the cause names this step: who made the edit and when, or else the day that began.
pub spec fn names(cause: ShownCause, step: Step) -> Bool {
  match cause {
    :first_visit => false
    :record_created(Edit { by, at })
      | :record_deleted(Edit { by, at })
      | :record_edited(RecordEdit { by, at, .. }) =>
        step.event is :record_edit(stamp) and by == stamp.by.name and at == stamp.at
    :view_edited(Edit { by, at }) =>
      step.event is :view_edit(stamp) and by == stamp.by.name and at == stamp.at
    :date_changed(NewDay { date }) => step.event is :new_day and date == step.after.day
  }
}

pub fn show_cause(state: State, schema: Schema, record: Str, step: Step) -> ShownCause {
  claim names(result, step)

  match step.event {
    :new_day => :date_changed(NewDay { date: step.after.day })
    :view_edit(stamp) => :view_edited(show_edit(stamp))
    :record_edit(stamp) => {
      before = records.values_at(state, record, step.before.revision)
        else return :record_created(show_edit(stamp))
      after = records.values_at(state, record, step.after.revision)
        else return :record_deleted(show_edit(stamp))
      :record_edited(RecordEdit {
        by: stamp.by.name,
        at: stamp.at,
        fields: show_differences(schema, before, after),
      })
    }
  }
}
