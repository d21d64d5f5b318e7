// main.tests has one view and a clock that only goes forward. Here several views are counted
// together, each from its own point, and compared with their reports.
import ./definitions { Definition, Grouping }
import ./fields { FieldId }
import ./filters { Filter, Period }
import ./samples { day_at, draft, person, stamp }
import ./values { Value }
import ./views

type Member = ann | bo
type Slot = Int where 0 <= it <= 2
type Days = Int where -3 <= it <= 9
type Preset = mine | due_today | my_week

const owner = FieldId(0)
const due = FieldId(1)

fn Preset.definition(self) -> Definition {
  is_mine: Filter = :field(owner, :is_me)
  filter: Filter = match self {
    :mine => is_mine
    :due_today => :field(due, :compare_to_period(:equal, Period { unit: :day, ahead: 0 }))
    :my_week =>
      :all_of([is_mine, :field(due, :compare_to_period(:equal, Period { unit: :week, ahead: 0 }))])
  }

  Definition { filter, grouping: Grouping { field: due, by: :urgency } }
}

type Action =
  | save(by: Member, record: Slot, owner: Member, due: Days)
  | delete(by: Member, record: Slot)
  | redefine(view: Slot, preset: Preset)
  | set_clock(Days)
  | mark(view: Slot)

const view_ids: List<Text> = ["v0", "v1", "v2"]
const view_owners: List<Text> = ["ann", "ann", "bo"]

fn counts_of_report(state: State, span: Span) -> Counts {
  Span { reading, from, to } = span
  (before, after) = (reading.rows_at(state, from), reading.rows_at(state, to))
  changes = reports.compare(before, after)
  Counts {
    previous_total: before.size,
    arrived: changes.count(change => change.kind is :arrived),
    left: changes.count(change => change.kind is :left),
    moved: changes.count(change => change.kind is :moved(_)),
    total: after.size,
    news: cause_search.causes_of(state, span, changes).count(cause => match cause?.event {
      some(:record_edit(made)) | some(:view_edit(made)) => made.by.name != "ann"
      else => true
    }),
  }
}

test "views that are counted together get the counts of their reports" (actions: List<Action>) {
  var state = State {}, today = day_at(0), ids = List<Text?>.filled(3, none)
  for at, preset in Preset.all {
    views.create(edit state, view_ids[at], stamp(view_owners[at]), draft(preset.definition()))
  }

  var starts = List.filled(3, Point { revision: state.revision, day: today })
  for action in actions {
    match action {
      :save(by, at, member, days) => {
        patch = Map.of_pairs([
          (owner, some(Value.person(person(member.name)))),
          (due, some(Value.date(day_at(days)))),
        ])
        if ids[at] is some(id) {
          records.update(edit state, id, stamp(by.name, "{today}"), patch)
        } else {
          id = "r{state.revision}"
          records.create(edit state, id, stamp(by.name, "{today}"), patch)
          ids[at] = id
        }
      }
      :delete(by, at) => if ids[at].take() is some(id) {
        records.delete(edit state, id, stamp(by.name, "{today}"))
      }
      :redefine(at, preset) => views.update(
        edit state,
        view_ids[at],
        stamp(view_owners[at], "{today}"),
        draft(preset.definition()),
      )
      :set_clock(days) => today = day_at(days)
      :mark(at) => starts[at] = Point { revision: state.revision, day: today }
    }

    to = Point { revision: state.revision, day: today }
    spans = List.filled_by(3, at => {
      Span { reading: Reading { view: view_ids[at], reader: "ann" }, from: starts[at], to }
    })

    expect count(state, spans) == spans.map(span => counts_of_report(state, span))
  }
}

test "news is counted once, however many causes have to be found" {
  (total, today) = (each(search_size - 1, search_size, 2 * search_size + 1), day_at(0))
  var state = State {}
  views.create(edit state, "v", stamp("ann"), draft(Preset.mine.definition()))
  from = Point { revision: state.revision, day: today }
  for n in 0..total {
    records.create(edit state, "r{n}", stamp("ann"), Map())
    patch = Map.of_pairs([(owner, some(Value.person(person("ann"))))])
    records.update(edit state, "r{n}", stamp(if n % 3 == 0 { "ann" } else { "bo" }), patch)
  }

  to = Point { revision: state.revision, day: today }
  expect count(state, [Span { reading: Reading { view: "v", reader: "ann" }, from, to }])
    == [Counts { arrived: total, total, news: total - total.ceil_div(3) }]
}
