// The lemmas for reports.stet.
part of reports

proof fn three_kinds(arrived: [Change], left: [Change], moved: [Change]) {
  require every change in arrived { change.kind is :arrived }
  require every change in left { change.kind is :left }
  require every change in moved { change.kind is :moved(_) }
  claim (arrived + left + moved).count(change => change.kind is :arrived) == arrived.size
  claim (arrived + left + moved).count(change => change.kind is :left) == left.size
}

// Each row of `one` that's also in `other` is a different row there.
proof fn as_many_stay(one: [Row], other: [Row]) {
  require one.all_distinct(row => row.id)
  claim one.count(row => lists(other, row.id)) <= other.count(row => lists(one, row.id))

  pigeonhole(
    one.filter(row => lists(other, row.id)),
    row => row.id,
    other.filter(row => lists(one, row.id)).map(row => row.id),
  )
}

proof fn distinct_join(one: [Change], other: [Change]) {
  require one.all_distinct(change => change.row.id), other.all_distinct(change => change.row.id)
  require every first in one {
    every second in other { first.row.id != second.row.id }
  }

  claim (one + other).all_distinct(change => change.row.id)
}
