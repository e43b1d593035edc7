// Why the sweep gives each span the lowest column that it can have.
part of clusters

spec fn is_by_start<K: Owned, P: Ordered + Owned>(layout: [Placement<K, P>]) -> Bool {
  every j in 0..layout.size {
    layout[j].span.start < layout[j].span.end
      and every i in 0..j { layout[i].span.start <= layout[j].span.start }
  }
}

// Whether the heaps are in order, and have each column from 1 up just once between them.
spec fn Columns.is_valid(self) -> Bool {
  is_heap(@held.items(), ends_sooner) and is_heap(@free.items(), is_lower) and every column: Size {
    @held.items().count(hold => hold.column == column) + @free.items().count_of(column)
      == Int(1 <= column <= @held.size + @free.size)
  }
}

// Whether there are no holds but these, and each that hasn't ended by a point is still there.
spec fn Columns.follows(self, holds: [Hold<P>], point: P) -> Bool {
  (every hold in @held.items() { holds.has(hold) })
    and every hold in holds { hold.end <= point or @held.items().has(hold) }
}

proof fn is_held_or_free<P: Ordered + Copy + Owned>(columns: Columns<P>, column: Size) {
  require columns.is_valid(), 1 <= column <= columns.held.size + columns.free.size
  claim columns.free.items().has(column)
    or any hold in columns.held.items() { hold.column == column }
}

// The lowest free column, or else a new one, is the lowest that isn't held.
proof fn lower_columns_are_held<P: Ordered + Copy + Owned>(columns: Columns<P>, lowest: Size) {
  spec free = columns.free.items()

  require columns.is_valid(), every column in free { lowest <= column }
  require if free.is_empty() { lowest == columns.held.size + 1 } else { free.has(lowest) }

  claim 1 <= lowest <= columns.held.size + columns.free.size + 1
  claim every hold in columns.held.items() { hold.column != lowest }
  claim every column in 1..lowest {
    any hold in columns.held.items() { hold.column == column }
  } by {
    is_held_or_free(columns, column)
  }
}

spec fn is_held_by<K: Owned, P: Ordered + Copy + Owned>(
  hold: Hold<P>,
  placement: Placement<K, P>,
) -> Bool {
  hold.column == placement.column and hold.end == placement.span.end
}

// Whether only the spans before `at` hold columns in the heaps, and each still does, unless it has
// column 0 or has ended when the one at `at` starts.
spec fn holds_rest<K: Owned, P: Ordered + Copy + Owned>(
  rest: Columns<P>,
  layout: [Placement<K, P>],
  at: Int,
) -> Bool {
  require 0 <= at < layout.size

  (every hold in rest.held.items() {
    any i in 0..at { is_held_by(hold, layout[i]) }
  })
    and every i in 0..at {
      layout[i].column == 0
        or layout[i].span.end <= layout[at].span.start
        or any hold in rest.held.items() { is_held_by(hold, layout[i]) }
    }
}

// Whether the spans before `at` have left column 0 by a point. That's where one of them ends,
// unless the span at `at` starts no earlier.
spec fn ends_first_column<K: Owned, P: Ordered + Owned>(
  layout: [Placement<K, P>],
  at: Int,
  point: P,
) -> Bool {
  require 0 <= at < layout.size

  (every i in 0..at {
    if layout[i].column == 0 { layout[i].span.end <= point }
  })
    and (point <= layout[at].span.start
      or any i in 0..at { layout[i].column == 0 and layout[i].span.end == point })
}

// Once the spans that have ended are released, those that still hold a column overlap the next one.
proof fn held_columns_are_taken<K: Owned, P: Ordered + Copy + Owned>(
  rest: Columns<P>,
  layout: [Placement<K, P>],
  chosen: Int?,
  at: Int,
) {
  require 0 <= at < layout.size, is_by_start(layout), holds_rest(rest, layout, at)
  require every hold in rest.held.items() { layout[at].span.start < hold.end }
  claim every hold in rest.held.items() { is_taken(layout, chosen, at, hold.column) }
}

// Whether two layouts have the same spans, and the same columns before an index.
spec fn agree_before<K: Owned, P: Ordered + Owned>(
  one: [Placement<K, P>],
  other: [Placement<K, P>],
  at: Int,
) -> Bool {
  one.size == other.size and every i in 0..one.size {
    identical(one[i].span, other[i].span) and if i < at { one[i].column == other[i].column }
  }
}

// A span's column doesn't depend on those of later spans, or on the counts.
proof fn lowest_columns_stay<K: Owned, P: Ordered + Owned>(
  before: [Placement<K, P>],
  after: [Placement<K, P>],
  chosen: Int?,
  at: Int,
) {
  require 0 <= at <= before.size, agree_before(before, after, at)
  claim every i in 0..at {
    if has_lowest_column(before, chosen, i) { has_lowest_column(after, chosen, i) }
  }
}
