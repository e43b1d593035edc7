// Why the sweep gives each span the lowest column that it can have.
part of clusters

spec fn are_by_start<P: Ordered + Copy + Owned>(spans: [Span<P>]) -> Bool {
  every j in 0..spans.size {
    spans[j].start < spans[j].end and every i in 0..j { spans[i].start <= spans[j].start }
  }
}

// Whether a slot's column is the lowest that isn't held by an earlier one that overlaps it.
spec fn is_lowest<P: Ordered + Copy + Owned>(earlier: [Slot<P>], slot: Slot<P>) -> Bool {
  opaque

  (every other in earlier {
    if overlap(other.span, slot.span) { other.column != slot.column }
  })
    and every column in 0..slot.column {
      any other in earlier { overlap(other.span, slot.span) and other.column == column }
    }
}

spec fn are_lowest<P: Ordered + Copy + Owned>(slots: [Slot<P>]) -> Bool {
  every at in 0..slots.size { is_lowest(slots[..at], slots[at]) }
}

// Whether the heaps are in order, and have each column from 0 up just once between them.
spec fn Columns.is_valid(self) -> Bool {
  is_heap(@held.items(), ends_sooner) and is_heap(@free.items(), is_lower) and every column: Size {
    @held.items().count(slot => slot.column == column) + @free.items().count_of(column)
      == Int(column < @held.size + @free.size)
  }
}

// Whether only these slots hold columns, and each that hasn't ended by a point still does.
spec fn Columns.follows(self, slots: [Slot<P>], point: P) -> Bool {
  (every slot in @held.items() { slots.has(slot) })
    and every slot in slots { slot.span.end <= point or @held.items().has(slot) }
}

proof fn is_held_or_free<P: Ordered + Copy + Owned>(columns: Columns<P>, column: Size) {
  require columns.is_valid(), column < columns.held.size + columns.free.size
  claim columns.free.items().has(column)
    or any slot in columns.held.items() { slot.column == column }
}

proof fn lower_columns_are_held<P: Ordered + Copy + Owned>(columns: Columns<P>, lowest: Size) {
  require columns.is_valid(), every column in columns.free.items() { lowest <= column }
  require lowest == columns.held.size or columns.free.items().has(lowest)
  claim every column in 0..lowest {
    any slot in columns.held.items() { slot.column == column }
  } by {
    is_held_or_free(columns, column)
  }
}

// Whether a layout has these slots' spans and columns.
spec fn has_slots<K: Owned, P: Ordered + Copy + Owned>(
  layout: [Placement<K, P>],
  slots: [Slot<P>],
) -> Bool {
  layout.size == slots.size and every at in 0..layout.size {
    identical(layout[at].span, slots[at].span) and layout[at].column == slots[at].column
  }
}

proof fn layout_is_lowest<K: Owned, P: Ordered + Copy + Owned>(
  layout: [Placement<K, P>],
  slots: [Slot<P>],
) {
  require has_slots(layout, slots), are_lowest(slots)
  claim every at in 0..layout.size { has_lowest_column(layout, at) }
}
