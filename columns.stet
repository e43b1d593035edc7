// Lays spans out side by side, in one sweep through them in order of their starts.
part of clusters

// A span, and the column that it was given.
type Slot<P: Ordered + Copy + Owned> { span: Span<P>, column: Size }

// Each column that a sweep has used is either held by a span, or free again. Both kinds are kept in
// heaps, so a span takes O(log n) time however many are open.
type Columns<P: Ordered + Copy + Owned> { held: Heap<Slot<P>>, free: Heap<Size> }

fn ends_sooner<P: Ordered + Copy + Owned>(a: Slot<P>, b: Slot<P>) -> Bool {
  a.span.end < b.span.end
}

fn is_lower(a: Size, b: Size) -> Bool { a < b }

// Frees the columns of the spans that end at or before a point.
fn Columns.release(edit self, point: P) {
  spec before = (old self).held.items()
  claim if (old self).is_valid() {
    @is_valid()
      and @follows(before, point)
      and every slot in @held.items() { point < slot.span.end }
  }

  while @held.peek() is some(first) and first.span.end <= point {
    decreases @held.size
    invariant if (old self).is_valid() { @is_valid() }
    invariant if (old self).is_valid() { @follows(before, point) }

    @free.push(first.column, is_lower)
    @held.pop(ends_sooner)
  }

  proof heap_root_is_minimum(@held.items(), ends_sooner)
}

// Gives a span the lowest column that isn't held.
fn Columns.hold(edit self, span: Span<P>) -> Slot<P> {
  spec before = (old self).held.items()
  claim identical(result.span, span) and is_permutation(@held.items(), before + [result])
  claim if (old self).is_valid() { @is_valid() }
  claim if (old self).is_valid() {
    (every slot in before { slot.column != result.column }) and every column in 0..result.column {
      any slot in before { slot.column == column }
    }
  }

  slot = Slot { span, column: @free.pop(is_lower) else @held.size }
  proof if (old self).is_valid() { lower_columns_are_held(old self, slot.column) }
  @held.push(slot, ends_sooner)
  slot
}

// Gives each span the lowest column that isn't held by an earlier one that overlaps it.
fn assign_columns<P: Ordered + Copy + Owned>(spans: [Span<P>]) -> List<Slot<P>> {
  claim result.size == spans.size
  claim every at in 0..spans.size { identical(result[at].span, spans[at]) }
  claim if are_by_start(spans) { are_lowest(result) }

  var columns = Columns<P> { held: Heap(), free: Heap() }, slots = List<Slot<P>>()
  for at, span in spans {
    invariant slots.size == at
    invariant every i in 0..at { identical(slots[i].span, spans[i]) }
    invariant if are_by_start(spans) { columns.is_valid() and are_lowest(slots) }
    invariant if are_by_start(spans) and at < spans.size { columns.follows(slots, spans[at].start) }

    columns.release(span.start)
    prove if are_by_start(spans) { columns.follows(slots, span.start) }
    prove if are_by_start(spans) {
      every held in columns.held.items() { overlap(held.span, span) }
    }

    slot = columns.hold(span)
    prove if are_by_start(spans) { is_lowest(slots, slot) }
    slots.push(slot)
  }

  slots
}

// The number of columns that each slot's cluster takes. A cluster's spans in view are connected
// without the help of those that aren't, so it ends where all the slots so far have ended.
fn column_counts<P: Ordered + Copy + Owned>(slots: [Slot<P>]) -> List<Int> {
  claim result.size == slots.size
  claim are_widths(slots, result)

  first = slots.first() else return []
  var counts = List<Int>(), count = 0, latest_end = first.span.end
  for at, slot in slots {
    invariant counts.size <= at and is_break_at(slots, counts.size)
    invariant every i in counts.size + 1..at { not is_break_at(slots, i) }
    invariant are_widths(slots, counts)
    invariant if at == 0 { count == 0 } else { is_width(slots, counts.size, at, count) }
    invariant every i in 0..at { slots[i].span.end <= latest_end }
    invariant any i in 0..max(at, 1) { slots[i].span.end == latest_end }

    if latest_end <= slot.span.start {
      counts.grow_to(at, count)
      count = 0
    }

    count = max(count, slot.column + 1)
    latest_end = max(latest_end, slot.span.end)
  }

  counts.grow_to(slots.size, count)
  counts
}
