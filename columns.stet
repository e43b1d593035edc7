// Lays spans out side by side, in one sweep through them in order of their starts.
part of clusters

// A span, and the column that it was given.
type Slot<P: Ordered + Copy + Owned> { span: Span<P>, column: Size }

// Each column that a sweep has used is either held by a span, or free again. Both kinds are kept in
// heaps, so a span takes O(log n) time however many are open.
type Columns<P: Ordered + Copy + Owned> { held: Heap<Slot<P>>, free: Heap<Size> }

fn ends_sooner<P: Ordered + Copy + Owned>(a: Slot<P>, b: Slot<P>) -> Bool {
  a.span.end < b.span.end
}

fn is_lower(a: Size, b: Size) -> Bool { a < b }

// Frees the columns of the spans that end at or before a point.
fn Columns.release(edit self, point: P) {
  while @held.peek() is some(first) and first.span.end <= point {
    decreases @held.size

    @free.push(first.column, is_lower)
    @held.pop(ends_sooner)
  }
}

// Gives a span the lowest column that isn't held.
fn Columns.hold(edit self, span: Span<P>) -> Slot<P> {
  slot = Slot { span, column: @free.pop(is_lower) else @held.size }
  @held.push(slot, ends_sooner)
  slot
}

// Gives each span the lowest column that isn't held by an earlier one that overlaps it.
fn assign_columns<P: Ordered + Copy + Owned>(spans: [Span<P>]) -> List<Slot<P>> {
  claim result.size == spans.size

  var columns = Columns<P> { held: Heap(), free: Heap() }, slots = List<Slot<P>>()
  for span in spans {
    columns.release(span.start)
    slots.push(columns.hold(span))
  }

  slots
}

// The number of columns that each slot's cluster takes. A cluster's spans in view are connected
// without the help of those that aren't, so it ends where all the slots so far have ended.
fn column_counts<P: Ordered + Copy + Owned>(slots: [Slot<P>]) -> List<Int> {
  claim result.size == slots.size

  first = slots.first() else return []
  var counts = List<Int>(), count = 0, latest_end = first.span.end
  for at, slot in slots {
    if latest_end <= slot.span.start {
      counts.grow_to(at, count)
      count = 0
    }

    count = max(count, slot.column + 1)
    latest_end = max(latest_end, slot.span.end)
  }

  counts.grow_to(slots.size, count)
  counts
}
