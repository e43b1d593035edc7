// Laying the spans in view out side by side, in columns.
part of clusters

// The spans that overlap a window, in the order of `keys_in`. Each gets the lowest column that
// isn't held by an earlier one that overlaps it. Spans out of view take no column, so a span's can
// change as the window moves. It takes O(log n) time for each.
pub fn SpanMap.layout(self, window: Span<P>) -> List<Placement<K, P>> {
  claim terminates
  claim never panics except ["deep recursion", corrupt]
  claim before corrupt(_) { not @is_valid() }
  claim if @is_valid() { @lists_view(window, result.map(each => each.key)) }
  claim if @is_valid() {
    every each in result { @get(each.key) == each.span }
  }

  claim if @is_valid() {
    every at in 0..result.size { has_lowest_column(result, at) }
  }

  claim if @is_valid() { has_column_counts(@entries.values(), window, result) }

  keys = @keys_in(window)
  spans = keys.map(key => @get(key) else corrupt("each key in view has a span"))
  prove if @is_valid() { are_by_start(spans) }
  slots = assign_columns(spans)
  counts = column_counts(slots)
  placements = List.filled_by(keys.size, at => Placement {
    key: keys[at],
    span: slots[at].span,
    column: slots[at].column,
    column_count: counts[at],
  })

  proof if @is_valid() {
    layout_is_lowest(placements, slots)
    keys_show_view(self, window, keys, slots)
    layout_is_counted(@entries.values(), window, placements, slots, counts)
  }

  placements
}

// A layout in which the chosen key's span has column 0. In order, each other span gets the lowest
// column that this one and the earlier ones leave it. If that would widen the cluster, the cluster
// has its ordinary layout instead, with column 0 and the chosen span's column swapped. If no chosen
// span is in view, this is just `layout`. It takes O(log n) time for each span.
pub fn SpanMap.layout_choosing(self, window: Span<P>, chosen: K?) -> List<Placement<K, P>> {
  claim terminates
  claim never panics except ["deep recursion", corrupt]
  claim before corrupt(_) { not @is_valid() }
  claim if @is_valid() and @layout(window) returns plain { is_rearranged(plain, result) }
  claim if @is_valid() { are_apart(result) }
  claim if @is_valid() { has_column_counts(@entries.values(), window, result) }
  claim if @is_valid() {
    every each in result { each.key != chosen or each.column == 0 }
  }

  claim if @is_valid() and @layout(window) returns plain {
    (any each in plain { each.key == chosen }) or identical(result, plain)
  }

  claim if @is_valid()
      and chosen is some(key)
      and @cluster_of(key) returns some(its)
      and @layout(window) returns plain {
    spares_others(plain, its.extent, result) and every i in 0..plain.size {
      if plain[i].key == key { follows_choice(plain, i, its.extent, result) }
    }
  }

  ordinary = @layout(window)
  proof if @is_valid() { lowest_keeps_apart(ordinary) }
  at = ordinary.find_where(each => each.key == chosen) else return ordinary
  cluster = @cluster_of(ordinary[at].key) else corrupt("each key in view has a span")
  proof if @is_valid() { view_is_uncut(self, window, ordinary, cluster) }
  placements = put_first(ordinary, at, cluster.extent)
  proof if @is_valid() {
    choice_is_first(ordinary, at, cluster.extent, placements)
    choice_spares_others(ordinary, at, cluster.extent, placements)
    choice_keeps_counts(@entries.values(), window, ordinary, at, cluster, placements)
  }

  placements
}

// A span, and the column that it was given.
type Slot<P: Ordered + Copy + Owned> { span: Span<P>, column: Size }

// Each column that a sweep has used is either held by a span, or free again. Both kinds are kept in
// heaps, so a span takes O(log n) time however many are open.
type Columns<P: Ordered + Copy + Owned> { held: Heap<Slot<P>>, free: Heap<Size> }

fn ends_sooner<P: Ordered + Copy + Owned>(a: Slot<P>, b: Slot<P>) -> Bool {
  a.span.end < b.span.end
}

fn is_lower(a: Size, b: Size) -> Bool { a < b }

// Frees the columns of the spans that end at or before a point.
fn Columns.release(edit self, point: P) {
  spec before = (old self).held.items()
  claim if (old self).is_valid() {
    @is_valid()
      and @follows(before, point)
      and every slot in @held.items() { point < slot.span.end }
  }

  while @held.peek() is some(first) and first.span.end <= point {
    decreases @held.size
    invariant if (old self).is_valid() { @is_valid() }
    invariant if (old self).is_valid() { @follows(before, point) }

    @free.push(first.column, is_lower)
    @held.pop(ends_sooner)
  }

  proof heap_root_is_minimum(@held.items(), ends_sooner)
}

// Gives a span the lowest column that isn't held.
fn Columns.hold(edit self, span: Span<P>) -> Slot<P> {
  spec before = (old self).held.items()
  claim identical(result.span, span) and is_permutation(@held.items(), before + [result])
  claim if (old self).is_valid() { @is_valid() }
  claim if (old self).is_valid() {
    (every slot in before { slot.column != result.column }) and every column in 0..result.column {
      any slot in before { slot.column == column }
    }
  }

  slot = Slot { span, column: @free.pop(is_lower) else @held.size }
  proof if (old self).is_valid() { lower_columns_are_held(old self, slot.column) }
  @held.push(slot, ends_sooner)
  slot
}

// Gives each span the lowest column that isn't held by an earlier one that overlaps it.
fn assign_columns<P: Ordered + Copy + Owned>(spans: [Span<P>]) -> List<Slot<P>> {
  claim result.size == spans.size
  claim every at in 0..spans.size { identical(result[at].span, spans[at]) }
  claim if are_by_start(spans) { are_lowest(result) }

  var columns = Columns<P> { held: Heap(), free: Heap() }, slots = List<Slot<P>>()
  for at, span in spans {
    invariant slots.size == at
    invariant every i in 0..at { identical(slots[i].span, spans[i]) }
    invariant if are_by_start(spans) { columns.is_valid() and are_lowest(slots) }
    invariant if are_by_start(spans) and at < spans.size { columns.follows(slots, spans[at].start) }

    columns.release(span.start)
    prove if are_by_start(spans) { columns.follows(slots, span.start) }
    prove if are_by_start(spans) {
      every held in columns.held.items() { overlap(held.span, span) }
    }

    slot = columns.hold(span)
    prove if are_by_start(spans) { is_lowest(slots, slot) }
    slots.push(slot)
  }

  slots
}

// The number of columns that each slot's cluster takes. A cluster's spans in view are connected
// without the help of those that aren't, so it ends where all the slots so far have ended.
fn column_counts<P: Ordered + Copy + Owned>(slots: [Slot<P>]) -> List<Int> {
  claim result.size == slots.size
  claim are_widths(slots, result)

  first = slots.first() else return []
  var counts = List<Int>(), count = 0, latest_end = first.span.end
  for at, slot in slots {
    invariant counts.size <= at and is_break_at(slots, counts.size)
    invariant every i in counts.size + 1..at { not is_break_at(slots, i) }
    invariant are_widths(slots, counts)
    invariant if at == 0 { count == 0 } else { is_width(slots, counts.size, at, count) }
    invariant every i in 0..at { slots[i].span.end <= latest_end }
    invariant any i in 0..max(at, 1) { slots[i].span.end == latest_end }

    if latest_end <= slot.span.start {
      counts.grow_to(at, count)
      count = 0
    }

    count = max(count, slot.column + 1)
    latest_end = max(latest_end, slot.span.end)
  }

  counts.grow_to(slots.size, count)
  counts
}

// Moves the span at index `chosen` to column 0. The extent is that of its cluster.
fn put_first<K: Copy + Owned, P: Ordered + Copy + Owned>(
  ordinary: [Placement<K, P>],
  chosen: Int,
  extent: Span<P>,
) -> List<Placement<K, P>> {
  require 0 <= chosen < ordinary.size
  claim if is_by_start(ordinary) and cuts_none(extent, ordinary) {
    follows_choice(ordinary, chosen, extent, result)
  }

  wanted = make_room(ordinary, chosen)
  spec draft = Draft { layout: wanted }
  prove is_rearranged(ordinary, draft.layout)
  if wanted.all(each => each.column < each.column_count) { return wanted }

  // A cluster may take no more columns than it's deep, and a swap never needs more.
  swap_with_first(ordinary, extent, ordinary[chosen].column)
}

// Gives the chosen span column 0, and each other the lowest column that this one and the earlier
// ones leave it. That can take more columns than the counts allow.
fn make_room<K: Copy + Owned, P: Ordered + Copy + Owned>(
  layout: [Placement<K, P>],
  chosen: Int,
) -> List<Placement<K, P>> {
  require 0 <= chosen < layout.size
  claim result.size == layout.size
  claim is_rearranged(layout, result)
  claim if is_by_start(layout) { makes_room(result, chosen) }

  // A span may have to pass over column 0 while it's free, so the sweep only has those after it.
  var rest = Columns<P> { held: Heap(), free: Heap() }, first_is_free_from = layout[0].span.start
  var placements = List<Placement<K, P>>()
  reserved = layout[chosen].span
  for at, each in layout {
    invariant placements.size == at
    invariant is_rearranged(layout[..at], placements)
    invariant if chosen < at { placements[chosen].column == 0 }
    invariant if is_by_start(layout) { rest.is_valid() }
    invariant if is_by_start(layout) {
      every i in 0..at {
        i == chosen or is_lowest_left(placements[..i], reserved, placements[i])
      }
    }

    invariant if is_by_start(layout) and at < layout.size {
      holds_rest(rest, placements, layout[at].span.start)
    }

    invariant if is_by_start(layout) and at < layout.size {
      ends_first_column(placements, first_is_free_from, layout[at].span.start)
    }

    span = each.span
    is_clear = span.end <= reserved.start or reserved.end <= span.start
    if at == chosen or (is_clear and first_is_free_from <= span.start) {
      first_is_free_from = span.end
      placements.push(Placement { ..each, column: 0 })
    } else {
      rest.release(span.start)
      prove if is_by_start(layout) { holds_rest(rest, placements, span.start) }
      prove if is_by_start(layout) {
        every held in rest.held.items() { overlap(held.span, span) }
      }

      prove if is_by_start(layout) { is_taken(placements, reserved, span, 0) }
      slot = rest.hold(span)
      prove if is_by_start(layout) {
        is_lowest_left(placements, reserved, Placement { ..each, column: slot.column + 1 })
      }

      placements.push(Placement { ..each, column: slot.column + 1 })
    }
  }

  placements
}

// Swaps a column with column 0, for the spans in a cluster's extent.
fn swap_with_first<K: Copy + Owned, P: Ordered + Copy + Owned>(
  layout: [Placement<K, P>],
  extent: Span<P>,
  column: Int,
) -> List<Placement<K, P>> {
  claim if cuts_none(extent, layout) { is_swapped(layout, extent, column, result) }

  layout.map(each => {
    is_member = extent.start <= each.span.start < extent.end
    if is_member and each.column == column {
      Placement { ..each, column: 0 }
    } else if is_member and each.column == 0 {
      Placement { ..each, column }
    } else {
      each
    }
  })
}
