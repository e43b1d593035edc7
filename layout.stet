// Laying the spans in view out side by side, in columns.
part of clusters

// The spans that overlap a window, in the order of `keys_in`. Each gets the lowest column that
// isn't held by an earlier one that overlaps it. Spans out of view take no column, so a span's can
// change as the window moves. It takes O(log n) time for each.
pub fn SpanMap.layout(self, window: Span<P>) -> List<Placement<K, P>> {
  claim terminates
  claim never panics except ["deep recursion", corrupt]
  claim before corrupt(_) { not @is_valid() }
  claim if @is_valid() { @lists_view(window, result.map(each => each.key)) }
  claim if @is_valid() {
    every each in result { @get(each.key) == each.span }
  }

  claim if @is_valid() { are_lowest(result, none) }
  claim if @is_valid() { has_column_counts(@entries.values(), window, result) }

  keys = @keys_in(window)
  var placements = keys.map(key => Placement {
    key,
    span: @get(key) else corrupt("each key in view has a span"),
    column: 0,
    column_count: 0,
  })

  prove if @is_valid() { is_by_start(placements) }
  assign_columns(edit placements, none)
  counts = column_counts(placements)
  set_counts(edit placements, counts)
  proof if @is_valid() {
    keys_show_view(self, window, keys, placements)
    layout_is_counted(@entries.values(), window, placements, counts)
  }

  placements
}

// A layout in which the chosen key's span has column 0. In order, each other span gets the lowest
// column that this one and the earlier ones leave it. If that would widen the cluster, the cluster
// has its ordinary layout instead, with column 0 and the chosen span's column swapped. If no chosen
// span is in view, this is just `layout`. It takes O(log n) time for each span.
pub fn SpanMap.layout_choosing(self, window: Span<P>, chosen: K?) -> List<Placement<K, P>> {
  claim terminates
  claim never panics except ["deep recursion", corrupt]
  claim before corrupt(_) { not @is_valid() }
  claim if @is_valid() and @layout(window) returns plain { is_rearranged(plain, result) }
  claim if @is_valid() { are_apart(result) }
  claim if @is_valid() { has_column_counts(@entries.values(), window, result) }
  claim if @is_valid() {
    every each in result { each.key != chosen or each.column == 0 }
  }

  claim if @is_valid() and @layout(window) returns plain {
    (any each in plain { each.key == chosen }) or identical(result, plain)
  }

  claim if @is_valid()
      and chosen is some(key)
      and @cluster_of(key) returns some(its)
      and @layout(window) returns plain {
    spares_others(plain, its.extent, result) and every i in 0..plain.size {
      if plain[i].key == key { follows_choice(plain, i, its.extent, result) }
    }
  }

  ordinary = @layout(window)
  proof if @is_valid() { lowest_keeps_apart(ordinary) }
  at = ordinary.find_where(each => each.key == chosen) else return ordinary
  cluster = @cluster_of(ordinary[at].key) else corrupt("each key in view has a span")
  proof if @is_valid() { view_is_uncut(self, window, ordinary, cluster) }
  placements = put_first(ordinary, at, cluster.extent)
  proof if @is_valid() {
    choice_is_first(ordinary, at, cluster.extent, placements)
    choice_spares_others(ordinary, at, cluster.extent, placements)
    choice_keeps_counts(@entries.values(), window, ordinary, at, cluster, placements)
  }

  placements
}

// Moves the span at index `chosen` to column 0. The extent is that of its cluster.
fn put_first<K: Copy + Owned, P: Ordered + Copy + Owned>(
  ordinary: [Placement<K, P>],
  chosen: Int,
  extent: Span<P>,
) -> List<Placement<K, P>> {
  require 0 <= chosen < ordinary.size
  claim if is_by_start(ordinary) and cuts_none(extent, ordinary) {
    follows_choice(ordinary, chosen, extent, result)
  }

  var wanted: List<Placement<K, P>> = copy ordinary
  assign_columns(edit wanted, chosen)
  if wanted.all(each => each.column < each.column_count) { return wanted }

  // A cluster may take no more columns than it's deep, and a swap never needs more.
  swap_with_first(ordinary, extent, ordinary[chosen].column)
}

// Swaps a column with column 0, for the spans in a cluster's extent.
fn swap_with_first<K: Copy + Owned, P: Ordered + Copy + Owned>(
  layout: [Placement<K, P>],
  extent: Span<P>,
  column: Int,
) -> List<Placement<K, P>> {
  claim if cuts_none(extent, layout) { is_swapped(layout, extent, column, result) }

  layout.map(each => {
    is_member = extent.start <= each.span.start < extent.end
    if is_member and each.column == column {
      Placement { ..each, column: 0 }
    } else if is_member and each.column == 0 {
      Placement { ..each, column }
    } else {
      each
    }
  })
}

// Gives the span at index `chosen`, if there is one, column 0. In order, each other span gets the
// lowest column that the chosen one and the earlier ones leave it. The column counts aren't used.
fn assign_columns<K: Owned, P: Ordered + Copy + Owned>(
  edit layout: List<Placement<K, P>>,
  chosen: Int?,
) {
  require chosen is none or (chosen is some(index) and 0 <= index < layout.size)

  spec is_sorted = is_by_start(old layout)

  // These two are only about numbers, so that guards can rest on them (see clusters.stet).
  claim layout.size == (old layout).size
  claim layout.all(each => 0 <= each.column < Int.max_value())

  claim is_rearranged(old layout, layout)
  claim if is_sorted { are_lowest(layout, chosen) }

  if layout.is_empty() { return }
  reserved = chosen.map(at => layout[at].span)

  // A span may have to pass over column 0 while it's free, so that one is kept out of the heaps.
  var first_is_free_from = layout[0].span.start, rest = Columns<P> { held: Heap(), free: Heap() }
  for at in 0..layout.size {
    invariant layout.size == (old layout).size
    invariant every i in 0..at { 0 <= layout[i].column < Int.max_value() }
    invariant is_rearranged(old layout, layout)
    invariant if is_sorted {
      rest.is_valid() and every i in 0..at { has_lowest_column(layout, chosen, i) }
    }

    invariant if is_sorted and at < layout.size {
      holds_rest(rest, layout, at) and ends_first_column(layout, at, first_is_free_from)
    }

    span = layout[at].span
    is_in_the_way = reserved is some(other) and other.start < span.end and span.start < other.end
    spec before = layout
    if at == chosen or (first_is_free_from <= span.start and not is_in_the_way) {
      first_is_free_from = span.end
      layout[at].column = 0
    } else {
      prove if is_sorted { is_taken(layout, chosen, at, 0) }
      rest.release(span.start)
      prove if is_sorted { holds_rest(rest, layout, at) }
      proof if is_sorted { held_columns_are_taken(rest, layout, chosen, at) }
      column = rest.hold(span.end)
      layout[at].column = column
    }

    prove if is_sorted { has_lowest_column(layout, chosen, at) }
    proof if is_sorted { lowest_columns_stay(before, layout, chosen, at) }
  }
}

// The columns from 1 up that a sweep has used. Each is either held by a span, or free again. Both
// kinds are kept in heaps, so a span takes O(log n) time however many are open.
type Columns<P: Ordered + Copy + Owned> { held: Heap<Hold<P>>, free: Heap<Size> }

// A column, and the end of the span that holds it.
type Hold<P: Ordered + Copy + Owned> { column: Size, end: P }

fn ends_sooner<P: Ordered + Copy + Owned>(a: Hold<P>, b: Hold<P>) -> Bool { a.end < b.end }

fn is_lower(a: Size, b: Size) -> Bool { a < b }

// Frees the columns of the spans that end at or before a point.
fn Columns.release(edit self, point: P) {
  spec before = (old self).held.items()
  claim if (old self).is_valid() {
    @is_valid() and @follows(before, point) and every hold in @held.items() { point < hold.end }
  }

  while @held.peek() is some(first) and first.end <= point {
    decreases @held.size
    invariant if (old self).is_valid() { @is_valid() }
    invariant if (old self).is_valid() { @follows(before, point) }

    @free.push(first.column, is_lower)
    @held.pop(ends_sooner)
  }

  proof heap_root_is_minimum(@held.items(), ends_sooner)
}

// Gives the lowest column that isn't held to a span, until its end.
fn Columns.hold(edit self, end: P) -> Size {
  spec before = (old self).held.items()
  claim is_permutation(@held.items(), before + [Hold { column: result, end }])
  claim if (old self).is_valid() { @is_valid() and result >= 1 }
  claim if (old self).is_valid() {
    (every hold in before { hold.column != result }) and every column in 1..result {
      any hold in before { hold.column == column }
    }
  }

  column = @free.pop(is_lower) else @held.size + 1
  proof if (old self).is_valid() { lower_columns_are_held(old self, column) }
  @held.push(Hold { column, end }, ends_sooner)
  column
}

// The number of columns that each span's cluster takes. A cluster's spans in view are connected
// without the help of those that aren't, so it ends where all the spans so far have ended.
fn column_counts<K: Owned, P: Ordered + Copy + Owned>(layout: [Placement<K, P>]) -> List<Int> {
  require layout.all(each => 0 <= each.column < Int.max_value())
  claim result.size == layout.size
  claim are_widths(layout, result)

  first = layout.first() else return []
  var counts = List<Int>(), count = 0, latest_end = first.span.end
  for at, each in layout {
    invariant counts.size <= at and is_break_at(layout, counts.size)
    invariant every i in counts.size + 1..at { not is_break_at(layout, i) }
    invariant are_widths(layout, counts)
    invariant if at == 0 { count == 0 } else { is_width(layout, counts.size, at, count) }
    invariant every i in 0..at { layout[i].span.end <= latest_end }
    invariant any i in 0..max(at, 1) { layout[i].span.end == latest_end }

    if latest_end <= each.span.start {
      counts.grow_to(at, count)
      count = 0
    }

    count = max(count, each.column + 1)
    latest_end = max(latest_end, each.span.end)
  }

  counts.grow_to(layout.size, count)
  counts
}

fn set_counts<K: Owned, P: Ordered + Copy + Owned>(
  edit layout: List<Placement<K, P>>,
  counts: [Int],
) {
  require counts.size == layout.size
  claim is_recounted(old layout, layout)
  claim every at in 0..layout.size { layout[at].column_count == counts[at] }
  claim if are_widths(old layout, counts) { are_widths(layout, counts) } by {
    widths_stay(old layout, layout, counts)
  }

  claim if are_lowest(old layout, none) { are_lowest(layout, none) } by {
    lowest_columns_stay(old layout, layout, none, layout.size)
  }

  for at in 0..layout.size {
    invariant layout.size == counts.size
    invariant is_recounted(old layout, layout)
    invariant every i in 0..at { layout[i].column_count == counts[i] }

    layout[at].column_count = counts[at]
  }
}
