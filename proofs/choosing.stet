// Why a layout still keeps its rules when a span is chosen.
part of clusters

// Whether each span lies either in an extent or clear of it.
spec fn cuts_none<K: Owned, P: Ordered + Owned>(
  extent: Span<P>,
  layout: [Placement<K, P>],
) -> Bool {
  every each in layout {
    each.span.start < each.span.end
      and (is_within(each.span, extent) or not overlap(each.span, extent))
  }
}

proof fn lowest_keeps_apart<K: Owned, P: Ordered + Owned>(layout: [Placement<K, P>]) {
  require are_lowest(layout, none)
  claim are_apart(layout)
}

proof fn choice_is_first<K: Owned, P: Ordered + Owned>(
  ordinary: [Placement<K, P>],
  chosen: Int,
  extent: Span<P>,
  layout: [Placement<K, P>],
) {
  require 0 <= chosen < ordinary.size, is_within(ordinary[chosen].span, extent)
  require are_lowest(ordinary, none), cuts_none(extent, ordinary)
  require follows_choice(ordinary, chosen, extent, layout)
  claim is_rearranged(ordinary, layout) and layout[chosen].column == 0 and are_apart(layout)
}

proof fn view_is_uncut<K: Key + Copy + Owned, P: Ordered + Copy + Owned>(
  map: SpanMap<K, P>,
  window: Span<P>,
  layout: [Placement<K, P>],
  cluster: Cluster<P>,
) {
  require map.is_valid(), map.lists_view(window, layout.map(each => each.key))
  require every each in layout { map.get(each.key) == each.span }
  require is_cluster(map.entries.values(), cluster)
  claim is_by_start(layout) and cuts_none(cluster.extent, layout)
  claim every j in 0..layout.size {
    every i in 0..j { layout[i].key != layout[j].key }
  }
}

// A span outside the extent overlaps none inside it, so the same columns are taken as before.
proof fn room_spares_others<K: Owned, P: Ordered + Owned>(
  ordinary: [Placement<K, P>],
  chosen: Int,
  extent: Span<P>,
  layout: [Placement<K, P>],
  count: Int,
) {
  require is_rearranged(ordinary, layout), are_lowest(layout, chosen), 0 <= count <= layout.size
  require 0 <= chosen < layout.size
  require are_lowest(ordinary, none), cuts_none(extent, ordinary)
  require is_within(ordinary[chosen].span, extent)
  claim every at in 0..count {
    is_within(ordinary[at].span, extent) or layout[at].column == ordinary[at].column
  }

  decreases count

  if count > 0 {
    room_spares_others(ordinary, chosen, extent, layout, count - 1)
  }
}

proof fn choice_spares_others<K: Owned, P: Ordered + Owned>(
  ordinary: [Placement<K, P>],
  chosen: Int,
  extent: Span<P>,
  layout: [Placement<K, P>],
) {
  require 0 <= chosen < ordinary.size, is_within(ordinary[chosen].span, extent)
  require are_lowest(ordinary, none), cuts_none(extent, ordinary)
  require follows_choice(ordinary, chosen, extent, layout)
  claim spares_others(ordinary, extent, layout)

  if are_lowest(layout, chosen) {
    room_spares_others(ordinary, chosen, extent, layout, layout.size)
  }
}

// Where a span starts, each column up to its own is held by one that's open. However those are
// rearranged, they need as many columns.
proof fn column_is_still_needed<K: Owned, P: Ordered + Owned>(
  ordinary: [Placement<K, P>],
  layout: [Placement<K, P>],
  at: Int,
) {
  require is_rearranged(ordinary, layout), are_apart(layout), is_by_start(ordinary)
  require 0 <= at < ordinary.size, has_lowest_column(ordinary, none, at)

  spec column = ordinary[at].column
  claim any each in layout {
    overlap(each.span, ordinary[at].span) and each.column >= column
  }

  spec open = open_with(ordinary, at)
  spec before = open.map(i => ordinary[i].column)
  spec after = open.map(i => layout[i].column)
  needs_as_many(before, after, column)
}

// The places of a span, and of the earlier ones that overlap it.
spec fn open_with<K: Owned, P: Ordered + Owned>(layout: [Placement<K, P>], at: Int) -> [Int] {
  opaque

  require 0 <= at < layout.size
  claim every i in result { 0 <= i <= at and overlap(layout[i].span, layout[at].span) }
  claim every i in 0..at + 1 {
    if overlap(layout[i].span, layout[at].span) { result.has(i) }
  }

  claim every j in 0..result.size {
    every i in 0..j { result[i] < result[j] }
  }

  range_list(0, at + 1).filter(i => overlap(layout[i].span, layout[at].span))
}

proof fn needs_as_many(before: [Int], after: [Int], highest: Int) {
  require highest >= 0, every column in 0..highest + 1 { before.has(column) }
  require after.size == before.size,
    every j in 0..after.size {
      after[j] >= 0 and every i in 0..j { after[i] != after[j] }
    }

  claim any column in after { column >= highest }

  holds_as_many(before, highest)
  if every column in after { column < highest } {
    pigeonhole_in_range(after, column => column, 0, highest)
  }
}

// Whether each span that has changed column is within its count.
spec fn moves_within_counts<K: Owned, P: Ordered + Owned>(
  ordinary: [Placement<K, P>],
  layout: [Placement<K, P>],
) -> Bool {
  is_rearranged(ordinary, layout) and every at in 0..layout.size {
    layout[at].column == ordinary[at].column or layout[at].column < layout[at].column_count
  }
}

proof fn cluster_keeps_count<K: Owned, P: Ordered + Copy + Owned>(
  entries: [Entry<P>],
  window: Span<P>,
  ordinary: [Placement<K, P>],
  layout: [Placement<K, P>],
  extent: Span<P>,
) {
  require are_lowest(ordinary, none), is_by_start(ordinary), cuts_none(extent, ordinary)
  require counts_cluster(entries, window, ordinary, extent)
  require moves_within_counts(ordinary, layout), are_apart(layout)
  claim counts_cluster(entries, window, layout, extent)

  prove every at in 0..layout.size {
    if is_within(layout[at].span, extent) { takes_columns(layout, extent, layout[at].column_count) }
  } by {
    spec count = ordinary[at].column_count
    spec last = ordinary.find_where(
      each => is_within(each.span, extent) and each.column == count - 1
    ) else never
    column_is_still_needed(ordinary, layout, last)
  }
}

proof fn choice_keeps_counts<K: Owned, P: Ordered + Copy + Owned>(
  entries: [Entry<P>],
  window: Span<P>,
  ordinary: [Placement<K, P>],
  chosen: Int,
  cluster: Cluster<P>,
  layout: [Placement<K, P>],
) {
  require 0 <= chosen < ordinary.size, is_within(ordinary[chosen].span, cluster.extent)
  require is_cluster(entries, cluster), every each in ordinary { has_span(entries, each.span) }
  require are_lowest(ordinary, none),
    is_by_start(ordinary),
    has_column_counts(entries, window, ordinary)
  require follows_choice(ordinary, chosen, cluster.extent, layout), are_apart(layout)
  claim has_column_counts(entries, window, layout)

  prove moves_within_counts(ordinary, layout)
  prove every extent: Span<P> {
    if is_extent(entries, extent) { counts_cluster(entries, window, layout, extent) }
  } by {
    cluster_keeps_count(entries, window, ordinary, layout, extent)
  }
}
