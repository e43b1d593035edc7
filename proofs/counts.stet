// Why a layout's spans between two breaks are those of a cluster that are in view, and take as many
// columns as they are deep.
part of clusters

// Whether all the spans before this one have ended when it starts.
spec fn is_break_at<K: Owned, P: Ordered + Copy + Owned>(
  layout: [Placement<K, P>],
  at: Int,
) -> Bool {
  require 0 <= at <= layout.size

  at == layout.size or every i in 0..at { layout[i].span.end <= layout[at].span.start }
}

spec fn is_group<K: Owned, P: Ordered + Copy + Owned>(
  layout: [Placement<K, P>],
  first: Int,
  last: Int,
) -> Bool {
  0 <= first < last <= layout.size
    and is_break_at(layout, first)
    and is_break_at(layout, last)
    and every at in first + 1..last { not is_break_at(layout, at) }
}

// Whether a count is one more than the highest column among some spans.
spec fn is_width<K: Owned, P: Ordered + Copy + Owned>(
  layout: [Placement<K, P>],
  first: Int,
  last: Int,
  count: Int,
) -> Bool {
  require 0 <= first, last <= layout.size

  (every i in first..last { layout[i].column < count })
    and any i in first..last { layout[i].column == count - 1 }
}

// Whether each group that the counts cover has its width as its count.
spec fn are_widths<K: Owned, P: Ordered + Copy + Owned>(
  layout: [Placement<K, P>],
  counts: [Int],
) -> Bool {
  opaque

  every last in 0..=counts.size {
    every first in 0..last {
      if is_group(layout, first, last) {
        every at in first..last { is_width(layout, first, last, counts[at]) }
      }
    }
  }
}

// Whether a layout has just the spans in view, by their starts.
spec fn shows_view<K: Owned, P: Ordered + Copy + Owned>(
  entries: [Entry<P>],
  window: Span<P>,
  layout: [Placement<K, P>],
) -> Bool {
  is_by_start(layout)
    and (every each in layout {
      is_in_view(each.span, window) and has_span(entries, each.span)
    })
    and every entry in entries {
      if is_in_view(entry.span, window) {
        any each in layout { each.span == entry.span }
      }
    }
}

// Whether a layout has as many spans open as the map does, at each point of a window.
spec fn has_depths<K: Owned, P: Ordered + Copy + Owned>(
  entries: [Entry<P>],
  window: Span<P>,
  layout: [Placement<K, P>],
) -> Bool {
  every point: P {
    if covers(window, point) {
      layout.count(each => covers(each.span, point)) == open_at(entries, point)
    }
  }
}

// Whether the spans from `first` up to `last` are just those that lie in an extent.
spec fn fills<K: Owned, P: Ordered + Copy + Owned>(
  layout: [Placement<K, P>],
  first: Int,
  last: Int,
  extent: Span<P>,
) -> Bool {
  0 <= first < last <= layout.size and every at in 0..layout.size {
    if at < first {
      layout[at].span.end <= extent.start
    } else if at < last {
      is_within(layout[at].span, extent)
    } else {
      extent.end <= layout[at].span.start
    }
  }
}

spec fn count_starting_before<K: Owned, P: Ordered + Copy + Owned>(
  layout: [Placement<K, P>],
  point: P,
) -> Int {
  layout.find_where(each => point <= each.span.start) else layout.size
}

proof fn extent_is_filled<K: Owned, P: Ordered + Copy + Owned>(
  entries: [Entry<P>],
  window: Span<P>,
  layout: [Placement<K, P>],
  extent: Span<P>,
  at: Int,
) {
  require shows_view(entries, window, layout), is_extent(entries, extent)
  require 0 <= at < layout.size, is_within(layout[at].span, extent)

  spec first = count_starting_before(layout, extent.start)
  spec last = count_starting_before(layout, extent.end)
  claim first <= at < last and fills(layout, first, last, extent)
}

// A break between two of a cluster's spans would lie inside the window. So the span that bridges it
// would be in view too.
proof fn cluster_is_group<K: Owned, P: Ordered + Copy + Owned>(
  entries: [Entry<P>],
  window: Span<P>,
  layout: [Placement<K, P>],
  extent: Span<P>,
  first: Int,
  last: Int,
) {
  require shows_view(entries, window, layout), is_extent(entries, extent)
  require fills(layout, first, last, extent)
  claim is_group(layout, first, last)

  prove every at in first + 1..last { not is_break_at(layout, at) } by {
    spec point = layout[at].span.start
    if layout[at - 1].span.end <= point {
      prove window.start < point < window.end and is_bridged(entries, point)
    }
  }
}

// The spans that are open at a point all have different columns.
proof fn depth_fits<K: Owned, P: Ordered + Copy + Owned>(
  layout: [Placement<K, P>],
  point: P,
  count: Int,
) {
  require are_lowest(layout, none), count >= 0
  require every each in layout {
    if covers(each.span, point) { each.column < count }
  }

  claim layout.count(each => covers(each.span, point)) <= count

  pigeonhole_in_range(
    layout.filter(each => covers(each.span, point)),
    each => each.column,
    0,
    count,
  )
}

// Where a span comes into view, each column up to its own is held by a span that's open.
proof fn column_is_needed<K: Owned, P: Ordered + Copy + Owned>(
  window: Span<P>,
  layout: [Placement<K, P>],
  at: Int,
) {
  require is_by_start(layout), every each in layout { is_in_view(each.span, window) }
  require 0 <= at < layout.size, has_lowest_column(layout, none, at)

  spec point = max(layout[at].span.start, window.start)
  claim layout.count(each => covers(each.span, point)) > layout[at].column

  spec highest = layout[at].column
  spec open = layout.filter(each => covers(each.span, point))
  spec held = open.map(each => each.column)
  holds_as_many(held, highest)
}

// A list that has each column from 0 to the highest has at least as many items.
proof fn holds_as_many(columns: [Int], highest: Int) {
  require every column in 0..highest + 1 { columns.has(column) }
  claim columns.size > highest

  pigeonhole(range_list(0, highest + 1), column => column, columns)
}

proof fn width_is_depth<K: Owned, P: Ordered + Copy + Owned>(
  entries: [Entry<P>],
  window: Span<P>,
  layout: [Placement<K, P>],
  extent: Span<P>,
  first: Int,
  last: Int,
  count: Int,
) {
  require shows_view(entries, window, layout),
    has_depths(entries, window, layout),
    are_lowest(layout, none)
  require fills(layout, first, last, extent), is_width(layout, first, last, count)

  spec visible = clipped(extent, window)
  claim is_depth(entries, visible, count)

  prove every point: P {
    if covers(visible, point) { open_at(entries, point) <= count }
  } by {
    depth_fits(layout, point, count)
  }

  prove every at in first..last {
    any point: P {
      covers(visible, point) and open_at(entries, point) > layout[at].column
    }
  } by {
    column_is_needed(window, layout, at)
    spec point = max(layout[at].span.start, window.start)
    prove covers(visible, point) and open_at(entries, point) > layout[at].column
  }
}

proof fn keys_show_view<K: Key + Copy + Owned, P: Ordered + Copy + Owned>(
  map: SpanMap<K, P>,
  window: Span<P>,
  keys: [K],
  layout: [Placement<K, P>],
) {
  require map.is_valid(), map.lists_view(window, keys), layout.size == keys.size
  require every at in 0..keys.size { map.get(keys[at]) == layout[at].span }

  spec entries = map.entries.values()
  claim shows_view(entries, window, layout) and has_depths(entries, window, layout)

  prove every point: P {
    if covers(window, point) {
      layout.count(each => covers(each.span, point)) == open_at(entries, point)
    }
  } by {
    keys_count_spans(map, keys, point)
    layout_counts_keys(map, keys, layout, point)
  }
}

proof fn layout_counts_keys<K: Key + Copy + Owned, P: Ordered + Copy + Owned>(
  map: SpanMap<K, P>,
  keys: [K],
  layout: [Placement<K, P>],
  point: P,
) {
  require layout.size == keys.size
  require every at in 0..keys.size {
    map.is_open(keys[at], point) == covers(layout[at].span, point)
  }

  claim layout.count(each => covers(each.span, point)) == keys.count(key => map.is_open(key, point))

  if not keys.is_empty() {
    layout_counts_keys(map, keys[..keys.size - 1], layout[..keys.size - 1], point)
  }
}

proof fn count_is_depth<K: Owned, P: Ordered + Copy + Owned>(
  entries: [Entry<P>],
  window: Span<P>,
  layout: [Placement<K, P>],
  counts: [Int],
  extent: Span<P>,
  at: Int,
) {
  require shows_view(entries, window, layout), has_depths(entries, window, layout)
  require are_lowest(layout, none), counts.size == layout.size, are_widths(layout, counts)
  require 0 <= at < layout.size, is_extent(entries, extent), is_within(layout[at].span, extent)
  claim is_depth(entries, clipped(extent, window), counts[at])
  claim takes_columns(layout, extent, counts[at])

  spec first = count_starting_before(layout, extent.start)
  spec last = count_starting_before(layout, extent.end)

  // An extent cuts no span, so its spans come one after another.
  extent_is_filled(entries, window, layout, extent, at)
  cluster_is_group(entries, window, layout, extent, first, last)
  width_is_depth(entries, window, layout, extent, first, last, counts[at])
}

proof fn layout_is_counted<K: Owned, P: Ordered + Copy + Owned>(
  entries: [Entry<P>],
  window: Span<P>,
  layout: [Placement<K, P>],
  counts: [Int],
) {
  require shows_view(entries, window, layout), has_depths(entries, window, layout)
  require are_lowest(layout, none), counts.size == layout.size, are_widths(layout, counts)
  require every at in 0..layout.size { layout[at].column_count == counts[at] }
  claim has_column_counts(entries, window, layout)

  prove every extent: Span<P> {
    if is_extent(entries, extent) { counts_cluster(entries, window, layout, extent) }
  } by {
    prove every at in 0..layout.size {
      if is_within(layout[at].span, extent) {
        is_depth(entries, clipped(extent, window), counts[at])
          and takes_columns(layout, extent, counts[at])
      }
    } by {
      count_is_depth(entries, window, layout, counts, extent, at)
    }
  }
}

// Whether two layouts differ only in their column counts.
spec fn is_recounted<K: Owned, P: Ordered + Owned>(
  before: [Placement<K, P>],
  after: [Placement<K, P>],
) -> Bool {
  agree_before(before, after, before.size)
    and every at in 0..before.size { identical(before[at].key, after[at].key) }
}

// The widths don't depend on the counts that a layout holds.
proof fn widths_stay<K: Owned, P: Ordered + Copy + Owned>(
  before: [Placement<K, P>],
  after: [Placement<K, P>],
  counts: [Int],
) {
  require agree_before(before, after, before.size), are_widths(before, counts)
  claim are_widths(after, counts)
}
