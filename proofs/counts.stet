// Why the slots between two breaks are a cluster's spans in view, and take as many columns as they
// are deep.
part of clusters

// Whether all the slots before this one have ended when it starts.
spec fn is_break_at<P: Ordered + Copy + Owned>(slots: [Slot<P>], at: Int) -> Bool {
  require 0 <= at <= slots.size

  at == slots.size or every i in 0..at { slots[i].span.end <= slots[at].span.start }
}

spec fn is_group<P: Ordered + Copy + Owned>(slots: [Slot<P>], first: Int, last: Int) -> Bool {
  0 <= first < last <= slots.size
    and is_break_at(slots, first)
    and is_break_at(slots, last)
    and every at in first + 1..last { not is_break_at(slots, at) }
}

// Whether a count is one more than the highest column among some slots.
spec fn is_width<P: Ordered + Copy + Owned>(
  slots: [Slot<P>],
  first: Int,
  last: Int,
  count: Int,
) -> Bool {
  require 0 <= first, last <= slots.size

  (every i in first..last { slots[i].column < count })
    and any i in first..last { slots[i].column == count - 1 }
}

// Whether each group that the counts cover has its width as its count.
spec fn are_widths<P: Ordered + Copy + Owned>(slots: [Slot<P>], counts: [Int]) -> Bool {
  opaque

  every last in 0..=counts.size {
    every first in 0..last {
      if is_group(slots, first, last) {
        every at in first..last { is_width(slots, first, last, counts[at]) }
      }
    }
  }
}

// Whether the slots are just the spans in view, by their starts.
spec fn shows_view<P: Ordered + Copy + Owned>(
  entries: [Entry<P>],
  window: Span<P>,
  slots: [Slot<P>],
) -> Bool {
  (every j in 0..slots.size {
    every i in 0..j { slots[i].span.start <= slots[j].span.start }
  })
    and (every slot in slots {
      slot.span.start < slot.span.end
        and is_in_view(slot.span, window)
        and has_span(entries, slot.span)
    })
    and every entry in entries {
      if is_in_view(entry.span, window) {
        any slot in slots { slot.span == entry.span }
      }
    }
}

// Whether as many slots as spans are open at each point of a window.
spec fn has_depths<P: Ordered + Copy + Owned>(
  entries: [Entry<P>],
  window: Span<P>,
  slots: [Slot<P>],
) -> Bool {
  every point: P {
    if covers(window, point) {
      slots.count(slot => covers(slot.span, point)) == open_at(entries, point)
    }
  }
}

// Whether the slots from `first` up to `last` are just those that lie in an extent.
spec fn fills<P: Ordered + Copy + Owned>(
  slots: [Slot<P>],
  first: Int,
  last: Int,
  extent: Span<P>,
) -> Bool {
  0 <= first < last <= slots.size and every at in 0..slots.size {
    if at < first {
      slots[at].span.end <= extent.start
    } else if at < last {
      is_within(slots[at].span, extent)
    } else {
      extent.end <= slots[at].span.start
    }
  }
}

spec fn slots_before<P: Ordered + Copy + Owned>(slots: [Slot<P>], point: P) -> Int {
  slots.find_where(slot => point <= slot.span.start) else slots.size
}

proof fn extent_is_filled<P: Ordered + Copy + Owned>(
  entries: [Entry<P>],
  window: Span<P>,
  slots: [Slot<P>],
  extent: Span<P>,
  at: Int,
) {
  require shows_view(entries, window, slots), is_extent(entries, extent)
  require 0 <= at < slots.size, is_within(slots[at].span, extent)

  spec first = slots_before(slots, extent.start)
  spec last = slots_before(slots, extent.end)
  claim first <= at < last and fills(slots, first, last, extent)

  prove every slot in slots {
    if overlap(slot.span, extent) { is_within(slot.span, extent) }
  }
}

// A break between two of a cluster's slots would lie inside the window. So the span that bridges it
// would be in view too.
proof fn cluster_is_group<P: Ordered + Copy + Owned>(
  entries: [Entry<P>],
  window: Span<P>,
  slots: [Slot<P>],
  extent: Span<P>,
  first: Int,
  last: Int,
) {
  require shows_view(entries, window, slots), is_extent(entries, extent)
  require fills(slots, first, last, extent)
  claim is_group(slots, first, last)

  prove every at in first + 1..last { not is_break_at(slots, at) } by {
    spec point = slots[at].span.start
    if slots[at - 1].span.end <= point {
      prove window.start < point < window.end and is_bridged(entries, point)
    }
  }
}

// The slots that are open at a point all have different columns.
proof fn depth_fits<P: Ordered + Copy + Owned>(slots: [Slot<P>], point: P, count: Int) {
  require are_lowest(slots), count >= 0
  require every slot in slots {
    if covers(slot.span, point) { slot.column < count }
  }

  claim slots.count(slot => covers(slot.span, point)) <= count

  pigeonhole_in_range(slots.filter(slot => covers(slot.span, point)), slot => slot.column, 0, count)
}

// Where a slot comes into view, each column up to its own is held by a slot that's open.
proof fn column_is_needed<P: Ordered + Copy + Owned>(
  entries: [Entry<P>],
  window: Span<P>,
  slots: [Slot<P>],
  at: Int,
) {
  require shows_view(entries, window, slots), are_lowest(slots), 0 <= at < slots.size

  spec point = max(slots[at].span.start, window.start)
  claim slots.count(slot => covers(slot.span, point)) > slots[at].column

  columns_are_counted(slots, point, slots[at].column + 1)
}

proof fn columns_are_counted<P: Ordered + Copy + Owned>(slots: [Slot<P>], point: P, count: Int) {
  require every column in 0..count {
    any slot in slots { covers(slot.span, point) and slot.column == column }
  }

  claim slots.count(slot => covers(slot.span, point)) >= count

  spec open = slots.filter(slot => covers(slot.span, point))
  pigeonhole(range_list(0, count), column => column, open.map(slot => Int(slot.column)))
}

proof fn width_is_depth<P: Ordered + Copy + Owned>(
  entries: [Entry<P>],
  window: Span<P>,
  slots: [Slot<P>],
  extent: Span<P>,
  first: Int,
  last: Int,
  count: Int,
) {
  require shows_view(entries, window, slots), has_depths(entries, window, slots), are_lowest(slots)
  require fills(slots, first, last, extent), is_width(slots, first, last, count)

  spec visible = clipped(extent, window)
  claim is_depth(entries, visible, count)

  prove every point: P {
    if covers(visible, point) { open_at(entries, point) <= count }
  } by {
    depth_fits(slots, point, count)
  }

  prove every at in first..last {
    any point: P {
      covers(visible, point) and open_at(entries, point) > slots[at].column
    }
  } by {
    column_is_needed(entries, window, slots, at)
    spec point = max(slots[at].span.start, window.start)
    prove covers(visible, point) and open_at(entries, point) > slots[at].column
  }
}

proof fn keys_show_view<K: Key + Copy + Owned, P: Ordered + Copy + Owned>(
  map: SpanMap<K, P>,
  window: Span<P>,
  keys: [K],
  slots: [Slot<P>],
) {
  require map.is_valid(), map.lists_view(window, keys), slots.size == keys.size
  require every at in 0..keys.size { map.get(keys[at]) == slots[at].span }

  spec entries = map.entries.values()
  claim shows_view(entries, window, slots) and has_depths(entries, window, slots)

  prove every point: P {
    if covers(window, point) {
      slots.count(slot => covers(slot.span, point)) == open_at(entries, point)
    }
  } by {
    keys_count_spans(map, keys, point)
    slots_count_keys(map, keys, slots, point)
  }
}

proof fn slots_count_keys<K: Key + Copy + Owned, P: Ordered + Copy + Owned>(
  map: SpanMap<K, P>,
  keys: [K],
  slots: [Slot<P>],
  point: P,
) {
  require slots.size == keys.size
  require every at in 0..keys.size {
    map.is_open(keys[at], point) == covers(slots[at].span, point)
  }

  claim slots.count(slot => covers(slot.span, point)) == keys.count(key => map.is_open(key, point))

  if not keys.is_empty() {
    slots_count_keys(map, keys[..keys.size - 1], slots[..keys.size - 1], point)
  }
}

proof fn count_is_depth<K: Owned, P: Ordered + Copy + Owned>(
  entries: [Entry<P>],
  window: Span<P>,
  layout: [Placement<K, P>],
  slots: [Slot<P>],
  counts: [Int],
  extent: Span<P>,
  at: Int,
) {
  require shows_view(entries, window, slots), has_depths(entries, window, slots), are_lowest(slots)
  require has_slots(layout, slots), counts.size == slots.size, are_widths(slots, counts)
  require 0 <= at < slots.size, is_extent(entries, extent), is_within(layout[at].span, extent)
  claim is_depth(entries, clipped(extent, window), counts[at])
  claim takes_columns(layout, extent, counts[at])

  spec first = slots_before(slots, extent.start)
  spec last = slots_before(slots, extent.end)

  // An extent cuts no span, so its slots come one after another.
  extent_is_filled(entries, window, slots, extent, at)
  cluster_is_group(entries, window, slots, extent, first, last)
  width_is_depth(entries, window, slots, extent, first, last, counts[at])
}

proof fn layout_is_counted<K: Owned, P: Ordered + Copy + Owned>(
  entries: [Entry<P>],
  window: Span<P>,
  layout: [Placement<K, P>],
  slots: [Slot<P>],
  counts: [Int],
) {
  require shows_view(entries, window, slots), has_depths(entries, window, slots), are_lowest(slots)
  require has_slots(layout, slots), counts.size == slots.size, are_widths(slots, counts)
  require every at in 0..layout.size { layout[at].column_count == counts[at] }
  claim has_column_counts(entries, window, layout)

  prove every extent: Span<P> {
    if is_extent(entries, extent) { counts_cluster(entries, window, layout, extent) }
  } by {
    prove every at in 0..layout.size {
      if is_within(layout[at].span, extent) {
        is_depth(entries, clipped(extent, window), counts[at])
          and takes_columns(layout, extent, counts[at])
      }
    } by {
      count_is_depth(entries, window, layout, slots, counts, extent, at)
    }
  }
}
