// Why the starts that a search of the tree finds name the right spans, in order.
part of clusters

proof fn starts_are_in_window<P: Ordered + Copy + Owned>(
  items: [Endpoint<P>],
  window: Span<P>,
  first: Int,
  last: Int,
) {
  spec starts = tree.starts_between(items, first, last)

  require is_ordered(items), every item in items { item.serial >= 0 }
  require is_gap_for(items, Endpoint.before_starts(window.start), first)
  require is_gap_for(items, Endpoint.before_starts(window.end), last)

  claim is_ordered(starts)
  claim every item in starts {
    items.has(item) and item.is_start and covers(window, item.point)
  }

  claim every item in items {
    if item.is_start and covers(window, item.point) { starts.has(item) }
  }
}

// Whether a start's serial number leads to a key, and that key's span to the start.
spec fn SpanMap.is_named(self, start: Endpoint<P>) -> Bool {
  @keys_by_serial.get(start.serial) is some(key)
    and @entries.get(key) is some(entry)
    and entry.opening() == start
}

proof fn starts_name_keys<K: Key + Copy + Owned, P: Ordered + Copy + Owned>(
  map: SpanMap<K, P>,
  window: Span<P>,
  first: Int,
  last: Int,
) {
  spec items = map.endpoints.items()
  spec starts = tree.starts_between(items, first, last)

  require map.is_valid()
  require is_gap_for(items, Endpoint.before_starts(window.start), first)
  require is_gap_for(items, Endpoint.before_starts(window.end), last)

  claim is_ordered(starts)
  claim every start in starts { map.is_named(start) and covers(window, start.point) }
  claim every _, entry in map.entries {
    if covers(window, entry.span.start) { starts.has(entry.opening()) }
  }

  has_both_ends(items, map.entries.values())
  starts_are_in_window(items, window, first, last)
}

proof fn late_ends_are_found<P: Ordered + Copy + Owned>(
  items: [Endpoint<P>],
  bound: Endpoint<P>,
  gap: Int,
  point: P,
) {
  spec starts = tree.starts_ending_after(items, gap, point)

  require is_ordered(items), is_gap_for(items, bound, gap)

  claim is_ordered(starts)
  claim every item in starts { items.has(item) and item < bound and item.opens_past(point) }
  claim every item in items {
    if item < bound and item.opens_past(point) { starts.has(item) }
  }
}

proof fn late_ends_name_keys<K: Key + Copy + Owned, P: Ordered + Copy + Owned>(
  map: SpanMap<K, P>,
  bound: Endpoint<P>,
  gap: Int,
  point: P,
) {
  spec items = map.endpoints.items()
  spec starts = tree.starts_ending_after(items, gap, point)

  require map.is_valid(), is_gap_for(items, bound, gap)

  claim is_ordered(starts)
  claim every start in starts {
    map.is_named(start) and start < bound and point < start.span_end
  }

  claim every _, entry in map.entries {
    if entry.opening() < bound and point < entry.span.end { starts.has(entry.opening()) }
  }

  has_both_ends(items, map.entries.values())
  late_ends_are_found(items, bound, gap, point)
}

// A list that has each open span's key just once has as many open keys as the depth.
proof fn keys_count_spans<K: Key + Copy + Owned, P: Ordered + Copy + Owned>(
  map: SpanMap<K, P>,
  keys: [K],
  point: P,
) {
  require map.are_in_order(keys)
  require every key, entry in map.entries {
    if covers(entry.span, point) { keys.has(key) }
  }

  claim keys.count(key => map.is_open(key, point)) == open_at(map.entries.values(), point)

  spec listed = keys.filter(key => map.is_open(key, point))
  spec stored = map.entries.keys().filter(key => map.is_open(key, point))
  prove stored.size == open_at(map.entries.values(), point)
  pigeonhole(listed, key => key, stored)
  pigeonhole(stored, key => key, listed)
}
