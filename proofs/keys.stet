// Why the starts between two gaps name the spans that start in a window, in order.
part of clusters

proof fn starts_are_in_window<P: Ordered + Copy + Owned>(
  items: [Endpoint<P>],
  window: Span<P>,
  first: Int,
  last: Int,
) {
  spec starts = tree.starts_between(items, first, last)

  require is_ordered(items), every item in items { item.serial >= 0 }
  require is_gap_for(items, Endpoint.before_starts(window.start), first)
  require is_gap_for(items, Endpoint.before_starts(window.end), last)

  claim is_ordered(starts)
  claim every item in starts {
    items.has(item) and item.is_start and covers(window, item.point)
  }

  claim every item in items {
    if item.is_start and covers(window, item.point) { starts.has(item) }
  }
}

// Whether a start's serial number leads to a key, and that key's span to the start.
spec fn SpanMap.is_named(self, start: Endpoint<P>) -> Bool {
  @keys_by_serial.get(start.serial) is some(key)
    and @entries.get(key) is some(entry)
    and entry.opening() == start
}

proof fn starts_name_keys<K: Key + Copy + Owned, P: Ordered + Copy + Owned>(
  map: SpanMap<K, P>,
  window: Span<P>,
  first: Int,
  last: Int,
) {
  spec items = map.endpoints.items()
  spec starts = tree.starts_between(items, first, last)

  require map.is_valid()
  require is_gap_for(items, Endpoint.before_starts(window.start), first)
  require is_gap_for(items, Endpoint.before_starts(window.end), last)

  claim is_ordered(starts)
  claim every start in starts { map.is_named(start) and covers(window, start.point) }
  claim every _, entry in map.entries {
    if covers(window, entry.span.start) { starts.has(entry.opening()) }
  }

  has_both_ends(items, map.entries.values())
  starts_are_in_window(items, window, first, last)
}
