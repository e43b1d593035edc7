// Why the starts that a search of the tree finds name the right spans, in order.
part of clusters

// Whether a start's serial number leads to a key, and that key's span to the start.
spec fn SpanMap.is_named(self, start: Endpoint<P>) -> Bool {
  @keys_by_serial.get(start.serial) is some(key)
    and @entries.get(key) is some(entry)
    and entry.opening() == start
}

// Either search of the tree keeps the endpoints' order. A caller could prove that, but only slowly.
proof fn searches_keep_order<P: Ordered + Copy + Owned>(
  items: [Endpoint<P>],
  first: Int,
  last: Int,
  point: P,
) {
  require is_ordered(items)
  claim is_ordered(tree.starts_between(items, first, last))
  claim is_ordered(tree.starts_ending_after(items, last, point))
}

// Each listing finds the starts that pass some test. Each of those names a key, and no key whose
// start passes is left out.
proof fn starts_name_keys<K: Key + Copy + Owned, P: Ordered + Copy + Owned>(
  map: SpanMap<K, P>,
  starts: [Endpoint<P>],
  is_wanted: fn(Endpoint<P>) -> Bool,
) {
  spec items = map.endpoints.items()

  require map.is_valid(), is_ordered(starts)
  require every start in starts { items.has(start) and start.is_start and is_wanted(start) }
  require every item in items {
    if item.is_start and is_wanted(item) { starts.has(item) }
  }

  claim every start in starts { map.is_named(start) and is_wanted(start) }
  claim every _, entry in map.entries {
    if is_wanted(entry.opening()) { starts.has(entry.opening()) }
  }

  has_both_ends(items, map.entries.values())
}

// A list that has each open span's key just once has as many open keys as the depth.
proof fn keys_count_spans<K: Key + Copy + Owned, P: Ordered + Copy + Owned>(
  map: SpanMap<K, P>,
  keys: [K],
  point: P,
) {
  require map.are_in_order(keys)
  require every key, entry in map.entries {
    if covers(entry.span, point) { keys.has(key) }
  }

  claim keys.count(key => map.is_open(key, point)) == open_at(map.entries.values(), point)

  spec listed = keys.filter(key => map.is_open(key, point))
  spec stored = map.entries.keys().filter(key => map.is_open(key, point))
  prove stored.size == open_at(map.entries.values(), point)
  pigeonhole(listed, key => key, stored)
  pigeonhole(stored, key => key, listed)
}
