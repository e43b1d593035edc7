// How the endpoints in the tree relate to the spans that they came from.
part of clusters

spec fn Entry.has(self, endpoint: Endpoint<P>) -> Bool {
  endpoint == @opening() or endpoint == @closing()
}

spec fn has_both<P: Ordered + Copy + Owned>(items: [Endpoint<P>], entry: Entry<P>) -> Bool {
  items.has(entry.opening()) and items.has(entry.closing())
}

spec fn has_neither<P: Ordered + Copy + Owned>(items: [Endpoint<P>], entry: Entry<P>) -> Bool {
  not items.has(entry.opening()) and not items.has(entry.closing())
}

spec fn endpoints_of<P: Ordered + Copy + Owned>(entries: [Entry<P>]) -> [Endpoint<P>] {
  entries.map(entry => entry.opening()) + entries.map(entry => entry.closing())
}

// Whether `items` is just the endpoints of these entries, in order.
spec fn is_index_of<P: Ordered + Copy + Owned>(items: [Endpoint<P>], entries: [Entry<P>]) -> Bool {
  is_ordered(items)
    and (every entry in entries { entry.span.start < entry.span.end })
    and every endpoint: Endpoint<P> {
      items.count_of(endpoint) == entries.count(entry => entry.has(endpoint))
    }
}

spec fn is_before_gap<P: Ordered + Copy + Owned>(
  items: [Endpoint<P>],
  endpoint: Endpoint<P>,
  gap: Int,
) -> Bool {
  require 0 <= gap <= items.size

  gap == items.size or endpoint < items[gap]
}

// Whether a span starts before a gap, and ends after it.
spec fn is_open_in<P: Ordered + Copy + Owned>(
  items: [Endpoint<P>],
  entry: Entry<P>,
  gap: Int,
) -> Bool {
  require 0 <= gap <= items.size

  is_before_gap(items, entry.opening(), gap) and not is_before_gap(items, entry.closing(), gap)
}

proof fn counts_endpoints<P: Ordered + Copy + Owned>(entries: [Entry<P>], endpoint: Endpoint<P>) {
  claim endpoints_of(entries).count_of(endpoint) == entries.count(entry => entry.has(endpoint))
}

proof fn is_reordering<P: Ordered + Copy + Owned>(items: [Endpoint<P>], entries: [Entry<P>]) {
  require is_index_of(items, entries)
  claim is_permutation(items, endpoints_of(entries))

  prove every item in items + endpoints_of(entries) {
    items.count_of(item) == endpoints_of(entries).count_of(item)
  } by {
    counts_endpoints(entries, item)
  }
}

proof fn has_no_repeats<P: Ordered + Copy + Owned>(items: [Endpoint<P>]) {
  require is_ordered(items)
  claim every endpoint: Endpoint<P> { items.count_of(endpoint) <= 1 }

  if not items.is_empty() { has_no_repeats(items[..items.size - 1]) }
}

proof fn is_taken_out<P: Ordered + Copy + Owned>(
  items: [Endpoint<P>],
  endpoint: Endpoint<P>,
  index: Int,
) {
  require is_ordered(items), items.has(endpoint), is_gap_for(items, endpoint, index)
  require index < items.size

  spec rest = items[..index] + items[index + 1..]
  claim is_ordered(rest)
  claim every other: Endpoint<P> {
    rest.count_of(other) == items.count_of(other) - Int(other == endpoint)
  }
}

// Replacing one entry swaps its endpoints for those of the new one.
proof fn counts_replaced<P: Ordered + Copy + Owned>(
  before: [Entry<P>],
  after: [Entry<P>],
  at: Int,
) {
  require 0 <= at < before.size, after.size == before.size
  require every i in 0..before.size { i == at or identical(after[i], before[i]) }
  claim every endpoint: Endpoint<P> {
    after.count(entry => entry.has(endpoint)) + Int(before[at].has(endpoint))
      == before.count(entry => entry.has(endpoint)) + Int(after[at].has(endpoint))
  }
}

proof fn level_is_sum<P: Ordered + Copy + Owned>(items: [Endpoint<P>], gap: Int) {
  require is_ordered(items), 0 <= gap <= items.size
  claim level_at(items, gap) == items.sum(item => change_before(items, item, gap))

  sum_same(
    items[..gap],
    item => change_before(items, item, gap),
    item => if item.is_start { 1 } else { -1 },
  )
}

spec fn change_before<P: Ordered + Copy + Owned>(
  items: [Endpoint<P>],
  item: Endpoint<P>,
  gap: Int,
) -> Int {
  require 0 <= gap <= items.size

  if not is_before_gap(items, item, gap) { 0 } else if item.is_start { 1 } else { -1 }
}

proof fn has_both_ends<P: Ordered + Copy + Owned>(items: [Endpoint<P>], entries: [Entry<P>]) {
  require is_index_of(items, entries)
  claim every entry in entries { items.has(entry.opening()) and items.has(entry.closing()) }
  claim every item in items {
    any entry in entries { item == entry.opening() or item == entry.closing() }
  }
}

proof fn level_counts_spans<P: Ordered + Copy + Owned>(
  items: [Endpoint<P>],
  entries: [Entry<P>],
  gap: Int,
) {
  require is_index_of(items, entries), 0 <= gap <= items.size
  claim level_at(items, gap) == entries.count(entry => is_open_in(items, entry, gap))

  level_is_sum(items, gap)
  is_reordering(items, entries)

  // Added up a span at a time, a start and an end cancel unless the gap lies between them.
  permutation_sum(items, endpoints_of(entries), item => change_before(items, item, gap))
}

proof fn level_is_depth<P: Ordered + Copy + Owned>(
  items: [Endpoint<P>],
  entries: [Entry<P>],
  point: P,
  gap: Int,
) {
  require is_index_of(items, entries)
  require is_gap_for(items, Endpoint.after_starts(point), gap)
  claim level_at(items, gap) == open_at(entries, point)

  level_counts_spans(items, entries, gap)

  // Tuple points need this step, though Int points don't.
  prove every entry in entries { is_open_in(items, entry, gap) == covers(entry.span, point) }
}

// A serial number belongs to one key, and one that hasn't been given out isn't in the tree.
proof fn serials_are_unique<K: Key + Copy + Owned, P: Ordered + Copy + Owned>(
  map: SpanMap<K, P>,
  key: K,
) {
  require map.is_valid()
  claim every item in map.endpoints.items() { item.serial < map.next_serial }
  claim if map.entries.get(key) is some(entry) {
    every item in map.endpoints.items() {
      if item.serial == entry.serial { entry.has(item) }
    }
  }

  has_both_ends(map.endpoints.items(), map.entries.values())
}
