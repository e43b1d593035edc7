// Why each piece of a preview is a cluster of the other spans: it's a run in the list of endpoints
// that the removal would leave.
part of clusters

// Whether a span's start is just before the gap `opened`, and its end just after the gap `closing`.
spec fn is_placed<P: Ordered + Copy + Owned>(
  items: [Endpoint<P>],
  entry: Entry<P>,
  opened: Int,
  closing: Int,
) -> Bool {
  0 < opened <= closing < items.size
    and items[opened - 1] == entry.opening()
    and items[closing] == entry.closing()
}

spec fn level_without<P: Ordered + Copy + Owned>(
  items: [Endpoint<P>],
  opened: Int,
  closing: Int,
  gap: Int,
) -> Int {
  require 0 <= gap <= items.size

  level_at(items, gap) - Int(opened <= gap <= closing)
}

spec fn items_without<P: Ordered + Copy + Owned>(
  items: [Endpoint<P>],
  opened: Int,
  closing: Int,
) -> [Endpoint<P>] {
  require 0 < opened <= closing < items.size

  items[..opened - 1] + items[opened..closing] + items[closing + 1..]
}

// Where a gap would be once those two endpoints had gone.
spec fn gap_without(opened: Int, closing: Int, gap: Int) -> Int {
  gap - Int(gap >= opened) - Int(gap > closing)
}

// A run of the lowered levels, which reaches into the span, and neither begins nor ends with it.
spec fn is_piece<P: Ordered + Copy + Owned>(
  items: [Endpoint<P>],
  opened: Int,
  closing: Int,
  first: Int,
  last: Int,
) -> Bool {
  0 <= first < last <= items.size
    and first < closing
    and first != opened - 1
    and last > opened
    and last != closing + 1
    and level_without(items, opened, closing, first) == 0
    and level_without(items, opened, closing, last) == 0
    and every gap in first + 1..last { level_without(items, opened, closing, gap) > 0 }
}

spec fn is_highest_without<P: Ordered + Copy + Owned>(
  items: [Endpoint<P>],
  opened: Int,
  closing: Int,
  first: Int,
  last: Int,
  level: Int,
) -> Bool {
  require 0 <= first, last <= items.size

  (every gap in first..=last { level_without(items, opened, closing, gap) <= level })
    and any gap in first..=last { level_without(items, opened, closing, gap) == level }
}

proof fn span_is_placed<P: Ordered + Copy + Owned>(
  items: [Endpoint<P>],
  entries: [Entry<P>],
  entry: Entry<P>,
  opened: Int,
  closing: Int,
) {
  require is_index_of(items, entries), entries.has(entry)
  require is_gap_for(items, entry.opening(), opened - 1),
    is_gap_for(items, entry.closing(), closing)
  claim is_placed(items, entry, opened, closing)
  claim every gap in opened..=closing { level_at(items, gap) > 0 } by {
    open_spans(items, entries, gap)
  }

  claim level_at(items, opened) == level_at(items, opened - 1) + 1
  claim level_at(items, closing) == level_at(items, closing + 1) + 1
}

proof fn counts_others<P: Ordered + Copy + Owned>(
  entries: [Entry<P>],
  entry: Entry<P>,
  endpoint: Endpoint<P>,
) {
  claim entries.count(each => each.has(endpoint))
    == without(entries, entry).count(each => each.has(endpoint))
      + if entry.has(endpoint) { entries.count_of(entry) } else { 0 }
}

proof fn rest_is_indexed<P: Ordered + Copy + Owned>(
  items: [Endpoint<P>],
  entries: [Entry<P>],
  entry: Entry<P>,
  opened: Int,
  closing: Int,
) {
  require is_index_of(items, entries), entries.has(entry), is_placed(items, entry, opened, closing)

  spec rest = items_without(items, opened, closing)
  claim is_index_of(rest, without(entries, entry))
}

proof fn level_is_lowered<P: Ordered + Copy + Owned>(
  items: [Endpoint<P>],
  entry: Entry<P>,
  opened: Int,
  closing: Int,
  gap: Int,
) {
  require is_placed(items, entry, opened, closing), 0 <= gap <= items.size

  spec rest = items_without(items, opened, closing)
  claim level_at(rest, gap_without(opened, closing, gap))
    == level_without(items, opened, closing, gap)

  decreases gap

  if gap > 0 { level_is_lowered(items, entry, opened, closing, gap - 1) }
}

proof fn piece_is_run<P: Ordered + Copy + Owned>(
  items: [Endpoint<P>],
  entry: Entry<P>,
  opened: Int,
  closing: Int,
  first: Int,
  last: Int,
) {
  require is_placed(items, entry, opened, closing), is_piece(items, opened, closing, first, last)

  spec rest = items_without(items, opened, closing)
  spec from = gap_without(opened, closing, first)
  spec to = gap_without(opened, closing, last)
  claim is_run(rest, from, to)
  claim rest[from] == items[first] and rest[to - 1] == items[last - 1]

  prove every gap in from + 1..to { level_at(rest, gap) > 0 } by {
    level_is_lowered(items, entry, opened, closing, gap + Int(gap >= opened) + Int(gap >= closing))
  }
}

proof fn piece_has_highest_level<P: Ordered + Copy + Owned>(
  items: [Endpoint<P>],
  entry: Entry<P>,
  opened: Int,
  closing: Int,
  first: Int,
  last: Int,
  level: Int,
) {
  require is_placed(items, entry, opened, closing), is_piece(items, opened, closing, first, last)
  require is_highest_without(items, opened, closing, first, last, level)

  spec rest = items_without(items, opened, closing)
  spec from = gap_without(opened, closing, first)
  spec to = gap_without(opened, closing, last)
  claim is_highest_level(rest, from, to, level)

  prove every gap in from..=to { level_at(rest, gap) <= level } by {
    level_is_lowered(items, entry, opened, closing, gap + Int(gap >= opened) + Int(gap >= closing))
  }

  prove every gap in first..=last {
    if level_without(items, opened, closing, gap) == level {
      any other in from..=to { level_at(rest, other) == level }
    }
  }
}

proof fn piece_is_cluster<P: Ordered + Copy + Owned>(
  items: [Endpoint<P>],
  entries: [Entry<P>],
  entry: Entry<P>,
  opened: Int,
  closing: Int,
  first: Int,
  last: Int,
  piece: Cluster<P>,
) {
  require is_index_of(items, entries), entries.has(entry), is_placed(items, entry, opened, closing)
  require is_piece(items, opened, closing, first, last),
    describes_piece(items, opened, closing, first, last, piece)

  spec others = without(entries, entry)
  claim is_cluster(others, piece)
  claim every other in others {
    if is_in_run(items, other.opening(), first, last) { is_within(other.span, piece.extent) }
  }

  spec rest = items_without(items, opened, closing)
  spec from = gap_without(opened, closing, first)
  spec to = gap_without(opened, closing, last)
  rest_is_indexed(items, entries, entry, opened, closing)
  piece_is_run(items, entry, opened, closing, first, last)
  piece_has_highest_level(items, entry, opened, closing, first, last, piece.depth)
  run_is_cluster(rest, others, from, to, piece)
}

spec fn describes_piece<P: Ordered + Copy + Owned>(
  items: [Endpoint<P>],
  opened: Int,
  closing: Int,
  first: Int,
  last: Int,
  piece: Cluster<P>,
) -> Bool {
  require 0 <= first < last <= items.size

  piece.extent == extent_of(items, first, last)
    and is_highest_without(items, opened, closing, first, last, piece.depth)
    and piece.size == (gap_without(opened, closing, last) - gap_without(opened, closing, first)) / 2
}

// A span that's to be removed, the gaps just inside its endpoints, and those around its cluster.
spec data Removal<P: Ordered + Copy + Owned> {
  entry: Entry<P>,
  opened: Int,
  closing: Int,
  first: Int,
  last: Int,
}

spec fn SpanMap.is_located(self, removal: Removal<P>) -> Bool {
  Removal { entry, opened, closing, first, last } = removal
  is_index_of(@endpoints.items(), @entries.values())
    and @entries.values().has(entry)
    and is_placed(@endpoints.items(), entry, opened, closing)
    and is_run(@endpoints.items(), first, last)
    and first < closing < last
}

// Whether the pieces are clusters of the other spans, lie between the gaps `first` and `last`, and
// hold each of those spans that starts there.
spec fn are_pieces_between<P: Ordered + Copy + Owned>(
  items: [Endpoint<P>],
  others: [Entry<P>],
  first: Int,
  last: Int,
  pieces: [Cluster<P>],
) -> Bool {
  opaque

  require 0 <= first <= last <= items.size

  are_clusters_in_order(others, pieces)
    and (every piece in pieces {
      first < last and is_within(piece.extent, extent_of(items, first, last))
    })
    and every other in others {
      if first < last and is_in_run(items, other.opening(), first, last) {
        is_in_one(other.span, pieces)
      }
    }
}

// Whether the pieces are right up to the gap `from`, where either another begins or none is left.
spec fn SpanMap.has_previewed(self, removal: Removal<P>, from: Int, pieces: [Cluster<P>]) -> Bool {
  Removal { entry, opened, closing, first, last } = removal
  items = @endpoints.items()
  0 <= first <= from <= last <= items.size
    and are_pieces_between(items, without(@entries.values(), entry), first, from, pieces)
    and if from < closing {
      from != opened - 1 and level_without(items, opened, closing, from) == 0
    } else {
      from >= last - 1
    }
}

// At most the span's own start comes before the first piece, so no other span starts there.
proof fn preview_begins<K: Key + Copy + Owned, P: Ordered + Copy + Owned>(
  map: SpanMap<K, P>,
  removal: Removal<P>,
  from: Int,
) {
  spec items = map.endpoints.items()

  require map.is_located(removal)
  require from == if removal.opened == removal.first + 1 { removal.opened } else { removal.first }

  claim map.has_previewed(removal, from, [])

  span_is_placed(items, map.entries.values(), removal.entry, removal.opened, removal.closing)
}

proof fn preview_goes_on<K: Key + Copy + Owned, P: Ordered + Copy + Owned>(
  map: SpanMap<K, P>,
  removal: Removal<P>,
  from: Int,
  to: Int,
  pieces: [Cluster<P>],
  piece: Cluster<P>,
) {
  spec items = map.endpoints.items()
  spec entries = map.entries.values()
  spec opened = removal.opened
  spec closing = removal.closing

  require map.is_located(removal), map.has_previewed(removal, from, pieces)
  require is_piece(items, opened, closing, from, to)
  require describes_piece(items, opened, closing, from, to, piece)
  require to <= closing or to == removal.last

  claim map.has_previewed(removal, to, pieces + [piece])

  has_both_ends(items, entries)
  piece_is_cluster(items, entries, removal.entry, opened, closing, from, to, piece)
  pieces_hold_more(items, without(entries, removal.entry), removal.first, from, to, pieces, piece)
}

// Once a piece is added, the pieces hold each other span that starts before its end.
proof fn pieces_hold_more<P: Ordered + Copy + Owned>(
  items: [Endpoint<P>],
  others: [Entry<P>],
  first: Int,
  from: Int,
  to: Int,
  pieces: [Cluster<P>],
  piece: Cluster<P>,
) {
  require is_ordered(items), 0 <= first <= from < to <= items.size
  require every other in others { items.has(other.opening()) }
  require are_pieces_between(items, others, first, from, pieces)
  require is_cluster(others, piece), piece.extent == extent_of(items, from, to)
  require every other in others {
    if is_in_run(items, other.opening(), from, to) { is_within(other.span, piece.extent) }
  }

  claim are_pieces_between(items, others, first, to, pieces + [piece])
}

// At most the span's own end is left after the last piece, so no other span starts there.
proof fn preview_ends<K: Key + Copy + Owned, P: Ordered + Copy + Owned>(
  map: SpanMap<K, P>,
  removal: Removal<P>,
  from: Int,
  pieces: [Cluster<P>],
) {
  spec items = map.endpoints.items()
  spec entries = map.entries.values()
  spec others = without(entries, removal.entry)
  spec extent = extent_of(items, removal.first, removal.last)

  require map.is_located(removal), map.has_previewed(removal, from, pieces), from >= removal.closing

  claim are_pieces_of(others, extent, pieces)

  has_both_ends(items, entries)
  prove every other in others {
    if is_within(other.span, extent) {
      removal.first < from and is_in_run(items, other.opening(), removal.first, from)
    }
  } by {
    run_holds_span(items, entries, removal.first, removal.last, other)
  }
}
