// Why each piece of a preview is a cluster of the other spans: it's a run in the list of endpoints
// that the removal would leave.
part of clusters

// Whether a span's start is just before the gap `opened`, and its end just after the gap `closing`.
spec fn is_placed<P: Ordered + Copy + Owned>(
  items: [Endpoint<P>],
  entry: Entry<P>,
  opened: Int,
  closing: Int,
) -> Bool {
  0 < opened <= closing < items.size
    and items[opened - 1] == entry.opening()
    and items[closing] == entry.closing()
}

spec fn level_without<P: Ordered + Copy + Owned>(
  items: [Endpoint<P>],
  opened: Int,
  closing: Int,
  gap: Int,
) -> Int {
  require 0 <= gap <= items.size

  level_at(items, gap) - Int(opened <= gap <= closing)
}

spec fn items_without<P: Ordered + Copy + Owned>(
  items: [Endpoint<P>],
  opened: Int,
  closing: Int,
) -> [Endpoint<P>] {
  require 0 < opened <= closing < items.size

  items[..opened - 1] + items[opened..closing] + items[closing + 1..]
}

// Where a gap would be once those two endpoints had gone.
spec fn gap_without(opened: Int, closing: Int, gap: Int) -> Int {
  gap - Int(gap >= opened) - Int(gap > closing)
}

// A run of the lowered levels, which reaches into the span, and neither begins nor ends with it.
spec fn is_piece<P: Ordered + Copy + Owned>(
  items: [Endpoint<P>],
  opened: Int,
  closing: Int,
  first: Int,
  last: Int,
) -> Bool {
  0 <= first < last <= items.size
    and first < closing
    and first != opened - 1
    and last > opened
    and last != closing + 1
    and level_without(items, opened, closing, first) == 0
    and level_without(items, opened, closing, last) == 0
    and every gap in first + 1..last { level_without(items, opened, closing, gap) > 0 }
}

spec fn is_highest_without<P: Ordered + Copy + Owned>(
  items: [Endpoint<P>],
  opened: Int,
  closing: Int,
  first: Int,
  last: Int,
  level: Int,
) -> Bool {
  require 0 <= first, last <= items.size

  (every gap in first..=last { level_without(items, opened, closing, gap) <= level })
    and any gap in first..=last { level_without(items, opened, closing, gap) == level }
}

proof fn span_is_placed<P: Ordered + Copy + Owned>(
  items: [Endpoint<P>],
  entries: [Entry<P>],
  entry: Entry<P>,
  opened: Int,
  closing: Int,
) {
  require is_index_of(items, entries), entries.has(entry)
  require is_gap_for(items, entry.opening(), opened - 1),
    is_gap_for(items, entry.closing(), closing)
  claim is_placed(items, entry, opened, closing)
  claim every gap in opened..=closing { level_at(items, gap) > 0 } by {
    open_spans(items, entries, gap)
  }

  claim level_at(items, opened) == level_at(items, opened - 1) + 1
  claim level_at(items, closing) == level_at(items, closing + 1) + 1
}

proof fn counts_others<P: Ordered + Copy + Owned>(
  entries: [Entry<P>],
  entry: Entry<P>,
  endpoint: Endpoint<P>,
) {
  claim entries.count(each => each.has(endpoint))
    == without(entries, entry).count(each => each.has(endpoint))
      + if entry.has(endpoint) { entries.count_of(entry) } else { 0 }
}

proof fn rest_is_indexed<P: Ordered + Copy + Owned>(
  items: [Endpoint<P>],
  entries: [Entry<P>],
  entry: Entry<P>,
  opened: Int,
  closing: Int,
) {
  require is_index_of(items, entries), entries.has(entry), is_placed(items, entry, opened, closing)

  spec rest = items_without(items, opened, closing)
  claim is_index_of(rest, without(entries, entry))
}

proof fn level_is_lowered<P: Ordered + Copy + Owned>(
  items: [Endpoint<P>],
  entry: Entry<P>,
  opened: Int,
  closing: Int,
  gap: Int,
) {
  require is_placed(items, entry, opened, closing), 0 <= gap <= items.size

  spec rest = items_without(items, opened, closing)
  claim level_at(rest, gap_without(opened, closing, gap))
    == level_without(items, opened, closing, gap)

  decreases gap

  if gap > 0 { level_is_lowered(items, entry, opened, closing, gap - 1) }
}

proof fn piece_is_run<P: Ordered + Copy + Owned>(
  items: [Endpoint<P>],
  entry: Entry<P>,
  opened: Int,
  closing: Int,
  first: Int,
  last: Int,
) {
  require is_placed(items, entry, opened, closing), is_piece(items, opened, closing, first, last)

  spec rest = items_without(items, opened, closing)
  spec from = gap_without(opened, closing, first)
  spec to = gap_without(opened, closing, last)
  claim is_run(rest, from, to)
  claim rest[from] == items[first] and rest[to - 1] == items[last - 1]

  prove every gap in from + 1..to { level_at(rest, gap) > 0 } by {
    level_is_lowered(items, entry, opened, closing, gap + Int(gap >= opened) + Int(gap >= closing))
  }
}

proof fn piece_has_highest_level<P: Ordered + Copy + Owned>(
  items: [Endpoint<P>],
  entry: Entry<P>,
  opened: Int,
  closing: Int,
  first: Int,
  last: Int,
  level: Int,
) {
  require is_placed(items, entry, opened, closing), is_piece(items, opened, closing, first, last)
  require is_highest_without(items, opened, closing, first, last, level)

  spec rest = items_without(items, opened, closing)
  spec from = gap_without(opened, closing, first)
  spec to = gap_without(opened, closing, last)
  claim is_highest_level(rest, from, to, level)

  prove every gap in from..=to { level_at(rest, gap) <= level } by {
    level_is_lowered(items, entry, opened, closing, gap + Int(gap >= opened) + Int(gap >= closing))
  }

  prove every gap in first..=last {
    if level_without(items, opened, closing, gap) == level {
      any other in from..=to { level_at(rest, other) == level }
    }
  }
}

proof fn piece_is_cluster<P: Ordered + Copy + Owned>(
  items: [Endpoint<P>],
  entries: [Entry<P>],
  entry: Entry<P>,
  opened: Int,
  closing: Int,
  first: Int,
  last: Int,
  piece: Cluster<P>,
) {
  require is_index_of(items, entries), entries.has(entry), is_placed(items, entry, opened, closing)
  require is_piece(items, opened, closing, first, last),
    describes_piece(items, opened, closing, first, last, piece)

  spec others = without(entries, entry)
  claim is_cluster(others, piece)
  claim every other in others {
    if is_in_run(items, other.opening(), first, last) { is_within(other.span, piece.extent) }
  }

  spec rest = items_without(items, opened, closing)
  spec from = gap_without(opened, closing, first)
  spec to = gap_without(opened, closing, last)
  rest_is_indexed(items, entries, entry, opened, closing)
  piece_is_run(items, entry, opened, closing, first, last)
  piece_has_highest_level(items, entry, opened, closing, first, last, piece.depth)
  run_is_cluster(rest, others, from, to, piece)
}

spec fn describes_piece<P: Ordered + Copy + Owned>(
  items: [Endpoint<P>],
  opened: Int,
  closing: Int,
  first: Int,
  last: Int,
  piece: Cluster<P>,
) -> Bool {
  require 0 <= first < last <= items.size

  piece.extent == extent_of(items, first, last)
    and is_highest_without(items, opened, closing, first, last, piece.depth)
    and piece.size == (gap_without(opened, closing, last) - gap_without(opened, closing, first)) / 2
}

// The other spans of a cluster start in its run, and not at either of this span's endpoints.
proof fn others_start_inside<P: Ordered + Copy + Owned>(
  items: [Endpoint<P>],
  entries: [Entry<P>],
  entry: Entry<P>,
  opened: Int,
  closing: Int,
  first: Int,
  last: Int,
  from: Int,
  end: Int,
) {
  require is_index_of(items, entries),
    entries.has(entry),
    is_placed(items, entry, opened, closing),
    is_run(items, first, last)
  require first < opened, closing < last
  require from == if opened == first + 1 { opened } else { first }
  require end == if closing == last - 1 { closing } else { last }
  claim every other in without(entries, entry) {
    if is_within(other.span, extent_of(items, first, last)) {
      from < end and is_in_run(items, other.opening(), from, end)
    }
  } by {
    run_holds_span(items, entries, first, last, other)
    rest_is_indexed(items, entries, entry, opened, closing)
    has_both_ends(items_without(items, opened, closing), without(entries, entry))
    if is_within(other.span, extent_of(items, first, last)) {
      stays_in_run(items, other.opening(), opened, closing, first, last, from, end)
    }
  }
}

// An endpoint of a run that's neither of a span's own is still inside once the run's edges move in.
proof fn stays_in_run<P: Ordered + Copy + Owned>(
  items: [Endpoint<P>],
  endpoint: Endpoint<P>,
  opened: Int,
  closing: Int,
  first: Int,
  last: Int,
  from: Int,
  end: Int,
) {
  require is_ordered(items), 0 <= first < opened <= closing < last <= items.size
  require items_without(items, opened, closing).has(endpoint),
    is_in_run(items, endpoint, first, last)
  require from == if opened == first + 1 { opened } else { first }
  require end == if closing == last - 1 { closing } else { last }
  claim from < end and is_in_run(items, endpoint, from, end)
}

// Once a piece is added, the pieces hold each other span that starts before its end.
proof fn pieces_hold_more<P: Ordered + Copy + Owned>(
  items: [Endpoint<P>],
  entries: [Entry<P>],
  entry: Entry<P>,
  begin: Int,
  from: Int,
  to: Int,
  pieces: [Cluster<P>],
  piece: Cluster<P>,
) {
  spec others = without(entries, entry)

  require is_index_of(items, entries), 0 <= begin <= from < to <= items.size
  require if begin < from {
    every other in others {
      if is_in_run(items, other.opening(), begin, from) { is_in_one(other.span, pieces) }
    }
  }

  require every other in others {
    if is_in_run(items, other.opening(), from, to) { is_within(other.span, piece.extent) }
  }

  claim every other in others {
    if is_in_run(items, other.opening(), begin, to) { is_in_one(other.span, pieces + [piece]) }
  }
}
