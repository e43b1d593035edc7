// Why a run of endpoints between two gaps of level 0 is a cluster.
part of clusters

spec fn is_run<P: Ordered + Copy + Owned>(items: [Endpoint<P>], first: Int, last: Int) -> Bool {
  0 <= first < last <= items.size
    and level_at(items, first) == 0
    and level_at(items, last) == 0
    and every gap in first + 1..last { level_at(items, gap) > 0 }
}

spec fn extent_of<P: Ordered + Copy + Owned>(
  items: [Endpoint<P>],
  first: Int,
  last: Int,
) -> Span<P> {
  require 0 <= first < last <= items.size

  Span { start: items[first].point, end: items[last - 1].point }
}

spec fn gap_for<P: Ordered + Copy + Owned>(items: [Endpoint<P>], bound: Endpoint<P>) -> Int {
  claim 0 <= result <= items.size
  claim if is_ordered(items) { is_gap_for(items, bound, result) }

  items.find_where(item => not item < bound) else items.size
}

proof fn level_steps<P: Ordered + Copy + Owned>(items: [Endpoint<P>], index: Int) {
  require 0 <= index < items.size
  claim level_at(items, index + 1)
    == level_at(items, index) + if items[index].is_start { 1 } else { -1 }
}

proof fn levels_are_depths<P: Ordered + Copy + Owned>(items: [Endpoint<P>], entries: [Entry<P>]) {
  require is_index_of(items, entries)
  claim level_at(items, 0) == 0 and level_at(items, items.size) == 0
  claim every gap in 0..=items.size { level_at(items, gap) >= 0 } by {
    level_counts_spans(items, entries, gap)
  }
}

// No span is open in a gap of level 0, and some span is in any other.
proof fn open_spans<P: Ordered + Copy + Owned>(
  items: [Endpoint<P>],
  entries: [Entry<P>],
  gap: Int,
) {
  require is_index_of(items, entries), 0 <= gap <= items.size
  claim (level_at(items, gap) > 0) == any entry in entries { is_open_in(items, entry, gap) }

  level_counts_spans(items, entries, gap)
}

proof fn run_has_edges<P: Ordered + Copy + Owned>(
  items: [Endpoint<P>],
  entries: [Entry<P>],
  first: Int,
  last: Int,
) {
  require is_index_of(items, entries), is_run(items, first, last)
  claim items[first].is_start
    and not items[last - 1].is_start
    and items[first].point < items[last - 1].point

  level_steps(items, first)
}

// Each span has both of its endpoints in a run, or else lies clear of it.
proof fn run_holds_span<P: Ordered + Copy + Owned>(
  items: [Endpoint<P>],
  entries: [Entry<P>],
  first: Int,
  last: Int,
  entry: Entry<P>,
) {
  require is_index_of(items, entries), is_run(items, first, last), entries.has(entry)

  spec extent = extent_of(items, first, last)
  claim overlap(entry.span, extent) == is_within(entry.span, extent)
  claim is_within(entry.span, extent) == is_in_run(items, entry.opening(), first, last)
  claim is_within(entry.span, extent) == is_in_run(items, entry.closing(), first, last)

  has_both_ends(items, entries)
  open_spans(items, entries, first)
  open_spans(items, entries, last)
}

spec fn is_in_run<P: Ordered + Copy + Owned>(
  items: [Endpoint<P>],
  endpoint: Endpoint<P>,
  first: Int,
  last: Int,
) -> Bool {
  require 0 <= first < last <= items.size

  items[first] <= endpoint <= items[last - 1]
}

proof fn run_is_bridged<P: Ordered + Copy + Owned>(
  items: [Endpoint<P>],
  entries: [Entry<P>],
  first: Int,
  last: Int,
  point: P,
) {
  require is_index_of(items, entries), is_run(items, first, last)
  require items[first].point < point < items[last - 1].point
  claim is_bridged(entries, point)

  spec bound = Endpoint.before_starts(point)
  spec gap = gap_for(items, bound)
  open_spans(items, entries, gap)
  has_both_ends(items, entries)
}

proof fn run_has_extent<P: Ordered + Copy + Owned>(
  items: [Endpoint<P>],
  entries: [Entry<P>],
  first: Int,
  last: Int,
) {
  require is_index_of(items, entries), is_run(items, first, last)

  spec extent = extent_of(items, first, last)
  claim is_extent(entries, extent)

  run_has_edges(items, entries, first, last)
  prove every point: P {
    if extent.start < point < extent.end { is_bridged(entries, point) }
  } by {
    run_is_bridged(items, entries, first, last, point)
  }

  prove every entry in entries {
    if overlap(entry.span, extent) { is_within(entry.span, extent) }
  } by {
    run_holds_span(items, entries, first, last, entry)
  }
}

// The highest level lies between a start and an end, which can't be at one point. So it's a real
// depth, and not a count partway through the endpoints that tie at a point.
proof fn highest_level_is_reached<P: Ordered + Copy + Owned>(
  items: [Endpoint<P>],
  entries: [Entry<P>],
  first: Int,
  last: Int,
  gap: Int,
) {
  require is_index_of(items, entries), is_run(items, first, last), first <= gap <= last
  require every other in first..=last { level_at(items, other) <= level_at(items, gap) }
  claim any point: P {
    covers(extent_of(items, first, last), point) and open_at(entries, point) == level_at(items, gap)
  }

  level_steps(items, gap - 1)
  level_steps(items, gap)
  spec point = items[gap - 1].point

  // The level rises into the gap and falls out of it, and a start never precedes an end it ties.
  prove items[gap - 1].is_start and not items[gap].is_start and point < items[gap].point
  level_is_depth(items, entries, point, gap)
}

proof fn run_has_depth<P: Ordered + Copy + Owned>(
  items: [Endpoint<P>],
  entries: [Entry<P>],
  first: Int,
  last: Int,
  depth: Int,
) {
  require is_index_of(items, entries),
    is_run(items, first, last),
    is_highest_level(items, first, last, depth)

  spec extent = extent_of(items, first, last)
  claim is_depth(entries, extent, depth)

  prove every gap in first..=last {
    if level_at(items, gap) == depth {
      any point: P { covers(extent, point) and open_at(entries, point) == depth }
    }
  } by {
    highest_level_is_reached(items, entries, first, last, gap)
  }

  prove every point: P {
    if covers(extent, point) { open_at(entries, point) <= depth }
  } by {
    spec gap = gap_for(items, Endpoint.after_starts(point))
    level_is_depth(items, entries, point, gap)
  }
}

proof fn counts_run<P: Ordered + Copy + Owned>(items: [Endpoint<P>], first: Int, last: Int) {
  require is_ordered(items), 0 <= first < last <= items.size
  claim items.sum(item => Int(is_in_run(items, item, first, last))) == last - first
}

proof fn run_has_size<P: Ordered + Copy + Owned>(
  items: [Endpoint<P>],
  entries: [Entry<P>],
  first: Int,
  last: Int,
) {
  require is_index_of(items, entries), is_run(items, first, last)

  spec extent = extent_of(items, first, last)
  claim last - first == 2 * entries.count(entry => is_within(entry.span, extent))

  counts_run(items, first, last)
  is_reordering(items, entries)

  // Count the run's endpoints again, this time a span at a time.
  permutation_sum(items, endpoints_of(entries), item => Int(is_in_run(items, item, first, last)))
  prove every entry in entries {
    is_within(entry.span, extent) == is_in_run(items, entry.opening(), first, last)
      and is_within(entry.span, extent) == is_in_run(items, entry.closing(), first, last)
  } by {
    run_holds_span(items, entries, first, last, entry)
  }
}

proof fn run_is_cluster<P: Ordered + Copy + Owned>(
  items: [Endpoint<P>],
  entries: [Entry<P>],
  first: Int,
  last: Int,
  cluster: Cluster<P>,
) {
  require is_index_of(items, entries), is_run(items, first, last)
  require cluster.extent == extent_of(items, first, last),
    is_highest_level(items, first, last, cluster.depth),
    cluster.size == (last - first) / 2
  claim is_cluster(entries, cluster)

  run_has_extent(items, entries, first, last)
  run_has_depth(items, entries, first, last, cluster.depth)
  run_has_size(items, entries, first, last)
}

// A span is open in the gap just before its end.
proof fn span_is_open<P: Ordered + Copy + Owned>(
  items: [Endpoint<P>],
  entries: [Entry<P>],
  entry: Entry<P>,
  gap: Int,
) {
  require is_index_of(items, entries), entries.has(entry), is_gap_for(items, entry.closing(), gap)
  claim gap < items.size and items[gap] == entry.closing() and level_at(items, gap) > 0

  open_spans(items, entries, gap)
}

// A span that starts at or before the end of a run either lies in it, or starts before it.
proof fn run_holds_spans<P: Ordered + Copy + Owned>(
  items: [Endpoint<P>],
  entries: [Entry<P>],
  first: Int,
  last: Int,
) {
  require is_index_of(items, entries), is_run(items, first, last)
  claim every entry in entries {
    if entry.opening() <= items[last - 1] {
      is_within(entry.span, extent_of(items, first, last))
        or (first > 0 and entry.opening() <= items[first - 1])
    }
  } by {
    run_holds_span(items, entries, first, last, entry)
  }
}

spec fn ends_after<P: Ordered + Copy + Owned>(
  items: [Endpoint<P>],
  cluster: Cluster<P>,
  first: Int,
) -> Bool {
  require first >= 0

  any gap in first + 1..=items.size {
    level_at(items, gap) == 0 and cluster.extent.end == items[gap - 1].point
  }
}

spec fn begins_between<P: Ordered + Copy + Owned>(
  items: [Endpoint<P>],
  cluster: Cluster<P>,
  first: Int,
  last: Int,
) -> Bool {
  require first >= 0, last <= items.size

  any index in first..last {
    items[index].is_start and items[index].point == cluster.extent.start
  }
}

// A span that overlaps a window starts after any gap of level 0 that's before the window.
proof fn window_holds_starts<P: Ordered + Copy + Owned>(
  items: [Endpoint<P>],
  entries: [Entry<P>],
  window: Span<P>,
  first: Int,
  gap: Int,
  last: Int,
) {
  require is_index_of(items, entries), 0 <= first <= gap
  require is_gap_for(items, Endpoint.after_starts(window.start), gap)
  require is_gap_for(items, Endpoint.before_starts(window.end), last)
  require level_at(items, first) == 0
  claim every entry in entries {
    if overlap(entry.span, window) {
      first < last and is_in_run(items, entry.opening(), first, last)
    }
  } by {
    has_both_ends(items, entries)
    open_spans(items, entries, first)
  }
}
