// The words that the package's claims are written in. They follow the spec, know nothing of the
// tree, and are never compiled.
part of clusters

spec fn covers<P: Ordered + Owned>(span: Span<P>, point: P) -> Bool {
  span.start <= point < span.end
}

// The number of spans that are open at a point.
spec fn open_at<P: Ordered + Copy + Owned>(entries: [Entry<P>], point: P) -> Int {
  entries.count(entry => covers(entry.span, point))
}

spec fn overlap<P: Ordered + Owned>(a: Span<P>, b: Span<P>) -> Bool {
  a.start < b.end and b.start < a.end
}

spec fn is_within<P: Ordered + Owned>(inner: Span<P>, outer: Span<P>) -> Bool {
  outer.start <= inner.start and inner.end <= outer.end
}

spec fn has_span<P: Ordered + Copy + Owned>(entries: [Entry<P>], span: Span<P>) -> Bool {
  any entry in entries { entry.span == span }
}

spec data Chain<P: Ordered + Copy + Owned> { spans: List<Span<P>> }

// Whether this is a list of the map's spans from one to another, in which each overlaps the next.
spec fn Chain.connects(self, entries: [Entry<P>], from: Span<P>, to: Span<P>) -> Bool {
  @spans.size > 0
    and @spans[0] == from
    and @spans[@spans.size - 1] == to
    and (every span in @spans { has_span(entries, span) })
    and every i in 1..@spans.size { overlap(@spans[i - 1], @spans[i]) }
}

spec fn are_connected<P: Ordered + Copy + Owned>(
  entries: [Entry<P>],
  from: Span<P>,
  to: Span<P>,
) -> Bool {
  any chain: Chain<P> { chain.connects(entries, from, to) }
}

// Whether some span reaches across a point, and doesn't merely start or end there.
spec fn is_bridged<P: Ordered + Copy + Owned>(entries: [Entry<P>], point: P) -> Bool {
  any entry in entries { entry.span.start < point < entry.span.end }
}

// An extent runs from one span's start to another's end, has no break in it, and cuts no span.
spec fn is_extent<P: Ordered + Copy + Owned>(entries: [Entry<P>], extent: Span<P>) -> Bool {
  extent.start < extent.end
    and (any entry in entries { entry.span.start == extent.start })
    and (any entry in entries { entry.span.end == extent.end })
    and (every point: P {
      if extent.start < point < extent.end { is_bridged(entries, point) }
    })
    and every entry in entries {
      if overlap(entry.span, extent) { is_within(entry.span, extent) }
    }
}

// The depth is reached at some point of the extent, and exceeded at none.
spec fn is_depth<P: Ordered + Copy + Owned>(
  entries: [Entry<P>],
  extent: Span<P>,
  depth: Int,
) -> Bool {
  (any point: P { covers(extent, point) and open_at(entries, point) == depth }) and every point: P {
    if covers(extent, point) { open_at(entries, point) <= depth }
  }
}

spec fn is_cluster<P: Ordered + Copy + Owned>(entries: [Entry<P>], cluster: Cluster<P>) -> Bool {
  opaque

  is_extent(entries, cluster.extent)
    and is_depth(entries, cluster.extent, cluster.depth)
    and cluster.size == entries.count(entry => is_within(entry.span, cluster.extent))
}

spec fn are_clusters_in_order<P: Ordered + Copy + Owned>(
  entries: [Entry<P>],
  clusters: [Cluster<P>],
) -> Bool {
  (every cluster in clusters { is_cluster(entries, cluster) })
    and every i in 1..clusters.size { clusters[i - 1].extent.end <= clusters[i].extent.start }
}

spec fn is_in_one<P: Ordered + Owned>(span: Span<P>, clusters: [Cluster<P>]) -> Bool {
  any cluster in clusters { is_within(span, cluster.extent) }
}

spec fn without<P: Ordered + Copy + Owned>(entries: [Entry<P>], removed: Entry<P>) -> [Entry<P>] {
  entries.filter(entry => entry != removed)
}

// Whether `pieces` is just the clusters that these entries form within an extent.
spec fn are_pieces_of<P: Ordered + Copy + Owned>(
  entries: [Entry<P>],
  extent: Span<P>,
  pieces: [Cluster<P>],
) -> Bool {
  are_clusters_in_order(entries, pieces)
    and (every piece in pieces { is_within(piece.extent, extent) })
    and every entry in entries {
      if is_within(entry.span, extent) { is_in_one(entry.span, pieces) }
    }
}

// A key's place in the order that spans were added. Later ones have higher numbers.
spec fn SpanMap.added_at(self, key: K) -> Int? { (try @entries.get(key)).serial }

// Whether one key's span starts before another's, or starts with it and was added first.
spec fn SpanMap.is_listed_before(self, a: K, b: K) -> Bool {
  @entries.get(a) is some(one)
    and @entries.get(b) is some(other)
    and (one.span.start, one.serial) < (other.span.start, other.serial)
}

// Whether each key comes once, in order of their starts and then of when they were added.
spec fn SpanMap.are_in_order(self, keys: [K]) -> Bool {
  every j in 0..keys.size {
    every i in 0..j { keys[i] != keys[j] and @is_listed_before(keys[i], keys[j]) }
  }
}

spec fn SpanMap.is_open(self, key: K, point: P) -> Bool {
  @entries.get(key) is some(entry) and covers(entry.span, point)
}

spec fn is_in_view<P: Ordered + Owned>(span: Span<P>, window: Span<P>) -> Bool {
  window.start < window.end and overlap(span, window)
}

// Whether these are just the keys in view, in order.
spec fn SpanMap.lists_view(self, window: Span<P>, keys: [K]) -> Bool {
  @are_in_order(keys)
    and (every key in keys {
      @entries.get(key) is some(entry) and is_in_view(entry.span, window)
    })
    and every key, entry in @entries {
      if is_in_view(entry.span, window) { keys.has(key) }
    }
}

// Whether a stretch ends when the first of the spans that are open at its start does, or else with
// the window.
spec fn lasts_until_an_end<P: Ordered + Copy + Owned>(
  entries: [Entry<P>],
  window: Span<P>,
  stretch: Span<P>,
) -> Bool {
  stretch.end <= window.end
    and (every entry in entries {
      if covers(entry.span, stretch.start) { stretch.end <= entry.span.end }
    })
    and (stretch.end == window.end or any entry in entries {
      covers(entry.span, stretch.start) and entry.span.end == stretch.end
    })
}

spec fn is_peak_of<P: Ordered + Copy + Owned>(
  entries: [Entry<P>],
  window: Span<P>,
  peak: Peak<P>,
) -> Bool {
  opaque

  is_depth(entries, window, peak.depth)
    and covers(window, peak.stretch.start)
    and open_at(entries, peak.stretch.start) == peak.depth
    and (every point: P {
      if window.start <= point < peak.stretch.start { open_at(entries, point) < peak.depth }
    })
    and lasts_until_an_end(entries, window, peak.stretch)
}

// Whether the span at `at` can't have a column, since it overlaps an earlier span there. The span
// at `chosen`, if there is one, has column 0 wherever it comes.
spec fn is_taken<K: Owned, P: Ordered + Owned>(
  layout: [Placement<K, P>],
  chosen: Int?,
  at: Int,
  column: Int,
) -> Bool {
  require 0 <= at < layout.size

  span = layout[at].span
  (any i in 0..at { overlap(layout[i].span, span) and layout[i].column == column })
    or (column == 0
      and chosen is some(i)
      and 0 <= i < layout.size
      and overlap(layout[i].span, span))
}

// Whether a span has the lowest column that isn't taken, or else is the chosen one and has
// column 0.
spec fn has_lowest_column<K: Owned, P: Ordered + Owned>(
  layout: [Placement<K, P>],
  chosen: Int?,
  at: Int,
) -> Bool {
  opaque

  require 0 <= at < layout.size

  column = layout[at].column
  if at == chosen { return column == 0 }
  column >= 0
    and not is_taken(layout, chosen, at, column)
    and every lower in 0..column { is_taken(layout, chosen, at, lower) }
}

// This settles every column.
spec fn are_lowest<K: Owned, P: Ordered + Owned>(layout: [Placement<K, P>], chosen: Int?) -> Bool {
  every at in 0..layout.size { has_lowest_column(layout, chosen, at) }
}

spec fn clipped<P: Ordered + Copy + Owned>(span: Span<P>, window: Span<P>) -> Span<P> {
  Span { start: max(span.start, window.start), end: min(span.end, window.end) }
}

// Whether a count is one more than the highest column of the spans in an extent.
spec fn takes_columns<K: Owned, P: Ordered + Owned>(
  layout: [Placement<K, P>],
  extent: Span<P>,
  count: Int,
) -> Bool {
  (every each in layout {
    if is_within(each.span, extent) { each.column < count }
  }) and any each in layout { is_within(each.span, extent) and each.column == count - 1 }
}

// Whether each column count in a cluster is both the number of columns that the cluster takes, and
// its greatest depth within the window.
spec fn counts_cluster<K: Owned, P: Ordered + Copy + Owned>(
  entries: [Entry<P>],
  window: Span<P>,
  layout: [Placement<K, P>],
  extent: Span<P>,
) -> Bool {
  every each in layout {
    if is_within(each.span, extent) {
      takes_columns(layout, extent, each.column_count)
        and is_depth(entries, clipped(extent, window), each.column_count)
    }
  }
}

spec fn has_column_counts<K: Owned, P: Ordered + Copy + Owned>(
  entries: [Entry<P>],
  window: Span<P>,
  layout: [Placement<K, P>],
) -> Bool {
  opaque

  every extent: Span<P> {
    if is_extent(entries, extent) { counts_cluster(entries, window, layout, extent) }
  }
}

// Whether two layouts have the same keys, spans and column counts, in the same order.
spec fn is_rearranged<K: Owned, P: Ordered + Owned>(
  ordinary: [Placement<K, P>],
  layout: [Placement<K, P>],
) -> Bool {
  layout.size == ordinary.size and every at in 0..layout.size {
    identical(layout[at].key, ordinary[at].key)
      and identical(layout[at].span, ordinary[at].span)
      and layout[at].column_count == ordinary[at].column_count
  }
}

// Whether each span has a column, which it shares with none that it overlaps.
spec fn are_apart<K: Owned, P: Ordered + Owned>(layout: [Placement<K, P>]) -> Bool {
  every j in 0..layout.size {
    layout[j].column >= 0 and every i in 0..j {
      if overlap(layout[i].span, layout[j].span) { layout[i].column != layout[j].column }
    }
  }
}

// Whether the spans in an extent have had a column swapped with column 0, and no others have moved.
spec fn is_swapped<K: Owned, P: Ordered + Owned>(
  ordinary: [Placement<K, P>],
  extent: Span<P>,
  column: Int,
  layout: [Placement<K, P>],
) -> Bool {
  is_rearranged(ordinary, layout) and every at in 0..layout.size {
    if is_within(ordinary[at].span, extent) and ordinary[at].column == column {
      layout[at].column == 0
    } else if is_within(ordinary[at].span, extent) and ordinary[at].column == 0 {
      layout[at].column == column
    } else {
      layout[at].column == ordinary[at].column
    }
  }
}

spec fn fits_counts<K: Owned, P: Ordered + Owned>(layout: [Placement<K, P>]) -> Bool {
  every each in layout { each.column < each.column_count }
}

// Whether a layout is the one that makes room for the chosen span, if that fits the ordinary column
// counts, and otherwise the ordinary one with two columns swapped in the chosen span's cluster.
spec fn follows_choice<K: Owned, P: Ordered + Owned>(
  ordinary: [Placement<K, P>],
  chosen: Int,
  extent: Span<P>,
  layout: [Placement<K, P>],
) -> Bool {
  opaque

  require 0 <= chosen < ordinary.size

  any wanted: List<Placement<K, P>> {
    is_rearranged(ordinary, wanted)
      and are_lowest(wanted, chosen)
      and if fits_counts(wanted) {
        identical(layout, wanted)
      } else {
        is_swapped(ordinary, extent, ordinary[chosen].column, layout)
      }
  }
}

// Whether each span outside an extent is placed just as in the ordinary layout.
spec fn spares_others<K: Owned, P: Ordered + Owned>(
  ordinary: [Placement<K, P>],
  extent: Span<P>,
  layout: [Placement<K, P>],
) -> Bool {
  layout.size == ordinary.size and every at in 0..layout.size {
    is_within(ordinary[at].span, extent) or identical(layout[at], ordinary[at])
  }
}
