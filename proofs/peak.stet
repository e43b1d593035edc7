// Why the first gap in a window with the highest level is where the window's peak starts.
part of clusters

// Whether these are the first and last gaps that lie in a window.
spec fn are_gaps_of<P: Ordered + Copy + Owned>(
  items: [Endpoint<P>],
  window: Span<P>,
  first: Int,
  last: Int,
) -> Bool {
  window.start < window.end
    and is_gap_for(items, Endpoint.after_starts(window.start), first)
    and is_gap_for(items, Endpoint.before_starts(window.end), last)
}

proof fn gaps_are_in_order<P: Ordered + Copy + Owned>(
  items: [Endpoint<P>],
  window: Span<P>,
  first: Int,
  last: Int,
) {
  require are_gaps_of(items, window, first, last)
  claim first <= last
}

// The depth at each point of a window is the level of one of its gaps.
proof fn point_has_gap<P: Ordered + Copy + Owned>(
  items: [Endpoint<P>],
  entries: [Entry<P>],
  window: Span<P>,
  first: Int,
  last: Int,
  point: P,
) {
  require is_index_of(items, entries),
    are_gaps_of(items, window, first, last),
    covers(window, point)

  spec gap = gap_for(items, Endpoint.after_starts(point))
  claim first <= gap <= last
  claim level_at(items, gap) == open_at(entries, point)

  level_is_depth(items, entries, point, gap)
}

proof fn nothing_is_in_view<P: Ordered + Copy + Owned>(
  items: [Endpoint<P>],
  entries: [Entry<P>],
  window: Span<P>,
  first: Int,
  last: Int,
) {
  require is_index_of(items, entries), are_gaps_of(items, window, first, last)
  require is_highest_level(items, first, last, 0)
  claim every entry in entries { not overlap(entry.span, window) } by {
    if overlap(entry.span, window) {
      point_has_gap(items, entries, window, first, last, max(entry.span.start, window.start))
    }
  }
}

// Whether a gap is the first of a window's that has the highest level, and the peak's stretch
// runs across it.
spec fn is_first_highest<P: Ordered + Copy + Owned>(
  items: [Endpoint<P>],
  window: Span<P>,
  first: Int,
  last: Int,
  gap: Int,
  peak: Peak<P>,
) -> Bool {
  are_gaps_of(items, window, first, last)
    and first <= gap <= last
    and level_at(items, gap) == peak.depth
    and (every other in first..gap { level_at(items, other) < peak.depth })
    and (every other in gap..=last { level_at(items, other) <= peak.depth })
    and peak.stretch.start == (if gap > first { items[gap - 1].point } else { window.start })
    and peak.stretch.end == (if gap < last { items[gap].point } else { window.end })
}

// The level rises into that gap and falls out of it, so it isn't partway through a point's ties.
proof fn first_highest_is_a_depth<P: Ordered + Copy + Owned>(
  items: [Endpoint<P>],
  entries: [Entry<P>],
  window: Span<P>,
  first: Int,
  last: Int,
  gap: Int,
  peak: Peak<P>,
) {
  require is_index_of(items, entries), is_first_highest(items, window, first, last, gap, peak)
  claim gap == last or not items[gap].is_start
  claim window.start <= peak.stretch.start < peak.stretch.end <= window.end
  claim is_gap_for(items, Endpoint.after_starts(peak.stretch.start), gap)

  prove every item in items { 0 <= item.serial < Int.max_value() }

  // A start comes before the gap and an end after it, so they can't be at one point.
  if gap > first { level_steps(items, gap - 1) }
  if gap < last { level_steps(items, gap) }
}

proof fn first_highest_has_end<P: Ordered + Copy + Owned>(
  items: [Endpoint<P>],
  entries: [Entry<P>],
  window: Span<P>,
  first: Int,
  last: Int,
  gap: Int,
  peak: Peak<P>,
) {
  require is_index_of(items, entries), is_first_highest(items, window, first, last, gap, peak)
  claim lasts_until_an_end(entries, window, peak.stretch)

  first_highest_is_a_depth(items, entries, window, first, last, gap, peak)
  has_both_ends(items, entries)
}

proof fn first_highest_is_peak<P: Ordered + Copy + Owned>(
  items: [Endpoint<P>],
  entries: [Entry<P>],
  window: Span<P>,
  first: Int,
  last: Int,
  gap: Int,
  peak: Peak<P>,
) {
  require is_index_of(items, entries), is_first_highest(items, window, first, last, gap, peak)
  claim is_peak_of(entries, window, peak)
  claim peak.depth == 0 or any entry in entries { is_in_view(entry.span, window) }

  first_highest_is_a_depth(items, entries, window, first, last, gap, peak)
  first_highest_has_end(items, entries, window, first, last, gap, peak)
  level_is_depth(items, entries, peak.stretch.start, gap)
  prove every point: P {
    if covers(window, point) {
      open_at(entries, point) <= peak.depth - Int(point < peak.stretch.start)
    }
  } by {
    point_has_gap(items, entries, window, first, last, point)
  }
}
