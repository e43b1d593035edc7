// Finding clusters and depths. A depth is the level of a gap, and clusters break where that is 0.
part of clusters

// The number of spans that are open at a point. It takes O(log n) time.
pub fn SpanMap.depth_at(self, point: P) -> Int {
  claim terminates
  claim never panics except ["deep recursion"]
  claim if @is_valid() { result == open_at(@entries.values(), point) }

  proof if @is_valid() {
    level_is_depth(@endpoints.items(), @entries.values(), point, @gap_at(point))
  }

  if is_comparable(point) { @endpoints.level(@gap_at(point)) } else { 0 }
}

// The cluster that a key's span is in, or none if the key has no span. It takes O(log n) time.
pub fn SpanMap.cluster_of(self, key: K) -> Cluster<P>? {
  claim terminates
  claim never panics except ["deep recursion", corrupt]
  claim before corrupt(_) { not @is_valid() }
  claim (result is none) == (@get(key) is none)
  claim if @is_valid() and result is some(cluster) and @get(key) is some(span) {
    is_cluster(@entries.values(), cluster) and is_within(span, cluster.extent)
  }

  entry = try @entries.get(key)
  closing = @endpoints.count_before(entry.closing())
  proof if @is_valid() {
    span_is_open(@endpoints.items(), @entries.values(), entry, closing)
  }

  (first, last) = @run_around(closing)
  if first == last { corrupt("a span is open just before its end") }
  proof if @is_valid() {
    run_holds_span(@endpoints.items(), @entries.values(), first, last, entry)
  }

  @cluster_between(first, last)
}

// The cluster that covers a point, or none if no span is open there. It takes O(log n) time.
pub fn SpanMap.cluster_at(self, point: P) -> Cluster<P>? {
  claim terminates
  claim never panics except ["deep recursion", corrupt]
  claim before corrupt(_) { not @is_valid() }
  claim if @is_valid() { (result is none) == (open_at(@entries.values(), point) == 0) }
  claim if @is_valid() and result is some(cluster) {
    is_cluster(@entries.values(), cluster) and covers(cluster.extent, point)
  }

  if not is_comparable(point) { return none }
  proof if @is_valid() {
    level_is_depth(@endpoints.items(), @entries.values(), point, @gap_at(point))
  }

  (first, last) = @run_around(@gap_at(point))
  if first < last { @cluster_between(first, last) } else { none }
}

// All the clusters, in order. It takes O(log n) time for each.
pub fn SpanMap.clusters(self) -> List<Cluster<P>> {
  claim terminates
  claim never panics except ["deep recursion", corrupt]
  claim before corrupt(_) { not @is_valid() }
  claim if @is_valid() {
    are_clusters_in_order(@entries.values(), result)
      and every entry in @entries.values() { is_in_one(entry.span, result) }
  }

  proof if @is_valid() { has_both_ends(@endpoints.items(), @entries.values()) }
  @clusters_between(0, @endpoints.size)
}

// The clusters that overlap a window, in order and not clipped to it. It takes O(log n) time for
// each.
pub fn SpanMap.clusters_in(self, window: Span<P>) -> List<Cluster<P>> {
  claim terminates
  claim never panics except ["deep recursion", corrupt]
  claim before corrupt(_) { not @is_valid() }
  claim window.start < window.end or result.is_empty()
  claim if @is_valid() { are_clusters_in_order(@entries.values(), result) }
  claim if @is_valid() {
    every cluster in result { overlap(cluster.extent, window) }
  }

  claim if @is_valid() and window.start < window.end {
    every entry in @entries.values() {
      if overlap(entry.span, window) { is_in_one(entry.span, result) }
    }
  }

  if not is_span(window.start, window.end) { return [] }
  (gap, last) = (@gap_at(window.start), @gap_before_starts(window.end))
  (first, _) = @run_around(gap)
  proof if @is_valid() {
    has_both_ends(@endpoints.items(), @entries.values())
    window_holds_starts(@endpoints.items(), @entries.values(), window, first, gap, last)
  }

  @clusters_between(first, last)
}

// The clusters that begin at or after `first`, which is a gap of level 0, and before `last`.
fn SpanMap.clusters_between(self, first: Int, last: Int) -> List<Cluster<P>> {
  spec items = @endpoints.items()
  spec entries = @entries.values()
  require 0 <= first <= @endpoints.size, 0 <= last <= @endpoints.size

  spec is_break = @is_valid() and level_at(items, first) == 0
  claim before corrupt(_) { not @is_valid() }
  claim if is_break { are_clusters_in_order(entries, result) }
  claim if is_break {
    every cluster in result { begins_between(items, cluster, first, last) }
  }

  claim if is_break {
    every cluster in result { ends_after(items, cluster, first) }
  }

  claim if is_break and first < last {
    every entry in entries {
      if is_in_run(items, entry.opening(), first, last) { is_in_one(entry.span, result) }
    }
  }

  var from = first, clusters = List<Cluster<P>>()
  while from < last {
    decreases last - from
    invariant first <= from <= @endpoints.size
    invariant if is_break {
      level_at(items, from) == 0 and are_clusters_in_order(entries, clusters)
    }

    invariant if is_break {
      every cluster in clusters { first < from and cluster.extent.end <= items[from - 1].point }
    }

    invariant if is_break and first < from {
      every entry in entries {
        if is_in_run(items, entry.opening(), first, from) { is_in_one(entry.span, clusters) }
      }
    }

    proof if @is_valid() { levels_are_depths(items, entries) }
    to = @endpoints.next_dip(from + 1, 0) else corrupt("no span is open after the last endpoint")
    clusters.push(@cluster_between(from, to))
    proof if is_break {
      run_has_edges(items, entries, from, to)
      run_holds_spans(items, entries, from, to)
    }

    from = to
  }

  clusters
}

// A cluster's endpoints are a run between two gaps of level 0. This returns the nearest such gaps
// on each side of `gap`, which are both `gap` itself if no span is open there.
fn SpanMap.run_around(self, gap: Int) -> (Int, Int) {
  spec items = @endpoints.items()
  require 0 <= gap <= @endpoints.size
  claim 0 <= result.0 <= gap <= result.1 <= @endpoints.size
  claim before corrupt(_) { not @is_valid() }
  claim if level_at(items, gap) == 0 {
    result == (gap, gap)
  } else if @is_valid() {
    result.0 < gap < result.1 and is_run(items, result.0, result.1)
  }

  proof if @is_valid() { levels_are_depths(@endpoints.items(), @entries.values()) }
  first = @endpoints.previous_dip(gap, 0) else corrupt("no span is open before the first endpoint")
  last = @endpoints.next_dip(gap, 0) else corrupt("no span is open after the last endpoint")
  (first, last)
}

fn SpanMap.cluster_between(self, first: Int, last: Int) -> Cluster<P> {
  require 0 <= first < last <= @endpoints.size
  claim result.extent == extent_of(@endpoints.items(), first, last)
  claim if @is_valid() and is_run(@endpoints.items(), first, last) {
    is_cluster(@entries.values(), result)
  } by {
    run_is_cluster(@endpoints.items(), @entries.values(), first, last, result)
  }

  Cluster {
    extent: @extent_between(first, last),
    depth: @endpoints.highest_between(first, last),
    size: (last - first) / 2,
  }
}

fn SpanMap.extent_between(self, first: Int, last: Int) -> Span<P> {
  require 0 <= first < last <= @endpoints.size

  Span { start: @endpoints.get(first).point, end: @endpoints.get(last - 1).point }
}
