// Listing the keys in a window or at a point, and finding where a window is busiest.
part of clusters

// The keys of the spans that start in a window, in order of their starts, and then of when they
// were added. For a cluster's extent, those are its members. It takes O(log n) time, and O(1) more
// for each key. Where far more spans end in the window than start there, a key can take O(log n).
pub fn SpanMap.keys_starting_in(self, window: Span<P>) -> List<K> {
  claim terminates
  claim never panics except ["deep recursion", corrupt]
  claim before corrupt(_) { not @is_valid() }
  claim if @is_valid() {
    every key, entry in @entries {
      if covers(window, entry.span.start) { result.has(key) }
    }
  }

  claim if @is_valid() {
    every key in result { @get(key) is some(span) and covers(window, span.start) }
  }

  claim if @is_valid() { @are_in_order(result) }

  if not is_span(window.start, window.end) { return [] }
  var serials = List<Int>()
  (low, high) = (Endpoint.before_starts(window.start), Endpoint.before_starts(window.end))
  (first, last) = (@endpoints.count_before(low), @endpoints.count_before(high))
  @endpoints.collect_starts(first, last, edit serials)
  proof if @is_valid() {
    spec starts = tree.starts_between(@endpoints.items(), first, last)
    searches_keep_order(@endpoints.items(), first, last, window.start)
    starts_name_keys(self, starts, start => low <= start < high)
  }

  @keys_of(serials)
}

// The keys of the spans that overlap a window, in order of their starts, and then of when they were
// added. It takes O(log n) time for each, however many spans are out of view.
pub fn SpanMap.keys_in(self, window: Span<P>) -> List<K> {
  claim terminates
  claim never panics except ["deep recursion", corrupt]
  claim before corrupt(_) { not @is_valid() }
  claim if @is_valid() { @lists_view(window, result) }

  if not is_span(window.start, window.end) { return [] }
  @keys_ending_after(Endpoint.before_starts(window.end), window.start)
}

// The keys of the spans that are open at a point, in the same order. It takes O(log n) time for
// each.
pub fn SpanMap.keys_at(self, point: P) -> List<K> {
  claim terminates
  claim never panics except ["deep recursion", corrupt]
  claim before corrupt(_) { not @is_valid() }
  claim if @is_valid() {
    every key, entry in @entries {
      if covers(entry.span, point) { result.has(key) }
    }
  }

  claim if @is_valid() {
    @are_in_order(result) and every key in result { @is_open(key, point) }
  }

  claim if @is_valid() { result.size == open_at(@entries.values(), point) } by {
    keys_count_spans(self, result, point)
  }

  if not is_comparable(point) { return [] }
  @keys_ending_after(Endpoint.after_starts(point), point)
}

// The keys of the spans that start before a bound and end after a point.
fn SpanMap.keys_ending_after(self, bound: Endpoint<P>, point: P) -> List<K> {
  claim before corrupt(_) { not @is_valid() }
  claim if @is_valid() { @are_in_order(result) }
  claim if @is_valid() {
    every key, entry in @entries {
      if entry.opening() < bound and point < entry.span.end { result.has(key) }
    }
  }

  claim if @is_valid() {
    every key in result {
      @entries.get(key) is some(entry) and entry.opening() < bound and point < entry.span.end
    }
  }

  gap = @endpoints.count_before(bound)
  var serials = List<Int>()
  @endpoints.collect_ending_after(gap, point, edit serials)
  proof if @is_valid() {
    spec starts = tree.starts_ending_after(@endpoints.items(), gap, point)
    searches_keep_order(@endpoints.items(), 0, gap, point)
    starts_name_keys(self, starts, start => start < bound and point < start.span_end)
  }

  @keys_of(serials)
}

fn SpanMap.keys_of(self, serials: [Int]) -> List<K> {
  serials.map(serial => @keys_by_serial.get(serial) else corrupt("each endpoint has a key"))
}

// Where a window is busiest, or none if no span overlaps it. It takes O(log n) time.
pub fn SpanMap.peak_in(self, window: Span<P>) -> Peak<P>? {
  claim terminates
  claim never panics except ["deep recursion", corrupt]
  claim before corrupt(_) { not @is_valid() }
  claim if @is_valid() {
    (result is not none) == any entry in @entries.values() { is_in_view(entry.span, window) }
  }

  claim if @is_valid() and result is some(found) { is_peak_of(@entries.values(), window, found) }

  if not is_span(window.start, window.end) { return none }
  (first, last) = (@gap_at(window.start), @gap_before_starts(window.end))
  proof if @is_valid() { gaps_are_in_order(@endpoints.items(), window, first, last) }
  if first > last { corrupt("the endpoints are in order") }
  depth = @endpoints.highest_between(first, last)
  proof if @is_valid() and depth == 0 {
    nothing_is_in_view(@endpoints.items(), @entries.values(), window, first, last)
  }

  if depth == 0 { return none }

  // The level can only fall after this gap, so an endpoint that follows it in the window is an end.
  gap = @endpoints.next_rise(first, depth) else corrupt("some gap has the highest level")
  start = if gap > first { @endpoints.get(gap - 1).point } else { window.start }
  end = if gap < last { @endpoints.get(gap).point } else { window.end }
  peak = Peak { depth, stretch: Span { start, end } }
  proof if @is_valid() {
    first_highest_is_peak(@endpoints.items(), @entries.values(), window, first, last, gap, peak)
  }

  peak
}
