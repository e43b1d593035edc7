// A keyed collection of spans that keeps track of the clusters formed by chains of overlap, as a
// calendar, a log viewer or a sequence browser needs to.
//
//     var day = SpanMap<Text, Int>.new()
//     day.add("standup", 900, 930)
//     day.add("review", 915, 1000)
//     day.cluster_of("review")  // From 900 to 1000, with a depth of 2 and a size of 2.
//
// In the costs below, n is the number of spans in the map. rules.stet defines the words that the
// claims use, and tree.stet explains gaps and levels.

// A user's release has to prove some of a package's claims again for its own types, even if it
// doesn't rely on them: a `proved require`, those behind a `must` line, and, once the user has any
// claim at all, those that a type makes of every value. For float points that fails, unless they're
// only about numbers, as Tree's are. So guards are proved from short claims about numbers, and what
// depends on the order of points is claimed only of a map that `is_valid`. test/importer.sh checks
// the result.

pub module

part columns
part choosing
part rules
part laws
part proofs/endpoints
part proofs/runs
part proofs/chains
part proofs/keys
part proofs/peak
part proofs/columns
part proofs/counts
part proofs/choosing
part proofs/preview
part proofs/removal

import ./tree { Endpoint, Tree, is_gap_for, is_ordered, is_peak, level_at }

// The points from `start` up to `end`, including `start` but not `end`. So a span that ends where
// another starts doesn't overlap it.
pub data Span<P: Ordered + Owned> { start: P, end: P }

// The spans that chains of overlap connect. It describes the map as it was when you asked.
pub data Cluster<P: Ordered + Owned> {
  extent: Span<P>,  // From the earliest start to the latest end.
  depth: Int,       // The most spans that are open at one point.
  size: Int,        // The number of spans.
}

// Where a window is busiest.
pub data Peak<P: Ordered + Owned> {
  depth: Int,        // The most spans that are open at one point of the window.
  stretch: Span<P>,  // From the earliest such point, until one of those spans or the window ends.
}

// Where to draw a span that's in view.
pub data Placement<K: Owned, P: Ordered + Owned> {
  key: K,
  span: Span<P>,      // All of it, even if it reaches out of the window.
  column: Int,        // Columns are numbered from 0.
  column_count: Int,  // The number of columns that its cluster takes in this layout.
}

// Why a change was refused. The map is then as it was.
pub type Refusal = duplicate_key | unknown_key | invalid_span

Refusal is Shown {
  fn text(self) -> Text {
    match self {
      :duplicate_key => "there's already a span with that key"
      :unknown_key => "there's no span with that key"
      :invalid_span => "a span has to start before it ends"
    }
  }
}

// Spans over points of type P, each stored under a key of type K.
pub type SpanMap<K: Key + Copy + Owned, P: Ordered + Copy + Owned> {
  entries: Map<K, Entry<P>>,
  keys_by_serial: Map<Int, K>,
  endpoints: Tree<P>,
  next_serial: Size,
  most_held: Size,  // The most spans that the two hash maps have held since they last shrank.
}
  claim every pub method {
    if (old self).is_valid() { @is_valid() }
  }

// Whether the map's bookkeeping is right. It's true of a new map and each change keeps it true, so
// only a proof ever has to ask. If your claims rest on the package's, say that your map is valid.
pub spec fn SpanMap.is_valid(self) -> Bool {
  // The tree holds just the spans' endpoints, and each span's serial number leads back to its key.
  is_index_of(@endpoints.items(), @entries.values())
    and @endpoints.knows_ends()
    and (every key, entry in @entries {
      entry.serial < @next_serial and @keys_by_serial.get(entry.serial) == key
    })
    // Nothing is kept for a span that has been removed.
    and @keys_by_serial.size == @entries.size
    and @endpoints.size == 2 * @entries.size
    and every serial, _ in @keys_by_serial { serial < @next_serial }
}

// Only a map that isn't valid gets here, as each call's `claim before` says.
fn corrupt(assumed: Str) -> never { panic("{assumed}") }

// Spans are numbered as they're added. The tree knows them by that, so keys needn't have an order.
type Entry<P: Ordered + Copy + Owned> { span: Span<P>, serial: Size }

fn Entry.opening(self) -> Endpoint<P> {
  Endpoint { point: @span.start, is_start: true, serial: @serial, span_end: @span.end }
}

fn Entry.closing(self) -> Endpoint<P> {
  Endpoint { point: @span.end, is_start: false, serial: @serial, span_end: @span.end }
}

pub fn SpanMap.new() -> SpanMap<K, P> {
  claim result.is_valid()
  claim result.size() == 0 and every key: K { result.get(key) is none }

  SpanMap {
    entries: Map(),
    keys_by_serial: Map(),
    endpoints: Tree.empty(),
    next_serial: 0,
    most_held: 0,
  }
}

// The number of spans.
pub fn SpanMap.size(self) -> Size { @entries.size }

pub fn SpanMap.get(self, key: K) -> Span<P>? { (try @entries.get(key)).span }

// Adds a span under a key that isn't in use. It takes O(log n) time on average.
pub fn SpanMap.add(edit self, take key: K, take start: P, take end: P) fails Refusal {
  claim terminates
  claim never panics except ["deep recursion", tree.too_many]
  claim if (old self).get(old key) is not none {
    fails :duplicate_key
  } else if old start < old end {
    succeeds
  } else {
    fails :invalid_span
  }

  claim if fails { identical(self, old self) }
  claim if succeeds { @get(old key) == Span { start: old start, end: old end } }
  claim if succeeds { @size() == (old self).size() + 1 }
  claim every other: K { other == old key or @get(other) == (old self).get(other) }

  // It comes last in the order that spans were added.
  claim every other: K {
    other == old key or @added_at(other) == (old self).added_at(other)
  }

  claim if succeeds and (old self).is_valid() and @added_at(old key) is some(latest) {
    every other: K {
      if (old self).added_at(other) is some(earlier) { earlier < latest }
    }
  }

  if @entries.has(key) { fail :duplicate_key }
  if not is_span(start, end) { fail :invalid_span }
  proof if @is_valid() { serials_are_unique(self, key) }
  entry = Entry { span: Span { start, end }, serial: @next_serial }
  @next_serial = Size.of(@next_serial + 1) else tree.too_many()
  add_endpoints(edit @endpoints, entry)
  @keys_by_serial[entry.serial] = key
  @entries[key] = entry
  @most_held = max(@most_held, @entries.size)
}

// Gives a key's span a new start and end, which may be anywhere. It takes O(log n) time.
pub fn SpanMap.resize(edit self, key: K, take start: P, take end: P) fails Refusal {
  claim terminates
  claim never panics except ["deep recursion", tree.too_many, corrupt]
  claim before corrupt(_) { not (old self).is_valid() }
  claim if (old self).get(key) is none {
    fails :unknown_key
  } else if old start < old end {
    succeeds
  } else {
    fails :invalid_span
  }

  claim if fails { identical(self, old self) }
  claim if succeeds { @get(key) == Span { start: old start, end: old end } }
  claim @size() == (old self).size()
  claim every other: K { other == key or @get(other) == (old self).get(other) }
  claim every other: K { @added_at(other) == (old self).added_at(other) }

  spec before = self
  proof if before.is_valid() {
    serials_are_unique(self, key)
    has_no_repeats(@endpoints.items())
  }

  edit entry = @entries.get(key) else fail :unknown_key
  if not is_span(start, end) { fail :invalid_span }
  prove if before.is_valid() { has_both(@endpoints.items(), entry) }
  remove_endpoints(edit @endpoints, entry)
  entry.span = Span { start, end }
  prove if before.is_valid() { has_neither(@endpoints.items(), entry) }
  add_endpoints(edit @endpoints, entry)
  proof if before.entries.position(key) is some(at) {
    counts_replaced(before.entries.values(), @entries.values(), at)
  }
}

// Removes a key's span and returns it, or returns none if it has none. It takes O(log n) time on
// average.
pub fn SpanMap.remove(edit self, key: K) -> Span<P>? {
  claim terminates
  claim never panics except ["deep recursion", tree.too_many, corrupt]
  claim before corrupt(_) { not (old self).is_valid() }
  claim result == (old self).get(key) and @get(key) is none
  claim if result is none { identical(self, old self) } else { @size() == (old self).size() - 1 }
  claim every other: K { other == key or @get(other) == (old self).get(other) }
  claim every other: K {
    other == key or @added_at(other) == (old self).added_at(other)
  }

  spec was_valid = @is_valid()
  proof if was_valid { has_both_ends(@endpoints.items(), @entries.values()) }
  entry = try @entries.swap_remove(key)
  _ = @keys_by_serial.swap_remove(entry.serial)
  prove if was_valid { has_both(@endpoints.items(), entry) }
  remove_endpoints(edit @endpoints, entry)

  // A hash map keeps its room, and so does each copy of it. Waiting until most of that is spare
  // lets the removals since the last time pay for giving it back.
  if @entries.size < @most_held / 4 {
    @entries.shrink_to_fit()
    @keys_by_serial.shrink_to_fit()
    @most_held = @entries.size
  }

  entry.span
}

// The number of spans that are open at a point. It takes O(log n) time.
pub fn SpanMap.depth_at(self, point: P) -> Int {
  claim terminates
  claim never panics except ["deep recursion"]
  claim if @is_valid() { result == open_at(@entries.values(), point) }

  proof if @is_valid() {
    level_is_depth(@endpoints.items(), @entries.values(), point, @gap_at(point))
  }

  if is_comparable(point) { @endpoints.level(@gap_at(point)) } else { 0 }
}

// The cluster that a key's span is in, or none if the key has no span. It takes O(log n) time.
pub fn SpanMap.cluster_of(self, key: K) -> Cluster<P>? {
  claim terminates
  claim never panics except ["deep recursion", corrupt]
  claim before corrupt(_) { not @is_valid() }
  claim (result is none) == (@get(key) is none)
  claim if @is_valid() and result is some(cluster) and @get(key) is some(span) {
    is_cluster(@entries.values(), cluster) and is_within(span, cluster.extent)
  }

  entry = try @entries.get(key)
  closing = @endpoints.count_before(entry.closing())
  proof if @is_valid() {
    span_is_open(@endpoints.items(), @entries.values(), entry, closing)
  }

  (first, last) = @run_around(closing)
  if first == last { corrupt("a span is open just before its end") }
  proof if @is_valid() {
    run_holds_span(@endpoints.items(), @entries.values(), first, last, entry)
  }

  @cluster_between(first, last)
}

// The cluster that covers a point, or none if no span is open there. It takes O(log n) time.
pub fn SpanMap.cluster_at(self, point: P) -> Cluster<P>? {
  claim terminates
  claim never panics except ["deep recursion", corrupt]
  claim before corrupt(_) { not @is_valid() }
  claim if @is_valid() { (result is none) == (open_at(@entries.values(), point) == 0) }
  claim if @is_valid() and result is some(cluster) {
    is_cluster(@entries.values(), cluster) and covers(cluster.extent, point)
  }

  if not is_comparable(point) { return none }
  proof if @is_valid() {
    level_is_depth(@endpoints.items(), @entries.values(), point, @gap_at(point))
  }

  (first, last) = @run_around(@gap_at(point))
  if first < last { @cluster_between(first, last) } else { none }
}

// All the clusters, in order. It takes O(log n) time for each.
pub fn SpanMap.clusters(self) -> List<Cluster<P>> {
  claim terminates
  claim never panics except ["deep recursion", corrupt]
  claim before corrupt(_) { not @is_valid() }
  claim if @is_valid() {
    are_clusters_in_order(@entries.values(), result)
      and every entry in @entries.values() { is_in_one(entry.span, result) }
  }

  proof if @is_valid() { has_both_ends(@endpoints.items(), @entries.values()) }
  @clusters_between(0, @endpoints.size)
}

// The clusters that overlap a window, in order and not clipped to it. It takes O(log n) time for
// each.
pub fn SpanMap.clusters_in(self, window: Span<P>) -> List<Cluster<P>> {
  claim terminates
  claim never panics except ["deep recursion", corrupt]
  claim before corrupt(_) { not @is_valid() }
  claim window.start < window.end or result.is_empty()
  claim if @is_valid() { are_clusters_in_order(@entries.values(), result) }
  claim if @is_valid() {
    every cluster in result { overlap(cluster.extent, window) }
  }

  claim if @is_valid() and window.start < window.end {
    every entry in @entries.values() {
      if overlap(entry.span, window) { is_in_one(entry.span, result) }
    }
  }

  if not is_span(window.start, window.end) { return [] }
  (gap, last) = (@gap_at(window.start), @gap_before_starts(window.end))
  (first, _) = @run_around(gap)
  proof if @is_valid() {
    has_both_ends(@endpoints.items(), @entries.values())
    window_holds_starts(@endpoints.items(), @entries.values(), window, first, gap, last)
  }

  @clusters_between(first, last)
}

// The keys of the spans that start in a window, in order of their starts, and then of when they
// were added. For a cluster's extent, those are its members. It takes O(log n) time, and O(1) more
// for each key. Where far more spans end in the window than start there, a key can take O(log n).
pub fn SpanMap.keys_starting_in(self, window: Span<P>) -> List<K> {
  claim terminates
  claim never panics except ["deep recursion", corrupt]
  claim before corrupt(_) { not @is_valid() }
  claim if @is_valid() {
    every key, entry in @entries {
      if covers(window, entry.span.start) { result.has(key) }
    }
  }

  claim if @is_valid() {
    every key in result { @get(key) is some(span) and covers(window, span.start) }
  }

  claim if @is_valid() {
    every j in 0..result.size {
      every i in 0..j {
        result[i] != result[j] and @is_listed_before(result[i], result[j])
      }
    }
  }

  if not is_span(window.start, window.end) { return [] }
  var serials = List<Int>()
  (first, last) = (@gap_before_starts(window.start), @gap_before_starts(window.end))
  @endpoints.collect_starts(first, last, edit serials)
  proof if @is_valid() { starts_name_keys(self, window, first, last) }
  @keys_of(serials)
}

// The keys of the spans that overlap a window, in order of their starts, and then of when they were
// added. It takes O(log n) time for each, however many spans are out of view.
pub fn SpanMap.keys_in(self, window: Span<P>) -> List<K> {
  claim terminates
  claim never panics except ["deep recursion", corrupt]
  claim before corrupt(_) { not @is_valid() }
  claim if @is_valid() { @lists_view(window, result) }

  if not is_span(window.start, window.end) { return [] }
  @keys_ending_after(Endpoint.before_starts(window.end), window.start)
}

// The keys of the spans that are open at a point, in the same order. It takes O(log n) time for
// each.
pub fn SpanMap.keys_at(self, point: P) -> List<K> {
  claim terminates
  claim never panics except ["deep recursion", corrupt]
  claim before corrupt(_) { not @is_valid() }
  claim if @is_valid() {
    every key, entry in @entries {
      if covers(entry.span, point) { result.has(key) }
    }
  }

  claim if @is_valid() {
    @are_in_order(result) and every key in result { @is_open(key, point) }
  }

  claim if @is_valid() { result.size == open_at(@entries.values(), point) } by {
    keys_count_spans(self, result, point)
  }

  if not is_comparable(point) { return [] }
  @keys_ending_after(Endpoint.after_starts(point), point)
}

// Where a window is busiest, or none if no span overlaps it. It takes O(log n) time.
pub fn SpanMap.peak_in(self, window: Span<P>) -> Peak<P>? {
  claim terminates
  claim never panics except ["deep recursion", corrupt]
  claim before corrupt(_) { not @is_valid() }
  claim if @is_valid() {
    (result is not none) == any entry in @entries.values() { is_in_view(entry.span, window) }
  }

  claim if @is_valid() and result is some(found) { is_peak_of(@entries.values(), window, found) }

  if not is_span(window.start, window.end) { return none }
  (first, last) = (@gap_at(window.start), @gap_before_starts(window.end))
  proof if @is_valid() { gaps_are_in_order(@endpoints.items(), window, first, last) }
  if first > last { corrupt("the endpoints are in order") }
  depth = @endpoints.peak(first, last)
  proof if @is_valid() and depth == 0 {
    nothing_is_in_view(@endpoints.items(), @entries.values(), window, first, last)
  }

  if depth == 0 { return none }

  // The level can only fall after this gap, so an endpoint that follows it in the window is an end.
  gap = @endpoints.next_rise(first, depth) else corrupt("some gap has the highest level")
  start = if gap > first { @endpoints.get(gap - 1).point } else { window.start }
  end = if gap < last { @endpoints.get(gap).point } else { window.end }
  peak = Peak { depth, stretch: Span { start, end } }
  proof if @is_valid() {
    summit_is_peak(@endpoints.items(), @entries.values(), window, first, last, gap, peak)
  }

  peak
}

// The spans that overlap a window, in the order of `keys_in`. Each gets the lowest column that
// isn't held by an earlier one that overlaps it. Spans out of view take no column, so a span's can
// change as the window moves. It takes O(log n) time for each.
pub fn SpanMap.layout(self, window: Span<P>) -> List<Placement<K, P>> {
  claim terminates
  claim never panics except ["deep recursion", corrupt]
  claim before corrupt(_) { not @is_valid() }
  claim if @is_valid() { @lists_view(window, result.map(each => each.key)) }
  claim if @is_valid() {
    every each in result { @get(each.key) == each.span }
  }

  claim if @is_valid() {
    every at in 0..result.size { has_lowest_column(result, at) }
  }

  claim if @is_valid() { has_column_counts(@entries.values(), window, result) }

  keys = @keys_in(window)
  spans = keys.map(key => @get(key) else corrupt("each key in view has a span"))
  prove if @is_valid() { are_by_start(spans) }
  slots = assign_columns(spans)
  counts = column_counts(slots)
  placements = List.filled_by(keys.size, at => Placement {
    key: keys[at],
    span: slots[at].span,
    column: slots[at].column,
    column_count: counts[at],
  })

  proof if @is_valid() {
    layout_is_lowest(placements, slots)
    keys_show_view(self, window, keys, slots)
    layout_is_counted(@entries.values(), window, placements, slots, counts)
  }

  placements
}

// A layout in which the chosen key's span has column 0. In order, each other span gets the lowest
// column that this one and the earlier ones leave it. If that would widen the cluster, the cluster
// has its ordinary layout instead, with column 0 and the chosen span's column swapped. If no chosen
// span is in view, this is just `layout`. It takes O(log n) time for each span.
pub fn SpanMap.layout_choosing(self, window: Span<P>, chosen: K?) -> List<Placement<K, P>> {
  claim terminates
  claim never panics except ["deep recursion", corrupt]
  claim before corrupt(_) { not @is_valid() }
  claim if @is_valid() and @layout(window) returns plain { is_rearranged(plain, result) }
  claim if @is_valid() { are_apart(result) }
  claim if @is_valid() { has_column_counts(@entries.values(), window, result) }
  claim if @is_valid() {
    every each in result { each.key != chosen or each.column == 0 }
  }

  claim if @is_valid() and @layout(window) returns plain {
    (any each in plain { each.key == chosen }) or identical(result, plain)
  }

  claim if @is_valid()
      and chosen is some(key)
      and @cluster_of(key) returns some(its)
      and @layout(window) returns plain {
    spares_others(plain, its.extent, result) and every i in 0..plain.size {
      if plain[i].key == key { follows_choice(plain, i, its.extent, result) }
    }
  }

  ordinary = @layout(window)
  proof if @is_valid() { lowest_keeps_apart(ordinary) }
  at = ordinary.find_where(each => each.key == chosen) else return ordinary
  cluster = @cluster_of(ordinary[at].key) else corrupt("each key in view has a span")
  proof if @is_valid() { view_is_uncut(self, window, ordinary, cluster) }
  placements = put_first(ordinary, at, cluster.extent)
  proof if @is_valid() {
    choice_is_first(ordinary, at, cluster.extent, placements)
    choice_spares_others(ordinary, at, cluster.extent, placements)
    choice_keeps_counts(@entries.values(), window, ordinary, at, cluster, placements)
  }

  placements
}

// The clusters that would be left of a key's cluster if its span were removed, in order. The list
// is empty if the span is alone, and has several if the cluster would split. Returns none if the
// key has no span. It takes O(log n) time for each piece, however many spans they hold.
pub fn SpanMap.preview_removal(self, key: K) -> List<Cluster<P>>? {
  claim terminates
  claim never panics except ["deep recursion", corrupt]
  claim before corrupt(_) { not @is_valid() }
  claim (result is none) == (@get(key) is none)
  claim if @is_valid()
      and result is some(pieces)
      and @entries.get(key) is some(entry)
      and @cluster_of(key) returns some(cluster) {
    are_pieces_of(without(@entries.values(), entry), cluster.extent, pieces)
  }

  entry = try @entries.get(key)

  // The span is open from the gap `opened` to the gap `closing`, so those levels would fall by 1.
  opened = @endpoints.count_before(entry.opening()) + 1
  closing = @endpoints.count_before(entry.closing())
  spec items = @endpoints.items()
  spec entries = @entries.values()
  spec others = without(entries, entry)
  spec is_valid = @is_valid()
  proof if is_valid { span_is_placed(items, entries, entry, opened, closing) }
  if not opened <= closing < @endpoints.size {
    corrupt("a span's endpoints are in the tree, in order")
  }

  (first, last) = @run_around(closing)

  // If one of the span's own endpoints is at the cluster's edge, that edge would move in.
  var from = if opened == first + 1 { opened } else { first }, pieces = List<Cluster<P>>()
  end = if closing == last - 1 { closing } else { last }
  spec begin = from
  proof if is_valid {
    others_start_inside(items, entries, entry, opened, closing, first, last, from, end)
  }

  while from < end {
    decreases end - from
    invariant begin <= from <= end
    invariant from == end or from <= closing
    invariant if is_valid and from < end {
      from < closing and from != opened - 1 and level_without(items, opened, closing, from) == 0
    }

    // The pieces so far are real clusters.
    invariant if is_valid { are_clusters_in_order(others, pieces) }
    invariant if is_valid {
      every piece in pieces {
        begin < from
          and items[first].point <= piece.extent.start
          and piece.extent.end <= items[from - 1].point
      }
    }

    // They hold each other span that starts before `from`.
    invariant if is_valid and begin < from {
      every other in others {
        if is_in_run(items, other.opening(), begin, from) { is_in_one(other.span, pieces) }
      }
    }

    // The cluster would break at each gap where this span is the only one that's open.
    dip = @endpoints.next_dip(max(from + 1, opened), 1) else corrupt("the cluster ends at level 0")
    to = if dip <= closing { dip } else { end }
    piece = @piece_between(from, to, opened, closing)
    proof if is_valid {
      piece_is_cluster(items, entries, entry, opened, closing, from, to, piece)
      has_both_ends(items, entries)
      pieces_hold_more(items, entries, entry, begin, from, to, pieces, piece)

      // Without these, tuple points need the prover's longer search.
      prove items[first].point <= piece.extent.start and piece.extent.end <= items[to - 1].point
      prove if begin < from { items[from - 1].point <= items[to - 1].point }
      prove every earlier in pieces { earlier.extent.end <= piece.extent.start }
      prove are_clusters_in_order(others, pieces + [piece])
    }

    pieces.push(piece)
    from = to
  }

  pieces
}

// What a run would be as a cluster, without the span that's open from `opened` to `closing`.
fn SpanMap.piece_between(self, first: Int, last: Int, opened: Int, closing: Int) -> Cluster<P> {
  require 0 < opened <= closing < @endpoints.size
  require 0 <= first < last <= @endpoints.size, first <= closing, opened <= last
  claim if is_piece(@endpoints.items(), opened, closing, first, last) {
    describes_piece(@endpoints.items(), opened, closing, first, last, result)
  }

  var depth = @endpoints.peak(max(first, opened), min(last, closing)) - 1
  var endpoint_count = last - first
  if first < opened {
    depth = max(depth, @endpoints.peak(first, opened - 1))
    endpoint_count -= 1
  }

  if last > closing {
    depth = max(depth, @endpoints.peak(closing + 1, last))
    endpoint_count -= 1
  }

  Cluster { extent: @extent_between(first, last), depth, size: endpoint_count / 2 }
}

// A cluster's endpoints are a run between two gaps of level 0. This returns the nearest such gaps
// on each side of `gap`, which are both `gap` itself if no span is open there.
fn SpanMap.run_around(self, gap: Int) -> (Int, Int) {
  spec items = @endpoints.items()
  require 0 <= gap <= @endpoints.size
  claim 0 <= result.0 <= gap <= result.1 <= @endpoints.size
  claim before corrupt(_) { not @is_valid() }
  claim if level_at(items, gap) == 0 {
    result == (gap, gap)
  } else if @is_valid() {
    result.0 < gap < result.1 and is_run(items, result.0, result.1)
  }

  proof if @is_valid() { levels_are_depths(@endpoints.items(), @entries.values()) }
  first = @endpoints.previous_dip(gap, 0) else corrupt("no span is open before the first endpoint")
  last = @endpoints.next_dip(gap, 0) else corrupt("no span is open after the last endpoint")
  (first, last)
}

// The clusters that begin at or after `first`, which is a gap of level 0, and before `last`.
fn SpanMap.clusters_between(self, first: Int, last: Int) -> List<Cluster<P>> {
  spec items = @endpoints.items()
  spec entries = @entries.values()
  require 0 <= first <= @endpoints.size, 0 <= last <= @endpoints.size

  spec is_break = @is_valid() and level_at(items, first) == 0
  claim before corrupt(_) { not @is_valid() }
  claim if is_break { are_clusters_in_order(entries, result) }
  claim if is_break {
    every cluster in result { begins_between(items, cluster, first, last) }
  }

  claim if is_break {
    every cluster in result { ends_after(items, cluster, first) }
  }

  claim if is_break and first < last {
    every entry in entries {
      if is_in_run(items, entry.opening(), first, last) { is_in_one(entry.span, result) }
    }
  }

  var from = first, clusters = List<Cluster<P>>()
  while from < last {
    decreases last - from
    invariant first <= from <= @endpoints.size
    invariant if is_break {
      level_at(items, from) == 0 and are_clusters_in_order(entries, clusters)
    }

    invariant if is_break {
      every cluster in clusters { first < from and cluster.extent.end <= items[from - 1].point }
    }

    invariant if is_break and first < from {
      every entry in entries {
        if is_in_run(items, entry.opening(), first, from) { is_in_one(entry.span, clusters) }
      }
    }

    proof if @is_valid() { levels_are_depths(items, entries) }
    to = @endpoints.next_dip(from + 1, 0) else corrupt("no span is open after the last endpoint")
    clusters.push(@cluster_between(from, to))
    proof if is_break {
      run_has_edges(items, entries, from, to)
      run_holds_spans(items, entries, from, to)
    }

    from = to
  }

  clusters
}

fn SpanMap.cluster_between(self, first: Int, last: Int) -> Cluster<P> {
  require 0 <= first < last <= @endpoints.size
  claim result.extent == extent_of(@endpoints.items(), first, last)
  claim if @is_valid() and is_run(@endpoints.items(), first, last) {
    is_cluster(@entries.values(), result)
  } by {
    run_is_cluster(@endpoints.items(), @entries.values(), first, last, result)
  }

  Cluster {
    extent: @extent_between(first, last),
    depth: @endpoints.peak(first, last),
    size: (last - first) / 2,
  }
}

fn SpanMap.extent_between(self, first: Int, last: Int) -> Span<P> {
  require 0 <= first < last <= @endpoints.size

  Span { start: @endpoints.get(first).point, end: @endpoints.get(last - 1).point }
}

// The keys of the spans that start before a bound and end after a point.
fn SpanMap.keys_ending_after(self, bound: Endpoint<P>, point: P) -> List<K> {
  claim before corrupt(_) { not @is_valid() }
  claim if @is_valid() { @are_in_order(result) }
  claim if @is_valid() {
    every key, entry in @entries {
      if entry.opening() < bound and point < entry.span.end { result.has(key) }
    }
  }

  claim if @is_valid() {
    every key in result {
      @entries.get(key) is some(entry) and entry.opening() < bound and point < entry.span.end
    }
  }

  gap = @endpoints.count_before(bound)
  var serials = List<Int>()
  @endpoints.collect_ending_after(gap, point, edit serials)
  proof if @is_valid() { late_ends_name_keys(self, bound, gap, point) }
  @keys_of(serials)
}

fn SpanMap.keys_of(self, serials: [Int]) -> List<K> {
  serials.map(serial => @keys_by_serial.get(serial) else corrupt("each endpoint has a key"))
}

// The gap that follows all the endpoints at or before a point. Its level is the depth there.
fn SpanMap.gap_at(self, point: P) -> Int {
  claim 0 <= result <= @endpoints.size

  @endpoints.count_before(Endpoint.after_starts(point))
}

// The gap between the ends at a point and the starts there.
fn SpanMap.gap_before_starts(self, point: P) -> Int {
  claim 0 <= result <= @endpoints.size

  @endpoints.count_before(Endpoint.before_starts(point))
}

fn add_endpoints<P: Ordered + Copy + Owned>(edit endpoints: Tree<P>, entry: Entry<P>) {
  spec before = (old endpoints).items()
  claim if is_ordered(before) and has_neither(before, entry) { is_ordered(endpoints.items()) }

  claim every other: Endpoint<P> {
    endpoints.items().count_of(other) == before.count_of(other) + Int(entry.has(other))
  }

  claim endpoints.size == old endpoints.size + 2
  claim if (old endpoints).knows_ends() { endpoints.knows_ends() }

  endpoints.insert(entry.opening())
  endpoints.insert(entry.closing())
}

fn remove_endpoints<P: Ordered + Copy + Owned>(edit endpoints: Tree<P>, entry: Entry<P>) {
  spec before = (old endpoints).items()
  claim if is_ordered(before) and has_both(before, entry) {
    is_ordered(endpoints.items()) and every other: Endpoint<P> {
      endpoints.items().count_of(other) == before.count_of(other) - Int(entry.has(other))
    }
  }

  claim endpoints.size == old endpoints.size - 2
  claim if (old endpoints).knows_ends() { endpoints.knows_ends() }

  remove_endpoint(edit endpoints, entry.opening())
  remove_endpoint(edit endpoints, entry.closing())
}

fn remove_endpoint<P: Ordered + Copy + Owned>(edit endpoints: Tree<P>, endpoint: Endpoint<P>) {
  spec before = (old endpoints).items()
  claim before corrupt(_) { not (is_ordered(before) and before.has(endpoint)) }
  claim if is_ordered(before) and before.has(endpoint) {
    is_ordered(endpoints.items()) and every other: Endpoint<P> {
      endpoints.items().count_of(other) == before.count_of(other) - Int(other == endpoint)
    }
  }

  claim endpoints.size == old endpoints.size - 1
  claim if (old endpoints).knows_ends() { endpoints.knows_ends() }

  index = endpoints.count_before(endpoint)
  if index == endpoints.size { corrupt("each span's endpoints are in the tree") }
  proof if is_ordered(before) and before.has(endpoint) { is_taken_out(before, endpoint, index) }
  _ = endpoints.remove(index)
}

fn is_span<P: Ordered>(start: P, end: P) -> Bool {
  start < end and is_comparable(start) and is_comparable(end)
}

// A NaN, or a tuple that holds one, has no place in the order, and would corrupt the tree.
fn is_comparable<P: Ordered>(point: P) -> Bool { point == point }
