// A keyed collection of spans, for a calendar, a log viewer or a sequence browser. It keeps track
// of the clusters that chains of overlap form, and previews how removing a span would split one.
// For a window, it lists the spans in view, finds where they're busiest, and lays them out in
// columns.
//
//     var day = SpanMap<Text, Int>.new()
//     day.add("standup", 900, 930)
//     day.add("review", 915, 1000)
//     day.cluster_of("review")  // From 900 to 1000, with a depth of 2 and a size of 2.
//     day.layout(Span { start: 900, end: 1200 })  // The standup in column 0, the review in 1.
//
// In each call's cost, n is the number of spans in the map.

// This file has the public types, and each job has a part of its own, below. rules.stet defines the
// words that the claims use, and tree.stet explains gaps and levels.
//
// Some of the claims are false for a point that can hold a NaN, so a user mustn't be made to prove
// them. But a user's release proves three kinds of claim again, for the user's own types, whether
// or not the user relies on them:
//
// - Each `proved require`. So the package has none.
// - Those that a `must` line needs. So it has no such line either.
// - Those that a type makes of every value, once the user has any claim at all. So Tree's are only
//   about numbers, and whatever depends on the order of points is claimed only if `is_valid()`.
//
// For the same reason, guards are proved from short claims about numbers. test/importer.sh checks
// that a program with float points can still be released.

pub module

part bookkeeping
part changes
part searches
part preview
part views
part layout
part rules
part laws
part proofs/endpoints
part proofs/runs
part proofs/chains
part proofs/keys
part proofs/peak
part proofs/columns
part proofs/counts
part proofs/choosing
part proofs/preview
part proofs/removal

import ./tree { Endpoint, Tree, is_gap_for, is_ordered, is_highest_level, level_at }

// The points from `start` up to `end`, including `start` but not `end`. So a span that ends where
// another starts doesn't overlap it.
pub data Span<P: Ordered + Owned> { start: P, end: P }

// The spans that chains of overlap connect. It describes the map as it was when you asked.
pub data Cluster<P: Ordered + Owned> {
  extent: Span<P>,  // From the earliest start to the latest end.
  depth: Int,       // The most spans that are open at one point.
  size: Int,        // The number of spans.
}

// Where a window is busiest.
pub data Peak<P: Ordered + Owned> {
  depth: Int,        // The most spans that are open at one point of the window.
  stretch: Span<P>,  // From the earliest such point, until one of those spans or the window ends.
}

// Where to draw a span that's in view.
pub data Placement<K: Owned, P: Ordered + Owned> {
  key: K,
  span: Span<P>,      // All of it, even if it reaches out of the window.
  column: Int,        // Columns are numbered from 0.
  column_count: Int,  // The number of columns that its cluster takes in this layout.
}

// Why a change was refused. The map is then as it was.
pub type Refusal = duplicate_key | unknown_key | invalid_span

Refusal is Shown {
  fn text(self) -> Text {
    match self {
      :duplicate_key => "there's already a span with that key"
      :unknown_key => "there's no span with that key"
      :invalid_span => "a span has to start before it ends"
    }
  }
}

// Spans over points of type P, each stored under a key of type K.
pub type SpanMap<K: Key + Copy + Owned, P: Ordered + Copy + Owned> {
  entries: Map<K, Entry<P>>,
  keys_by_serial: Map<Int, K>,
  endpoints: Tree<P>,
  next_serial: Size,
  most_held: Size,  // The most spans that the two hash maps have held since they last shrank.
}
  claim every pub method {
    if (old self).is_valid() { @is_valid() }
  }

pub fn SpanMap.new() -> SpanMap<K, P> {
  claim result.is_valid()
  claim result.size() == 0 and every key: K { result.get(key) is none }

  SpanMap {
    entries: Map(),
    keys_by_serial: Map(),
    endpoints: Tree.empty(),
    next_serial: 0,
    most_held: 0,
  }
}

// The number of spans.
pub fn SpanMap.size(self) -> Size { @entries.size }

pub fn SpanMap.get(self, key: K) -> Span<P>? { (try @entries.get(key)).span }
