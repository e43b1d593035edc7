import clusters { Refusal, Span, SpanMap }
import ./helpers { cluster, map_of, numbered, span }

test "a span is open at its start, and not at its end" {
  map = numbered([(1, 3), (3, 5), (2, 4)])
  expect List.filled_by(6, point => map.depth_at(point)) == [0, 1, 2, 2, 1, 0]
}

test "a chain is one cluster, though its ends don't overlap" {
  map = numbered([(0, 4), (3, 7), (6, 9)])
  expect map.cluster_of(each(0..3)) == cluster(0, 9, 2, 3)
}

test "spans that merely touch stay apart" {
  map = numbered([(3, 5), (1, 3)])
  expect map.cluster_at(2) == cluster(1, 3, 1, 1) and map.cluster_at(3) == cluster(3, 5, 1, 1)
  expect map.cluster_at(0) is none and map.cluster_at(5) is none
}

test "resizing a span joins clusters, and parts them again" {
  var map = numbered([(1, 3), (3, 5)])
  map.resize(0, 1, 4)
  expect map.cluster_of(1) == cluster(1, 5, 2, 2)
  map.resize(0, 1, 3)
  expect map.cluster_of(1) == cluster(3, 5, 1, 1)
}

test "a preview shows the pieces that removing a bridge then leaves" {
  var map = numbered([(1, 9), (0, 3), (2, 4), (4, 6), (8, 12), (20, 21)])
  pieces = try map.preview_removal(0)
  expect pieces == [cluster(0, 4, 2, 2), cluster(4, 6, 1, 1), cluster(8, 12, 1, 1)]
  expect map.cluster_of(0) == cluster(0, 12, 3, 5)
  _ = map.remove(0)
  for piece in pieces { expect map.cluster_at(piece.extent.start) == piece }
}

test "a preview has no pieces for a span that's alone, and one for a span with a twin" {
  map = numbered([(1, 2), (5, 6), (5, 6)])
  expect (try map.preview_removal(0)).is_empty()
  expect (try map.preview_removal(each(1, 2))) == [cluster(5, 6, 1, 1)]
  expect map.preview_removal(3) is none
}

test "a window shows whole clusters, and not those that only touch it" {
  map = numbered([(0, 2), (2, 5), (4, 6), (7, 9), (9, 10)])
  expect map.clusters_in(Span { start: 5, end: 9 }) == [cluster(2, 6, 2, 2), cluster(7, 9, 1, 1)]
  expect map.clusters_in(Span { start: 6, end: 7 }).is_empty()
  expect map.clusters().size == 4
}

test "members that start together are listed as they were added, even after a resize" {
  var map = numbered([(5, 6), (5, 9), (4, 6), (9, 10)])
  map.resize(0, 5, 8)
  expect map.keys_starting_in((try map.cluster_of(0)).extent) == [2, 0, 1]
}

test "points can be of any ordered type, and reach its limits" {
  (least, most) = (Int.min_value(), Int.max_value())
  expect numbered([(least, most), (most - 1, most)]).cluster_at(least) == cluster(least, most, 2, 2)
  expect numbered<Text>([("a", "c"), ("b", "d")]).cluster_at("cat") == cluster<Text>("a", "d", 2, 2)
  expect numbered([((1, 50), (2, 10))]).cluster_at((1, 999)) == cluster((1, 50), (2, 10), 1, 1)
  noon = Moment.epoch() + 12h
  expect numbered([(noon, noon + 1h)]).cluster_at(noon) == cluster(noon, noon + 1h, 1, 1)
}

type Room = red | blue

test "keys need no order" {
  var map = SpanMap<Room, Int>.new()
  for room in Room.all { map.add(room, 1, 2) }
  expect map.cluster_of(:blue) == cluster(1, 2, 2, 2)
}

test "a refused change changes nothing" {
  var map = numbered([(1, 3)])
  expect map.add(0, 5, 6) fails :duplicate_key
  expect map.add(1, 2, 2) fails :invalid_span
  expect map.add(1, 2, 1) fails :invalid_span
  expect map.resize(0, 2, 2) fails :invalid_span
  expect map.resize(1, 5, 6) fails :unknown_key
  expect map.remove(1) is none
  expect map.size() == 1 and map.get(0) == Span { start: 1, end: 3 } and map.depth_at(2) == 1
}

test "if both the key and the span are wrong, the refusal names the key" {
  var map = numbered([(1, 3)])
  expect map.add(0, 2, 1) fails :duplicate_key
  expect map.resize(1, 2, 1) fails :unknown_key
}

test "each refusal says what was wrong" {
  expect Refusal.all.map(refusal => "{refusal}") == [
    "there's already a span with that key",
    "there's no span with that key",
    "a span has to start before it ends",
  ]
}

test "a span can reach from one infinity to the other" {
  expect numbered([(-F64.infinity(), F64.infinity())]).depth_at(0.0) == 1
}

test "the two zeros of a float are one point" {
  zero = each(0.0, -0.0)
  map = numbered([(-1.0, zero), (-zero, 1.0)])
  expect map.depth_at(0.0) == 1 and map.depth_at(-0.0) == 1
  expect map.cluster_at(zero) == cluster(0.0, 1.0, 1, 1)
}

// Expects a map of one span to refuse a point that holds a NaN, and to find nothing there.
fn expect_no_place<P: Ordered + Copy + Owned>(low: P, nan: P, high: P) {
  var map = numbered([(low, high)])
  for (start, end) in [(low, nan), (nan, high), (nan, nan)] {
    expect map.add(1, start, end) fails :invalid_span
    expect map.resize(0, start, end) fails :invalid_span
    window = Span { start, end }
    expect map.clusters_in(window).is_empty() and map.keys_starting_in(window).is_empty()
    expect map.keys_in(window).is_empty() and map.peak_in(window) is none
    expect map.layout(window).is_empty() and map.layout_choosing(window, 0).is_empty()
  }

  expect map.depth_at(nan) == 0 and map.cluster_at(nan) is none and map.keys_at(nan).is_empty()
  expect map.clusters() == [cluster(low, high, 1, 1)]
}

test "a NaN has no place in the order, whatever holds it" {
  nan = 0.0 / 0.0
  expect_no_place(0.0, nan, 2.0)
  expect_no_place(-F64.infinity(), nan, F64.infinity())

  // These do compare with their neighbors, by their first parts.
  expect_no_place((0, 0.0), (1, nan), (2, 0.0))
  expect_no_place<List<F64>>([0.0], [1.0, nan], [2.0])
  expect_no_place(Frozen.of((0, 0.0)), Frozen.of((1, nan)), Frozen.of((2, 0.0)))
}

test "a previewed span is listed with its pieces' members until it's removed" {
  var map = map_of<Text, Int>([("bridge", 0, 9), ("a", 0, 3), ("b", 6, 9)])
  expect (try map.preview_removal("bridge")) == [cluster(0, 3, 1, 1), cluster(6, 9, 1, 1)]
  expect map.keys_starting_in(span(0, 3)) == ["bridge", "a"]
  _ = map.remove("bridge")
  expect map.keys_starting_in(span(0, 3)) == ["a"]
}

test "a map and its copy change separately" {
  var original = map_of<Text, Int>([("A", 0, 10), ("B", 2, 4), ("C", 6, 8)])
  var other = copy original
  _ = other.remove("A")
  original.resize("B", 2, 7)
  expect original.clusters() == [cluster(0, 10, 3, 3)]
  expect other.clusters() == [cluster(2, 4, 1, 1), cluster(6, 8, 1, 1)]
}

test "nothing is left in a map whose only span was removed" {
  var map = map_of<Text, Int>([("A", 0, 10)])
  _ = map.remove("A")
  window = span(0, 10)
  expect map.size() == 0 and map.depth_at(0) == 0 and map.clusters_in(window).is_empty()
  expect map.keys_in(window).is_empty() and map.keys_starting_in(window).is_empty()
  expect map.peak_in(window) is none
  expect map.layout(window).is_empty() and map.layout_choosing(window, "A").is_empty()
  expect map.cluster_of("A") is none and map.preview_removal("A") is none
}
