import clusters { Span, SpanMap }

// Makes a map whose keys are the spans' positions in the list.
fn map_of<P: Ordered + Copy + Owned>(spans: [(P, P)]) -> SpanMap<Int, P> {
  var map = SpanMap<Int, P>.new()
  for key, (start, end) in spans { map.add(key, start, end) }
  map
}

test "a span is open at its start, and not at its end" {
  map = map_of([(1, 3), (3, 5), (2, 4)])
  expect List.filled_by(6, point => map.depth_at(point)) == [0, 1, 2, 2, 1, 0]
}

test "a refused change changes nothing" {
  var map = map_of([(1, 3)])
  expect map.add(0, 5, 6) fails :duplicate_key
  expect map.add(1, 2, 2) fails :invalid_span
  expect map.add(1, 2, 1) fails :invalid_span
  expect map.resize(0, 2, 2) fails :invalid_span
  expect map.resize(1, 5, 6) fails :unknown_key
  expect map.remove(1) is none
  expect map.size() == 1 and map.get(0) == Span { start: 1, end: 3 } and map.depth_at(2) == 1
}

test "a NaN is never stored, and no span is open at one" {
  nan = 0.0 / 0.0
  var map = map_of([(-F64.infinity(), F64.infinity())])
  expect map.add(1, nan, 1.0) fails :invalid_span
  expect map.resize(0, 1.0, nan) fails :invalid_span
  expect map.depth_at(nan) == 0 and map.depth_at(0.0) == 1

  // These two tuples do compare, by their first parts.
  expect map_of([((1, nan), (2, 0.0))]) fails :invalid_span
}

test "the two zeros of a float are one point" {
  zero = each(0.0, -0.0)
  map = map_of([(-1.0, zero), (-zero, 1.0)])
  expect map.depth_at(0.0) == 1 and map.depth_at(-0.0) == 1
}
