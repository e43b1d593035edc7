import clusters { Peak, Span, SpanMap }

fn seven_spans() -> SpanMap<Text, Int> {
  var map = SpanMap<Text, Int>.new()
  map.add("A", 0, 10)
  map.add("B", 2, 4)
  map.add("C", 3, 6)
  map.add("D", 4, 8)
  map.add("E", 10, 12)
  map.add("F", 14, 18)
  map.add("G", 14, 16)
  map
}

fn span(start: Int, end: Int) -> Span<Int> { Span { start, end } }

test "the spans that overlap a window are in view, and not those that only touch it" {
  map = seven_spans()
  expect map.keys_in(span(4, 14)) == ["A", "C", "D", "E"]
  expect map.keys_in(span(8, 10)) == ["A"]
}

test "a key is open at its span's start, and not at its end" {
  map = seven_spans()
  expect map.keys_at(4) == ["A", "C", "D"]
  expect map.keys_at(10) == ["E"]
  expect map.keys_at(12).is_empty()
}

test "a peak starts at the earliest point that's deepest" {
  map = seven_spans()
  expect map.peak_in(span(0, 20)) == Peak { depth: 3, stretch: span(3, 4) }
  expect map.peak_in(span(5, 15)) == Peak { depth: 3, stretch: span(5, 6) }
}

test "a peak ends with one of its spans, even if another starts then, or with the window" {
  map = seven_spans()
  expect map.peak_in(span(8, 14)) == Peak { depth: 1, stretch: span(8, 10) }
  expect map.peak_in(span(9, 15)) == Peak { depth: 2, stretch: span(14, 15) }
}

test "nothing is in view between spans, or in a window that's empty or backward" {
  map = seven_spans()
  window = each(span(12, 14), span(5, 5), span(9, 1))
  expect map.keys_in(window).is_empty() and map.peak_in(window) is none
}

test "a view follows removals and resizes" {
  var map = seven_spans()
  _ = map.remove("A")
  expect map.keys_in(span(8, 10)).is_empty()
  map.resize("B", 2, 15)
  expect map.keys_in(span(8, 10)) == ["B"]
}
