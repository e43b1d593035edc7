import clusters { Peak, Span, SpanMap }

fn seven_spans() -> SpanMap<Text, Int> {
  var map = SpanMap<Text, Int>.new()
  map.add("A", 0, 10)
  map.add("B", 2, 4)
  map.add("C", 3, 6)
  map.add("D", 4, 8)
  map.add("E", 10, 12)
  map.add("F", 14, 18)
  map.add("G", 14, 16)
  map
}

fn span(start: Int, end: Int) -> Span<Int> { Span { start, end } }

// Writes a layout with each key's column and column count, as in "C 2/3".
fn laid_out(map: SpanMap<Text, Int>, start: Int, end: Int) -> Text {
  placements = map.layout(span(start, end))
  placements.map(each => "{each.key} {each.column}/{each.column_count}").join(", ")
}

test "the spans that overlap a window are in view, and not those that only touch it" {
  map = seven_spans()
  expect map.keys_in(span(4, 14)) == ["A", "C", "D", "E"]
  expect map.keys_in(span(8, 10)) == ["A"]
}

test "a key is open at its span's start, and not at its end" {
  map = seven_spans()
  expect map.keys_at(4) == ["A", "C", "D"]
  expect map.keys_at(10) == ["E"]
  expect map.keys_at(12).is_empty()
}

test "a peak starts at the earliest point that's deepest" {
  map = seven_spans()
  expect map.peak_in(span(0, 20)) == Peak { depth: 3, stretch: span(3, 4) }
  expect map.peak_in(span(5, 15)) == Peak { depth: 3, stretch: span(5, 6) }
}

test "a peak ends with one of its spans, even if another starts then, or with the window" {
  map = seven_spans()
  expect map.peak_in(span(8, 14)) == Peak { depth: 1, stretch: span(8, 10) }
  expect map.peak_in(span(9, 15)) == Peak { depth: 2, stretch: span(14, 15) }
}

test "each span gets the lowest free column, and each cluster its own count" {
  expect laid_out(seven_spans(), 0, 20) == "A 0/3, B 1/3, C 2/3, D 1/3, E 0/1, F 0/2, G 1/2"
}

test "spans out of view take no column" {
  expect laid_out(seven_spans(), 5, 11) == "A 0/3, C 1/3, D 2/3, E 0/1"
  expect laid_out(seven_spans(), 7, 10) == "A 0/2, D 1/2"
}

test "a layout doesn't clip its spans" {
  spans = seven_spans().layout(span(5, 11)).map(each => each.span)
  expect spans == [span(0, 10), span(3, 6), span(4, 8), span(10, 12)]
}

test "nothing is in view between spans, or in a window that's empty or backward" {
  map = seven_spans()
  window = each(span(12, 14), span(5, 5), span(9, 1))
  expect map.keys_in(window).is_empty() and map.peak_in(window) is none
  expect map.layout(window).is_empty()
}

test "a view follows removals and resizes" {
  var map = seven_spans()
  _ = map.remove("A")
  expect map.keys_in(span(8, 10)).is_empty()
  map.resize("B", 2, 15)
  expect map.keys_in(span(8, 10)) == ["B"]
  expect laid_out(map, 9, 20) == "B 0/3, E 1/3, F 1/3, G 2/3"
}

test "a resize keeps a key's place among equal starts, and adding it again doesn't" {
  var map = seven_spans()
  map.resize("G", 13, 16)
  map.resize("F", 13, 18)
  expect laid_out(map, 15, 16) == "F 0/2, G 1/2"
  _ = map.remove("F")
  map.add("F", 13, 18)
  expect laid_out(map, 15, 16) == "G 0/2, F 1/2"
}
