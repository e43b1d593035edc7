import clusters { Peak, SpanMap }
import ./helpers { choosing, laid_out, map_of, span }

fn seven_spans() -> SpanMap<Text, Int> {
  map_of([
    ("A", 0, 10),
    ("B", 2, 4),
    ("C", 3, 6),
    ("D", 4, 8),
    ("E", 10, 12),
    ("F", 14, 18),
    ("G", 14, 16),
  ])
}

test "the spans that overlap a window are in view, and not those that only touch it" {
  map = seven_spans()
  expect map.keys_in(span(4, 14)) == ["A", "C", "D", "E"]
  expect map.keys_in(span(8, 10)) == ["A"]
}

test "a key is open at its span's start, and not at its end" {
  map = seven_spans()
  expect map.keys_at(4) == ["A", "C", "D"]
  expect map.keys_at(10) == ["E"]
  expect map.keys_at(12).is_empty()
}

test "a peak starts at the earliest point that's deepest" {
  map = seven_spans()
  expect map.peak_in(span(0, 20)) == Peak { depth: 3, stretch: span(3, 4) }
  expect map.peak_in(span(5, 15)) == Peak { depth: 3, stretch: span(5, 6) }
}

test "a peak ends with one of its spans, even if another starts then, or with the window" {
  map = seven_spans()
  expect map.peak_in(span(8, 14)) == Peak { depth: 1, stretch: span(8, 10) }
  expect map.peak_in(span(9, 15)) == Peak { depth: 2, stretch: span(14, 15) }
}

test "each span gets the lowest free column, and each cluster its own count" {
  expect laid_out(seven_spans(), 0, 20) == "A 0/3, B 1/3, C 2/3, D 1/3, E 0/1, F 0/2, G 1/2"
}

test "spans out of view take no column" {
  expect laid_out(seven_spans(), 5, 11) == "A 0/3, C 1/3, D 2/3, E 0/1"
  expect laid_out(seven_spans(), 7, 10) == "A 0/2, D 1/2"
}

test "a layout doesn't clip its spans" {
  spans = seven_spans().layout(span(5, 11)).map(each => each.span)
  expect spans == [span(0, 10), span(3, 6), span(4, 8), span(10, 12)]
}

test "nothing is in view between spans, or in a window that's empty or backward" {
  map = seven_spans()
  window = each(span(12, 14), span(5, 5), span(9, 1))
  expect map.keys_in(window).is_empty() and map.peak_in(window) is none
  expect map.layout(window).is_empty()
}

test "a view follows removals and resizes" {
  var map = seven_spans()
  _ = map.remove("A")
  expect map.keys_in(span(8, 10)).is_empty()
  map.resize("B", 2, 15)
  expect map.keys_in(span(8, 10)) == ["B"]
  expect laid_out(map, 9, 20) == "B 0/3, E 1/3, F 1/3, G 2/3"
}

test "a resize keeps a key's place among equal starts, and adding it again doesn't" {
  var map = seven_spans()
  map.resize("G", 13, 16)
  map.resize("F", 13, 18)
  expect laid_out(map, 15, 16) == "F 0/2, G 1/2"
  _ = map.remove("F")
  map.add("F", 13, 18)
  expect laid_out(map, 15, 16) == "G 0/2, F 1/2"
}

test "a chosen span gets column 0, and only its own cluster makes room" {
  expect choosing(seven_spans(), "C", 0, 20) == "A 1/3, B 2/3, C 0/3, D 2/3, E 0/1, F 0/2, G 1/2"
  expect choosing(seven_spans(), "G", 0, 20) == "A 0/3, B 1/3, C 2/3, D 1/3, E 0/1, F 1/2, G 0/2"
}

test "a chosen span holds still until it scrolls out of view" {
  map = seven_spans()
  expect choosing(map, "D", 0, 5) == "A 1/3, B 0/3, C 2/3, D 0/3"
  expect choosing(map, "D", 5, 11) == "A 1/3, C 2/3, D 0/3, E 0/1"
  expect choosing(map, "D", 7, 10) == "A 1/2, D 0/2"
  expect choosing(map, "D", 8, 12) == "A 0/1, E 0/1"
}

test "choosing a span that's in column 0 anyway, or none that exists, changes nothing" {
  var map = seven_spans()
  ordinary = "A 0/3, B 1/3, C 2/3, D 1/3, E 0/1, F 0/2, G 1/2"
  expect choosing(map, each("A", "E", "Z"), 0, 20) == ordinary
  expect choosing(map, "C", 0, 20) != ordinary
  expect choosing(map, none, 0, 20) == ordinary and laid_out(map, 0, 20) == ordinary
  _ = map.remove("C")
  expect choosing(map, "C", 0, 20) == "A 0/2, B 1/2, D 1/2, E 0/1, F 0/2, G 1/2"
}

test "a window that's empty, backward or has a NaN shows no chosen span" {
  expect seven_spans().layout_choosing(each(span(5, 5), span(9, 1)), "A").is_empty()
  floats = map_of<Text, F64>([("A", 0.0, 10.0)])
  expect floats.layout_choosing(span(0.0, 0.0 / 0.0), "A").is_empty()
}

test "the spans around a chosen one each get the lowest column that's left" {
  map = map_of<Text, Int>([("P", 0, 3), ("Q", 1, 4), ("R", 2, 8), ("S", 6, 9), ("T", 7, 10)])
  expect choosing(map, "T", 0, 10) == "P 0/3, Q 1/3, R 2/3, S 1/3, T 0/3"
  expect choosing(map, "R", 0, 10) == "P 1/3, Q 2/3, R 0/3, S 1/3, T 2/3"
}

// The lowest columns would be W 0, X 1, Y 2 and Z 0, though no three of them are ever open at once.
test "two columns are swapped where the lowest ones would widen a chosen span's cluster" {
  var map = map_of<Text, Int>([("W", 0, 2), ("X", 1, 4), ("Y", 3, 6), ("Z", 5, 7)])
  expect choosing(map, "Z", 0, 7) == "W 1/2, X 0/2, Y 1/2, Z 0/2"

  // Neither a deeper cluster nor a depth that's out of view gives it more room.
  for key in ["a", "b", "c"] { map.add(key, 7, 9) }
  for key in ["d", "e"] { map.add(key, 0, 1) }
  expect choosing(map, "Z", 1, 9) == "W 1/2, X 0/2, Y 1/2, Z 0/2, a 0/3, b 1/3, c 2/3"
  expect choosing(map, "Z", 0, 7) == "W 0/3, d 1/3, e 2/3, X 1/3, Y 2/3, Z 0/3"
}

test "a swap leaves the other columns and clusters alone, and depends on the window" {
  map = map_of<Text, Int>([
    ("L", 0, 7),
    ("W", 0, 2),
    ("X", 1, 4),
    ("Y", 3, 6),
    ("Z", 5, 7),
    ("M", 7, 9),
    ("N", 8, 9),
  ])
  expect laid_out(map, 0, 9) == "L 0/3, W 1/3, X 2/3, Y 1/3, Z 2/3, M 0/2, N 1/2"
  expect choosing(map, "Z", 0, 9) == "L 2/3, W 1/3, X 0/3, Y 1/3, Z 0/3, M 0/2, N 1/2"
  expect choosing(map, "Z", 2, 9) == "L 1/3, X 0/3, Y 2/3, Z 0/3, M 0/2, N 1/2"
}

test "the order of adding decides a tie that only comes about later" {
  var first = map_of<Text, Int>([("a", 5, 9), ("b", 0, 9)])
  var second = map_of<Text, Int>([("b", 0, 9), ("a", 5, 9)])
  expect laid_out(first, 0, 9) == "b 0/2, a 1/2" and laid_out(second, 0, 9) == "b 0/2, a 1/2"
  first.resize("a", 0, 9)
  second.resize("a", 0, 9)
  expect laid_out(first, 0, 9) == "a 0/2, b 1/2" and laid_out(second, 0, 9) == "b 0/2, a 1/2"
}

test "a view can have Text points" {
  map = map_of<Text, Text>([
    ("p", "apple", "cherry"),
    ("q", "banana", "date"),
    ("r", "cherry", "fig"),
  ])
  expect laid_out(map, "b", "e") == "p 0/2, q 1/2, r 0/2"
  expect choosing(map, "q", "b", "e") == "p 1/2, q 0/2, r 1/2"
  expect map.peak_in(span("b", "e")) == Peak<Text> { depth: 2, stretch: span("banana", "cherry") }
  expect map.keys_at("cherry") == ["q", "r"]
}

test "a view can reach the least and the greatest Int" {
  (least, most) = (Int.min_value(), Int.max_value())
  map = map_of<Text, Int>([("whole", least, most), ("top", most - 1, most)])
  expect map.keys_at(least) == ["whole"] and map.keys_at(most - 1) == ["whole", "top"]
  expect map.keys_at(most).is_empty()
  expect map.peak_in(span(least, most)) == Peak { depth: 2, stretch: span(most - 1, most) }
  expect choosing(map, "top", least, most) == "whole 1/2, top 0/2"
}
