// The regular shapes of maps that the scripts in test/ build.
import clusters { Span, SpanMap }

// How the spans lie. Span number i starts at or before 2i, and all of them end by 4 * count.
pub type Shape = apart | chain | covered | nested | pile | staircase

pub fn Shape.span(self, i: Int, count: Int) -> Span<Int> {
  (start, end) = match self {
    :apart => (2 * i, 2 * i + 1)
    :chain => (2 * i, 2 * i + 3)
    // Two spans cover the rest, since with just one, its preview would be a long answer.
    :covered => if i < 2 { (0, 4 * count) } else { (2 * i, 2 * i + 1) }
    :nested => (2 * i, 4 * count - 2 * i)
    :pile => (0, 4 * count)
    :staircase => (2 * i, 2 * i + 2 * count)
  }

  Span { start, end }
}

// Adds span number i, with that number as its key.
pub fn Shape.add(self, edit map: SpanMap<Int, Int>, i: Int, count: Int) {
  Span { start, end } = @span(i, count)
  map.add(i, start, end)
}

pub fn Shape.map(self, count: Int) -> SpanMap<Int, Int> {
  var map = SpanMap<Int, Int>.new()
  for i in 0..count { @add(edit map, i, count) }
  map
}
