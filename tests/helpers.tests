// Short ways to write the maps and the answers that the tests use.
import clusters { Cluster, Placement, Span, SpanMap }

// Adds each key with its start and end, in the order given.
pub fn map_of<K: Key + Copy + Owned, P: Ordered + Copy + Owned>(
  spans: [(K, P, P)],
) -> SpanMap<K, P> {
  var map = SpanMap<K, P>.new()
  for (key, start, end) in spans { map.add(key, start, end) }
  map
}

// Makes a map whose keys are the spans' positions in the list.
pub fn numbered<P: Ordered + Copy + Owned>(spans: [(P, P)]) -> SpanMap<Int, P> {
  map_of(List.filled_by(spans.size, key => (key, spans[key].0, spans[key].1)))
}

pub fn span<P: Ordered + Copy + Owned>(start: P, end: P) -> Span<P> { Span { start, end } }

pub fn cluster<P: Ordered + Copy + Owned>(start: P, end: P, depth: Int, size: Int) -> Cluster<P> {
  Cluster { extent: span(start, end), depth, size }
}

// Writes a window's layout with each key's column and column count, as in "C 2/3".
pub fn laid_out<P: Ordered + Copy + Owned>(map: SpanMap<Text, P>, start: P, end: P) -> Text {
  written(map.layout(span(start, end)))
}

// The same, with a key chosen.
pub fn choosing<P: Ordered + Copy + Owned>(
  map: SpanMap<Text, P>,
  key: Text?,
  start: P,
  end: P,
) -> Text {
  written(map.layout_choosing(span(start, end), key))
}

fn written<P: Ordered + Owned>(placements: [Placement<Text, P>]) -> Text {
  placements.map(each => "{each.key} {each.column}/{each.column_count}").join(", ")
}
