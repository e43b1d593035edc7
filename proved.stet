// Generic code is only proved for the types that something gives it, so this makes every call and
// cites every law for the types that README.md names. Users can't import it.
import ./clusters { Span, SpanMap }

pub fn with_int_keys(edit map: SpanMap<Int, Int>, key: Int, span: Span<Int>) {
  use_everything(edit map, key, span)
}

pub fn with_text_keys(edit map: SpanMap<Text, Int>, key: Text, span: Span<Int>) {
  use_everything(edit map, key, span)
}

pub fn with_texts(edit map: SpanMap<Text, Text>, key: Text, span: Span<Text>) {
  use_everything(edit map, key, span)
}

pub fn with_moments(edit map: SpanMap<Text, Moment>, key: Text, span: Span<Moment>) {
  use_everything(edit map, key, span)
}

pub fn with_tuples(edit map: SpanMap<Text, (Text, Int)>, key: Text, span: Span<(Text, Int)>) {
  use_everything(edit map, key, span)
}

fn use_everything<K: Key + Copy + Owned, P: Ordered + Copy + Owned>(
  edit map: SpanMap<K, P>,
  key: K,
  span: Span<P>,
) {
  map = SpanMap.new()
  map.add(key, span.start, span.end)
  map.resize(key, span.start, span.end)
  _ = (map.depth_at(span.start), map.cluster_at(span.start), map.cluster_of(key))
  _ = (map.clusters(), map.clusters_in(span), map.keys_starting_in(span), map.preview_removal(key))
  _ = (map.keys_in(span), map.keys_at(span.start), map.peak_in(span), map.layout(span))
  _ = map.layout_choosing(span, key)

  // Nothing here needs these laws, but citing them is what has them proved for K and P.
  proof {
    clusters.clusters_are_chains(map, key, key)
    clusters.touching_is_not_enough(map, key, key)
  }

  clusters.remove_as_previewed(edit map, key)
}
