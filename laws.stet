// The spec's promises about several calls. They're only here to be proved.
part of clusters

// Two spans share a cluster exactly when a chain of overlaps connects them.
pub proof fn clusters_are_chains<K: Key + Copy + Owned, P: Ordered + Copy + Owned>(
  map: SpanMap<K, P>,
  a: K,
  b: K,
) {
  claim if map.get(a) is some(from) and map.get(b) is some(to) {
    (map.cluster_of(a) == map.cluster_of(b)) == are_connected(map.entries.values(), from, to)
  }

  if map.entries.get(a) is some(from)
      and map.entries.get(b) is some(to)
      and map.cluster_of(a) is some(one)
      and map.cluster_of(b) is some(other) {
    cluster_is_connected(map.entries.values(), one, from, to)

    // If both clusters hold `to`, they overlap, and so are the same one.
    clusters_are_disjoint(map.entries.values(), one, other)
  }
}

// Spans that merely touch stay apart, unless another reaches across the point where they meet.
pub proof fn touching_is_not_enough<K: Key + Copy + Owned, P: Ordered + Copy + Owned>(
  map: SpanMap<K, P>,
  a: K,
  b: K,
) {
  claim if map.get(a) is some(left) and map.get(b) is some(right) and left.end == right.start {
    map.cluster_of(a) != map.cluster_of(b) or is_bridged(map.entries.values(), left.end)
  }
}
