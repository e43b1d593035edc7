// The spec's promises about several calls. They're only here to be proved.
part of clusters

// Two spans share a cluster exactly when a chain of overlaps connects them.
pub proof fn clusters_are_chains<K: Key + Copy + Owned, P: Ordered + Copy + Owned>(
  map: SpanMap<K, P>,
  a: K,
  b: K,
) {
  require map.is_valid()
  claim if map.get(a) is some(from)
      and map.get(b) is some(to)
      and map.cluster_of(a) returns one
      and map.cluster_of(b) returns other {
    (one == other) == are_connected(map.entries.values(), from, to)
  }

  if map.entries.get(a) is some(from)
      and map.entries.get(b) is some(to)
      and map.cluster_of(a) returns some(one)
      and map.cluster_of(b) returns some(other) {
    cluster_is_connected(map.entries.values(), one, from, to)

    // If both clusters hold `to`, they overlap, and so are the same one.
    clusters_are_disjoint(map.entries.values(), one, other)
  }
}

// Spans that merely touch stay apart, unless another reaches across the point where they meet.
pub proof fn touching_is_not_enough<K: Key + Copy + Owned, P: Ordered + Copy + Owned>(
  map: SpanMap<K, P>,
  a: K,
  b: K,
) {
  require map.is_valid()
  claim if map.get(a) is some(left)
      and map.get(b) is some(right)
      and left.end == right.start
      and map.cluster_of(a) returns one
      and map.cluster_of(b) returns other {
    one != other or is_bridged(map.entries.values(), left.end)
  }
}

// A removal leaves what its preview showed. This isn't a claim of `remove`, since a user's prover
// would then spend minutes on it for each type of point, even where nothing rests on it.
internal fn remove_as_previewed<K: Key + Copy + Owned, P: Ordered + Copy + Owned>(
  edit map: SpanMap<K, P>,
  key: K,
) {
  claim if (old map).is_valid()
      and (old map).preview_removal(key) returns some(pieces)
      and (old map).cluster_of(key) returns some(cluster) {
    are_pieces_of(map.entries.values(), cluster.extent, pieces) and every piece in pieces {
      if map.cluster_at(piece.extent.start) returns found { found == piece }
    }
  }

  spec before = map
  _ = map.remove(key)
  proof if before.is_valid() and before.entries.get(key) is some(entry) {
    entry_is_unique(before.endpoints.items(), before.entries.values(), entry)
    pieces_are_found(before, map, key)
  }
}
