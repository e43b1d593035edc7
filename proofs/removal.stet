// Why a removal leaves the clusters that its preview showed, though it reorders the entries.
part of clusters

proof fn order_is_ignored<P: Ordered + Copy + Owned>(
  a: [Entry<P>],
  b: [Entry<P>],
  cluster: Cluster<P>,
) {
  require is_permutation(a, b), is_cluster(a, cluster)
  claim is_cluster(b, cluster)

  prove every point: P { open_at(a, point) == open_at(b, point) }
}

proof fn cluster_is_found<K: Key + Copy + Owned, P: Ordered + Copy + Owned>(
  map: SpanMap<K, P>,
  cluster: Cluster<P>,
) {
  require map.is_valid(), is_cluster(map.entries.values(), cluster)
  claim if map.cluster_at(cluster.extent.start) returns found { found == cluster }

  prove open_at(map.entries.values(), cluster.extent.start) > 0 by {
    unfold is_cluster(map.entries.values(), cluster)
  }

  if map.cluster_at(cluster.extent.start) returns some(found) {
    clusters_are_disjoint(map.entries.values(), cluster, found)
  }
}

proof fn pieces_are_found<K: Key + Copy + Owned, P: Ordered + Copy + Owned>(
  before: SpanMap<K, P>,
  after: SpanMap<K, P>,
  key: K,
) {
  require before.is_valid(), after.is_valid()
  require before.entries.get(key) is some(entry)
    and is_permutation(without(before.entries.values(), entry), after.entries.values())
  claim if before.preview_removal(key) returns some(pieces)
      and before.cluster_of(key) returns some(cluster) {
    are_pieces_of(after.entries.values(), cluster.extent, pieces) and every piece in pieces {
      if after.cluster_at(piece.extent.start) returns found { found == piece }
    }
  }

  if before.entries.get(key) is some(entry)
      and before.preview_removal(key) returns some(pieces)
      and before.cluster_of(key) returns some(_) {
    spec others = without(before.entries.values(), entry)
    prove every piece in pieces { is_cluster(after.entries.values(), piece) } by {
      order_is_ignored(others, after.entries.values(), piece)
    }

    prove every piece in pieces {
      if after.cluster_at(piece.extent.start) returns found { found == piece }
    } by {
      cluster_is_found(after, piece)
    }
  }
}

proof fn entry_is_unique<P: Ordered + Copy + Owned>(
  items: [Endpoint<P>],
  entries: [Entry<P>],
  entry: Entry<P>,
) {
  require is_index_of(items, entries), entries.has(entry)
  claim entries.count_of(entry) == 1

  has_no_repeats(items)
  counts_others(entries, entry, entry.opening())
}
