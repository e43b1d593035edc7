// Showing how a removal would split a cluster, without changing the tree.
part of clusters

// The clusters that would be left of a key's cluster if its span were removed, in order. The list
// is empty if the span is alone, and has several if the cluster would split. Returns none if the
// key has no span. It takes O(log n) time for each piece, however many spans they hold.
pub fn SpanMap.preview_removal(self, key: K) -> List<Cluster<P>>? {
  claim terminates
  claim never panics except ["deep recursion", corrupt]
  claim before corrupt(_) { not @is_valid() }
  claim (result is none) == (@get(key) is none)
  claim if @is_valid()
      and result is some(pieces)
      and @entries.get(key) is some(entry)
      and @cluster_of(key) returns some(cluster) {
    are_pieces_of(without(@entries.values(), entry), cluster.extent, pieces)
  }

  entry = try @entries.get(key)
  (opened, closing) = @gaps_inside(entry)
  (first, last) = @run_around(closing)
  spec removal = Removal { entry, opened, closing, first, last }

  // A piece runs between the gaps `from` and `to`. Each begins before the span ends, and none
  // begins with the span's own start.
  var from = if opened == first + 1 { opened } else { first }, pieces = List<Cluster<P>>()
  proof if @is_valid() { preview_begins(self, removal, from) }
  while from < closing {
    decreases last - from
    invariant first <= from <= @endpoints.size
    invariant if @is_valid() { @has_previewed(removal, from, pieces) }

    // The cluster would break at each gap where this span is the only one that's open.
    dip = @endpoints.next_dip(max(from + 1, opened), 1) else corrupt("the cluster ends at level 0")
    to = if dip <= closing { dip } else { last }
    piece = @piece_between(from, to, opened, closing)
    proof if @is_valid() { preview_goes_on(self, removal, from, to, pieces, piece) }
    pieces.push(piece)
    from = to
  }

  proof if @is_valid() { preview_ends(self, removal, from, pieces) }
  pieces
}

// The gap just after a span's start, and the gap just before its end. If it were removed, the level
// would fall by 1 at both of those, and at each gap between them.
fn SpanMap.gaps_inside(self, entry: Entry<P>) -> (Int, Int) {
  spec items = @endpoints.items()
  spec is_stored = @is_valid() and @entries.values().has(entry)
  claim 0 < result.0 <= result.1 < @endpoints.size
  claim before corrupt(_) { not is_stored }
  claim result.1 == @endpoints.count_before(entry.closing())
  claim if is_stored {
    is_placed(items, entry, result.0, result.1) and level_at(items, result.1) > 0
  }

  opened = @endpoints.count_before(entry.opening()) + 1
  closing = @endpoints.count_before(entry.closing())
  proof if is_stored {
    span_is_placed(items, @entries.values(), entry, opened, closing)
  }

  if not opened <= closing < @endpoints.size {
    corrupt("a span's endpoints are in the tree, in order")
  }

  (opened, closing)
}

// What a run would be as a cluster, without the span that's open from `opened` to `closing`.
fn SpanMap.piece_between(self, first: Int, last: Int, opened: Int, closing: Int) -> Cluster<P> {
  require 0 < opened <= closing < @endpoints.size
  require 0 <= first < last <= @endpoints.size, first <= closing, opened <= last
  claim if is_piece(@endpoints.items(), opened, closing, first, last) {
    describes_piece(@endpoints.items(), opened, closing, first, last, result)
  }

  var depth = @endpoints.highest_between(max(first, opened), min(last, closing)) - 1
  var endpoint_count = last - first
  if first < opened {
    depth = max(depth, @endpoints.highest_between(first, opened - 1))
    endpoint_count -= 1
  }

  if last > closing {
    depth = max(depth, @endpoints.highest_between(closing + 1, last))
    endpoint_count -= 1
  }

  Cluster { extent: @extent_between(first, last), depth, size: endpoint_count / 2 }
}
