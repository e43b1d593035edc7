// Showing how a removal would split a cluster, without changing the tree.
part of clusters

// The clusters that would be left of a key's cluster if its span were removed, in order. The list
// is empty if the span is alone, and has several if the cluster would split. Returns none if the
// key has no span. It takes O(log n) time for each piece, however many spans they hold.
pub fn SpanMap.preview_removal(self, key: K) -> List<Cluster<P>>? {
  claim terminates
  claim never panics except ["deep recursion", corrupt]
  claim before corrupt(_) { not @is_valid() }
  claim (result is none) == (@get(key) is none)
  claim if @is_valid()
      and result is some(pieces)
      and @entries.get(key) is some(entry)
      and @cluster_of(key) returns some(cluster) {
    are_pieces_of(without(@entries.values(), entry), cluster.extent, pieces)
  }

  entry = try @entries.get(key)

  // The span is open from the gap `opened` to the gap `closing`, so those levels would fall by 1.
  opened = @endpoints.count_before(entry.opening()) + 1
  closing = @endpoints.count_before(entry.closing())
  spec items = @endpoints.items()
  spec entries = @entries.values()
  spec others = without(entries, entry)
  spec is_valid = @is_valid()
  proof if is_valid { span_is_placed(items, entries, entry, opened, closing) }
  if not opened <= closing < @endpoints.size {
    corrupt("a span's endpoints are in the tree, in order")
  }

  (first, last) = @run_around(closing)

  // If one of the span's own endpoints is at the cluster's edge, that edge would move in.
  var from = if opened == first + 1 { opened } else { first }, pieces = List<Cluster<P>>()
  end = if closing == last - 1 { closing } else { last }
  spec begin = from
  proof if is_valid {
    others_start_inside(items, entries, entry, opened, closing, first, last, from, end)
  }

  while from < end {
    decreases end - from
    invariant begin <= from <= end
    invariant from == end or from <= closing
    invariant if is_valid and from < end {
      from < closing and from != opened - 1 and level_without(items, opened, closing, from) == 0
    }

    // The pieces so far are real clusters.
    invariant if is_valid { are_clusters_in_order(others, pieces) }
    invariant if is_valid {
      every piece in pieces {
        begin < from
          and items[first].point <= piece.extent.start
          and piece.extent.end <= items[from - 1].point
      }
    }

    // They hold each other span that starts before `from`.
    invariant if is_valid and begin < from {
      every other in others {
        if is_in_run(items, other.opening(), begin, from) { is_in_one(other.span, pieces) }
      }
    }

    // The cluster would break at each gap where this span is the only one that's open.
    dip = @endpoints.next_dip(max(from + 1, opened), 1) else corrupt("the cluster ends at level 0")
    to = if dip <= closing { dip } else { end }
    piece = @piece_between(from, to, opened, closing)
    proof if is_valid {
      piece_is_cluster(items, entries, entry, opened, closing, from, to, piece)
      has_both_ends(items, entries)
      pieces_hold_more(items, entries, entry, begin, from, to, pieces, piece)

      // Without these, tuple points need the prover's longer search.
      prove items[first].point <= piece.extent.start and piece.extent.end <= items[to - 1].point
      prove if begin < from { items[from - 1].point <= items[to - 1].point }
      prove every earlier in pieces { earlier.extent.end <= piece.extent.start }
      prove are_clusters_in_order(others, pieces + [piece])
    }

    pieces.push(piece)
    from = to
  }

  pieces
}

// What a run would be as a cluster, without the span that's open from `opened` to `closing`.
fn SpanMap.piece_between(self, first: Int, last: Int, opened: Int, closing: Int) -> Cluster<P> {
  require 0 < opened <= closing < @endpoints.size
  require 0 <= first < last <= @endpoints.size, first <= closing, opened <= last
  claim if is_piece(@endpoints.items(), opened, closing, first, last) {
    describes_piece(@endpoints.items(), opened, closing, first, last, result)
  }

  var depth = @endpoints.highest_between(max(first, opened), min(last, closing)) - 1
  var endpoint_count = last - first
  if first < opened {
    depth = max(depth, @endpoints.highest_between(first, opened - 1))
    endpoint_count -= 1
  }

  if last > closing {
    depth = max(depth, @endpoints.highest_between(closing + 1, last))
    endpoint_count -= 1
  }

  Cluster { extent: @extent_between(first, last), depth, size: endpoint_count / 2 }
}
