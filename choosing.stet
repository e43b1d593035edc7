// Two ways to rearrange a layout so that a chosen span has column 0. Neither changes its counts.
part of clusters

// Gives the chosen span column 0, and each other the lowest column that this one and the earlier
// ones leave it. That can take more columns than the counts allow.
fn make_room<K: Copy + Owned, P: Ordered + Copy + Owned>(
  layout: [Placement<K, P>],
  chosen: Int,
) -> List<Placement<K, P>> {
  require 0 <= chosen < layout.size

  // A span may have to pass over column 0 while it's free, so the sweep only has those after it.
  var rest = Columns<P> { held: Heap(), free: Heap() }, first_is_free_from = layout[0].span.start
  var placements = List<Placement<K, P>>()
  reserved = layout[chosen].span
  for at, each in layout {
    span = each.span
    is_clear = span.end <= reserved.start or reserved.end <= span.start
    if at == chosen or (is_clear and first_is_free_from <= span.start) {
      first_is_free_from = span.end
      placements.push(Placement { ..each, column: 0 })
    } else {
      rest.release(span.start)
      slot = rest.hold(span)
      placements.push(Placement { ..each, column: slot.column + 1 })
    }
  }

  placements
}

// Swaps a column with column 0, for the spans in a cluster's extent.
fn swap_with_first<K: Copy + Owned, P: Ordered + Copy + Owned>(
  layout: [Placement<K, P>],
  extent: Span<P>,
  column: Int,
) -> List<Placement<K, P>> {
  layout.map(each => {
    is_member = extent.start <= each.span.start < extent.end
    if is_member and each.column == column {
      Placement { ..each, column: 0 }
    } else if is_member and each.column == 0 {
      Placement { ..each, column }
    } else {
      each
    }
  })
}
