// Rearranges a layout so that a chosen span has column 0, without changing its column counts.
part of clusters

// Moves the span at index `chosen` to column 0. The extent is that of its cluster.
fn put_first<K: Copy + Owned, P: Ordered + Copy + Owned>(
  ordinary: [Placement<K, P>],
  chosen: Int,
  extent: Span<P>,
) -> List<Placement<K, P>> {
  require 0 <= chosen < ordinary.size
  claim if is_by_start(ordinary) and cuts_none(extent, ordinary) {
    follows_choice(ordinary, chosen, extent, result)
  }

  wanted = make_room(ordinary, chosen)
  spec draft = Draft { layout: wanted }
  prove is_rearranged(ordinary, draft.layout)
  if wanted.all(each => each.column < each.column_count) { return wanted }

  // A cluster may take no more columns than it's deep, and a swap never needs more.
  swap_with_first(ordinary, extent, ordinary[chosen].column)
}

// Gives the chosen span column 0, and each other the lowest column that this one and the earlier
// ones leave it. That can take more columns than the counts allow.
fn make_room<K: Copy + Owned, P: Ordered + Copy + Owned>(
  layout: [Placement<K, P>],
  chosen: Int,
) -> List<Placement<K, P>> {
  require 0 <= chosen < layout.size
  claim result.size == layout.size
  claim is_rearranged(layout, result)
  claim if is_by_start(layout) { makes_room(result, chosen) }

  // A span may have to pass over column 0 while it's free, so the sweep only has those after it.
  var rest = Columns<P> { held: Heap(), free: Heap() }, first_is_free_from = layout[0].span.start
  var placements = List<Placement<K, P>>()
  reserved = layout[chosen].span
  for at, each in layout {
    invariant placements.size == at
    invariant is_rearranged(layout[..at], placements)
    invariant if chosen < at { placements[chosen].column == 0 }
    invariant if is_by_start(layout) { rest.is_valid() }
    invariant if is_by_start(layout) {
      every i in 0..at {
        i == chosen or is_lowest_left(placements[..i], reserved, placements[i])
      }
    }

    invariant if is_by_start(layout) and at < layout.size {
      holds_rest(rest, placements, layout[at].span.start)
    }

    invariant if is_by_start(layout) and at < layout.size {
      ends_first_column(placements, first_is_free_from, layout[at].span.start)
    }

    span = each.span
    is_clear = span.end <= reserved.start or reserved.end <= span.start
    if at == chosen or (is_clear and first_is_free_from <= span.start) {
      first_is_free_from = span.end
      placements.push(Placement { ..each, column: 0 })
    } else {
      rest.release(span.start)
      prove if is_by_start(layout) { holds_rest(rest, placements, span.start) }
      prove if is_by_start(layout) {
        every held in rest.held.items() { overlap(held.span, span) }
      }

      prove if is_by_start(layout) { is_taken(placements, reserved, span, 0) }
      slot = rest.hold(span)
      prove if is_by_start(layout) {
        is_lowest_left(placements, reserved, Placement { ..each, column: slot.column + 1 })
      }

      placements.push(Placement { ..each, column: slot.column + 1 })
    }
  }

  placements
}

// Swaps a column with column 0, for the spans in a cluster's extent.
fn swap_with_first<K: Copy + Owned, P: Ordered + Copy + Owned>(
  layout: [Placement<K, P>],
  extent: Span<P>,
  column: Int,
) -> List<Placement<K, P>> {
  claim if cuts_none(extent, layout) { is_swapped(layout, extent, column, result) }

  layout.map(each => {
    is_member = extent.start <= each.span.start < extent.end
    if is_member and each.column == column {
      Placement { ..each, column: 0 }
    } else if is_member and each.column == 0 {
      Placement { ..each, column }
    } else {
      each
    }
  })
}
