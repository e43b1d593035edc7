// Why a layout still keeps its rules when a span is chosen.
part of clusters

spec fn is_by_start<K: Owned, P: Ordered + Owned>(layout: [Placement<K, P>]) -> Bool {
  every j in 0..layout.size {
    layout[j].span.start < layout[j].span.end
      and every i in 0..j { layout[i].span.start <= layout[j].span.start }
  }
}

// Whether a slot of the sweep that leaves out column 0 stands for a placement.
spec fn stands_for<K: Owned, P: Ordered + Copy + Owned>(
  slot: Slot<P>,
  placement: Placement<K, P>,
) -> Bool {
  identical(slot.span, placement.span) and slot.column + 1 == placement.column
}

// Whether only these placements hold the columns after the first, and each that hasn't ended by a
// point still does.
spec fn holds_rest<K: Owned, P: Ordered + Copy + Owned>(
  rest: Columns<P>,
  placements: [Placement<K, P>],
  point: P,
) -> Bool {
  (every slot in rest.held.items() {
    any each in placements { stands_for(slot, each) }
  })
    and every each in placements {
      each.column == 0
        or each.span.end <= point
        or any slot in rest.held.items() { stands_for(slot, each) }
    }
}

// Whether a point is the latest end in column 0, or else comes by `start`.
spec fn ends_first_column<K: Owned, P: Ordered + Owned>(
  placements: [Placement<K, P>],
  point: P,
  start: P,
) -> Bool {
  (every each in placements {
    if each.column == 0 { each.span.end <= point }
  }) and (point <= start or any each in placements { each.column == 0 and each.span.end == point })
}

proof fn room_keeps_apart<K: Owned, P: Ordered + Owned>(layout: [Placement<K, P>], chosen: Int) {
  require makes_room(layout, chosen)
  claim are_apart(layout)

  prove every j in 0..layout.size {
    layout[j].column >= 0 and every i in 0..j {
      if overlap(layout[i].span, layout[j].span) { layout[i].column != layout[j].column }
    }
  } by {
    unfold is_lowest_left(layout[..j], layout[chosen].span, layout[j])
  }
}

// Whether each span lies either in an extent or clear of it.
spec fn cuts_none<K: Owned, P: Ordered + Owned>(
  extent: Span<P>,
  layout: [Placement<K, P>],
) -> Bool {
  every each in layout {
    each.span.start < each.span.end
      and (is_within(each.span, extent) or not overlap(each.span, extent))
  }
}

spec fn are_all_lowest<K: Owned, P: Ordered + Owned>(layout: [Placement<K, P>]) -> Bool {
  every at in 0..layout.size { has_lowest_column(layout, at) }
}

proof fn lowest_keeps_apart<K: Owned, P: Ordered + Owned>(layout: [Placement<K, P>]) {
  require are_all_lowest(layout)
  claim are_apart(layout)

  prove every j in 0..layout.size {
    layout[j].column >= 0 and every i in 0..j {
      if overlap(layout[i].span, layout[j].span) { layout[i].column != layout[j].column }
    }
  } by {
    unfold has_lowest_column(layout, j)
  }
}

proof fn choice_is_first<K: Owned, P: Ordered + Owned>(
  ordinary: [Placement<K, P>],
  chosen: Int,
  extent: Span<P>,
  layout: [Placement<K, P>],
) {
  require 0 <= chosen < ordinary.size, is_within(ordinary[chosen].span, extent)
  require are_all_lowest(ordinary), cuts_none(extent, ordinary)
  require follows_choice(ordinary, chosen, extent, layout)
  claim is_rearranged(ordinary, layout) and layout[chosen].column == 0 and are_apart(layout)

  unfold follows_choice(ordinary, chosen, extent, layout)
  lowest_keeps_apart(ordinary)
  if makes_room(layout, chosen) { room_keeps_apart(layout, chosen) }
}

proof fn view_is_uncut<K: Key + Copy + Owned, P: Ordered + Copy + Owned>(
  map: SpanMap<K, P>,
  window: Span<P>,
  layout: [Placement<K, P>],
  cluster: Cluster<P>,
) {
  require map.is_valid(), map.lists_view(window, layout.map(each => each.key))
  require every each in layout { map.get(each.key) == each.span }
  require is_cluster(map.entries.values(), cluster)
  claim is_by_start(layout) and cuts_none(cluster.extent, layout)
  claim every j in 0..layout.size {
    every i in 0..j { layout[i].key != layout[j].key }
  }

  unfold is_cluster(map.entries.values(), cluster)
}

proof fn lowest_is_unique<K: Owned, P: Ordered + Owned>(
  ordinary: [Placement<K, P>],
  layout: [Placement<K, P>],
  chosen: Span<P>,
  at: Int,
) {
  require is_rearranged(ordinary, layout), 0 <= at < layout.size
  require has_lowest_column(ordinary, at), is_lowest_left(layout[..at], chosen, layout[at])
  require not overlap(chosen, layout[at].span),
    every i in 0..at {
      if overlap(ordinary[i].span, ordinary[at].span) { layout[i].column == ordinary[i].column }
    }

  claim layout[at].column == ordinary[at].column

  unfold has_lowest_column(ordinary, at)
  unfold is_lowest_left(layout[..at], chosen, layout[at])
  prove not is_taken(layout[..at], chosen, layout[at].span, ordinary[at].column)
  prove layout[at].column <= ordinary[at].column
}

// A span outside the extent overlaps none inside it, so the same columns are taken as before.
proof fn room_spares_others<K: Owned, P: Ordered + Owned>(
  ordinary: [Placement<K, P>],
  chosen: Int,
  extent: Span<P>,
  layout: [Placement<K, P>],
  count: Int,
) {
  require is_rearranged(ordinary, layout), makes_room(layout, chosen), 0 <= count <= layout.size
  require are_all_lowest(ordinary), cuts_none(extent, ordinary)
  require is_within(ordinary[chosen].span, extent)
  claim every at in 0..count {
    is_within(ordinary[at].span, extent) or layout[at].column == ordinary[at].column
  }

  decreases count

  if count > 0 {
    spec at = count - 1
    room_spares_others(ordinary, chosen, extent, layout, at)
    if not is_within(ordinary[at].span, extent) {
      prove not overlap(layout[chosen].span, layout[at].span)
      prove every i in 0..at {
        if overlap(ordinary[i].span, ordinary[at].span) { layout[i].column == ordinary[i].column }
      }

      lowest_is_unique(ordinary, layout, layout[chosen].span, at)
    }
  }
}

proof fn choice_spares_others<K: Owned, P: Ordered + Owned>(
  ordinary: [Placement<K, P>],
  chosen: Int,
  extent: Span<P>,
  layout: [Placement<K, P>],
) {
  require 0 <= chosen < ordinary.size, is_within(ordinary[chosen].span, extent)
  require are_all_lowest(ordinary), cuts_none(extent, ordinary)
  require follows_choice(ordinary, chosen, extent, layout)
  claim spares_others(ordinary, extent, layout)

  unfold follows_choice(ordinary, chosen, extent, layout)
  if makes_room(layout, chosen) {
    room_spares_others(ordinary, chosen, extent, layout, layout.size)
  }
}
