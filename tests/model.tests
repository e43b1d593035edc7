// A slow, plain model of a SpanMap, whose answers are worked out from the spec's own words. It must
// share no code with the package. agreement.tests compares the two.
import clusters { Cluster, Peak, Placement, Span }

// The model is a list of these, in the order that they were added.
pub data Item { key: Int, start: Int, end: Int }

pub fn open_at(items: [Item], point: Int) -> List<Item> {
  items.filter(item => item.start <= point < item.end)
}

fn overlap(a: Item, b: Item) -> Bool { max(a.start, b.start) < min(a.end, b.end) }

// All the items that a chain of overlaps connects to `from`, in the order that they were added.
pub fn connected(items: [Item], from: Item) -> List<Item> {
  var reached: List<Item> = [from], done = 0
  while done < reached.size {
    for item in items {
      if overlap(reached[done], item) { reached.push_unique(item) }
    }

    done += 1
  }

  items.filter(item => reached.has(item))
}

pub fn cluster_from(items: [Item], from: Item) -> Cluster<Int> {
  members = connected(items, from)
  start = members.map(item => item.start).min() else panic("it has `from`")
  end = members.map(item => item.end).max() else panic("it has `from`")
  var depth = 0
  for point in start..end { depth = max(depth, open_at(members, point).size) }
  Cluster { extent: Span { start, end }, depth, size: members.size }
}

// The clusters that some items are in, each once and in order.
pub fn clusters_of(items: [Item], some_items: [Item]) -> List<Cluster<Int>> {
  var found = List<Cluster<Int>>()
  for item in some_items { found.push_unique(cluster_from(items, item)) }
  found.sorted_by(cluster => cluster.extent.start)
}

pub fn pieces_without(items: [Item], removed: Item) -> List<Cluster<Int>> {
  others = connected(items, removed).filter(item => item != removed)
  clusters_of(items.filter(item => item != removed), others)
}

pub fn keys_by_start(items: [Item]) -> List<Int> {
  items.sorted_by(item => item.start).map(item => item.key)
}

pub fn items_in(items: [Item], window: Span<Int>) -> List<Item> {
  items.filter(item => max(item.start, window.start) < min(item.end, window.end))
}

pub fn peak_in(items: [Item], window: Span<Int>) -> Peak<Int>? {
  var peak: Peak<Int>? = none
  for start in window.start..window.end {
    open = open_at(items, start)
    end = open.map(item => item.end).min() else continue
    if open.size > (peak?.depth else 0) {
      peak = Peak { depth: open.size, stretch: Span { start, end: min(end, window.end) } }
    }
  }

  peak
}

// The chosen span takes the lowest column first, and then the others do, in order.
pub fn layout(items: [Item], window: Span<Int>, chosen: Int? = none) -> List<Placement<Int, Int>> {
  in_view = items_in(items, window).sorted_by(item => item.start)
  var columns = Map<Int, Int>()
  for item in in_view.sorted_by(item => item.key != chosen) {
    var column = 0
    while in_view.any(other => overlap(item, other) and columns.get(other.key) == column) {
      column += 1
    }

    columns[item.key] = column
  }

  in_view.map(item => Placement {
    key: item.key,
    span: Span { start: item.start, end: item.end },
    column: columns.get(item.key) else panic("it's in view"),
    column_count: Set.of(connected(items, item).filter_map(other => columns.get(other.key))).size,
  })
}

pub fn layout_choosing(items: [Item], window: Span<Int>, chosen: Int) -> List<Placement<Int, Int>> {
  var placements = layout(items, window)
  at = placements.find_where(each => each.key == chosen) else return placements
  members =
    connected(items, items.first_where(item => item.key == chosen) else panic("it's in view"))
  lowest = layout(items, window, chosen)
  if lowest[at].column_count == peak_in(members, window)?.depth { return lowest }

  // A cluster takes exactly as many columns as it's deep, so two of the ordinary ones are swapped.
  swapped = Map.of_pairs([(0, placements[at].column), (placements[at].column, 0)])
  for edit each in placements {
    if members.any(item => item.key == each.key) {
      each.column = swapped.get(each.column) else each.column
    }
  }

  placements
}
