// Compares a SpanMap with a plain list of spans, and answers that are worked out from the spec's
// own words.
import clusters { Cluster, Span, SpanMap }
import random

// There are few keys and points, so spans often tie, touch and nest.
const key_count = 12
const last_point = 20

type Name = Int where 0 <= it < key_count
type Point = Int where 0 <= it <= last_point
type Step = add(Name, Point, Point) | resize(Name, Point, Point) | remove(Name)

// The model is a list of these, in the order that they were added.
data Item { key: Int, start: Int, end: Int }

fn open_at(items: [Item], point: Int) -> List<Item> {
  items.filter(item => item.start <= point < item.end)
}

fn overlap(a: Item, b: Item) -> Bool { max(a.start, b.start) < min(a.end, b.end) }

// All the items that a chain of overlaps connects to `from`, in the order that they were added.
fn connected(items: [Item], from: Item) -> List<Item> {
  var reached: List<Item> = [from], done = 0
  while done < reached.size {
    for item in items {
      if overlap(reached[done], item) { reached.push_unique(item) }
    }

    done += 1
  }

  items.filter(item => reached.has(item))
}

fn cluster_from(items: [Item], from: Item) -> Cluster<Int> {
  members = connected(items, from)
  start = members.map(item => item.start).min() else panic("it has `from`")
  end = members.map(item => item.end).max() else panic("it has `from`")
  var depth = 0
  for point in start..end { depth = max(depth, open_at(members, point).size) }
  Cluster { extent: Span { start, end }, depth, size: members.size }
}

// The clusters that some items are in, each once and in order.
fn clusters_of(items: [Item], some_items: [Item]) -> List<Cluster<Int>> {
  var found = List<Cluster<Int>>()
  for item in some_items { found.push_unique(cluster_from(items, item)) }
  found.sorted_by(cluster => cluster.extent.start)
}

fn pieces_without(items: [Item], removed: Item) -> List<Cluster<Int>> {
  others = connected(items, removed).filter(item => item != removed)
  clusters_of(items.filter(item => item != removed), others)
}

fn keys_by_start(items: [Item]) -> List<Int> {
  items.sorted_by(item => item.start).map(item => item.key)
}

fn take_step(edit map: SpanMap<Int, Int>, edit items: List<Item>, step: Step) {
  match step {
    :add(key, start, end) => if items.any(item => item.key == key) {
      expect map.add(key, start, end) fails :duplicate_key
    } else if start >= end {
      expect map.add(key, start, end) fails :invalid_span
    } else {
      map.add(key, start, end)
      items.push(Item { key, start, end })
    }
    :resize(key, start, end) => match items.find_where(item => item.key == key) {
      none => { expect map.resize(key, start, end) fails :unknown_key }
      some(_) if start >= end => { expect map.resize(key, start, end) fails :invalid_span }
      some(at) => {
        map.resize(key, start, end)
        items[at] = Item { key, start, end }
      }
    }
    :remove(key) => {
      expect map.remove(key) == span_of(items, key)
      items.retain(item => item.key != key)
    }
  }
}

fn span_of(items: [Item], key: Int) -> Span<Int>? {
  item = try items.first_where(item => item.key == key)
  Span { start: item.start, end: item.end }
}

fn expect_same_answers(map: SpanMap<Int, Int>, items: [Item]) {
  expect map.size() == items.size
  for key in 0..key_count {
    item = items.first_where(item => item.key == key)
    expect map.get(key) == span_of(items, key)
    expect map.cluster_of(key) == item.map(found => cluster_from(items, found))
    expect map.preview_removal(key) == item.map(found => pieces_without(items, found))
  }

  for point in -1..=last_point {
    open = open_at(items, point)
    expect map.depth_at(point) == open.size
    expect map.cluster_at(point) == open.first().map(found => cluster_from(items, found))
  }

  all = clusters_of(items, items)
  expect map.clusters() == all
  for item in items {
    members = keys_by_start(connected(items, item))
    expect map.keys_starting_in(cluster_from(items, item).extent) == members
  }

  for start in -1..=last_point {
    for end in [start - 1, start, start + 1, start + 3, last_point] {
      window = Span { start, end }
      in_view = all.filter(each => max(each.extent.start, start) < min(each.extent.end, end))
      starting = items.filter(item => start <= item.start < end)
      expect map.clusters_in(window) == in_view
      expect map.keys_starting_in(window) == keys_by_start(starting)
    }
  }
}

test "a map agrees with the model after any steps" (steps: List<Step>) {
  var map = SpanMap<Int, Int>.new(), items = List<Item>()
  for step in steps {
    take_step(edit map, edit items, step)
    expect_same_answers(map, items)
  }
}

// Generated spans tend to be long, and to form one cluster. Most of these are short, so they form
// chains that break and join.
test "a map agrees with the model through a long run of short spans" {
  var rng = random.new(each(1, 2, 3)), map = SpanMap<Int, Int>.new(), items = List<Item>()
  for _ in 0..300 {
    (key, start) = (rng.below(key_count), rng.below(last_point))
    end = min(start + 1 + rng.below(if rng.below(10) == 0 { last_point } else { 3 }), last_point)
    step: Step = match rng.below(5) {
      0 => :remove(key)
      1 => :resize(key, start, end)
      else => :add(key, start, end)
    }

    take_step(edit map, edit items, step)
    expect_same_answers(map, items)
  }
}

test "a map agrees with the model on every four spans over five points" {
  var spans = List<(Point, Point)>()
  for end in 0..5 {
    for start in 0..end { spans.push((start, end)) }
  }

  for choice in 0..spans.size.pow(4) {
    var map = SpanMap<Int, Int>.new(), items = List<Item>()
    for key in 0..4 {
      (start, end) = spans[choice / spans.size.pow(key) % spans.size]
      take_step(edit map, edit items, :add(key, start, end))
    }

    expect_same_answers(map, items)
  }
}
