// Compares a SpanMap with a plain list of spans, and answers that are worked out from the spec's
// own words.
import clusters { Refusal, Span, SpanMap }

// There are few keys and points, so spans often tie, touch and nest.
const key_count = 12
const last_point = 20

type Name = Int where 0 <= it < key_count
type Point = Int where 0 <= it <= last_point
type Step = add(Name, Point, Point) | resize(Name, Point, Point) | remove(Name)

// The model is a list of these, in the order that they were added.
data Item { key: Int, start: Int, end: Int }

fn open_at(items: [Item], point: Int) -> List<Item> {
  items.filter(item => item.start <= point < item.end)
}

fn take_step(edit map: SpanMap<Int, Int>, edit items: List<Item>, step: Step) {
  match step {
    :add(key, start, end) => if items.any(item => item.key == key) {
      expect map.add(key, start, end) fails :duplicate_key
    } else if start >= end {
      expect map.add(key, start, end) fails :invalid_span
    } else {
      map.add(key, start, end)
      items.push(Item { key, start, end })
    }
    :resize(key, start, end) => match items.find_where(item => item.key == key) {
      none => { expect map.resize(key, start, end) fails :unknown_key }
      some(_) if start >= end => { expect map.resize(key, start, end) fails :invalid_span }
      some(at) => {
        map.resize(key, start, end)
        items[at] = Item { key, start, end }
      }
    }
    :remove(key) => {
      expect map.remove(key) == span_of(items, key)
      items.retain(item => item.key != key)
    }
  }
}

fn span_of(items: [Item], key: Int) -> Span<Int>? {
  item = try items.first_where(item => item.key == key)
  Span { start: item.start, end: item.end }
}

fn expect_same_answers(map: SpanMap<Int, Int>, items: [Item]) {
  expect map.size() == items.size
  for key in 0..key_count { expect map.get(key) == span_of(items, key) }
  for point in -1..=last_point { expect map.depth_at(point) == open_at(items, point).size }
}

test "a map agrees with the model after any steps" (steps: List<Step>) {
  var map = SpanMap<Int, Int>.new(), items = List<Item>()
  for step in steps {
    take_step(edit map, edit items, step)
    expect_same_answers(map, items)
  }
}
