// A map's memory should follow the spans that it has now, and not the most that it ever had. A copy
// shows that, since it gets hash tables as large as the original's.
import clusters { SpanMap }
import sim

// Adds or removes spans, one at a time, until the map has `size` of them.
fn change_size(edit map: SpanMap<Int, Int>, size: Int) {
  for key in map.size()..size { map.add(key, key, key + 2) }
  for key in size..map.size() { expect map.remove(key) is not none }
}

fn bytes_to_copy(map: SpanMap<Int, Int>) -> Int {
  var copies = List<SpanMap<Int, Int>>()
  copies.reserve(1)
  sim.bytes_allocated(() => copies.push(copy map))
}

test "a map that was once large is cheap to copy when it has one span left" {
  var map = SpanMap<Int, Int>.new()
  change_size(edit map, 20_000)
  change_size(edit map, 1)
  expect bytes_to_copy(map) < 2000
}

type Count = Int where 0 <= it <= 2000

test "a map's room is in proportion to its spans, whatever sizes it has been" (sizes: List<Count>) {
  var map = SpanMap<Int, Int>.new()
  for size in sizes.first_items(8) {
    change_size(edit map, size)
    var fresh = SpanMap<Int, Int>.new()
    change_size(edit fresh, size + 1)
    expect bytes_to_copy(map) <= 3 * bytes_to_copy(fresh)
  }
}

// Giving room back too eagerly would rebuild the tables on every change at some size.
test "a map that hovers around any size doesn't keep resizing its tables" {
  var map = SpanMap<Int, Int>.new()
  change_size(edit map, 1100)
  for size in reverse 0..1100 {
    change_size(edit map, size)
    hover = sim.bytes_allocated(() => {
      for _ in 0..20 {
        change_size(edit map, size + 1)
        change_size(edit map, size)
      }
    })

    // Each add makes two nodes, and the tables may grow once.
    expect hover <= 20 * 400 + 300 * size
  }
}
