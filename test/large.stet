// Checks a map of a million spans against a sweep over a sorted list, and prints what each kind of
// call took. If a call walked through a cluster, the second half would run for hours.
import clusters { Cluster, Span, SpanMap }
import random
import ./support/checks { check, timed }
import ./support/shapes { Shape }

const count = 1_000_000

// Goes through the spans by their starts, with a list of the ends of those that are still open.
fn swept(spans: [Span<Int>]) -> List<Cluster<Int>> {
  var found = List<Cluster<Int>>(), ends = List<Int>()
  for span in spans.sorted_by(span => span.start) {
    ends.retain(end => end > span.start)
    if ends.is_empty() { found.push(Cluster { extent: span, depth: 0, size: 0 }) }
    ends.push(span.end)
    edit cluster = found[found.size - 1]
    cluster.extent.end = max(cluster.extent.end, span.end)
    cluster.depth = max(cluster.depth, ends.size)
    cluster.size += 1
  }

  found
}

fn random_spans(seed: u64) -> List<Span<Int>> {
  var rng = random.new(seed)
  List.filled_by(count, _ => {
    start = rng.below(count * 100)
    Span { start, end: start + 1 + rng.below(600) }
  })
}

fn scattered() {
  (first, second) = (random_spans(1), random_spans(2))
  var map = SpanMap<Int, Int>.new()
  timed("add, at random", count, key => map.add(key, first[key].start, first[key].end))
  check(map.clusters() == swept(first), "the clusters after adding")
  timed("resize, at random", count, key => map.resize(key, second[key].start, second[key].end))
  expected = swept(second)
  check(map.clusters() == expected, "the clusters after resizing")
  timed("cluster_of, at random", count, key => {
    check(map.cluster_of(key) is some(found) and found.extent.end >= second[key].end, "a cluster")
  })

  timed("a cluster's window, at random", expected.size, at => {
    cluster = expected[at]
    check(map.clusters_in(cluster.extent) == [cluster], "the clusters in an extent")
    check(map.keys_starting_in(cluster.extent).size == cluster.size, "the keys in an extent")
    check(map.depth_at(cluster.extent.start) > 0, "the depth at a cluster's start")
  })

  map.add(count, -1, count * 200)
  timed("preview_removal, into {expected.size} pieces", 1, _ => {
    check(map.preview_removal(count) == expected, "the preview of a span that covers all")
  })

  timed("remove, at random", count + 1, key => check(map.remove(key) is not none, "a removal"))
  check(map.size() == 0 and map.clusters().is_empty(), "the emptied map")
}

// Builds a map of a shape, and prints what each add took.
fn timed_map(shape: Shape) -> SpanMap<Int, Int> {
  var map = SpanMap<Int, Int>.new()
  timed("add, {shape.name}", count, key => shape.add(edit map, key, count))
  map
}

// Sorted input is the worst case for a tree that doesn't balance itself.
fn clusters_of_a_chain() {
  map = timed_map(:chain)
  whole = Cluster { extent: Span { start: 0, end: count * 2 + 1 }, depth: 2, size: count }
  timed(
    "cluster_at, in one chain",
    count,
    point => check(map.cluster_at(point) == whole, "a chain"),
  )
  timed("preview_removal, in one chain", count - 2, before => {
    sizes = (map.preview_removal(before + 1) else panic("it was added")).map(piece => piece.size)
    check(sizes == [before + 1, count - before - 2], "a chain's two pieces")
  })

  check(map.keys_starting_in(whole.extent) == List.filled_by(count, key => key), "a chain's keys")
}

fn emptying_a_pile() {
  var map = timed_map(:pile)
  timed("cluster_of and remove, in one pile", count, key => {
    check(map.cluster_of(key)?.depth == count - key and map.remove(key) is not none, "a pile")
  })
}

// All the starts come first, and then all the ends, which a search for keys has to skip.
fn searches_in_a_nest() {
  var map = timed_map(:nested)
  ends = Span { start: 2 * count, end: 4 * count + 1 }
  timed("keys_starting_in, among ends", 1000, _ => {
    check(map.keys_starting_in(ends).is_empty(), "a window of ends")
  })

  whole = Cluster { extent: Span { start: 0, end: 4 * count }, depth: count, size: count }
  timed("depth_at and clusters_in, nested", 1000, n => {
    point = n * 2000
    check(map.depth_at(point) == n * 1000 + 1, "a depth in a nest")
    check(map.clusters_in(Span { start: point, end: point + 2 * count }) == [whole], "a nest")
  })

  for key in 0..1000 { map.add(count + key, 2 * count + key * 2000, 4 * count) }
  timed("keys_starting_in, 1000 among ends", 100, _ => {
    check(map.keys_starting_in(ends) == List.filled_by(1000, key => count + key), "a few keys")
  })
}

fn main() {
  scattered()
  clusters_of_a_chain()
  emptying_a_pile()
  searches_in_a_nest()
}
