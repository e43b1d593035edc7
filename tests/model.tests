// Compares a SpanMap with a plain list of spans, and answers that are worked out from the spec's
// own words.
import clusters { Cluster, Peak, Placement, Span, SpanMap }
import random

// There are few keys and points, so spans often tie, touch and nest.
const key_count = 12
const last_point = 20
const point_count = last_point + 6

type Name = Int where 0 <= it < key_count
type Point = Int where 0 <= it <= last_point
type Step = add(Name, Point, Point) | resize(Name, Point, Point) | remove(Name)

// The model is a list of these, in the order that they were added.
data Item { key: Int, start: Int, end: Int }

fn open_at(items: [Item], point: Int) -> List<Item> {
  items.filter(item => item.start <= point < item.end)
}

fn overlap(a: Item, b: Item) -> Bool { max(a.start, b.start) < min(a.end, b.end) }

// All the items that a chain of overlaps connects to `from`, in the order that they were added.
fn connected(items: [Item], from: Item) -> List<Item> {
  var reached: List<Item> = [from], done = 0
  while done < reached.size {
    for item in items {
      if overlap(reached[done], item) { reached.push_unique(item) }
    }

    done += 1
  }

  items.filter(item => reached.has(item))
}

fn cluster_from(items: [Item], from: Item) -> Cluster<Int> {
  members = connected(items, from)
  start = members.map(item => item.start).min() else panic("it has `from`")
  end = members.map(item => item.end).max() else panic("it has `from`")
  var depth = 0
  for point in start..end { depth = max(depth, open_at(members, point).size) }
  Cluster { extent: Span { start, end }, depth, size: members.size }
}

// The clusters that some items are in, each once and in order.
fn clusters_of(items: [Item], some_items: [Item]) -> List<Cluster<Int>> {
  var found = List<Cluster<Int>>()
  for item in some_items { found.push_unique(cluster_from(items, item)) }
  found.sorted_by(cluster => cluster.extent.start)
}

fn pieces_without(items: [Item], removed: Item) -> List<Cluster<Int>> {
  others = connected(items, removed).filter(item => item != removed)
  clusters_of(items.filter(item => item != removed), others)
}

fn keys_by_start(items: [Item]) -> List<Int> {
  items.sorted_by(item => item.start).map(item => item.key)
}

fn items_in(items: [Item], window: Span<Int>) -> List<Item> {
  items.filter(item => max(item.start, window.start) < min(item.end, window.end))
}

fn peak_in(items: [Item], window: Span<Int>) -> Peak<Int>? {
  var peak: Peak<Int>? = none
  for start in window.start..window.end {
    open = open_at(items, start)
    end = open.map(item => item.end).min() else continue
    if open.size > (peak?.depth else 0) {
      peak = Peak { depth: open.size, stretch: Span { start, end: min(end, window.end) } }
    }
  }

  peak
}

// The chosen span takes the lowest column first, and then the others do, in order.
fn layout(items: [Item], window: Span<Int>, chosen: Int? = none) -> List<Placement<Int, Int>> {
  in_view = items_in(items, window).sorted_by(item => item.start)
  var columns = Map<Int, Int>()
  for item in in_view.sorted_by(item => item.key != chosen) {
    var column = 0
    while in_view.any(other => overlap(item, other) and columns.get(other.key) == column) {
      column += 1
    }

    columns[item.key] = column
  }

  in_view.map(item => Placement {
    key: item.key,
    span: Span { start: item.start, end: item.end },
    column: columns.get(item.key) else panic("it's in view"),
    column_count: Set.of(connected(items, item).filter_map(other => columns.get(other.key))).size,
  })
}

fn layout_choosing(items: [Item], window: Span<Int>, chosen: Int) -> List<Placement<Int, Int>> {
  var placements = layout(items, window)
  at = placements.find_where(each => each.key == chosen) else return placements
  members =
    connected(items, items.first_where(item => item.key == chosen) else panic("it's in view"))
  lowest = layout(items, window, chosen)
  if lowest[at].column_count == peak_in(members, window)?.depth { return lowest }

  // A cluster takes exactly as many columns as it's deep, so two of the ordinary ones are swapped.
  swapped = Map.of_pairs([(0, placements[at].column), (placements[at].column, 0)])
  for edit each in placements {
    if members.any(item => item.key == each.key) {
      each.column = swapped.get(each.column) else each.column
    }
  }

  placements
}

// The model's points are small Ints. A scale gives the map a point of another type for each, in the
// same order. Where a point has two spellings, as 0.0 does, spans with odd keys use the second.
data Scale<P: Ordered + Copy + Owned> { points: List<P>, respelled: List<P> }

// Takes the points that stand for -2 to `last_point + 3`, which is as far as the windows reach.
fn scale_of<P: Ordered + Copy + Owned>(points: [P]) -> Scale<P> {
  expect points.size == point_count
  for i in 1..points.size { expect points[i - 1] < points[i] }
  Scale { points: copy points, respelled: copy points }
}

fn Scale.point(self, point: Int, key: Int = 0) -> P {
  if key % 2 == 0 { @points[point + 2] } else { @respelled[point + 2] }
}

fn Scale.span(self, span: Span<Int>) -> Span<P> {
  Span { start: @point(span.start), end: @point(span.end) }
}

fn Scale.cluster(self, cluster: Cluster<Int>) -> Cluster<P> {
  Cluster { extent: @span(cluster.extent), depth: cluster.depth, size: cluster.size }
}

fn Scale.clusters(self, clusters: [Cluster<Int>]) -> List<Cluster<P>> {
  clusters.map(cluster => @cluster(cluster))
}

fn Scale.peak(self, peak: Peak<Int>) -> Peak<P> {
  Peak { depth: peak.depth, stretch: @span(peak.stretch) }
}

fn Scale.placement(self, placement: Placement<Int, Int>) -> Placement<Int, P> {
  Placement { key, span, column, column_count } = placement
  Placement { key, span: @span(span), column, column_count }
}

fn ints() -> Scale<Int> { scale_of(List.filled_by(point_count, i => i - 2)) }

// A map and the model, which have taken the same steps.
type Pair<P: Ordered + Copy + Owned> { scale: Scale<P>, map: SpanMap<Int, P>, items: List<Item> }

fn Pair.new(take scale: Scale<P>) -> Pair<P> { Pair { scale, map: SpanMap.new(), items: [] } }

fn Pair.add(edit self, item: Item) {
  (start, end) = (@scale.point(item.start, item.key), @scale.point(item.end, item.key))
  if @items.any(other => other.key == item.key) {
    expect @map.add(item.key, start, end) fails :duplicate_key
  } else if item.start >= item.end {
    expect @map.add(item.key, start, end) fails :invalid_span
  } else {
    @map.add(item.key, start, end)
    @items.push(item)
  }
}

fn Pair.resize(edit self, item: Item) {
  (start, end) = (@scale.point(item.start, item.key), @scale.point(item.end, item.key))
  match @items.find_where(other => other.key == item.key) {
    none => { expect @map.resize(item.key, start, end) fails :unknown_key }
    some(_) if item.start >= item.end => {
      expect @map.resize(item.key, start, end) fails :invalid_span
    }
    some(at) => {
      @map.resize(item.key, start, end)
      @items[at] = item
    }
  }
}

fn Pair.take_step(edit self, step: Step) {
  match step {
    :add(key, start, end) => @add(Item { key, start, end })
    :resize(key, start, end) => @resize(Item { key, start, end })
    :remove(key) => {
      expected = @span_of(key)
      expect @map.remove(key) == expected
      @items.retain(item => item.key != key)
    }
  }
}

fn Pair.span_of(self, key: Int) -> Span<P>? {
  item = try @items.first_where(item => item.key == key)
  @scale.span(Span { start: item.start, end: item.end })
}

fn Pair.expect_same_answers(self) {
  Pair { scale, map, items } = self
  expect map.size() == items.size
  for key in 0..key_count {
    item = items.first_where(item => item.key == key)
    expect map.get(key) == @span_of(key)
    expect map.cluster_of(key) == item.map(found => scale.cluster(cluster_from(items, found)))
    expect map.preview_removal(key)
      == item.map(found => scale.clusters(pieces_without(items, found)))
  }

  for point in -1..=last_point {
    open = open_at(items, point)
    expect map.depth_at(scale.point(point)) == open.size
    expect map.keys_at(scale.point(point)) == keys_by_start(open)
    expect map.cluster_at(scale.point(point))
      == open.first().map(found => scale.cluster(cluster_from(items, found)))
  }

  all = clusters_of(items, items)
  expect map.clusters() == scale.clusters(all)
  for item in items {
    members = keys_by_start(connected(items, item))
    expect map.keys_starting_in(scale.span(cluster_from(items, item).extent)) == members
  }

  for start in -1..=last_point {
    for end in [start - 1, start, start + 1, start + 3, last_point] {
      window = scale.span(Span { start, end })
      in_view = all.filter(each => max(each.extent.start, start) < min(each.extent.end, end))
      starting = items.filter(item => start <= item.start < end)
      expect map.clusters_in(window) == scale.clusters(in_view)
      expect map.keys_starting_in(window) == keys_by_start(starting)
      @expect_same_view(Span { start, end })
    }
  }

  for (start, end) in [(-1, last_point), (1, 4), (5, 15), (9, 10)] {
    @expect_same_choices(Span { start, end })
  }
}

fn Pair.expect_same_view(self, window: Span<Int>) {
  Pair { scale, map, items } = self
  expect map.keys_in(scale.span(window)) == keys_by_start(items_in(items, window))
  expect map.peak_in(scale.span(window)) == peak_in(items, window).map(peak => scale.peak(peak))
  expect map.layout(scale.span(window)) == layout(items, window).map(each => scale.placement(each))
}

fn Pair.expect_same_choices(self, window: Span<Int>) {
  Pair { scale, map, items } = self
  for key in 0..key_count {
    expect map.layout_choosing(scale.span(window), key)
      == layout_choosing(items, window, key).map(each => scale.placement(each))
  }
}

fn expect_agreement<P: Ordered + Copy + Owned>(take scale: Scale<P>, steps: [Step]) {
  var pair = Pair.new(scale)
  for step in steps {
    pair.take_step(step)
    pair.expect_same_answers()
  }
}

// Generated spans tend to be long, and to form one cluster. Most of these are short, so they form
// chains that break and join.
fn short_spans(seed: u64) -> List<Step> {
  var rng = random.new(seed)
  List.filled_by(300, _ => {
    (key, start) = (rng.below(key_count), rng.below(last_point))
    end = min(start + 1 + rng.below(if rng.below(10) == 0 { last_point } else { 3 }), last_point)
    match rng.below(5) {
      0 => Step.remove(key)
      1 => Step.resize(key, start, end)
      else => Step.add(key, start, end)
    }
  })
}

test "a map agrees with the model after any steps" (steps: List<Step>) {
  expect_agreement(ints(), steps)
}

test "a map agrees with the model through a long run of short spans" {
  expect_agreement(ints(), short_spans(each(1, 2, 3)))
}

test "a map agrees with the model on every four spans over five points" {
  var spans = List<(Point, Point)>()
  for end in 0..5 {
    for start in 0..end { spans.push((start, end)) }
  }

  for choice in 0..spans.size.pow(4) {
    var pair = Pair.new(ints())
    for key in 0..4 {
      (start, end) = spans[choice / spans.size.pow(key) % spans.size]
      pair.take_step(:add(key, start, end))
    }

    pair.expect_same_answers()
  }
}

// Few of the steps above leave a chain that's long and shallow enough for a choice to widen it.
fn expect_same_choices_in_chains<P: Ordered + Copy + Owned>(scale: Scale<P>) {
  var rng = random.new(5), widened = 0
  for _ in 0..300 {
    var pair = Pair.new(scale)
    for key in 0..key_count {
      start = rng.below(last_point - 4)
      pair.add(Item { key, start, end: start + 2 + rng.below(4) })
    }

    window = Span { start: rng.below(8), end: last_point - rng.below(8) }
    pair.expect_same_choices(window)
    widened += pair.items.count(item => {
      layout(pair.items, window, item.key) != layout_choosing(pair.items, window, item.key)
    })
  }

  expect widened >= 50
}

test "a map agrees with the model on every choice in chains, some of which it would widen" {
  expect_same_choices_in_chains(ints())
  expect_same_choices_in_chains(floats())
  expect_same_choices_in_chains(loci())
}

// These have both zeros, neighbors that differ by one bit, and the extremes. Only a window reaches
// the infinities here, and examples.tests has a span between them.
fn floats() -> Scale<F64> {
  (least, next) = (F64.from_bits(1), 1.0 + F64.epsilon())
  positive = [least, 1e-300, 0.1, 0.3, 0.1 + 0.2, 1.0, next, 1e16, F64.max_value(), F64.infinity()]
  more = [0.5, 1.5, 2.0, 3.0, 4.0]
  scale = scale_of((positive.map(x => -x) + [0.0] + positive + more).sorted())
  Scale { ..scale, respelled: scale.points.map(x => if x == 0.0 { -0.0 } else { x }) }
}

// Some are prefixes of others, some differ only at the end of a long text, and some aren't ASCII.
fn texts() -> Scale<Text> {
  var all: List<Text> = ["", "\0"]
  for stem in ["A", "a", "a".repeat(40), "z", "é", "😀"] {
    for tail in ["", " ", "10", "9"] { all.push("{stem}{tail}") }
  }

  scale_of(all.sorted())
}

// A chromosome and a position, where a later chromosome has smaller positions.
fn loci() -> Scale<(Text, Int)> {
  scale_of(List.filled_by(point_count, i => ("chr{i / 4}", i % 4 - i / 4 * 10)))
}

// If a tuple's first parts are the two zeros, its second parts have to decide.
fn float_pairs() -> Scale<(F64, Int)> {
  scale = scale_of(List.filled_by(point_count, i => (F64(i / 9 - 1), i % 9)))
  Scale { ..scale, respelled: scale.points.map(((x, n)) => (if x == 0.0 { -0.0 } else { x }, n)) }
}

data Version { major: u8, parts: List<Int> }

Version is Ordered

fn versions() -> Scale<Version> {
  scale_of(List.filled_by(point_count, i => Version {
    major: u8(i / 5),
    parts: List.filled(i % 5, 1),
  }))
}

fn moments() -> Scale<Moment> {
  scale_of(List.filled_by(point_count, i => Moment.epoch() + 1ms * (i - 12).pow(9)))
}

type PointType = float | text | locus | float_pair | version | moment

fn expect_agreement_for(point_type: PointType, steps: [Step]) {
  match point_type {
    :float => expect_agreement(floats(), steps)
    :text => expect_agreement(texts(), steps)
    :locus => expect_agreement(loci(), steps)
    :float_pair => expect_agreement(float_pairs(), steps)
    :version => expect_agreement(versions(), steps)
    :moment => expect_agreement(moments(), steps)
  }
}

test "other types of points agree with the model after any steps" (
  point_type: PointType,
  steps: List<Step>,
) {
  expect_agreement_for(point_type, steps)
}

test "other types of points agree with the model through a long run of short spans" {
  expect_agreement_for(each(PointType.all), short_spans(4))
}
