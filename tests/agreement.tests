// Takes the same steps in a SpanMap and in the model, and compares all of their answers.
import clusters { Span, SpanMap }
import random
import ./model { Item }
import ./scales { Scale, last_point }

// There are few keys, so steps often name one that's in use.
const key_count = 12

type Name = Int where 0 <= it < key_count
type Point = Int where 0 <= it <= last_point
type Step = add(Name, Point, Point) | resize(Name, Point, Point) | remove(Name)

// A map and the model, which have taken the same steps.
type Pair<P: Ordered + Copy + Owned> { scale: Scale<P>, map: SpanMap<Int, P>, items: List<Item> }

fn Pair.new(take scale: Scale<P>) -> Pair<P> { Pair { scale, map: SpanMap.new(), items: [] } }

fn Pair.add(edit self, item: Item) {
  (start, end) = (@scale.point(item.start, item.key), @scale.point(item.end, item.key))
  if @items.any(other => other.key == item.key) {
    expect @map.add(item.key, start, end) fails :duplicate_key
  } else if item.start >= item.end {
    expect @map.add(item.key, start, end) fails :invalid_span
  } else {
    @map.add(item.key, start, end)
    @items.push(item)
  }
}

fn Pair.resize(edit self, item: Item) {
  (start, end) = (@scale.point(item.start, item.key), @scale.point(item.end, item.key))
  match @items.find_where(other => other.key == item.key) {
    none => { expect @map.resize(item.key, start, end) fails :unknown_key }
    some(_) if item.start >= item.end => {
      expect @map.resize(item.key, start, end) fails :invalid_span
    }
    some(at) => {
      @map.resize(item.key, start, end)
      @items[at] = item
    }
  }
}

fn Pair.take_step(edit self, step: Step) {
  match step {
    :add(key, start, end) => @add(Item { key, start, end })
    :resize(key, start, end) => @resize(Item { key, start, end })
    :remove(key) => {
      expected = @span_of(key)
      expect @map.remove(key) == expected
      @items.retain(item => item.key != key)
    }
  }
}

fn Pair.span_of(self, key: Int) -> Span<P>? {
  item = try @items.first_where(item => item.key == key)
  @scale.span(Span { start: item.start, end: item.end })
}

fn Pair.expect_same_answers(self) {
  Pair { scale, map, items } = self
  expect map.size() == items.size
  for key in 0..key_count {
    item = items.first_where(item => item.key == key)
    expect map.get(key) == @span_of(key)
    expect map.cluster_of(key) == item.map(found => scale.cluster(model.cluster_from(items, found)))
    expect map.preview_removal(key)
      == item.map(found => scale.clusters(model.pieces_without(items, found)))
  }

  for point in -1..=last_point {
    open = model.open_at(items, point)
    expect map.depth_at(scale.point(point)) == open.size
    expect map.keys_at(scale.point(point)) == model.keys_by_start(open)
    expect map.cluster_at(scale.point(point))
      == open.first().map(found => scale.cluster(model.cluster_from(items, found)))
  }

  all = model.clusters_of(items, items)
  expect map.clusters() == scale.clusters(all)
  for item in items {
    members = model.keys_by_start(model.connected(items, item))
    expect map.keys_starting_in(scale.span(model.cluster_from(items, item).extent)) == members
  }

  for start in -1..=last_point {
    for end in [start - 1, start, start + 1, start + 3, last_point] {
      window = scale.span(Span { start, end })
      in_view = all.filter(each => max(each.extent.start, start) < min(each.extent.end, end))
      starting = items.filter(item => start <= item.start < end)
      expect map.clusters_in(window) == scale.clusters(in_view)
      expect map.keys_starting_in(window) == model.keys_by_start(starting)
      @expect_same_view(Span { start, end })
    }
  }

  for (start, end) in [(-1, last_point), (1, 4), (5, 15), (9, 10)] {
    @expect_same_choices(Span { start, end })
  }
}

fn Pair.expect_same_view(self, window: Span<Int>) {
  Pair { scale, map, items } = self
  expect map.keys_in(scale.span(window)) == model.keys_by_start(model.items_in(items, window))
  expect map.peak_in(scale.span(window))
    == model.peak_in(items, window).map(peak => scale.peak(peak))
  expect map.layout(scale.span(window))
    == model.layout(items, window).map(each => scale.placement(each))
}

fn Pair.expect_same_choices(self, window: Span<Int>) {
  Pair { scale, map, items } = self
  for key in 0..key_count {
    expect map.layout_choosing(scale.span(window), key)
      == model.layout_choosing(items, window, key).map(each => scale.placement(each))
  }
}

fn expect_agreement<P: Ordered + Copy + Owned>(take scale: Scale<P>, steps: [Step]) {
  var pair = Pair.new(scale)
  for step in steps {
    pair.take_step(step)
    pair.expect_same_answers()
  }
}

// Generated spans tend to be long, and to form one cluster. Most of these are short, so they form
// chains that break and join.
fn short_spans(seed: u64) -> List<Step> {
  var rng = random.new(seed)
  List.filled_by(300, _ => {
    (key, start) = (rng.below(key_count), rng.below(last_point))
    end = min(start + 1 + rng.below(if rng.below(10) == 0 { last_point } else { 3 }), last_point)
    match rng.below(5) {
      0 => Step.remove(key)
      1 => Step.resize(key, start, end)
      else => Step.add(key, start, end)
    }
  })
}

test "a map agrees with the model after any steps" (steps: List<Step>) {
  expect_agreement(scales.ints(), steps)
}

test "a map agrees with the model through a long run of short spans" {
  expect_agreement(scales.ints(), short_spans(each(1, 2, 3)))
}

test "a map agrees with the model on every four spans over five points" {
  var spans = List<(Point, Point)>()
  for end in 0..5 {
    for start in 0..end { spans.push((start, end)) }
  }

  for choice in 0..spans.size.pow(4) {
    var pair = Pair.new(scales.ints())
    for key in 0..4 {
      (start, end) = spans[choice / spans.size.pow(key) % spans.size]
      pair.take_step(:add(key, start, end))
    }

    pair.expect_same_answers()
  }
}

// Few of the steps above leave a chain that's long and shallow enough for a choice to widen it.
fn expect_same_choices_in_chains<P: Ordered + Copy + Owned>(scale: Scale<P>) {
  var rng = random.new(5), widened = 0
  for _ in 0..300 {
    var pair = Pair.new(scale)
    for key in 0..key_count {
      start = rng.below(last_point - 4)
      pair.add(Item { key, start, end: start + 2 + rng.below(4) })
    }

    window = Span { start: rng.below(8), end: last_point - rng.below(8) }
    pair.expect_same_choices(window)
    widened += pair.items.count(item => {
      model.layout(pair.items, window, item.key)
        != model.layout_choosing(pair.items, window, item.key)
    })
  }

  expect widened >= 50
}

test "a map agrees with the model on every choice in chains, some of which it would widen" {
  expect_same_choices_in_chains(scales.ints())
  expect_same_choices_in_chains(scales.floats())
  expect_same_choices_in_chains(scales.loci())
}

type PointType = float | text | locus | float_pair | version | moment

fn expect_agreement_for(point_type: PointType, steps: [Step]) {
  match point_type {
    :float => expect_agreement(scales.floats(), steps)
    :text => expect_agreement(scales.texts(), steps)
    :locus => expect_agreement(scales.loci(), steps)
    :float_pair => expect_agreement(scales.float_pairs(), steps)
    :version => expect_agreement(scales.versions(), steps)
    :moment => expect_agreement(scales.moments(), steps)
  }
}

test "other types of points agree with the model after any steps" (
  point_type: PointType,
  steps: List<Step>,
) {
  expect_agreement_for(point_type, steps)
}

test "other types of points agree with the model through a long run of short spans" {
  expect_agreement_for(each(PointType.all), short_spans(4))
}
