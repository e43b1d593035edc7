// The types of points that the package is compared with the model on.
import clusters { Cluster, Peak, Placement, Span }

// The model's spans lie between 0 and this. There are few points, so spans often tie, touch and
// nest.
pub const last_point = 20
const point_count = last_point + 6

// The model's points are small Ints. A scale gives the map a point of another type for each, in the
// same order. Where a point has two spellings, as 0.0 does, spans with odd keys use the second.
pub data Scale<P: Ordered + Copy + Owned> { points: List<P>, respelled: List<P> }

// Takes the points that stand for -2 to `last_point + 3`, which is as far as the windows reach.
fn scale_of<P: Ordered + Copy + Owned>(points: [P]) -> Scale<P> {
  expect points.size == point_count
  for i in 1..points.size { expect points[i - 1] < points[i] }
  Scale { points: copy points, respelled: copy points }
}

pub fn Scale.point(self, point: Int, key: Int = 0) -> P {
  if key % 2 == 0 { @points[point + 2] } else { @respelled[point + 2] }
}

pub fn Scale.span(self, span: Span<Int>) -> Span<P> {
  Span { start: @point(span.start), end: @point(span.end) }
}

pub fn Scale.cluster(self, cluster: Cluster<Int>) -> Cluster<P> {
  Cluster { extent: @span(cluster.extent), depth: cluster.depth, size: cluster.size }
}

pub fn Scale.clusters(self, clusters: [Cluster<Int>]) -> List<Cluster<P>> {
  clusters.map(cluster => @cluster(cluster))
}

pub fn Scale.peak(self, peak: Peak<Int>) -> Peak<P> {
  Peak { depth: peak.depth, stretch: @span(peak.stretch) }
}

pub fn Scale.placement(self, placement: Placement<Int, Int>) -> Placement<Int, P> {
  Placement { key, span, column, column_count } = placement
  Placement { key, span: @span(span), column, column_count }
}

pub fn ints() -> Scale<Int> { scale_of(List.filled_by(point_count, i => i - 2)) }

// These have both zeros, neighbors that differ by one bit, and the extremes. Only a window reaches
// the infinities here, and examples.tests has a span between them.
pub fn floats() -> Scale<F64> {
  (least, next) = (F64.from_bits(1), 1.0 + F64.epsilon())
  positive = [least, 1e-300, 0.1, 0.3, 0.1 + 0.2, 1.0, next, 1e16, F64.max_value(), F64.infinity()]
  more = [0.5, 1.5, 2.0, 3.0, 4.0]
  scale = scale_of((positive.map(x => -x) + [0.0] + positive + more).sorted())
  Scale { ..scale, respelled: scale.points.map(x => if x == 0.0 { -0.0 } else { x }) }
}

// Some are prefixes of others, some differ only at the end of a long text, and some aren't ASCII.
pub fn texts() -> Scale<Text> {
  var all: List<Text> = ["", "\0"]
  for stem in ["A", "a", "a".repeat(40), "z", "é", "😀"] {
    for tail in ["", " ", "10", "9"] { all.push("{stem}{tail}") }
  }

  scale_of(all.sorted())
}

// A chromosome and a position, where a later chromosome has smaller positions.
pub fn loci() -> Scale<(Text, Int)> {
  scale_of(List.filled_by(point_count, i => ("chr{i / 4}", i % 4 - i / 4 * 10)))
}

// If a tuple's first parts are the two zeros, its second parts have to decide.
pub fn float_pairs() -> Scale<(F64, Int)> {
  scale = scale_of(List.filled_by(point_count, i => (F64(i / 9 - 1), i % 9)))
  Scale { ..scale, respelled: scale.points.map(((x, n)) => (if x == 0.0 { -0.0 } else { x }, n)) }
}

pub data Version { major: u8, parts: List<Int> }

Version is Ordered

pub fn versions() -> Scale<Version> {
  scale_of(List.filled_by(point_count, i => Version {
    major: u8(i / 5),
    parts: List.filled(i % 5, 1),
  }))
}

pub fn moments() -> Scale<Moment> {
  scale_of(List.filled_by(point_count, i => Moment.epoch() + 1ms * (i - 12).pow(9)))
}
