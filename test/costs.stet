// Checks that no call walks through the spans that it doesn't report. Each call is timed on a small
// map and a large one of the same shape, so the verdict doesn't depend on the machine's speed.
import clusters { Span, SpanMap }
import extra/timing

const small = 256
const large = 131_072

// From the small map to the large, a walk gets 512 times slower, and a search 2 or 3 times.
const most_slowdown = 40.0

// How the spans lie. Span number i starts at or before 2i, and all of them end by 4 * count.
type Shape = apart | chain | covered | nested | pile | staircase

fn Shape.span(self, i: Int, count: Int) -> (Int, Int) {
  match self {
    :apart => (2 * i, 2 * i + 1)
    :chain => (2 * i, 2 * i + 3)
    // Two spans cover the rest, since with just one, its preview would be a long answer.
    :covered => if i < 2 { (0, 4 * count) } else { (2 * i, 2 * i + 1) }
    :nested => (2 * i, 4 * count - 2 * i)
    :pile => (0, 4 * count)
    :staircase => (2 * i, 2 * i + 2 * count)
  }
}

// A window with at most three spans in view. It's near span number i, unless that's in a crowd.
fn Shape.quiet_window(self, i: Int, count: Int) -> Span<Int> {
  start = match self {
    :apart | :chain | :covered => 2 * i
    :nested | :staircase => 4 * count - 5
    :pile => 4 * count
  }

  Span { start, end: start + 3 }
}

type Call =
  | remove_and_add
  | resize
  | depth_at
  | cluster_of
  | cluster_at
  | preview_removal
  | clusters_in_a_short_window
  | clusters_in_the_rest
  | keys_in_a_short_window
  | keys_in_the_rest
  | keys_in_view
  | keys_at
  | layout
  | layout_choosing
  | peak_in_a_long_window

// Makes a call near span number i, whose answer is short. It returns a number from that answer, so
// that the call can't be optimized away.
fn Call.make(self, edit map: SpanMap<Int, Int>, shape: Shape, i: Int) -> Int {
  count = map.size()
  (start, end) = shape.span(i, count)
  short = Span { start: 2 * i + 1, end: 2 * i + 3 }
  quiet = shape.quiet_window(i, count)

  // This holds at most one start, and in most shapes nearly all of the ends.
  the_rest = Span { start: 2 * count - 2 - i % 2, end: 4 * count + 1 }
  match self {
    :remove_and_add => {
      _ = map.remove(i)
      map.add(i, start, end)
      1
    }
    :resize => {
      map.resize(i, start, end)
      1
    }
    :depth_at => map.depth_at(start)
    :cluster_of => map.cluster_of(i)?.size else 0
    :cluster_at => map.cluster_at(start)?.size else 0
    :preview_removal => map.preview_removal(i)?.size else 0
    :clusters_in_a_short_window => map.clusters_in(short).size
    :clusters_in_the_rest => map.clusters_in(the_rest).size
    :keys_in_a_short_window => map.keys_starting_in(short).size
    :keys_in_the_rest => map.keys_starting_in(the_rest).size
    :keys_in_view => map.keys_in(quiet).size
    :keys_at => map.keys_at(quiet.start).size
    :layout => map.layout(quiet).size
    :layout_choosing => map.layout_choosing(quiet, map.keys_in(quiet).last()).size
    :peak_in_a_long_window => map.peak_in(Span { start: i, end: 4 * count - i })?.depth else 0
  }
}

fn map_of(shape: Shape, count: Int) -> SpanMap<Int, Int> {
  var map = SpanMap<Int, Int>.new()
  for i in 0..count {
    (start, end) = shape.span(i, count)
    map.add(i, start, end)
  }

  map
}

// The nanoseconds that a call takes in the fastest of several rounds, since a busy machine only
// ever adds time.
fn time_of(call: Call, edit map: SpanMap<Int, Int>, shape: Shape) -> F64 {
  // These few paths stay in the cache, whose misses would blur the comparison.
  spans = timing.inputs(List.filled_by(15, n => n * map.size() / 15))
  report = timing.run(timing.Options { time_per_case: 20ms, rounds: 10 }, (edit bench) => {
    bench.time(call.name, spans, i => call.make(edit map, shape, i))
  })

  report.cases[0].best()
}

fn main() -> u8 {
  var code: u8 = 0
  for shape in Shape.all {
    var few = map_of(shape, small), many = map_of(shape, large)
    for call in Call.all {
      (before, after) = (time_of(call, edit few, shape), time_of(call, edit many, shape))
      row = "{shape.name.pad_end(10)} {call.name.pad_end(26)}"
      Console.print("{row} {before.to_fixed(0)} ns, then {after.to_fixed(0)} ns")
      if after > before * most_slowdown {
        Log.line("{call} slows down too much as the map grows, in the shape {shape}")
        code = 1
      }
    }
  }

  code
}
