// Checks that no call walks through the spans that it doesn't report. Each call is timed on a small
// map and a large one of the same shape, so the verdict doesn't depend on the machine's speed.
import clusters { Span, SpanMap }
import ./support/checks { timed }
import ./support/shapes { Shape }

const small = 256
const large = 131_072

// From the small map to the large, a walk gets 512 times slower, and a search 2 or 3 times.
const most_slowdown = 40

// A window with at most three spans in view. It's near span number i, unless that's in a crowd.
fn quiet_window(shape: Shape, i: Int, count: Int) -> Span<Int> {
  start = match shape {
    :apart | :chain | :covered => 2 * i
    :nested | :staircase => 4 * count - 5
    :pile => 4 * count
  }

  Span { start, end: start + 3 }
}

type Call =
  | remove_and_add
  | resize
  | depth_at
  | cluster_of
  | cluster_at
  | preview_removal
  | clusters_in_a_short_window
  | clusters_in_the_rest
  | keys_in_a_short_window
  | keys_in_the_rest
  | keys_in_view
  | keys_at
  | layout
  | layout_choosing
  | peak_in_a_long_window

// Makes a call near span number i, whose answer is short. It returns a number from that answer.
fn Call.make(self, edit map: SpanMap<Int, Int>, shape: Shape, i: Int) -> Int {
  count = map.size()
  Span { start, end } = shape.span(i, count)
  short = Span { start: 2 * i + 1, end: 2 * i + 3 }
  quiet = quiet_window(shape, i, count)

  // This holds at most one start, and in most shapes nearly all of the ends.
  the_rest = Span { start: 2 * count - 2 - i % 2, end: 4 * count + 1 }
  match self {
    :remove_and_add => {
      _ = map.remove(i)
      map.add(i, start, end)
      1
    }
    :resize => {
      map.resize(i, start, end)
      1
    }
    :depth_at => map.depth_at(start)
    :cluster_of => map.cluster_of(i)?.size else 0
    :cluster_at => map.cluster_at(start)?.size else 0
    :preview_removal => map.preview_removal(i)?.size else 0
    :clusters_in_a_short_window => map.clusters_in(short).size
    :clusters_in_the_rest => map.clusters_in(the_rest).size
    :keys_in_a_short_window => map.keys_starting_in(short).size
    :keys_in_the_rest => map.keys_starting_in(the_rest).size
    :keys_in_view => map.keys_in(quiet).size
    :keys_at => map.keys_at(quiet.start).size
    :layout => map.layout(quiet).size
    :layout_choosing => map.layout_choosing(quiet, map.keys_in(quiet).last()).size
    :peak_in_a_long_window => map.peak_in(Span { start: i, end: 4 * count - i })?.depth else 0
  }
}

// Times a batch of calls. Their answers are added to a total that's printed, so they have to be
// made.
fn time_of(call: Call, shape: Shape, edit map: SpanMap<Int, Int>, edit total: Int) -> Duration {
  // These few paths stay in the cache, whose misses would blur the comparison.
  spans = List.filled_by(15, n => n * map.size() / 15)
  what = "{call.name}, {shape.name}, {map.size()} spans"
  timed(what, 1500, n => { total += call.make(edit map, shape, spans[n % 15]) }, rounds: 10)
}

fn main() -> u8 {
  var code: u8 = 0, total = 0
  for shape in Shape.all {
    var few = shape.map(small), many = shape.map(large)
    for call in Call.all {
      before = time_of(call, shape, edit few, edit total)
      after = time_of(call, shape, edit many, edit total)
      if after > before * most_slowdown {
        Log.line("{call} slows down too much as the map grows, in the shape {shape}")
        code = 1
      }
    }
  }

  Console.print("The answers add up to {total}.")
  code
}
