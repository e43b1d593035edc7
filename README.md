# clusters
This Stet package is for programs that show things which take up a stretch of something, such as the
events in a calendar, the requests in a log or the reads along a genome. You store each one as a
*span*, with a key, a start and an end. Spans that overlap, directly or through others, form a
*cluster*.

As you add, resize and remove spans, the package can tell you how far each cluster reaches, how deep
its spans pile up, and how removing a span would split it. It can also tell you which spans are in
view, and which column to draw each one in. It stays fast with a million spans.

To add it to your project, run `stet add PATH/TO/THIS/FOLDER local/clusters`.

## Finding clusters
This program stores a morning's events, finds the cluster that the standup is in, and asks what would
be left of that cluster if the workshop were canceled.

```stet
import local/clusters { SpanMap }

fn main() {
  var day = SpanMap<Text, Int>.new()
  day.add("standup", 900, 930)
  day.add("workshop", 915, 1130)
  day.add("review", 1100, 1200)
  day.add("lunch", 1200, 1300)  // This only touches the review, so it stays apart.

  if day.cluster_of("standup") is some(cluster) {
    names = day.keys_starting_in(cluster.extent).join(", ")
    Console.print("{cluster.extent.start} to {cluster.extent.end}, {cluster.depth} deep: {names}")
  }

  if day.preview_removal("workshop") is some(pieces) {
    for piece in pieces { Console.print("would leave {piece.extent.start} to {piece.extent.end}") }
  }
}
```
```text
900 to 1200, 2 deep: standup, workshop, review
would leave 900 to 930
would leave 1100 to 1200
```

A span includes its start but not its end, so two spans that merely touch don't overlap. The standup
and the review don't overlap either, but the workshop joins them into one cluster. A cluster's
`extent` is the span from its earliest start to its latest end. Its `depth` is the most spans that
are open at one point, and its `size` is the number of spans in it.

In `SpanMap<Text, Int>`, the keys are Texts and the points are Ints. A key can be anything that can be
copied and be a Map's key. A point can be anything that can be copied and has `<`, such as an Int, a
float, a Moment, a Text or a `(chromosome, position)` tuple.

For a longer example, run `stet run demo/main.stet`.

## Drawing a view
A *window* is the stretch that you want to show, and a span is *in view* when it overlaps the window.
`layout` gives each span in view its column, and the number of columns to divide the width by.

```stet
import local/clusters { Span, SpanMap }

fn main() {
  var day = SpanMap<Text, Int>.new()
  day.add("workshop", 8, 12)
  day.add("standup", 9, 10)
  day.add("review", 10, 12)
  day.add("lunch", 12, 14)

  window = Span { start: 9, end: 13 }
  placements = day.layout(window)
  for hour in window.start..window.end {
    var row = ""
    open = placements.filter(each => each.span.start <= hour < each.span.end)
    for each in open.sorted_by(each => each.column) {
      width = 24 / each.column_count
      row = row.pad_end(each.column * width) + "[{each.key.pad_end(width - 2)}]"
    }

    Console.print("{hour.zero_pad(2)}:00 {row}")
  }

  if day.peak_in(window) is some(peak) {
    Console.print("{peak.depth} at once from {peak.stretch.start} to {peak.stretch.end}")
  }
}
```
```text
09:00 [workshop  ][standup   ]
10:00 [workshop  ][review    ]
11:00 [workshop  ][review    ]
12:00 [lunch                 ]
2 at once from 9 to 10
```

Columns are numbered from 0. The spans are taken in order of their starts, and spans that start
together are taken in the order that they were added. Each gets the lowest column that isn't held by
an earlier span in view that overlaps it, so spans that merely touch may share one. `column_count` is
the number of columns that the span's cluster takes in this layout.

### Keeping spans still as the window moves
Spans that are out of view take no column, so a span's column can change as the window moves. If you
want columns that don't depend on scrolling, lay out the `extent` of each cluster that
`clusters_in(window)` gives. That takes time for all of the cluster's spans.

To hold just the selected span still, call `layout_choosing(window, key)` on each frame. If that span
is in view, it gets column 0. The others, in order, each get the lowest column that it and the earlier
ones leave, so one that doesn't overlap it may be in column 0 too. With
`day.layout_choosing(window, "review")` in place of `day.layout(window)`, the program above draws
these rows:

```text
09:00 [standup   ][workshop  ]
10:00 [review    ][workshop  ]
11:00 [review    ][workshop  ]
12:00 [lunch                 ]
```

Choosing a span only changes columns in its own cluster, and never changes a `column_count`. If the
lowest columns would make that cluster wider, it has its ordinary layout instead, with column 0 and
the chosen span's column swapped. If the key is `none`, has no span or is out of view, you get the
ordinary layout. Nothing is remembered from one call to the next.

## The calls
| Call | What it does |
|-|-|
| `add(key, start, end)` | It adds a span. It fails with `:duplicate_key` if the key is in use, and with `:invalid_span` unless `start < end`. |
| `resize(key, start, end)` | It moves either end of a span, or both. It fails with `:unknown_key` if the key has no span, and with `:invalid_span` unless `start < end`. |
| `remove(key)` | It removes a span and returns it, or returns none if the key has no span. |
| `get(key)` | It returns a key's span, or none. |
| `size()` | It returns the number of spans. |
| `cluster_of(key)`, `cluster_at(point)` | These return the cluster that has the key's span or covers the point, or none. |
| `depth_at(point)` | It returns the number of spans that are open at the point. |
| `preview_removal(key)` | It lists the clusters that would be left of the span's cluster if the span were removed, in order. The list is empty if the span is alone, and the result is none if the key has no span. |
| `clusters()`, `clusters_in(window)` | These list all the clusters, or those that overlap the window, in order. |
| `keys_in(window)` | It lists the keys in view, by their starts and then in the order that they were added. |
| `keys_at(point)` | It lists the keys that are open at the point, in that same order. |
| `keys_starting_in(window)` | It lists the keys of the spans that start in the window, in that same order. For a cluster's extent, those are the cluster's members. A previewed span is still in the map, so it's listed too. |
| `peak_in(window)` | It returns a `Peak`, which says where the window is busiest, or none if nothing is in view. Its `depth` is the most spans that are open at one point of the window. Its `stretch` runs from the earliest such point until one of those spans ends, even if another starts just then, or until the window ends. |
| `layout(window)` | It lists a `Placement` for each key that `keys_in` gives. That has the `key`, its whole `span`, its `column` and its `column_count`. |
| `layout_choosing(window, key)` | It does the same, but puts that key's span in column 0 if it's in view. The key may be none. |

## Limits
- No call lists the order in which spans were added. If you want ties to fall the same way after you
  rebuild a map, keep that order yourself, and add the spans in it.
- The costs that this page gives count copying or comparing a point as one step. So one huge point,
  such as a Text of a megabyte, can slow changes to other spans.
- A program that says `must not panic` can't change a map, or ask it anything but `get`, `size` and
  `depth_at`, even if the map is valid. Say `must only panic explicitly`, which allows every call.

## What's proved
The compiler proves the rules below for every map that the calls can build. It does so for Int points
with Int or Text keys, and for Text, Moment and `(Text, Int)` points with Text keys.

- Two spans share a cluster exactly when a chain of overlaps connects them. Spans that merely touch
  stay apart, unless another reaches across the point where they meet.
- A cluster's extent, depth and size are exactly as described above, and so is the depth at a point.
- A preview shows just the clusters that the removal then leaves of the span's own cluster.
- `clusters` gives every cluster, and `clusters_in` gives just those that overlap the window. Both
  give them in order.
- The three calls that list keys give just the keys that the table says, each once and in its order.
  `keys_at` gives as many keys as the depth there.
- There's a peak just when something is in view, and its depth and stretch are as the table says.
- A layout has just the keys in view, in order, with their whole spans. Spans that overlap never share
  a column. If no span is chosen, each has the lowest column that the earlier ones leave it.
- A chosen span that's in view is in column 0. The others have the lowest columns that it and the
  earlier ones leave them, unless that would widen the cluster. Then the two columns are swapped, as
  described above.
- Choosing a span changes nothing but columns in its cluster. It changes nothing at all if no chosen
  span is in view.
- A column count is one more than its cluster's highest column, and is exactly that cluster's greatest
  depth within the window, whether or not a span is chosen.
- Adding, resizing or removing a span leaves the other spans alone, and `get` and `size` then show the
  change. A change is refused just when the table says, with that failure, and then does nothing.
- The map keeps no key or endpoint of a removed span, and the tree that holds the endpoints stays
  balanced.
- Each change or search ends, and doesn't panic, apart from the cases under "Where the proofs stop".

## What's only tested
- The rules above are only tested for other types of keys and points, including floats, and so is the
  handling of NaN. The tests compare maps of Int, float, Text, Moment, tuple and record points with a
  plain list that follows chains one overlap at a time.
- How long each call takes is only tested or measured.
- It's only tested that a map's memory follows the number of spans that it has now.
- It's only tested that a program which imports the package can be proved and released, and that its
  own claims can rely on the package's.

## Fine print
You can skip the rest of this page, unless you need exact costs or want to rest proofs of your own on
the package's.

### Costs
Here n is the number of spans in the map. The endpoints are kept in a balanced tree that knows how
many spans are open between them, so no call walks through spans that it doesn't list.

- A change, a lookup or `peak_in` takes O(log n) time, however much is in view.
- A call that returns a list takes at most O(log n) time for each item in it, and for an empty list.
- `keys_starting_in` takes only O(1) more for each member of a cluster. It takes up to O(log n) for
  each key in a window where far more spans end than start.
- For `add` and `remove`, O(log n) is the average. When the number of spans has doubled, or fallen to
  a quarter, one call resizes the hash maps that hold the keys. At a million spans that took 25 ms.

With a million spans at random, a change or a lookup took 2 to 8 microseconds, and the whole run took
about 460 MB. With or without a span chosen, laying out 4 spans of a million took under a microsecond,
and laying out 200,000 that were all open at once took 30 ms.

### Relying on the proofs
Most of the claims are about a map that `is_valid()`. A new map is proved to be valid, and each change
is proved to keep it so. To rest a claim of your own on the package's, say that your map is valid,
which costs nothing as the program runs:

```stet
type Day { events: SpanMap<Text, Int> }
  claim @events.is_valid()
```

- The prover allows that a search might panic, so a claim that calls one may have to say
  `if map.cluster_of(key) returns found { … }`.
- If a claim of your own rests on the package's, your program proves those again for each type of
  point that it uses. That works for the types under "What's proved", and others may or may not pass.
  With floats, don't count on `is_valid()` or on the claims about searches.
- Claims of your own that don't rest on the package's still pass, for any type. One on code that calls
  the package can take half a minute for each type, the first time.

### Where the proofs stop
- A call can still run out of memory or stack, though the tree has at most 113 levels.
- A change also panics if a count passes 2^56, which should take at least 2^55 adds. The claims allow
  that panic at any time, so it's only tested that it doesn't come sooner.
- `stet add` reports no unproved guards or loops, but does report calls of `panic`. One is for that
  count. The others check the package's own bookkeeping as it runs, and are proved unreachable for
  the types under "What's proved".

### Where the checks are
- rules.stet has the definitions that the claims use, and proved.stet lists the types that they're
  proved for.
- tests/agreement.tests compares maps with the plain list, and tests/memory.tests tests their memory.
- test/costs.stet fails if a call with a short answer gets 40 times slower in a map that's 512 times
  larger. The cost of each item in a long list is only measured, by test/large.stet, which also
  compares a million spans with a sweep. test/large_views.stet fails if a layout of 200,000 spans, or
  10,000 small views of a huge cluster, take over a second.
- test/importer.sh and slow/importer.sh prove and release a program with many types of points and
  claims of its own. test/claimant.sh rests a program's claims on the package's for Text points, and
  slow/claimants.sh does so for the other types.
