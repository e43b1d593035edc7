# clusters
A keyed collection of spans, for calendars, log viewers and sequence browsers. Spans that overlap,
directly or through others, form a *cluster*. As you add, resize and remove spans, you can ask for
any cluster's extent and deepest pile-up, and see how removing a span would split it. You can also
ask what's in view in a window, where it's busiest, and which column to draw each span in.

Add it to a Stet project with `stet add PATH/TO/THIS/FOLDER local/clusters`.

```stet
import local/clusters { SpanMap }

fn main() {
  var day = SpanMap<Text, Int>.new()
  day.add("standup", 900, 930)
  day.add("workshop", 915, 1130)
  day.add("review", 1100, 1200)
  day.add("lunch", 1200, 1300)  // This only touches the review, so it stays apart.

  if day.cluster_of("standup") is some(cluster) {
    names = day.keys_starting_in(cluster.extent).join(", ")
    Console.print("{cluster.extent.start} to {cluster.extent.end}, {cluster.depth} deep: {names}")
  }

  if day.preview_removal("workshop") is some(pieces) {
    for piece in pieces { Console.print("would leave {piece.extent.start} to {piece.extent.end}") }
  }
}
```
```text
900 to 1200, 2 deep: standup, workshop, review
would leave 900 to 930
would leave 1100 to 1200
```
demo/main.stet is a longer example, which `stet run demo/main.stet` builds and runs.

## Drawing a view
A span is *in view* when it overlaps the window, and not when it only touches it. `layout` gives each
span in view its column, and the number of columns to divide the width by.

```stet
import local/clusters { Span, SpanMap }

fn main() {
  var day = SpanMap<Text, Int>.new()
  day.add("workshop", 8, 12)
  day.add("standup", 9, 10)
  day.add("review", 10, 12)
  day.add("lunch", 12, 14)

  window = Span { start: 9, end: 13 }
  placements = day.layout(window)
  for hour in window.start..window.end {
    var row = ""
    open = placements.filter(each => each.span.start <= hour < each.span.end)
    for each in open.sorted_by(each => each.column) {
      width = 24 / each.column_count
      row = row.pad_end(each.column * width) + "[{each.key.pad_end(width - 2)}]"
    }

    Console.print("{hour.zero_pad(2)}:00 {row}")
  }

  if day.peak_in(window) is some(peak) {
    Console.print("{peak.depth} at once from {peak.stretch.start} to {peak.stretch.end}")
  }
}
```
```text
09:00 [workshop  ][standup   ]
10:00 [workshop  ][review    ]
11:00 [workshop  ][review    ]
12:00 [lunch                 ]
2 at once from 9 to 10
```

Columns are numbered from 0. Taken in order, each span gets the lowest column that isn't held by an
earlier span in view that overlaps it, so spans that merely touch may share one. `column_count` is the
number of columns that the span's cluster takes in this layout.

Spans out of view take no column, so a span's column can change as the window moves. For columns that
don't depend on scrolling, lay out the `extent` of each cluster that `clusters_in(window)` gives. That
takes time for all of the cluster's spans.

To hold just the selected span still, call `layout_choosing(window, key)` on each frame. If that span
is in view, it gets column 0. The others, in order, each get the lowest column that it and the earlier
ones leave, so one that doesn't overlap it may be in column 0 too. Above,
`day.layout_choosing(window, "review")` draws:

```text
09:00 [standup   ][workshop  ]
10:00 [review    ][workshop  ]
11:00 [review    ][workshop  ]
12:00 [lunch                 ]
```

Only columns in the chosen span's cluster change, and never a `column_count`. Where the lowest columns
would make that cluster wider, it has its ordinary layout instead, with column 0 and the chosen span's
column swapped. If the key is `none`, has no span or is out of view, you get the ordinary layout.
Nothing is remembered from one call to the next.

## Calls
In a `SpanMap<K, P>`, a key is anything that can be copied and be a Map's key. A point is anything
that can be copied and has `<`, such as an Int, a float, a Moment, a Text or a
`(chromosome, position)` tuple. A `Span` includes its `start` and not its `end`. A `Cluster` has an
`extent`, which is a Span, a `depth`, which is the most spans open at one point, and a `size`, which
is its number of spans.

| Call | What it does |
|-|-|
| `add(key, start, end)` | Adds a span. It fails with `:duplicate_key`, or with `:invalid_span` unless `start < end`. |
| `resize(key, start, end)` | Moves either end, or both. It fails with `:unknown_key` or `:invalid_span`. |
| `remove(key)` | Removes a span and returns it, or returns none. |
| `get(key)`, `size()` | A key's span or none, and the number of spans. |
| `cluster_of(key)`, `cluster_at(point)` | The cluster there, or none. |
| `depth_at(point)` | The number of spans that are open there. |
| `preview_removal(key)` | The clusters that removing the span would leave of its own, in order. The list is empty if the span is alone, and the result is none for an unknown key. |
| `clusters()`, `clusters_in(window)` | All the clusters, or those that overlap a Span, in order. |
| `keys_starting_in(window)` | The keys of the spans that start in a Span, by their starts. For a cluster's extent, those are its members. A previewed span is still in the map, so it's listed too. |
| `keys_in(window)` | The keys in view, by their starts and then in the order that they were added. |
| `keys_at(point)` | The keys that are open there, in that same order. |
| `peak_in(window)` | A `Peak`, or none if nothing is in view. Its `depth` is the most spans open at one point of the window. Its `stretch` runs from the earliest such point until one of those spans ends, even if another starts just then, or until the window ends. |
| `layout(window)` | A `Placement` for each of `keys_in`, with its `key`, its whole `span`, its `column` and its `column_count`. |
| `layout_choosing(window, key)` | The same, but with that key's span in column 0 if it's in view. The key may be none. |

The endpoints are kept in a balanced tree that knows how many spans are open between them, so a
call takes O(log n) time however large the cluster is. One that returns a list takes that for each
cluster in it. `keys_starting_in` takes O(1) for each member of a cluster, and up to O(log n) for
each key in a window where far more spans end than start. With a million spans at random
(test/large.stet), a change or a lookup took 2 to 8 microseconds, and the whole run about 460 MB.

`peak_in` takes O(log n) however much is in view. `keys_in`, `keys_at` and both layouts take at most
that for each span that they give, and for an empty answer. With or without one chosen, laying out 4
spans of a million took under a microsecond, and 200,000 that were all open at once took 30 ms
(test/large_views.stet).

For `add` and `remove`, O(log n) is the average. When the number of spans has doubled, or fallen to a
quarter, one call resizes the hash maps that hold the keys. At a million spans that took 25 ms.

## What's proved
These rules are proved for Int points with Int or Text keys, and for Text, Moment and `(Text, Int)`
points with Text keys (proved.stet). For other types, including floats, they're only tested.

- Two spans share a cluster exactly when a chain of overlaps connects them. Spans that merely touch
  stay apart, unless another reaches across the point where they meet.
- A cluster's extent runs from its earliest start to its latest end, its depth is the most spans open
  at one point, and its size counts its spans. `depth_at` is exact too.
- A preview shows just the clusters that the removal then leaves of the span's own.
- `clusters` gives every cluster, and `clusters_in` just those that overlap the window, in order.
- `keys_starting_in`, `keys_in` and `keys_at` give just the keys that the table says, each once, by
  their starts and then in the order that they were added. `keys_at` gives as many as the depth.
- There's a peak just when something is in view, and its depth and stretch are as the table says.
- A layout has just the keys in view, in order, with their whole spans. Spans that overlap never share
  a column, and with none chosen, each has the lowest that the earlier ones leave it.
- A chosen span that's in view is in column 0. The others have the lowest columns that it and the
  earlier ones leave them. If that would widen the cluster, it has its ordinary layout instead, with
  column 0 and the chosen span's column swapped.
- Choosing changes nothing but columns in the chosen span's cluster, and nothing at all if no chosen
  span is in view.
- A column count is one more than its cluster's highest column, and is exactly that cluster's greatest
  depth within the window, whether or not a span is chosen.
- Adding, resizing or removing a span leaves the other spans alone, and `get` and `size` then show the
  change. A change is refused just when the table says, with that failure, and then does nothing.
- The map keeps no key or endpoint of a removed span. How many bytes it takes is only tested.
- The tree stays balanced, so its height is O(log n).
- Each change or search ends, and doesn't panic, apart from the limits below.

rules.stet has the definitions that those use.

### Relying on the proofs
Most of the claims are about a map that `is_valid()`. A new map is proved to be valid, and each change
to keep it so. To rest a claim of your own on them, say that yours is, which costs nothing as it runs:

```stet
type Day { events: SpanMap<Text, Int> }
  claim @events.is_valid()
```

The prover allows that a search might panic, so a claim that calls one may have to say
`if map.cluster_of(key) returns found { … }`.

### Where the proofs stop
- A call can still run out of memory or stack, though the tree has at most 113 levels.
- A change also panics if a count passes 2^56, which should take at least 2^55 adds. The claims allow
  that panic at any time, so it's only tested that it doesn't come sooner.
- `stet add` reports no unproved guards or loops, but does report calls of `panic`. One is for that
  count. The others check the package's own bookkeeping as it runs, and are proved unreachable for
  the types above.
- If a claim of your own rests on the package's, your program proves those again for each type of
  point that it uses. That works for the types above, and others may or may not pass. With floats,
  don't count on `is_valid()` or on the claims about searches.
- Claims of your own that don't rest on the package's still pass, for any type. One on code that calls
  the package can take half a minute for each type, the first time.
- A program that says `must not panic` can't change a map, or ask it anything but `get`, `size` and
  `depth_at`, even if the map is valid. Say `must only panic explicitly`, which allows every call.

## What's only tested
- Other types of points and keys, and the handling of NaN. Int, float, Text, Moment, tuple and
  record points are compared with a plain list that follows chains one overlap at a time.
- The costs above. test/costs.stet fails if a call with a short answer gets 40 times slower in a map
  that's 512 times larger. The cost of each item in a long list is only measured, by
  test/large.stet, which also compares a million spans with a sweep. test/large_views.stet fails if
  a layout of 200,000 spans, or 10,000 small views of a huge cluster, take over a second.
- That a map's memory follows the number of spans that it has now (tests/memory.tests).
- That a program with those types of points and claims of its own can be proved and released
  (test/importer.sh and slow/importer.sh), and that one can rely on the package's claims
  (test/claimant.sh for Text points, and slow/claimants.sh for the others).
