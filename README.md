# clusters
A keyed collection of spans, for calendars, log viewers and sequence browsers. Spans that overlap,
directly or through others, form a *cluster*. As you add, resize and remove spans, you can ask for
any cluster's extent and deepest pile-up, and see how removing a span would split it.

Add it to a Stet project with `stet add PATH/TO/THIS/FOLDER local/clusters`.

```stet
import local/clusters { SpanMap }

fn main() {
  var day = SpanMap<Text, Int>.new()
  day.add("standup", 900, 930)
  day.add("workshop", 915, 1130)
  day.add("review", 1100, 1200)
  day.add("lunch", 1200, 1300)  // This only touches the review, so it stays apart.

  if day.cluster_of("standup") is some(cluster) {
    names = day.keys_starting_in(cluster.extent).join(", ")
    Console.print("{cluster.extent.start} to {cluster.extent.end}, {cluster.depth} deep: {names}")
  }

  if day.preview_removal("workshop") is some(pieces) {
    for piece in pieces { Console.print("would leave {piece.extent.start} to {piece.extent.end}") }
  }
}
```
```text
900 to 1200, 2 deep: standup, workshop, review
would leave 900 to 930
would leave 1100 to 1200
```
demo/main.stet is a longer example, which `stet run demo/main.stet` builds and runs.

## Calls
In a `SpanMap<K, P>`, a key is anything that can be copied and be a Map's key. A point is anything
that can be copied and has `<`, such as an Int, a float, a Moment, a Text or a
`(chromosome, position)` tuple. A `Span` includes its `start` and not its `end`. A `Cluster` has an
`extent`, which is a Span, a `depth`, which is the most spans open at one point, and a `size`, which
is its number of spans.

| Call | What it does |
|-|-|
| `add(key, start, end)` | Adds a span. It fails with `:duplicate_key`, or with `:invalid_span` unless `start < end`. |
| `resize(key, start, end)` | Moves either end, or both. It fails with `:unknown_key` or `:invalid_span`. |
| `remove(key)` | Removes a span and returns it, or returns none. |
| `get(key)`, `size()` | A key's span or none, and the number of spans. |
| `cluster_of(key)`, `cluster_at(point)` | The cluster there, or none. |
| `depth_at(point)` | The number of spans that are open there. |
| `preview_removal(key)` | The clusters that removing the span would leave of its own, in order. The list is empty if the span is alone, and the result is none for an unknown key. |
| `clusters()`, `clusters_in(window)` | All the clusters, or those that overlap a Span, in order. |
| `keys_starting_in(window)` | The keys of the spans that start in a Span, by their starts. For a cluster's extent, those are its members. A previewed span is still in the map, so it's listed too. |

The endpoints are kept in a balanced tree that knows how many spans are open between them, so a
call takes O(log n) time however large the cluster is. One that returns a list takes that for each
cluster in it. `keys_starting_in` takes O(1) for each member of a cluster, and up to O(log n) for
each key in a window where far more spans end than start. With a million spans at random
(test/large.stet), a change or a lookup took 2 to 8 microseconds, and the whole run about 400 MB.

For `add` and `remove`, O(log n) is the average. When the number of spans has doubled, or fallen to a
quarter, one call resizes the hash maps that hold the keys. At a million spans that took 25 ms.

## What's proved
- Two spans share a cluster exactly when a chain of overlaps connects them. Spans that merely touch
  stay apart, unless another reaches across the point where they meet.
- A cluster's extent runs from its earliest start to its latest end, its depth is reached at some
  point and exceeded at none, and its size counts its spans. `depth_at` is exact too.
- A preview's pieces are just the clusters that the removal then leaves within the old extent.
- `clusters` and `clusters_in` give just the clusters that they should, in order, and
  `keys_starting_in` gives just the keys that it should, each once, by their starts and then in the
  order that they were added.
- A change does what it says to its own span and to `size()`, and leaves the other spans alone. It's
  refused just when the table says, with that failure, and then changes nothing.
- The map holds a key and two endpoints for each span that's in it, and none for a removed one.
- The tree stays balanced, so its height is O(log n).
- Each change or search ends, and doesn't panic, apart from the limits below.

rules.stet has the definitions that those use.

### Relying on the proofs
Most of the claims are about a map that `is_valid()`. A new map is proved to be valid, and each change
to keep it so. To rest a claim of your own on them, say that yours is, which costs nothing as it runs:

```stet
type Day { events: SpanMap<Text, Int> }
  claim @events.is_valid()
```

A search may panic on a map that isn't valid, so a claim that makes one itself may have to say
`if map.cluster_of(key) returns found { … }`.

### Where the proofs stop
- They're checked for Int points with Int or Text keys, and for Text, Moment and `(Text, Int)` points
  with Text keys (proved.stet).
- They count what the map holds, and not bytes.
- A call can still run out of memory or stack, though the tree has at most 113 levels.
- A change also panics if a count passes 2^56, which should take at least 2^55 adds. The claims allow
  that panic at any time, so it's only tested that it doesn't come sooner.
- `stet add` reports no unproved guards or loops, but does report calls of `panic`. One is for that
  count. The others check the package's own bookkeeping as it runs, and are proved unreachable for
  the types above.
- If a claim of your own rests on the package's, your program proves those again for each type of
  point that it uses. That works for the types above, and others may or may not pass. With floats,
  don't count on `is_valid()` or on the claims about searches. Your other claims still pass,
  though those on code that calls the package can take half a minute for each type, the first time.
- A program that says `must not panic` can't change a map. `must only panic explicitly` is fine.

## What's only tested
- Other types of points and keys, and the handling of NaN. Int, float, Text, Moment, tuple and
  record points are compared with a plain list that follows chains one overlap at a time.
- The costs above. test/costs.stet fails if a call with a short answer gets 40 times slower in a map
  that's 512 times larger. The cost of each item in a long list is only measured, by
  test/large.stet, which also compares a million spans with a sweep.
- That a map's memory follows the number of spans that it has now (tests/memory.tests).
- That a program with those types of points and claims of its own can be proved and released
  (test/importer.sh and slow/importer.sh), and that one can rely on the package's claims
  (test/claimant.sh for Text points, and slow/claimants.sh for the others).
