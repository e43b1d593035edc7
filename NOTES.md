# Notes

## Open questions
- **May a span have no length?** The spec doesn't say. Such a span is open at no point, so it would
  be a cluster that `cluster_at` can't find, with a depth of 0. It's refused for now, and a caller
  with instants, such as log lines, gives each the smallest length that its type has. Instants at one
  point then form a cluster, and one at a span's start joins that span, while one at its end doesn't.
- **Is a rare slow change acceptable?** The keys are in hash maps, so one `add` or `remove` in many
  takes O(n) to resize them. Keeping keys in a tree would avoid that, but they'd need an order.

## What must always hold
1. Two spans are in one cluster exactly when a chain of overlaps connects them.
2. Spans that merely touch stay apart, and don't pile up.
3. A cluster's extent runs from its earliest start to its latest end, and its depth is the most
   spans that are open at one point.
4. A removal preview shows just the clusters that the removal then leaves.
5. Adding, resizing or removing a span leaves every other span alone, and a change that's refused
   changes nothing.
6. The tree stays balanced, in whatever order the spans come, so finding a cluster never means
   walking through its spans.
7. Nothing of a removed span is kept, so a rolling window of spans doesn't grow, and a map that has
   shrunk gives its spare room back.
8. Listing the keys in a window never means walking through the spans that only end there.
9. A program that imports the package can be proved and released, whatever its points are, if its
   own claims don't rest on the package's. So the package has no `proved require` or `must` line,
   and none of its types claims anything about the points in every value.

## Other rules
- A point that isn't equal to itself, such as a NaN, can't start or end a span, and no span is open
  at one. 0.0 and -0.0 are the same point.
- A window that's empty, backward or has a NaN holds no clusters and no keys.
- `clusters_in` doesn't clip clusters to the window, and leaves out those that only touch it.
- Keys whose spans start together are listed in the order that they were added. A resize keeps a
  key's place in that order.
- If both the key and the span of a change are wrong, the refusal names the key.
- Different keys may have the same span, and each counts toward the depth.
