# Notes

## Open questions
- May choosing a span make its cluster take an extra column? The ticket's rule, that each other span
  gets the lowest column it can, sometimes needs more than rule 11 allows. Take W 0 to 2, X 1 to 4,
  Y 3 to 6 and Z 5 to 7, which are 2 deep. With Z chosen, that rule gives W 0, X 1, Y 2 and Z 0. The
  ticket doesn't name rule 11, so it's kept, and the layout is W 1, X 0, Y 1 and Z 0. "Other rules"
  says how.

## What must always hold
1. Two spans are in one cluster exactly when a chain of overlaps connects them.
2. Spans that merely touch stay apart, and don't pile up.
3. A cluster's extent runs from its earliest start to its latest end, and its depth is the most
   spans that are open at one point.
4. A removal preview shows just the clusters that the removal then leaves.
5. Adding, resizing or removing a span leaves every other span alone, and a change that's refused
   changes nothing.
6. The tree stays balanced, in whatever order the spans come, so finding a cluster never means
   walking through its spans.
7. Nothing of a removed span is kept, so a rolling window of spans doesn't grow, and a map that has
   shrunk gives its spare room back.
8. Listing the keys in a window never means walking through the spans that only end there.
9. A program that imports the package can be proved and released, whatever its points are, if its
   own claims don't rest on the package's. So the package has no `proved require` or `must` line,
   and none of its types claims anything about the points in every value.
10. After any adds, resizes and removals, a view lists each span that overlaps it, once, and no other.
11. Spans that overlap never share a column, and a cluster takes exactly as many columns as its
    greatest depth within the window, whether or not a span is chosen.
12. A small view of a huge cluster never means walking through the spans that are out of view, and a
    peak never means walking through those that are in view.
13. A chosen span that's in view is always in column 0.
14. Choosing a span never changes which spans are listed, their order, or anything about the other
    clusters.

## Other rules
- A span with no length is refused, so a caller with instants gives each the smallest length that
  its type has. One at a span's start then joins that span, while one at its end doesn't.
- A point that isn't equal to itself, such as a NaN, can't start or end a span, and no span is open
  at one. 0.0 and -0.0 are the same point.
- A window that's empty, backward or has a NaN holds no clusters and no keys, and has no peak and an
  empty layout.
- With a span chosen, each other span in turn gets the lowest column that the chosen span and the
  earlier ones leave it. Just where that would break rule 11, the cluster has its ordinary layout
  instead, with column 0 and the chosen span's column swapped.
- Choosing a key that has no span in view gives the ordinary layout, and no choice is remembered.
- `clusters_in` doesn't clip clusters to the window, and leaves out those that only touch it.
- Keys whose spans start together are listed in the order that they were added. A resize keeps a
  key's place in that order, and a key that's removed and added again goes last.
- If both the key and the span of a change are wrong, the refusal names the key.
- Different keys may have the same span, and each counts toward the depth.
