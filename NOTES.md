# Notes

## What must always hold
1. Two spans are in one cluster exactly when a chain of overlaps connects them. Spans that merely
   touch don't overlap, so they stay apart and don't pile up.
2. A cluster's extent runs from its earliest start to its latest end, and its depth is the most
   spans that are open at one point.
3. A removal preview shows just the clusters that the removal then leaves.
4. Adding, resizing or removing a span leaves every other span alone, and a change that's refused
   changes nothing.
5. After any changes, a view lists each span that overlaps it, once, and no other.
6. Spans that overlap never share a column, and a cluster takes exactly as many columns as its
   greatest depth within the window. So choosing a span never widens its cluster.
7. A chosen span that's in view is always in column 0. Choosing it never changes which spans are
   listed, their order, or anything about the other clusters.
8. No call walks through spans that it doesn't list, such as a cluster's members, the spans under a
   peak, those that are out of view, or those that only end in a window. The tree stays balanced, in
   whatever order the spans come.
9. Nothing of a removed span is kept, so a rolling window of spans doesn't grow, and a map that has
   shrunk gives its spare room back.
10. A program that imports the package can be proved and released, whatever its points are, if its
    own claims don't rest on the package's. So the package has no `proved require` or `must` line,
    and none of its types claims anything about the points in every value.

## Other rules
- A caller with instants gives each the smallest length that its type has. One at a span's start
  then joins that span, while one at its end doesn't.
- A point that isn't equal to itself, such as a NaN, can't start or end a span, and no span is open
  at one. 0.0 and -0.0 are the same point.
- A window that's empty, backward or has a NaN holds no clusters and no keys, and has no peak and an
  empty layout.
- `clusters_in` doesn't clip clusters to the window.
- A resize keeps a key's place in the order of adding, and a key that's removed and added again goes
  last.
- If both the key and the span of a change are wrong, the refusal names the key.
- Different keys may have the same span, and each counts toward the depth.
