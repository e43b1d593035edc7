// The words that the package's claims are written in. They follow the spec, know nothing of the
// tree, and are never compiled.
part of clusters

spec fn covers<P: Ordered + Owned>(span: Span<P>, point: P) -> Bool {
  span.start <= point < span.end
}

// The number of spans that are open at a point.
spec fn open_at<P: Ordered + Copy + Owned>(entries: [Entry<P>], point: P) -> Int {
  entries.count(entry => covers(entry.span, point))
}
