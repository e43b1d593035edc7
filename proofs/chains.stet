// Why an extent with no break in it holds just the spans that chains of overlap connect.
part of clusters

proof fn clusters_are_disjoint<P: Ordered + Copy + Owned>(
  entries: [Entry<P>],
  a: Cluster<P>,
  b: Cluster<P>,
) {
  require is_cluster(entries, a), is_cluster(entries, b)
  claim a == b or not overlap(a.extent, b.extent)

  prove not is_bridged(entries, a.extent.start) and not is_bridged(entries, a.extent.end)
  prove not is_bridged(entries, b.extent.start) and not is_bridged(entries, b.extent.end)
}

proof fn cluster_is_connected<P: Ordered + Copy + Owned>(
  entries: [Entry<P>],
  cluster: Cluster<P>,
  from: Entry<P>,
  to: Entry<P>,
) {
  require is_cluster(entries, cluster), every entry in entries { entry.span.start < entry.span.end }
  require entries.has(from), entries.has(to), is_within(from.span, cluster.extent)
  claim is_within(to.span, cluster.extent) == are_connected(entries, from.span, to.span)

  unfold is_cluster(entries, cluster)
  if is_within(to.span, cluster.extent) {
    spec chain = Chain { spans: chain_between(entries, cluster.extent, from.span, to.span) }
    prove chain.connects(entries, from.span, to.span)
  } else {
    prove every chain: Chain<P> { not chain.connects(entries, from.span, to.span) } by {
      chain_stays_within(entries, cluster.extent, chain, from.span, to.span, chain.spans.size - 1)
    }
  }
}

proof fn chain_stays_within<P: Ordered + Copy + Owned>(
  entries: [Entry<P>],
  extent: Span<P>,
  chain: Chain<P>,
  from: Span<P>,
  to: Span<P>,
  index: Int,
) {
  require is_extent(entries, extent),
    chain.connects(entries, from, to),
    is_within(from, extent),
    0 <= index < chain.spans.size
  claim is_within(chain.spans[index], extent)
  decreases index

  if index > 0 {
    chain_stays_within(entries, extent, chain, from, to, index - 1)
  }
}

// Works back from whichever span is later, by one that reaches across its start.
spec fn chain_between<P: Ordered + Copy + Owned>(
  entries: [Entry<P>],
  extent: Span<P>,
  from: Span<P>,
  to: Span<P>,
) -> [Span<P>] {
  opaque

  require is_extent(entries, extent), every entry in entries { entry.span.start < entry.span.end }
  require has_span(entries, from),
    has_span(entries, to),
    is_within(from, extent),
    is_within(to, extent)
  claim Chain { spans: result }.connects(entries, from, to)
  decreases starts_before(entries, from.start) + starts_before(entries, to.start)

  if overlap(from, to) { return [from, to] }
  later = if from.start < to.start { to } else { from }
  prove is_bridged(entries, later.start)
  bridge = entries.first_where(entry => entry.span.start < later.start < entry.span.end) else never
  proof fewer_start_earlier(entries, bridge, later.start)
  if from.start < to.start {
    chain_between(entries, extent, from, bridge.span) + [to]
  } else {
    [from] + chain_between(entries, extent, bridge.span, to)
  }
}

spec fn starts_before<P: Ordered + Copy + Owned>(entries: [Entry<P>], point: P) -> Int {
  entries.count(entry => entry.span.start < point)
}

proof fn fewer_start_earlier<P: Ordered + Copy + Owned>(
  entries: [Entry<P>],
  entry: Entry<P>,
  point: P,
) {
  require entry.span.start < point
  claim starts_before(entries, entry.span.start) + Int(entries.has(entry))
    <= starts_before(entries, point)
}
