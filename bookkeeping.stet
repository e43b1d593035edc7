// How a map's spans correspond to the endpoints in its tree. The other parts all rely on this.
part of clusters

// Whether the map's bookkeeping is right. It's true of a new map and each change keeps it true, so
// only a proof ever has to ask. If your claims rest on the package's, say that your map is valid.
pub spec fn SpanMap.is_valid(self) -> Bool {
  // The tree holds just the spans' endpoints, and each span's serial number leads back to its key.
  is_index_of(@endpoints.items(), @entries.values())
    and @endpoints.knows_ends()
    and (every key, entry in @entries {
      entry.serial < @next_serial and @keys_by_serial.get(entry.serial) == key
    })
    // Nothing is kept for a span that has been removed.
    and @keys_by_serial.size == @entries.size
    and @endpoints.size == 2 * @entries.size
    and every serial, _ in @keys_by_serial { serial < @next_serial }
}

// Only a map that isn't valid gets here, as each call's `claim before` says.
fn corrupt(assumed: Str) -> never { panic("{assumed}") }

// Spans are numbered as they're added. The tree knows them by that, so keys needn't have an order.
type Entry<P: Ordered + Copy + Owned> { span: Span<P>, serial: Size }

fn Entry.opening(self) -> Endpoint<P> {
  Endpoint { point: @span.start, is_start: true, serial: @serial, span_end: @span.end }
}

fn Entry.closing(self) -> Endpoint<P> {
  Endpoint { point: @span.end, is_start: false, serial: @serial, span_end: @span.end }
}

// The gap that follows all the endpoints at or before a point. Its level is the depth there.
fn SpanMap.gap_at(self, point: P) -> Int {
  claim 0 <= result <= @endpoints.size

  @endpoints.count_before(Endpoint.after_starts(point))
}

// The gap between the ends at a point and the starts there.
fn SpanMap.gap_before_starts(self, point: P) -> Int {
  claim 0 <= result <= @endpoints.size

  @endpoints.count_before(Endpoint.before_starts(point))
}

fn is_span<P: Ordered>(start: P, end: P) -> Bool {
  start < end and is_comparable(start) and is_comparable(end)
}

// A NaN, or a tuple that holds one, has no place in the order, and would corrupt the tree.
fn is_comparable<P: Ordered>(point: P) -> Bool { point == point }
