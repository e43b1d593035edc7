// Adding, resizing and removing spans.
part of clusters

// Adds a span under a key that isn't in use. It takes O(log n) time on average.
pub fn SpanMap.add(edit self, take key: K, take start: P, take end: P) fails Refusal {
  claim terminates
  claim never panics except ["deep recursion", tree.too_many]
  claim if (old self).get(old key) is not none {
    fails :duplicate_key
  } else if old start < old end {
    succeeds
  } else {
    fails :invalid_span
  }

  claim if fails { identical(self, old self) }
  claim if succeeds { @get(old key) == Span { start: old start, end: old end } }
  claim if succeeds { @size() == (old self).size() + 1 }
  claim every other: K { other == old key or @get(other) == (old self).get(other) }

  // It comes last in the order that spans were added.
  claim every other: K {
    other == old key or @added_at(other) == (old self).added_at(other)
  }

  claim if succeeds and (old self).is_valid() and @added_at(old key) is some(latest) {
    every other: K {
      if (old self).added_at(other) is some(earlier) { earlier < latest }
    }
  }

  if @entries.has(key) { fail :duplicate_key }
  if not is_span(start, end) { fail :invalid_span }
  proof if @is_valid() { serials_are_unique(self, key) }
  entry = Entry { span: Span { start, end }, serial: @next_serial }
  @next_serial = Size.of(@next_serial + 1) else tree.too_many()
  add_endpoints(edit @endpoints, entry)
  @keys_by_serial[entry.serial] = key
  @entries[key] = entry
  @most_held = max(@most_held, @entries.size)
}

// Gives a key's span a new start and end, which may be anywhere. It takes O(log n) time.
pub fn SpanMap.resize(edit self, key: K, take start: P, take end: P) fails Refusal {
  claim terminates
  claim never panics except ["deep recursion", tree.too_many, corrupt]
  claim before corrupt(_) { not (old self).is_valid() }
  claim if (old self).get(key) is none {
    fails :unknown_key
  } else if old start < old end {
    succeeds
  } else {
    fails :invalid_span
  }

  claim if fails { identical(self, old self) }
  claim if succeeds { @get(key) == Span { start: old start, end: old end } }
  claim @size() == (old self).size()
  claim every other: K { other == key or @get(other) == (old self).get(other) }
  claim every other: K { @added_at(other) == (old self).added_at(other) }

  spec before = self
  proof if before.is_valid() {
    serials_are_unique(self, key)
    has_no_repeats(@endpoints.items())
  }

  edit entry = @entries.get(key) else fail :unknown_key
  if not is_span(start, end) { fail :invalid_span }
  prove if before.is_valid() { has_both(@endpoints.items(), entry) }
  remove_endpoints(edit @endpoints, entry)
  entry.span = Span { start, end }
  prove if before.is_valid() { has_neither(@endpoints.items(), entry) }
  add_endpoints(edit @endpoints, entry)
  proof if before.entries.position(key) is some(at) {
    counts_replaced(before.entries.values(), @entries.values(), at)
  }
}

// Removes a key's span and returns it, or returns none if it has none. It takes O(log n) time on
// average.
pub fn SpanMap.remove(edit self, key: K) -> Span<P>? {
  claim terminates
  claim never panics except ["deep recursion", tree.too_many, corrupt]
  claim before corrupt(_) { not (old self).is_valid() }
  claim result == (old self).get(key) and @get(key) is none
  claim if result is none { identical(self, old self) } else { @size() == (old self).size() - 1 }
  claim every other: K { other == key or @get(other) == (old self).get(other) }
  claim every other: K {
    other == key or @added_at(other) == (old self).added_at(other)
  }

  spec was_valid = @is_valid()
  proof if was_valid { has_both_ends(@endpoints.items(), @entries.values()) }
  entry = try @entries.swap_remove(key)
  _ = @keys_by_serial.swap_remove(entry.serial)
  prove if was_valid { has_both(@endpoints.items(), entry) }
  remove_endpoints(edit @endpoints, entry)

  // A hash map keeps its room, and so does each copy of it. Waiting until most of that is spare
  // lets the removals since the last time pay for giving it back.
  if @entries.size < @most_held / 4 {
    @entries.shrink_to_fit()
    @keys_by_serial.shrink_to_fit()
    @most_held = @entries.size
  }

  entry.span
}

fn add_endpoints<P: Ordered + Copy + Owned>(edit endpoints: Tree<P>, entry: Entry<P>) {
  spec before = (old endpoints).items()
  claim if is_ordered(before) and has_neither(before, entry) { is_ordered(endpoints.items()) }

  claim every other: Endpoint<P> {
    endpoints.items().count_of(other) == before.count_of(other) + Int(entry.has(other))
  }

  claim endpoints.size == old endpoints.size + 2
  claim if (old endpoints).knows_ends() { endpoints.knows_ends() }

  endpoints.insert(entry.opening())
  endpoints.insert(entry.closing())
}

fn remove_endpoints<P: Ordered + Copy + Owned>(edit endpoints: Tree<P>, entry: Entry<P>) {
  spec before = (old endpoints).items()
  claim if is_ordered(before) and has_both(before, entry) {
    is_ordered(endpoints.items()) and every other: Endpoint<P> {
      endpoints.items().count_of(other) == before.count_of(other) - Int(entry.has(other))
    }
  }

  claim endpoints.size == old endpoints.size - 2
  claim if (old endpoints).knows_ends() { endpoints.knows_ends() }

  remove_endpoint(edit endpoints, entry.opening())
  remove_endpoint(edit endpoints, entry.closing())
}

fn remove_endpoint<P: Ordered + Copy + Owned>(edit endpoints: Tree<P>, endpoint: Endpoint<P>) {
  spec before = (old endpoints).items()
  claim before corrupt(_) { not (is_ordered(before) and before.has(endpoint)) }
  claim if is_ordered(before) and before.has(endpoint) {
    is_ordered(endpoints.items()) and every other: Endpoint<P> {
      endpoints.items().count_of(other) == before.count_of(other) - Int(other == endpoint)
    }
  }

  claim endpoints.size == old endpoints.size - 1
  claim if (old endpoints).knows_ends() { endpoints.knows_ends() }

  index = endpoints.count_before(endpoint)
  if index == endpoints.size { corrupt("each span's endpoints are in the tree") }
  proof if is_ordered(before) and before.has(endpoint) { is_taken_out(before, endpoint, index) }
  _ = endpoints.remove(index)
}
