// What the calls that take or return keys cost. Hashing or copying a key depends on its type, so
// these are stated for Int keys. They're only here to be proved.
part of clusters

fn cost_of_add(edit map: SpanMap<Int, Int>, key: Int, start: Int, end: Int) {
  claim cost.steps() <= 4 * ((old map).endpoints.height + 2)

  map.add(key, start, end)
}

fn cost_of_resize(edit map: SpanMap<Int, Int>, key: Int, start: Int, end: Int) {
  claim cost.steps() <= 8 * ((old map).endpoints.height + 2)

  map.resize(key, start, end)
}

fn cost_of_remove(edit map: SpanMap<Int, Int>, key: Int) -> Span<Int>? {
  claim cost.steps() <= 8 * ((old map).endpoints.height + 2)

  map.remove(key)
}

fn cost_of_cluster_of(map: SpanMap<Int, Int>, key: Int) -> Cluster<Int>? {
  claim cost.steps() <= 16 * (map.endpoints.height + 1)

  map.cluster_of(key)
}

fn cost_of_keys(map: SpanMap<Int, Int>, window: Span<Int>) -> List<Int> {
  claim cost.steps() <= 8 * (map.endpoints.height + 1) * (result.size + 1)

  map.keys_starting_in(window)
}

fn cost_of_preview(map: SpanMap<Int, Int>, key: Int) -> List<Cluster<Int>>? {
  claim cost.steps() <= 32 * (map.endpoints.height + 1) * ((result?.size else 0) + 1)

  map.preview_removal(key)
}
