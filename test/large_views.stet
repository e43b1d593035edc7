// Checks views of huge clusters, and that each batch of them takes at most a second.
import clusters { Peak, Placement, Span, SpanMap }
import ./support/checks { check, timed }
import ./support/shapes { Shape }

fn check_in_a_second(what: Str, calls: Size, is_right: fn() -> Bool) {
  if timed(what, calls, _ => check(is_right(), what), rounds: 3) > 1s { panic("too slow: {what}") }
}

fn span(start: Int, end: Int) -> Span<Int> { Span { start, end } }

fn placed(map: SpanMap<Int, Int>, key: Int, column: Int, column_count: Int) -> Placement<Int, Int> {
  Placement { key, span: map.get(key) else panic("it was added"), column, column_count }
}

const gene = -1

fn reads_under_a_gene() {
  var map = SpanMap<Int, Int>.new()
  map.add(gene, 0, 2_000_000)
  for i in 0..1_000_000 { Shape.chain.add(edit map, i, 1_000_000) }
  expected = [
    placed(map, gene, 0, 3),
    placed(map, 499_999, 1, 3),
    placed(map, 500_000, 2, 3),
    placed(map, 500_001, 1, 3),
  ]
  check_in_a_second("a small layout of a million reads", 10_000, () => {
    map.layout(span(1_000_000, 1_000_004)) == expected
  })

  chosen = [
    placed(map, gene, 1, 3),
    placed(map, 499_999, 2, 3),
    placed(map, 500_000, 0, 3),
    placed(map, 500_001, 2, 3),
  ]
  check_in_a_second("a small layout of a million reads, with one chosen", 10_000, () => {
    map.layout_choosing(span(1_000_000, 1_000_004), 500_000) == chosen
  })

  check_in_a_second("the peak of a million reads", 10_000, () => {
    map.peak_in(span(0, 2_000_000)) == Peak { depth: 3, stretch: span(2, 3) }
  })

  reads = List.filled_by(1_000_000, i => placed(map, i, 1 + i % 2, 3))
  check(map.layout(span(0, 2_000_000)) == [expected[0]] + reads, "the layout of a million reads")
}

fn views_of_a_nest() {
  var map = Shape.nested.map(200_000)
  expected = List.filled_by(200_000, i => placed(map, i, i, 200_000))
  check_in_a_second("a layout of 200,000 columns", 1, () => {
    map.layout(span(400_000, 400_002)) == expected
  })

  shifted = List.filled_by(200_000, i => placed(map, i, (i + 1) % 200_000, 200_000))
  check_in_a_second("a layout of 200,000 columns, with the last chosen", 1, () => {
    map.layout_choosing(span(400_000, 400_002), 199_999) == shifted
  })

  check_in_a_second("a layout at the edge of a nest", 10_000, () => {
    map.layout(span(799_996, 800_000)) == [placed(map, 0, 0, 2), placed(map, 1, 1, 2)]
  })

  // Spans that were once long mustn't leave anything behind that a search would follow.
  for i in 1..200_000 {
    if i % 2 == 0 { _ = map.remove(i) } else { map.resize(i, 2 * i, 2 * i + 2) }
  }

  check_in_a_second("a layout where a nest used to be", 10_000, () => {
    map.layout(span(400_000, 400_002)) == [placed(map, 0, 0, 1)]
  })
}

// All the columns but one come free at once, from the highest down, and are then taken again.
fn two_crowds() {
  var map = SpanMap<Int, Int>.new()
  map.add(0, 0, 400_000)
  for i in 1..=100_000 { map.add(i, 1, 200_000 - i) }
  for i in 100_001..=200_000 { map.add(i, 200_000, 300_000) }
  crowds = List.filled_by(200_000, i => placed(map, i + 1, 1 + i % 100_000, 100_001))
  expected = [placed(map, 0, 0, 100_001)] + crowds
  check_in_a_second("a layout that reuses 100,000 columns", 1, () => {
    map.layout(span(0, 400_000)) == expected
  })
}

// With the last link chosen, the lowest columns would put the one before it in a third.
fn swapping_along_a_chain() {
  map = Shape.chain.map(200_000)
  expected = List.filled_by(200_000, i => placed(map, i, 1 - i % 2, 2))
  check_in_a_second("a layout that swaps the columns of 200,000 spans", 1, () => {
    map.layout_choosing(span(0, 400_000), 199_999) == expected
  })
}

fn main() {
  reads_under_a_gene()
  views_of_a_nest()
  two_crowds()
  swapping_along_a_chain()
}
