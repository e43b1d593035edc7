// Checks views of huge clusters, and that each batch of them takes at most a second.
import clusters { Peak, Placement, Span, SpanMap }

fn check(is_true: Bool, what: Str) {
  if not is_true { panic("wrong answer: {what}") }
}

// Goes by the fastest of several rounds, since a busy machine only ever adds time.
fn check_in_a_second(what: Str, calls: Size, is_right: fn() -> Bool) {
  var best = 1h
  for _ in 0..3 {
    start = Clock.monotonic()
    for _ in 0..calls { check(is_right(), what) }
    best = min(best, Clock.monotonic() - start)
  }

  Console.print("{what}, {calls.with_noun("time", "times")}: {best.ms()} ms")
  if best > 1s { panic("too slow: {what}") }
}

fn span(start: Int, end: Int) -> Span<Int> { Span { start, end } }

fn placed(map: SpanMap<Int, Int>, key: Int, column: Int, column_count: Int) -> Placement<Int, Int> {
  Placement { key, span: map.get(key) else panic("it was added"), column, column_count }
}

const gene = -1

fn reads_under_a_gene() {
  var map = SpanMap<Int, Int>.new()
  map.add(gene, 0, 2_000_000)
  for i in 0..1_000_000 { map.add(i, 2 * i, 2 * i + 3) }
  expected = [
    placed(map, gene, 0, 3),
    placed(map, 499_999, 1, 3),
    placed(map, 500_000, 2, 3),
    placed(map, 500_001, 1, 3),
  ]
  check_in_a_second("a small layout of a million reads", 10_000, () => {
    map.layout(span(1_000_000, 1_000_004)) == expected
  })

  chosen = [
    placed(map, gene, 1, 3),
    placed(map, 499_999, 2, 3),
    placed(map, 500_000, 0, 3),
    placed(map, 500_001, 2, 3),
  ]
  check_in_a_second("a small layout of a million reads, with one chosen", 10_000, () => {
    map.layout_choosing(span(1_000_000, 1_000_004), 500_000) == chosen
  })

  check_in_a_second("the peak of a million reads", 10_000, () => {
    map.peak_in(span(0, 2_000_000)) == Peak { depth: 3, stretch: span(2, 3) }
  })

  reads = List.filled_by(1_000_000, i => placed(map, i, 1 + i % 2, 3))
  check(map.layout(span(0, 2_000_000)) == [expected[0]] + reads, "the layout of a million reads")
}

fn one_nest() {
  var map = SpanMap<Int, Int>.new()
  for i in 0..200_000 { map.add(i, i, 400_000 - i) }
  expected = List.filled_by(200_000, i => placed(map, i, i, 200_000))
  check_in_a_second("a layout of 200,000 columns", 1, () => {
    map.layout(span(200_000, 200_001)) == expected
  })

  shifted = List.filled_by(200_000, i => placed(map, i, (i + 1) % 200_000, 200_000))
  check_in_a_second("a layout of 200,000 columns, with the last chosen", 1, () => {
    map.layout_choosing(span(200_000, 200_001), 199_999) == shifted
  })

  check_in_a_second("a layout at the edge of a nest", 10_000, () => {
    map.layout(span(399_998, 400_000)) == [placed(map, 0, 0, 2), placed(map, 1, 1, 2)]
  })

  // Spans that were once long mustn't leave anything behind that a search would follow.
  for i in 1..200_000 {
    if i % 2 == 0 { _ = map.remove(i) } else { map.resize(i, i, i + 1) }
  }

  check_in_a_second("a layout where a nest used to be", 10_000, () => {
    map.layout(span(200_000, 200_001)) == [placed(map, 0, 0, 1)]
  })
}

// All the columns but one come free at once, from the highest down, and are then taken again.
fn two_crowds() {
  var map = SpanMap<Int, Int>.new()
  map.add(0, 0, 400_000)
  for i in 1..=100_000 { map.add(i, 1, 200_000 - i) }
  for i in 100_001..=200_000 { map.add(i, 200_000, 300_000) }
  crowds = List.filled_by(200_000, i => placed(map, i + 1, 1 + i % 100_000, 100_001))
  expected = [placed(map, 0, 0, 100_001)] + crowds
  check_in_a_second("a layout that reuses 100,000 columns", 1, () => {
    map.layout(span(0, 400_000)) == expected
  })
}

// With the last link chosen, the lowest columns would put the one before it in a third.
fn one_chain() {
  var map = SpanMap<Int, Int>.new()
  for i in 0..200_000 { map.add(i, 2 * i, 2 * i + 3) }
  expected = List.filled_by(200_000, i => placed(map, i, 1 - i % 2, 2))
  check_in_a_second("a layout that swaps the columns of 200,000 spans", 1, () => {
    map.layout_choosing(span(0, 400_000), 199_999) == expected
  })
}

fn main() {
  reads_under_a_gene()
  one_nest()
  two_crowds()
  one_chain()
}
