type Point = Int where 0 <= it < 8
type Step = insert(Point, Bool, Point) | remove(u8)

// Takes the steps in a tree and in a sorted list, and returns both.
fn after(steps: [Step]) -> (Tree<Int>, List<Endpoint<Int>>) {
  var tree = Tree<Int>.empty(), model = List<Endpoint<Int>>()
  for serial, step in steps {
    match step {
      :insert(point, is_start, span_end) => {
        endpoint = Endpoint<Int> { point, is_start, serial, span_end }
        tree.insert(endpoint)
        model.push(endpoint)
        model.sort()
      }
      :remove(pick) => if not model.is_empty() {
        index = Int(pick) % model.size
        expect tree.remove(index) == model.remove(index)
      }
    }

    _ = measured_height(tree)
  }

  (tree, model)
}

// Works out a tree's height without trusting the stored one, and checks its balance on the way.
fn measured_height(tree: Tree<Int>) -> Int {
  node = tree.root else return 0
  (left, right) = (measured_height(node.left), measured_height(node.right))
  expect (left - right).abs() <= 1
  max(left, right) + 1
}

test "a tree holds what a sorted list does" (steps: List<Step>) {
  (tree, model) = after(steps)
  expect tree.size == model.size
  for index, endpoint in model {
    expect tree.get(index) == endpoint and tree.count_before(endpoint) == index
  }
}

test "at one point, the ends come before the starts" {
  (tree, _) = after([:insert(3, true, 4), :insert(3, false, 3), :insert(2, true, 5)])
  expect List.filled_by(3, index => tree.get(index).serial) == [2, 1, 0]
}

test "a tree stays balanced as it grows and shrinks, in any order" {
  stride = each(1, -1, 389)
  var tree = Tree<Int>.empty()
  for serial in 0..1000 {
    tree.insert(Endpoint { point: serial * stride % 1000, is_start: true, serial, span_end: 1000 })
  }

  expect measured_height(tree) <= 14
  while tree.size > 0 {
    _ = tree.remove((stride - 1).floor_mod(tree.size))
    expect measured_height(tree) == tree.height
  }
}

test "levels, highest levels, dips and rises are what counting along the list gives" (
  steps: List<Step>,
) {
  (tree, model) = after(steps)
  levels = List.filled_by(model.size + 1, gap => {
    model[..gap].count(each => each.is_start) - model[..gap].count(each => not each.is_start)
  })

  for gap, level in levels {
    expect tree.level(gap) == level
    for last in gap..levels.size {
      expect tree.highest_between(gap, last) == levels[gap..last + 1].max()
    }

    for limit in -2..=2 {
      next = levels[gap..].find_where(other => other <= limit).map(offset => gap + offset)
      previous = levels[..gap + 1].find_last_where(other => other <= limit)
      expect tree.next_dip(gap, limit) == next and tree.previous_dip(gap, limit) == previous
      rise = levels[gap..].find_where(other => other >= limit).map(offset => gap + offset)
      expect tree.next_rise(gap, limit) == rise
    }
  }
}

test "the starts between two gaps are those that the list has there" (steps: List<Step>) {
  (tree, model) = after(steps)
  for last in 0..=model.size {
    for first in 0..=last {
      var serials = List<Int>()
      tree.collect_starts(first, last, edit serials)
      expect serials == model[first..last].filter(each => each.is_start).map(each => each.serial)
    }
  }
}

test "the spans that end after a point are those that the list has" (steps: List<Step>) {
  (tree, model) = after(steps)
  for gap in 0..=model.size {
    for point in -1..8 {
      var serials = List<Int>()
      tree.collect_ending_after(gap, point, edit serials)
      expected = model[..gap].filter(each => each.is_start and each.span_end > point)
      expect serials == expected.map(each => each.serial)
    }
  }
}

// Gathers the ends of a tree's spans, and checks each stored latest end on the way.
fn checked_ends(tree: Tree<Int>) -> List<Int> {
  var ends = List<Int>()
  if tree.root is some(node) {
    ends = checked_ends(node.left) + checked_ends(node.right)
    if node.endpoint.is_start { ends.push(node.endpoint.span_end) }
  }

  expect tree.latest_end == ends.max()
  ends
}

// One that's too late would give the right answers, but only after a walk.
test "no subtree's latest end is stale" (steps: List<Step>) {
  (tree, _) = after(steps)
  _ = checked_ends(tree)
}
