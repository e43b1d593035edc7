// Why the totals in a tree are those of the list of its endpoints.
part of tree

// The levels of a list that's joined from two others, around one more endpoint.
proof fn levels_of_join<P: Ordered + Copy + Owned>(
  left: [Endpoint<P>],
  middle: Endpoint<P>,
  right: [Endpoint<P>],
  gap: Int,
) {
  require 0 <= gap <= left.size + 1 + right.size
  claim level_at(left + [middle] + right, gap)
    == if gap <= left.size {
      level_at(left, gap)
    } else {
      level_at(left, left.size) + middle.level_change() + level_at(right, gap - left.size - 1)
    }
}

proof fn last_level_is_right<P: Ordered + Copy + Owned>(tree: Tree<P>) {
  claim tree.last_level == level_at(tree.items(), tree.size)

  if tree.root is some(node) {
    last_level_is_right(node.left)
    last_level_is_right(node.right)
  }
}

// A tree's levels are its left side's, and then its right side's, raised by what came before.
proof fn levels_split<P: Ordered + Copy + Owned>(tree: Tree<P>) {
  claim if tree.root is some(node) {
    every gap in 0..=node.left.size {
      level_at(tree.items(), gap) == level_at(node.left.items(), gap)
    }
  }

  claim if tree.root is some(node) {
    every gap in node.left.size + 1..=tree.size {
      level_at(tree.items(), gap)
        == node.right_level() + level_at(node.right.items(), gap - node.left.size - 1)
    }
  }

  claim if tree.root is some(node) {
    every gap in 0..=node.right.size {
      level_at(tree.items(), gap + node.left.size + 1)
        == node.right_level() + level_at(node.right.items(), gap)
    }
  }

  if tree.root is some(node) {
    last_level_is_right(node.left)
    spec left = node.left.items()
    spec right = node.right.items()

    prove every gap in node.left.size + 1..=tree.size {
      level_at(tree.items(), gap) == node.right_level() + level_at(right, gap - node.left.size - 1)
    } by {
      levels_of_join(left, node.endpoint, right, gap)
    }
  }
}

proof fn totals_are_right<P: Ordered + Copy + Owned>(tree: Tree<P>) {
  claim every gap in 0..=tree.size { tree.lowest_level <= level_at(tree.items(), gap) }
  claim is_highest_level(tree.items(), 0, tree.size, tree.highest_level)

  if tree.root is some(node) {
    totals_are_right(node.left)
    totals_are_right(node.right)
    levels_split(tree)
  }
}

proof fn has_only_ends<P: Ordered + Copy + Owned>(tree: Tree<P>) {
  claim if not tree.has_starts() {
    every item in tree.items() { not item.is_start }
  }

  if tree.root is some(node) {
    has_only_ends(node.left)
    has_only_ends(node.right)
  }
}

proof fn starts_of_join<P: Ordered + Copy + Owned>(
  left: [Endpoint<P>],
  right: [Endpoint<P>],
  first: Int,
  last: Int,
) {
  claim starts_between(left + right, first, last)
    == starts_between(left, first, last)
      + starts_between(right, max(first - left.size, 0), last - left.size)
}

// A tree's starts are its left side's, its root if that's one, and then its right side's.
proof fn starts_split<P: Ordered + Copy + Owned>(tree: Tree<P>, first: Int, last: Int) {
  claim if last <= 0 or first >= tree.size or not tree.has_starts() {
    starts_between(tree.items(), first, last).is_empty()
  }

  claim if tree.root is some(node) {
    starts_between(tree.items(), first, last)
      == starts_between(node.left.items(), first, last)
        + (if first < node.right_gap() <= last and node.endpoint.is_start {
          [node.endpoint]
        } else {
          []
        })
        + starts_between(
          node.right.items(),
          max(first - node.right_gap(), 0),
          last - node.right_gap(),
        )
  }

  has_only_ends(tree)
  if tree.root is some(node) {
    starts_of_join(node.left.items(), [node.endpoint], first, last)
    starts_of_join(node.left.items() + [node.endpoint], node.right.items(), first, last)
  }
}

proof fn latest_end_after_insert<P: Ordered + Copy + Owned>(
  items: [Endpoint<P>],
  latest_end: P?,
  gap: Int,
  endpoint: Endpoint<P>,
) {
  require is_latest_end(items, latest_end), 0 <= gap <= items.size

  spec more = items[..gap] + [endpoint] + items[gap..]
  claim if endpoint.ends_last(latest_end) {
    is_latest_end(more, endpoint.span_end)
  } else {
    is_latest_end(more, latest_end)
  }
}

proof fn latest_end_after_remove<P: Ordered + Copy + Owned>(
  items: [Endpoint<P>],
  latest_end: P?,
  index: Int,
) {
  require is_latest_end(items, latest_end), 0 <= index < items.size
  claim items[index].ends_last(latest_end)
    or is_latest_end(items[..index] + items[index + 1..], latest_end)
}

proof fn has_none_ending_after<P: Ordered + Copy + Owned>(
  items: [Endpoint<P>],
  latest_end: P?,
  gap: Int,
  point: P,
) {
  require is_latest_end(items, latest_end)
  claim if gap <= 0 or not is_after(latest_end, point) {
    starts_ending_after(items, gap, point).is_empty()
  }
}

// The spans that end after a point are the left side's, then the middle one if it does, and then
// the right side's.
proof fn starts_ending_after_split<P: Ordered + Copy + Owned>(
  left: [Endpoint<P>],
  middle: Endpoint<P>,
  right: [Endpoint<P>],
  gap: Int,
  point: P,
) {
  claim starts_ending_after(left + [middle] + right, gap, point)
    == starts_ending_after(left, gap, point)
      + (if left.size < gap and middle.is_start_ending_after(point) { [middle] } else { [] })
      + starts_ending_after(right, gap - left.size - 1, point)
}

spec fn power_of_two(exponent: Int) -> Int {
  claim result >= 1
  decreases max(exponent, 0)

  if exponent <= 0 { 1 } else { 2 * power_of_two(exponent - 1) }
}

proof fn powers_grow(smaller: Int, larger: Int) {
  require smaller <= larger
  claim power_of_two(smaller) <= power_of_two(larger)
  decreases larger - smaller

  if smaller < larger { powers_grow(smaller, larger - 1) }
}

// A tree's size at least doubles with every two levels, so its height is O(log n).
pub proof fn height_is_logarithmic<P: Ordered + Copy + Owned>(tree: Tree<P>) {
  claim power_of_two(tree.height / 2) <= tree.size + 1

  if tree.root is some(node) {
    height_is_logarithmic(node.left)
    height_is_logarithmic(node.right)

    // Each side is at most two levels shorter than the whole.
    powers_grow(tree.height / 2 - 1, node.left.height / 2)
    powers_grow(tree.height / 2 - 1, node.right.height / 2)
  }
}

proof fn node_is_shallow<P: Ordered + Copy + Owned>(node: Node<P>) {
  claim if node.height_difference() <= 1 and node.size() <= (1 << 56) {
    node.left.height < max_height and node.right.height < max_height
  }

  if node.height_difference() <= 1 and node.taller_side() >= max_height {
    height_is_logarithmic(node.left)
    powers_grow(56, node.left.height / 2)
  }
}
