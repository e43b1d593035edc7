// A balanced (AVL) tree that keeps the endpoints of spans in order, and knows how many spans are
// open between any two of them.
//
// A *gap* is a place between endpoints: gap 0 is before the first, and gap `size` is after the
// last. A gap's *level* is the number of starts before it, less the number of ends. Each subtree
// counts its own gaps and levels from 0, so a change only touches the totals on its path to the
// root.

part proofs/tree

// A balanced tree that a Size can count is never taller, so this limits each recursion's depth.
const max_height = 113

// It takes 2^55 adds to outgrow a Size, which is over 1,000 years at a million a second.
pub fn too_many() -> never { panic("a count has passed 2^56") }

// One end of a span. Endpoints are ordered by their fields, so at any one point the ends come
// before the starts, which is what keeps spans that merely touch apart.
pub data Endpoint<P: Ordered + Copy + Owned> {
  point: P,
  is_start: Bool,
  serial: Int,  // This identifies the span and breaks ties, so `span_end` never decides the order.

  // Where the span ends, which lets a search tell from a start whether it's still open at a later
  // point. Only a start's is ever used. An end or a bound repeats its `point` here, since a P has
  // no default value.
  span_end: P,
}

Endpoint is Ordered

// A *bound* is an Endpoint that's only searched for, and never stored. It poses as a start, with a
// serial that no span can have, since theirs run from 0 up to 2^56.
const before_every_serial = -1
const after_every_serial = Int.max_value()

// The bound that comes between the ends at a point and the starts there.
pub fn Endpoint.before_starts(point: P) -> Endpoint<P> {
  Endpoint { point, is_start: true, serial: before_every_serial, span_end: point }
}

// The bound that comes after all the endpoints at a point.
pub fn Endpoint.after_starts(point: P) -> Endpoint<P> {
  Endpoint { point, is_start: true, serial: after_every_serial, span_end: point }
}

fn Endpoint.level_change(self) -> Int {
  if @is_start { 1 } else { -1 }
}

// Whether this is the start of a span that ends after a point.
pub fn Endpoint.is_start_ending_after(self, point: P) -> Bool { @is_start and point < @span_end }

// Whether this is the start of a span that ends at or after `latest_end`. If that is none, any
// start will do.
fn Endpoint.ends_last(self, latest_end: read P?) -> Bool {
  @is_start and not is_after(latest_end, @span_end)
}

// A tree's totals are kept beside the pointer to its root, so a search can rule a subtree out
// without loading it.
pub type Tree<P: Ordered + Copy + Owned> {
  root: Box<Node<P>>?,
  height: Int,
  pub readonly size: Size,
  last_level: Int,
  lowest_level: Int,
  highest_level: Int,
  latest_end: P?,  // The latest end of the spans that start in this tree, or none if none does.
}
  // These are what keep each index in range, and each sum from overflowing.
  where match root {
    none => size == 0
    some(node) => size == node.size() and node.left.height < height and node.right.height < height
  },
    0 <= height <= size,
    height <= max_height,
    -size <= lowest_level <= last_level <= highest_level <= size,
    lowest_level <= 0 <= highest_level
  // It's balanced, and its totals are never stale.
  claim if @root is some(node) {
    node.height_difference() <= 1
      and @height == max(node.left.height, node.right.height) + 1
      and @last_level == node.right_level() + node.right.last_level
      and @lowest_level == min(node.left.lowest_level, node.right_level() + node.right.lowest_level)
      and @highest_level
        == max(node.left.highest_level, node.right_level() + node.right.highest_level)
  }

type Node<P: Ordered + Copy + Owned> { left: Tree<P>, endpoint: Endpoint<P>, right: Tree<P> }

// The gap that follows the node's own endpoint, which is gap 0 of its right side.
fn Node.right_gap(self) -> Int { @left.size + 1 }

// The level of that gap.
fn Node.right_level(self) -> Int { @left.last_level + @endpoint.level_change() }

fn Node.size(self) -> Int { @right_gap() + @right.size }

fn Node.height_difference(self) -> Int { (@left.height - @right.height).abs() }

// This copies a point, which may allocate. So a change hands each subtree's latest end on, and only
// works it out again where it may have moved.
fn Node.latest_end(self) -> P? {
  claim if @sides_know_ends() { is_latest_end(@items(), result) }

  sides = later(@left.latest_end, @right.latest_end)
  if @endpoint.ends_last(sides) { return @endpoint.span_end }
  sides
}

// The later of two latest ends. None means that there are no spans, so it loses to any point.
fn later<P: Ordered>(a: P?, b: P?) -> read P? {
  if b is some(point) and not is_after(a, point) { return point }
  try a
}

// Whether a latest end is after a point. None means that there are no spans, so it's after no
// point.
fn is_after<P: Ordered>(end: read P?, point: P) -> Bool { end is some(latest) and point < latest }

pub fn Tree.empty() -> Tree<P> {
  claim result.items().is_empty() and result.knows_ends()

  Tree {
    root: none,
    height: 0,
    size: 0,
    last_level: 0,
    lowest_level: 0,
    highest_level: 0,
    latest_end: none,
  }
}

// Makes a tree from a node whose two sides differ in height by at most 1.
fn Tree.of(take latest_end: P?, take node: Box<Node<P>>) -> Tree<P> {
  claim result.items() == (old node).items()
  claim result.size == (old node).size()
  claim if (old node).sides_know_ends() and is_latest_end((old node).items(), old latest_end) {
    result.knows_ends()
  }

  size = Size.of(node.size()) else too_many()
  height = max(node.left.height, node.right.height) + 1
  proof node_is_shallow(node)
  if node.height_difference() > 1 or height > max_height { panic("the tree is balanced") }
  Tree {
    height,
    size,
    last_level: node.right_level() + node.right.last_level,
    lowest_level: min(node.left.lowest_level, node.right_level() + node.right.lowest_level),
    highest_level: max(node.left.highest_level, node.right_level() + node.right.highest_level),
    latest_end,
    root: node,
  }
}

// Returns the endpoint that has `index` others before it.
pub fn Tree.get(self, index: Int) -> read Endpoint<P> {
  require 0 <= index < @size
  claim result == @items()[index]
  decreases @height

  node = @root else panic("the index is less than the tree's size")
  if index < node.left.size { return node.left.get(index) }
  if index == node.left.size { return node.endpoint }
  node.right.get(index - node.right_gap())
}

// Only if every endpoint is an end does the level fall by one for each.
fn Tree.has_starts(self) -> Bool { @last_level > -@size }

// Appends the serial numbers of the starts that lie between two gaps, in order. It skips each
// subtree that has none, so it never walks through a long stretch of ends.
pub fn Tree.collect_starts(self, first: Int, last: Int, edit serials: List<Int>) {
  require first >= 0
  claim serials == old serials + starts_between(@items(), first, last).map(item => item.serial)
  decreases @height

  proof starts_split(self, first, last)
  if last <= 0 or first >= @size or not @has_starts() { return }
  node = @root else return
  middle = node.right_gap()
  node.left.collect_starts(first, last, edit serials)
  if first < middle <= last and node.endpoint.is_start { serials.push(node.endpoint.serial) }
  node.right.collect_starts(max(first - middle, 0), last - middle, edit serials)
}

// Appends the serial numbers of the spans that start before a gap and end after a point, in order.
// It skips each subtree whose spans have all ended by then, so it takes O(log n) time for each.
pub fn Tree.collect_ending_after(self, gap: Int, point: P, edit serials: List<Int>) {
  claim if @knows_ends() {
    serials == old serials + starts_ending_after(@items(), gap, point).map(item => item.serial)
  }

  decreases @height

  proof if @knows_ends() { has_none_ending_after(@items(), @latest_end, gap, point) }
  if gap <= 0 or not is_after(@latest_end, point) { return }
  node = @root else return
  middle = node.right_gap()
  proof starts_ending_after_split(node.left.items(), node.endpoint, node.right.items(), gap, point)
  node.left.collect_ending_after(gap, point, edit serials)
  if middle <= gap and node.endpoint.is_start_ending_after(point) {
    serials.push(node.endpoint.serial)
  }

  node.right.collect_ending_after(gap - middle, point, edit serials)
}

// Counts the endpoints that come before `bound`, which needn't be in the tree.
pub fn Tree.count_before(self, bound: Endpoint<P>) -> Int {
  claim 0 <= result <= @size
  claim if is_ordered(@items()) { is_gap_for(@items(), bound, result) }
  decreases @height

  node = @root else return 0
  if node.endpoint < bound {
    node.right_gap() + node.right.count_before(bound)
  } else {
    node.left.count_before(bound)
  }
}

pub fn Tree.level(self, gap: Int) -> Int {
  require 0 <= gap <= @size
  claim result == level_at(@items(), gap)
  claim -@size <= result <= @size
  decreases @height

  proof levels_split(self)
  node = @root else return 0
  if gap < node.right_gap() { return node.left.level(gap) }
  node.right_level() + node.right.level(gap - node.right_gap())
}

// Returns the highest level among the gaps from `first` to `last`, including both.
pub fn Tree.highest_between(self, first: Int, last: Int) -> Int {
  require 0 <= first <= last <= @size
  claim is_highest_level(@items(), first, last, result)
  claim -@size <= result <= @size
  decreases @height

  proof totals_are_right(self)
  proof levels_split(self)
  node = @root else return 0
  if first == 0 and last == @size { return @highest_level }
  middle = node.right_gap()
  if last < middle { return node.left.highest_between(first, last) }
  on_right = node.right_level() + node.right.highest_between(max(first - middle, 0), last - middle)
  if first >= middle {
    on_right
  } else {
    max(node.left.highest_between(first, middle - 1), on_right)
  }
}

// Finds the first gap at or after `gap` whose level is at most `limit`.
pub fn Tree.next_dip(self, gap: Int, limit: Int) -> Int? {
  require gap >= 0
  claim if result is some(found) { gap <= found <= @size }
  claim if result is some(found) { level_at(@items(), found) <= limit }
  claim every other in gap..(result else @size + 1) { level_at(@items(), other) > limit }
  decreases @height

  proof totals_are_right(self)
  proof levels_split(self)
  if gap > @size or @lowest_level > limit { return none }
  node = @root else return 0
  if @highest_level <= limit { return gap }
  if node.left.next_dip(gap, limit) is some(found) { return found }
  middle = node.right_gap()
  middle + (try node.right.next_dip(max(gap - middle, 0), limit - node.right_level()))
}

// Finds the first gap at or after `gap` whose level is at least `limit`.
pub fn Tree.next_rise(self, gap: Int, limit: Int) -> Int? {
  require gap >= 0
  claim if result is some(found) { gap <= found <= @size }
  claim if result is some(found) { level_at(@items(), found) >= limit }
  claim every other in gap..(result else @size + 1) { level_at(@items(), other) < limit }
  decreases @height

  proof totals_are_right(self)
  proof levels_split(self)
  if gap > @size or @highest_level < limit { return none }
  node = @root else return 0
  if @lowest_level >= limit { return gap }
  if node.left.next_rise(gap, limit) is some(found) { return found }
  middle = node.right_gap()
  middle + (try node.right.next_rise(max(gap - middle, 0), limit - node.right_level()))
}

// Finds the last gap at or before `gap` whose level is at most `limit`.
pub fn Tree.previous_dip(self, gap: Int, limit: Int) -> Int? {
  claim if result is some(found) { 0 <= found <= gap and found <= @size }
  claim if result is some(found) { level_at(@items(), found) <= limit }
  claim every other in (result else -1) + 1..=min(gap, @size) { level_at(@items(), other) > limit }
  decreases @height

  proof totals_are_right(self)
  proof levels_split(self)
  if gap < 0 or @lowest_level > limit { return none }
  node = @root else return 0
  if @highest_level <= limit { return min(gap, @size) }
  middle = node.right_gap()
  if node.right.previous_dip(gap - middle, limit - node.right_level()) is some(found) {
    return middle + found
  }

  node.left.previous_dip(gap, limit)
}

pub fn Tree.insert(edit self, take endpoint: Endpoint<P>) {
  spec before = (old self).items()
  spec gap = (old self).count_before(old endpoint)
  claim @items() == before[..gap] + [old endpoint] + before[gap..]
  claim @size == old @size + 1
  claim if (old self).knows_ends() { @knows_ends() }
  claim old @height <= @height <= old @height + 1
  claim terminates
  claim never panics except ["deep recursion", too_many]
  decreases @height

  // Without the steps about latest ends, this needs the prover's longer search.
  proof if @knows_ends() { latest_end_after_insert(before, @latest_end, gap, endpoint) }
  var Tree { root, latest_end, .. } = @detach()
  if endpoint.ends_last(latest_end) { latest_end = endpoint.span_end }
  var node = (take root) else {
    self = Tree.of(latest_end, Box.of(Node { left: Tree.empty(), endpoint, right: Tree.empty() }))
    return
  }

  prove node.height_difference() <= 1 and node.taller_side() == old @height - 1
  if node.endpoint < endpoint { node.right.insert(endpoint) } else { node.left.insert(endpoint) }

  // A user who relies on these claims for Text points needs this step, though Int points don't.
  prove node.items() == before[..gap] + [old endpoint] + before[gap..]
  prove node.height_difference() <= 2 and old @height - 1 <= node.taller_side() <= old @height
  prove node.height_difference() <= 1 or node.taller_side() == old @height

  // The sides' latest ends are right.
  prove if (old self).knows_ends() { node.sides_know_ends() }

  // So is the one that's handed on.
  prove if (old self).knows_ends() { is_latest_end(node.items(), latest_end) }
  @put_root(latest_end, node)
}

// Removes and returns the endpoint that has `index` others before it.
pub fn Tree.remove(edit self, index: Int) -> Endpoint<P> {
  spec before = (old self).items()
  require 0 <= index < @size
  claim result == before[index] and @items() == before[..index] + before[index + 1..]
  claim @size == old @size - 1
  claim if (old self).knows_ends() { @knows_ends() }
  claim old @height - 1 <= @height <= old @height
  claim terminates
  claim never panics except ["deep recursion", too_many]
  decreases @height

  proof if @knows_ends() { latest_end_after_remove(before, @latest_end, index) }
  var Tree { root, latest_end, .. } = @detach()
  var node = (take root) else panic("the index is less than the tree's size")
  prove node.height_difference() <= 1 and node.taller_side() == old @height - 1
  if index == node.left.size and node.right.size == 0 {
    self = node.left.detach()
    return take node.endpoint
  }

  removed = if index < node.left.size {
    node.left.remove(index)
  } else if index > node.left.size {
    node.right.remove(index - node.right_gap())
  } else {
    successor = node.right.remove(0)
    replace(edit node.endpoint, successor)
  }

  prove node.height_difference() <= 2 and old @height - 2 <= node.taller_side() <= old @height - 1
  prove removed == before[index] and node.items() == before[..index] + before[index + 1..]

  // The sides' latest ends are right.
  prove if (old self).knows_ends() { node.sides_know_ends() }
  if removed.ends_last(latest_end) { latest_end = node.latest_end() }

  // So is the one that's handed on.
  prove if (old self).knows_ends() { is_latest_end(node.items(), latest_end) }
  @put_root(latest_end, node)
  removed
}

// Moves the whole tree out, and leaves an empty one in its place.
//
// Every change takes a tree's parts from what this returns, and then builds a new tree. If it
// edited a Tree's field in place, each user with a claim would have to prove that change again for
// their own points.
inline fn Tree.detach(edit self) -> Tree<P> { replace(edit self, Tree.empty()) }

// Puts back the root that was detached, once one of its sides has gained or lost an endpoint.
inline fn Tree.put_root(edit self, take latest_end: P?, take node: Box<Node<P>>) {
  if node.height_difference() > 2 { panic("one endpoint moves a side's height by at most 1") }
  self = rebalanced(latest_end, node)
}

// Makes a tree from a node whose two sides differ in height by at most 2.
fn rebalanced<P: Ordered + Copy + Owned>(take latest_end: P?, take node: Box<Node<P>>) -> Tree<P> {
  spec taller = (old node).taller_side()
  require node.height_difference() <= 2
  claim never panics except [too_many]
  claim result.items() == (old node).items()
  claim result.size == (old node).size()
  claim if (old node).sides_know_ends() and is_latest_end((old node).items(), old latest_end) {
    result.knows_ends()
  }

  claim taller <= result.height <= taller + 1
  claim if (old node).height_difference() <= 1 { result.height == taller + 1 }

  if node.left.height > node.right.height + 1 {
    var child = node.left.detach().root else panic("the taller side isn't empty")
    if child.right.height > child.left.height {
      grandchild = child.right.detach().root else panic("the taller side isn't empty")
      child = rotate_left(child, grandchild)
    }

    return Tree.of(latest_end, rotate_right(node, child))
  }

  if node.right.height > node.left.height + 1 {
    var child = node.right.detach().root else panic("the taller side isn't empty")
    if child.left.height > child.right.height {
      grandchild = child.left.detach().root else panic("the taller side isn't empty")
      child = rotate_right(child, grandchild)
    }

    return Tree.of(latest_end, rotate_left(node, child))
  }

  Tree.of(latest_end, node)
}

// Lifts `child`, which was taken from the right of `parent`, above it.
inline fn rotate_left<P: Ordered + Copy + Owned>(
  take parent: Box<Node<P>>,
  take child: Box<Node<P>>,
) -> Box<Node<P>> {
  parent.right = child.left.detach()
  child.left = Tree.of(parent.latest_end(), parent)
  child
}

// Lifts `child`, which was taken from the left of `parent`, above it.
inline fn rotate_right<P: Ordered + Copy + Owned>(
  take parent: Box<Node<P>>,
  take child: Box<Node<P>>,
) -> Box<Node<P>> {
  parent.left = child.right.detach()
  child.right = Tree.of(parent.latest_end(), parent)
  child
}

// The claims above are written in terms of these definitions, which are never compiled.

// The tree's endpoints, from left to right.
pub spec fn Tree.items(self) -> [Endpoint<P>] {
  claim result.size == @size

  node = @root else return []
  node.left.items() + [node.endpoint] + node.right.items()
}

spec fn Node.taller_side(self) -> Int { max(@left.height, @right.height) }

spec fn Node.items(self) -> [Endpoint<P>] { @left.items() + [@endpoint] + @right.items() }

// Whether each subtree's `latest_end` is right. That's about the points, so it can't be one of
// Tree's own claims, for the reason at the top of clusters.stet.
pub spec fn Tree.knows_ends(self) -> Bool {
  is_latest_end(@items(), @latest_end) and match @root {
    none => true
    some(node) => node.left.knows_ends() and node.right.knows_ends()
  }
}

spec fn Node.sides_know_ends(self) -> Bool { @left.knows_ends() and @right.knows_ends() }

spec fn is_latest_end<P: Ordered + Copy + Owned>(items: [Endpoint<P>], latest_end: P?) -> Bool {
  opaque

  match latest_end {
    none => every item in items { not item.is_start }
    some(end) => (any item in items { item.is_start and item.span_end == end })
      and every item in items { not item.is_start_ending_after(end) }
  }
}

pub spec fn is_ordered<P: Ordered + Copy + Owned>(items: [Endpoint<P>]) -> Bool {
  every j in 0..items.size {
    every i in 0..j { items[i] < items[j] }
  }
}

// Whether this is the gap where `bound` belongs.
pub spec fn is_gap_for<P: Ordered + Copy + Owned>(
  items: [Endpoint<P>],
  bound: Endpoint<P>,
  gap: Int,
) -> Bool {
  0 <= gap <= items.size and every i in 0..items.size { (items[i] < bound) == (i < gap) }
}

// The starts that lie between two gaps, either of which may be out of range.
pub spec fn starts_between<P: Ordered + Copy + Owned>(
  items: [Endpoint<P>],
  first: Int,
  last: Int,
) -> [Endpoint<P>] {
  opaque

  (from, to) = (max(first, 0), min(last, items.size))
  if from < to { items[from..to].filter(item => item.is_start) } else { [] }
}

// The starts before a gap, which may be out of range, of the spans that end after a point.
pub spec fn starts_ending_after<P: Ordered + Copy + Owned>(
  items: [Endpoint<P>],
  gap: Int,
  point: P,
) -> [Endpoint<P>] {
  opaque

  items[..min(max(gap, 0), items.size)].filter(item => item.is_start_ending_after(point))
}

pub spec fn level_at<P: Ordered + Copy + Owned>(items: [Endpoint<P>], gap: Int) -> Int {
  opaque

  require 0 <= gap <= items.size

  items[..gap].sum(item => if item.is_start { 1 } else { -1 })
}

// Whether a level is the highest among the gaps from `first` to `last`, including both.
pub spec fn is_highest_level<P: Ordered + Copy + Owned>(
  items: [Endpoint<P>],
  first: Int,
  last: Int,
  level: Int,
) -> Bool {
  require 0 <= first, last <= items.size

  (every gap in first..=last { level_at(items, gap) <= level })
    and any gap in first..=last { level_at(items, gap) == level }
}
