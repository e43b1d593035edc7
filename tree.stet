// A balanced (AVL) tree that keeps the endpoints of spans in order.

// One end of a span. Endpoints are ordered by their fields, so at any one point the ends come
// before the starts, which is what keeps spans that merely touch apart. The serial number
// identifies the span, and breaks ties.
pub data Endpoint<P: Ordered + Owned> { point: P, is_start: Bool, serial: Int }

Endpoint is Ordered

// A tree's totals are kept beside the pointer to its root, so a search can rule a subtree out
// without loading it.
pub type Tree<P: Ordered + Owned> { root: Box<Node<P>>?, height: Int, pub readonly size: Int }

type Node<P: Ordered + Owned> { left: Tree<P>, endpoint: Endpoint<P>, right: Tree<P> }

pub fn Tree.empty() -> Tree<P> { Tree { root: none, height: 0, size: 0 } }

// Makes a tree from a node whose two sides differ in height by at most 1.
fn Tree.of(take node: Box<Node<P>>) -> Tree<P> {
  height = max(node.left.height, node.right.height) + 1
  size = node.left.size + 1 + node.right.size
  Tree { root: node, height, size }
}

// Returns the endpoint that has `index` others before it.
pub fn Tree.get(self, index: Int) -> read Endpoint<P> {
  node = @root else panic("the index is less than the tree's size")
  if index < node.left.size { return node.left.get(index) }
  if index == node.left.size { return node.endpoint }
  node.right.get(index - node.left.size - 1)
}

// Counts the endpoints that come before `bound`, which needn't be in the tree.
pub fn Tree.count_before(self, bound: Endpoint<P>) -> Int {
  node = @root else return 0
  if node.endpoint < bound {
    node.left.size + 1 + node.right.count_before(bound)
  } else {
    node.left.count_before(bound)
  }
}

pub fn Tree.insert(edit self, take endpoint: Endpoint<P>) {
  var node = @take_root() else {
    self = Tree.of(Box.of(Node { left: Tree.empty(), endpoint, right: Tree.empty() }))
    return
  }

  if node.endpoint < endpoint { node.right.insert(endpoint) } else { node.left.insert(endpoint) }
  self = rebalanced(node)
}

// Removes and returns the endpoint that has `index` others before it.
pub fn Tree.remove(edit self, index: Int) -> Endpoint<P> {
  var node = @take_root() else panic("the index is less than the tree's size")
  if index == node.left.size and node.right.size == 0 {
    self = node.left.take_all()
    return take node.endpoint
  }

  removed = if index < node.left.size {
    node.left.remove(index)
  } else if index > node.left.size {
    node.right.remove(index - node.left.size - 1)
  } else {
    successor = node.right.remove(0)
    replace(edit node.endpoint, successor)
  }

  self = rebalanced(node)
  removed
}

fn Tree.take_all(edit self) -> Tree<P> { replace(edit self, Tree.empty()) }

fn Tree.take_root(edit self) -> Box<Node<P>>? { @take_all().root }

// Makes a tree from a node whose two sides differ in height by at most 2.
fn rebalanced<P: Ordered + Owned>(take node: Box<Node<P>>) -> Tree<P> {
  if node.left.height > node.right.height + 1 {
    var child = node.left.take_root() else panic("the taller side isn't empty")
    if child.right.height > child.left.height {
      grandchild = child.right.take_root() else panic("the taller side isn't empty")
      child = rotate_left(child, grandchild)
    }

    return Tree.of(rotate_right(node, child))
  }

  if node.right.height > node.left.height + 1 {
    var child = node.right.take_root() else panic("the taller side isn't empty")
    if child.left.height > child.right.height {
      grandchild = child.left.take_root() else panic("the taller side isn't empty")
      child = rotate_right(child, grandchild)
    }

    return Tree.of(rotate_left(node, child))
  }

  Tree.of(node)
}

// Lifts `child`, which was taken from the right of `parent`, above it.
fn rotate_left<P: Ordered + Owned>(
  take parent: Box<Node<P>>,
  take child: Box<Node<P>>,
) -> Box<Node<P>> {
  parent.right = child.left.take_all()
  child.left = Tree.of(parent)
  child
}

// Lifts `child`, which was taken from the left of `parent`, above it.
fn rotate_right<P: Ordered + Owned>(
  take parent: Box<Node<P>>,
  take child: Box<Node<P>>,
) -> Box<Node<P>> {
  parent.left = child.right.take_all()
  child.right = Tree.of(parent)
  child
}
