// A place in a tree, which moves down a side or back up.
//
// It keeps no history, since a tree can be as deep as its list is long. Backing up follows the one
// path from the root again, and stops a step short.

must not panic

import ./shape { Node, Shape, Side }
import ./types { Fork }

pub type Cursor { pub readonly shape: Shape, pub readonly node: Node }
  claim @shape.has(@node) and leads_to(@shape, @shape.root(), @node)

pub fn Cursor.new(take shape: Shape) -> Cursor {
  claim identical(result.shape, shape) and result.is_at_root()

  Cursor { shape, node: shape.root() }
}

pub fn Cursor.is_at_root(self) -> Bool { @node == @shape.root() }

pub fn Cursor.go(edit self, side: Side) {
  proved require @node.is_fork()
  claim identical(@shape, old @shape) and @node == @shape.child(old @node, side)
  claim not @is_at_root() and @came_from(old @node)

  proof one_step_further(@shape, @shape.root(), @node, side)
  @node = @shape.child(@node, side)
}

pub fn Cursor.back_up(edit self) {
  proved require not @is_at_root()
  claim identical(@shape, old @shape) and (old self).came_from(@node)
  claim terminates

  var above = @shape.root()
  loop {
    invariant @shape.has(above) and above != @node
    invariant leads_to(@shape, @shape.root(), above) and leads_to(@shape, above, @node)
    invariant last_fork(@shape, above, @node) == last_fork(@shape, @shape.root(), @node)
    decreases above.end - above.first

    next = step_toward(@shape, above, @node)
    if next == @node { break }
    proof one_step_further(@shape, @shape.root(), above, :earlier)
    proof one_step_further(@shape, @shape.root(), above, :later)
    above = next
  }

  @node = above
}

fn step_toward(shape: Shape, fork: Node, target: Node) -> Node {
  proved require shape.has(fork) and fork.is_fork()
  claim result
    == shape.child(fork, if target.first < shape.split(fork) { :earlier } else { :later })

  split = shape.split(fork)
  fork.side(split, if target.first < split { :earlier } else { :later })
}

pub spec fn Cursor.came_from(self, fork: Node) -> Bool {
  fork == last_fork(@shape, @shape.root(), @node)
}

// Whether some presses lead from one node to another.
spec fn leads_to(shape: Shape, from: Node, to: Node) -> Bool {
  claim if result { from.first <= to.first and to.end <= from.end }
  decreases max(from.end - from.first, 0)

  if from == to { return true }
  shape.has(from) and from.is_fork() and leads_to(shape, step_toward(shape, from, to), to)
}

// The node just before `to` on that path.
spec fn last_fork(shape: Shape, from: Node, to: Node) -> Node {
  decreases max(from.end - from.first, 0)

  if not (shape.has(from) and from.is_fork()) { return from }
  next = step_toward(shape, from, to)
  if next == to { from } else { last_fork(shape, next, to) }
}

proof fn one_step_further(shape: Shape, from: Node, fork: Node, side: Side) {
  require shape.has(fork), fork.is_fork(), leads_to(shape, from, fork)
  claim leads_to(shape, from, shape.child(fork, side))
  claim last_fork(shape, from, shape.child(fork, side)) == fork
  decreases max(from.end - from.first, 0)

  if from != fork {
    one_step_further(shape, step_toward(shape, from, fork), fork, side)
  }
}

// A cursor only ever stops at the forks of its shape's outline.
pub proof fn is_at_outlined_fork(cursor: Cursor, fork: Fork) {
  require cursor.node.is_fork(), fork == fork_at(cursor.shape, cursor.node)
  claim cursor.shape.outline(cursor.shape.root()).has_fork(fork, 0)

  leads_to_outlined_fork(cursor.shape, cursor.shape.root(), cursor.node)
}

pub spec fn fork_at(shape: Shape, node: Node) -> Fork {
  require shape.has(node), node.is_fork()

  Fork { first: node.first, split: shape.split(node), end: node.end }
}

proof fn leads_to_outlined_fork(shape: Shape, from: Node, to: Node) {
  require shape.has(to), to.is_fork(), leads_to(shape, from, to)
  claim shape.outline(from).has_fork(fork_at(shape, to), from.first)
  decreases max(from.end - from.first, 0)

  if from != to {
    leads_to_outlined_fork(shape, step_toward(shape, from, to), to)
  }
}
