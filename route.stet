// The presses that reach one phrase, for a player to learn by heart.

must not panic

import ./shape { Node, Shape }
import ./tree { Tree }
import ./types { Input }

// It works out one press at a time, so it has a fixed size however deep the tree is.
pub type Route { shape: Shape, node: Node, position: Size }
  claim @shape.has(@node) and @node.first <= @position < @node.end

// Starts at the first prompt, and ends where this phrase is ready to be confirmed.
pub fn Route.new(take tree: Tree, position: Size) -> Route {
  require position < tree.size()
  claim result.remaining() == tree.outline().route_to(position)
  claim never allocates

  Route { shape: tree.shape, node: tree.shape.root(), position }
}

pub Route is Iterator {
  fn next(edit self) -> Input? {
    claim if result is some(input) {
      (old self).remaining() == [input] + @remaining()
    } else {
      (old self).remaining() == []
    }

    claim never allocates
    claim terminates

    if not @node.is_fork() { return none }
    split = @shape.split(@node)
    is_earlier = @position < split
    @node = @node.side(split, if is_earlier { :earlier } else { :later })
    if is_earlier { :earlier } else { :later }
  }
}

// The presses that are still to come.
pub spec fn Route.remaining(self) -> [Input] {
  @shape.outline(@node).route_to(@position - @node.first)
}
