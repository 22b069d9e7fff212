// Why the bits that spell a tree are read as that tree.

part of shape

pub proof fn reads_back(bits: [u8], size: u16, tree: Outline) {
  require spells(bits, 0, tree), tree.size() == size
  claim Shape.of(bits, size) is some(shape) and shape.outline(shape.root()) == tree

  spelled_is_subtree(bits, 0, tree)
  if Shape.of(bits, size) is some(shape) { subtree_reads_back(shape, shape.root(), tree) }
}

proof fn spelled_is_subtree(bits: [u8], at: Int, tree: Outline) {
  require spells(bits, at, tree)
  claim is_subtree(bits, at, at + 2 * tree.size() - 1)

  if tree is :choice(earlier, later) {
    spelled_is_subtree(bits, at + 1, earlier)
    spelled_is_subtree(bits, at + 2 * earlier.size(), later)
  }
}

proof fn subtree_has_one_end(bits: [u8], from: Int, to: Int, other: Int) {
  require is_subtree(bits, from, to), is_subtree(bits, from, other)
  claim to == other
}

proof fn subtree_reads_back(shape: Shape, node: Node, tree: Outline) {
  require shape.has(node), spells(shape.bits, node.at, tree), tree.size() == node.end - node.first
  claim shape.outline(node) == tree

  if tree is :choice(earlier, later) {
    split = shape.split(node)
    spelled_is_subtree(shape.bits, node.at + 1, earlier)
    subtree_has_one_end(
      shape.bits,
      node.at + 1,
      node.at + 2 * earlier.size(),
      node.at + 2 * (split - node.first),
    )
    subtree_reads_back(shape, shape.child(node, :earlier), earlier)
    subtree_reads_back(shape, shape.child(node, :later), later)
  }
}
