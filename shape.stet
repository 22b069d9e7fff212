// A tree's shape as bits, and how to move around in them.
//
// A phrase is a 0. A fork is a 1, then its earlier side, and then its later side. So n phrases take
// 2n - 1 bits, and a fork's later side is found by skipping its earlier one.

must not panic

part proofs/spelled_shape

import cursor/low_bits
import ./outline { Outline }

pub type Side = earlier | later

// The subtree that starts at bit `at`, and holds the phrases at first..end.
pub data Node { at: Size, first: Size, end: Size }

pub fn Node.is_fork(self) -> Bool { @end - @first > 1 }

pub type Shape { bits: [u8], pub readonly size: u16 }
  claim is_subtree(@bits, 0, 2 * @size - 1)

// Returns none unless the bits start with a tree of `size` phrases.
pub fn Shape.of(bits: [u8], size: u16) -> Shape? {
  claim (result is not none) == is_subtree(bits, 0, 2 * size - 1)
  claim if result is some(shape) { shape.size == size }

  if skip_subtree(bits, 0) is some(to) and to == 2 * Int(size) - 1 {
    Shape { bits, size }
  } else {
    none
  }
}

pub fn Shape.root(self) -> Node {
  claim @has(result)

  Node { at: 0, first: 0, end: @size }
}

// Returns the position of the first phrase on a fork's later side.
pub fn Shape.split(self, fork: Node) -> Size {
  proved require @has(fork) and fork.is_fork()
  claim fork.first < result < fork.end
  claim @has(fork.side(result, :earlier)) and @has(fork.side(result, :later))

  // The fork's bit raises the height, and it's back down before the subtree's last bit. So the
  // earlier side ends in between.
  prove height(@bits, fork.at + 1) == height(@bits, fork.at) + 1
  prove height(@bits, fork.at + 2 * (fork.end - fork.first) - 2) == height(@bits, fork.at)
  later_at = skip_subtree(@bits, fork.at + 1) else never
  fork.first + (later_at - fork.at) / 2
}

pub fn Shape.child(self, fork: Node, side: Side) -> Node {
  proved require @has(fork) and fork.is_fork()
  claim @has(result)

  fork.side(@split(fork), side)
}

// Like `Shape.child`, for a caller that already has the split.
pub fn Node.side(self, split: Size, side: Side) -> Node {
  proved require @first < split < @end and @at + 2 * (@end - @first) <= 1 << 56

  match side {
    :earlier => Node { at: @at + 1, first: @first, end: split }
    :later => Node { at: @at + 2 * (split - @first), first: split, end: @end }
  }
}

// Returns where the subtree that starts at `from` ends, or none if the bits run out first.
fn skip_subtree(bits: [u8], from: Size) -> Size? {
  claim if result is some(to) {
    is_subtree(bits, from, to)
  } else {
    stays_open(bits, from, 8 * bits.size + 1)
  }

  var at = from, unfinished = 1
  while at < 8 * bits.size {
    invariant from <= at and 1 <= unfinished <= at - from + 1
    invariant unfinished == height(bits, at) - height(bits, from) + 1

    byte = bits[at / 8]
    if at % 8 == 0 and unfinished + strides[byte].lowest > 0 {
      proof stride_is_right(bits, at / 8)
      unfinished += strides[byte].rise
      at += 8
    } else {
      unfinished += rise_of(byte, at % 8)
      at += 1
      if unfinished == 0 { return at }
    }
  }

  none
}

type BitInByte = Int where 0 <= it < 8

// A fork leaves one more subtree to be read, and a phrase leaves one fewer.
fn rise_of(byte: u8, bit: BitInByte) -> i8 {
  if (byte >> bit) & 1 == 1 { 1 } else { -1 }
}

// The sum of a byte's rises, and the lowest that it gets along the way.
data Stride { rise: i8, lowest: i8 }

const strides = all_strides()

fn all_strides() -> [Stride; 256] {
  var all = [Stride { rise: 0, lowest: 0 }; 256]
  for byte in 0..256 { all[byte] = stride_of(u8(byte)) }
  all
}

fn stride_of(byte: u8) -> Stride {
  var rise = i8(0), lowest = i8(0)
  for bit in 0..8 {
    rise += rise_of(byte, bit)
    lowest = min(lowest, rise)
  }

  Stride { rise, lowest }
}

// How many more forks than phrases there are before bit `at`.
spec fn height(bits: [u8], at: Int) -> Int {
  claim if 0 <= at <= 8 * bits.size { (result + at) % 2 == 0 }

  if at <= 0 or at > 8 * bits.size { return 0 }
  height(bits, at - 1) + rise_of(bits[(at - 1) / 8], (at - 1) % 8)
}

// The subtree that starts at `from` doesn't end before `to`.
spec fn stays_open(bits: [u8], from: Int, to: Int) -> Bool {
  every at in from..to { height(bits, at) >= height(bits, from) }
}

spec fn is_subtree(bits: [u8], from: Int, to: Int) -> Bool {
  0 <= from < to <= 8 * bits.size
    and stays_open(bits, from, to)
    and height(bits, to) == height(bits, from) - 1
}

// Whether the node's bits are a whole subtree, with as many phrases as the node says.
pub spec fn Shape.has(self, node: Node) -> Bool {
  node.first < node.end <= @size
    and is_subtree(@bits, node.at, node.at + 2 * (node.end - node.first) - 1)
}

// The tree that a player finds by making choices from this node.
pub spec fn Shape.outline(self, node: Node) -> Outline {
  claim if @has(node) { result.size() == node.end - node.first }
  decreases max(node.end - node.first, 0)

  if not (@has(node) and node.is_fork()) { return :phrase }
  :choice(@outline(@child(node, :earlier)), @outline(@child(node, :later)))
}

// Whether this tree is written at bit `at`, as the top of this file describes.
pub spec fn spells(bits: [u8], at: Int, tree: Outline) -> Bool {
  0 <= at < 8 * bits.size and match tree {
    :phrase => low_bits.bit_at(bits, at) == 0
    :choice(earlier, later) => {
      low_bits.bit_at(bits, at) == 1
        and spells(bits, at + 1, earlier)
        and spells(bits, at + 2 * earlier.size(), later)
    }
  }
}

proof fn stride_is_right(bits: [u8], index: Int) {
  require 0 <= index < bits.size
  claim height(bits, 8 * index + 8) == height(bits, 8 * index) + strides[bits[index]].rise
  claim every at in 8 * index..=8 * index + 8 {
    height(bits, at) >= height(bits, 8 * index) + strides[bits[index]].lowest
  }

  table_is_right(bits[index])
  prove every at in 8 * index..=8 * index + 8 {
    height(bits, at) == height(bits, 8 * index) + rise_before(bits[index], at - 8 * index)
  }
}

spec fn rise_before(byte: u8, bit: Int) -> Int {
  if 1 <= bit <= 8 { rise_before(byte, bit - 1) + rise_of(byte, bit - 1) } else { 0 }
}

proof fn table_is_right(byte: u8) {
  claim strides[byte].rise == rise_before(byte, 8)
  claim every bit in 0..=8 { strides[byte].lowest <= rise_before(byte, bit) }
}
