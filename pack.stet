// Writes a tree in the format that layout.stet describes.

part proofs/fields, proofs/fork_bits

import crc
import cursor/low_bits { bit_at, number_at }
import ./labels
import ./layout { BitWidth, Header }
import ./outline { Outline }
import ./shape
import ./tree { Tree }
import ./types { Fork, max_phrases }

pub fn pack(texts: [Str], forks: [Fork]) -> List<u8> {
  spec plan = Outline.from_forks(forks)
  proved require plan.has_forks(forks, 0)
    and plan.size() == texts.size
    and texts.size <= max_phrases
  claim Tree.open(result) returns opened
    and opened.outline() == plan
    and opened.has_texts(texts, labels.label_sizes(texts, forks))
    and has_clear_labels(opened)

  proof outline.forks_are_in_range(plan, forks, 0)
  proof outline.splits_differ(plan, forks, 0)
  label_sizes = labels.label_sizes(texts, forks)
  header = header_for(texts, label_sizes)
  bits = pack_shape(header, forks)
  entries = pack_entries(header, texts, label_sizes)
  bytes = join_parts(header, bits, entries, texts)
  proof tree.opens(bytes, header, bits, entries, plan, texts, label_sizes)
  proof if Tree.open(bytes) returns opened { labels_are_clear(opened, texts, label_sizes, forks) }
  bytes
}

fn join_parts(header: Header, bits: [u8], entries: [u8], texts: [Str]) -> List<u8> {
  claim tree.has_parts(result, header, bits, entries, layout.joined(texts))

  var bytes = List<u8>()
  header.write(edit bytes)
  bytes.extend(bits)
  bytes.extend(entries)
  spec before_text = bytes
  for position, text in texts {
    invariant bytes == before_text + layout.joined(texts[..position])

    bytes.extend(text)
  }

  bytes.put_le32(crc.crc32(0, bytes))
  bytes
}

// Its fields are just wide enough.
fn header_for(texts: [Str], label_sizes: [Size]) -> Header {
  proved require 1 <= texts.size <= max_phrases and label_sizes.size == texts.size
  claim has_room(result, texts, label_sizes)

  text_size = u64(total_size(texts))
  longest_label = u64(label_sizes.max() else panic("a tree has a phrase"))
  Header {
    size: u16(texts.size),
    end_width: text_size.bit_width(),
    label_width: longest_label.bit_width(),
  }
}

fn total_size(texts: [Str]) -> Size {
  claim result == texts.sum(text => text.size)

  var total: Size = 0
  for text in texts {
    total = Size.of(Int(total) + text.size) else more_text_than_memory()
  }

  total
}

// That would take 2^56 bytes, but a proof can't know how large a machine is.
pub fn more_text_than_memory() -> never { panic("the phrases have more text than fits in memory") }

spec fn has_room(header: Header, texts: [Str], label_sizes: [Size]) -> Bool {
  header.size == texts.size
    and header.size == label_sizes.size
    and texts.sum(text => text.size) < 1 << header.end_width
    and every size in label_sizes { size < 1 << header.label_width }
}

fn pack_shape(header: Header, forks: [Fork]) -> List<u8> {
  spec plan = Outline.from_forks(forks)
  proved require plan.has_forks(forks, 0) and plan.size() == header.size
  claim result.size == header.shape_size() and shape.spells(result, 0, plan)

  // What comes before a fork is the forks that were listed before it, and the phrases before its
  // own.
  var bits = List.filled(header.shape_size(), u8(0))
  proof outline.forks_are_in_range(plan, forks, 0)
  for forks_before, fork in forks {
    invariant every at in 0..8 * bits.size {
      (bit_at(bits, at) == 1) == is_fork_bit(forks[..forks_before], at)
    }

    write_bit(edit bits, forks_before + fork.first, 1)
  }

  proof fork_bits_spell(bits, 0, plan, forks, 0)
  bits
}

fn pack_entries(header: Header, texts: [Str], label_sizes: [Size]) -> List<u8> {
  proved require has_room(header, texts, label_sizes)
  claim header.has_entries(result, texts, label_sizes)

  var entries = List.filled(header.entries_size(), u8(0)), text_end: Size = 0
  for position, text in texts {
    invariant entries.size == header.entries_size()
      and text_end == layout.text_before(texts, position)
    invariant is_blank_from(entries, header.text_end_at(u16(position)))
    invariant every done in 0..position {
      header.has_entry(entries, u16(done), layout.text_before(texts, done + 1), label_sizes[done])
    }

    spec before = entries
    text_end += text.size
    prove text_end <= texts.sum(each => each.size)
    write_entry(edit entries, header, u16(position), text_end, label_sizes[position])
    prove every done in 0..position {
      header.has_entry(entries, u16(done), layout.text_before(texts, done + 1), label_sizes[done])
    } by {
      entry_is_kept(header, before, entries, u16(done), u16(position))
    }
  }

  entries
}

fn write_entry(
  edit entries: [u8],
  header: Header,
  position: u16,
  text_end: Size,
  label_size: Size,
) {
  proved require position < header.size and entries.size == header.entries_size()
  proved require text_end < 1 << header.end_width and label_size < 1 << header.label_width
  proved require is_blank_from(entries, header.text_end_at(position))
  claim header.has_entry(entries, position, text_end, label_size)
  claim agree_before(old entries, entries, header.text_end_at(position))
  claim is_blank_from(entries, header.text_end_at(position + 1))

  write_field(edit entries, header.text_end_at(position), header.end_width, text_end)
  write_field(edit entries, header.label_size_at(position), header.label_width, label_size)
}

// Stores a number at bit `at`, where nothing has been written yet.
fn write_field(edit bytes: [u8], at: Size, width: BitWidth, value: Size) {
  proved require at + width <= 8 * bytes.size and value < 1 << width and is_blank_from(bytes, at)
  claim number_at(bytes, at, width) == value
  claim agree_before(old bytes, bytes, at) and is_blank_from(bytes, at + width)

  for bit in 0..width {
    invariant agree_before(old bytes, bytes, at) and is_blank_from(bytes, at + bit)

    write_bit(edit bytes, at + bit, bit_of(value, bit))
  }

  proof bits_make_number(bytes, at, width, value, 0)
}

fn bit_of(value: Size, bit: BitWidth) -> Bit { u8((value >> bit) & 1) }

type Bit = u8 where it <= 1

// It can set a bit, but not clear one.
fn write_bit(edit bytes: [u8], at: Size, bit: Bit) {
  claim bit_at(bytes, at) == max(bit_at(old bytes, at), Int(bit))
  claim every other in 0..8 * bytes.size {
    other == at or bit_at(bytes, other) == bit_at(old bytes, other)
  }

  bytes[at / 8] |= bit << (at % 8)
  prove every other in 0..8 * bytes.size {
    other == at or bit_at(bytes, other) == bit_at(old bytes, other)
  } by {
    other_bit_is_kept((old bytes)[at / 8], bit, at % 8, other % 8)
  }
}

// At each of the tree's forks, the label is a whole phrase, or else no phrase on the earlier side
// seems to start with it.
pub spec fn has_clear_labels(opened: Tree) -> Bool {
  every fork: Fork {
    if opened.outline().has_fork(fork, 0) { has_clear_label(opened, fork) }
  }
}

spec fn has_clear_label(opened: Tree, fork: Fork) -> Bool {
  if fork.split >= opened.size() { return false }
  label = opened.label(fork.split)
  label == opened.phrase(fork.split) or every position in fork.first..fork.split {
    not labels.seems_to_start_with(opened.phrase(position), label)
  }
}

proof fn labels_are_clear(opened: Tree, texts: [Str], label_sizes: [Size], forks: [Fork]) {
  require opened.has_texts(texts, label_sizes), opened.outline().has_forks(forks, 0)
  require every fork in forks {
    fork.split < texts.size and labels.is_label(label_sizes[fork.split], fork, texts)
  }

  claim has_clear_labels(opened)

  prove every fork in forks { has_clear_label(opened, fork) }

  prove every fork: Fork {
    if opened.outline().has_fork(fork, 0) { forks.has(fork) }
  } by {
    outline.fork_is_listed(opened.outline(), forks, 0, fork)
  }
}
