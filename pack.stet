// Writes a tree in the format that layout.stet describes.

import crc
import ./labels
import ./layout { Header }
import ./outline { Outline }
import ./search { Fork }

pub fn pack(texts: [Str], forks: [Fork]) -> List<u8> {
  spec plan = Outline.from_forks(forks)
  proved require plan.has_forks(forks, 0) and plan.size() == texts.size

  proof outline.forks_are_in_range(plan, forks, 0)
  proof outline.splits_differ(plan, forks, 0)
  label_sizes = labels.label_sizes(texts, forks)
  header = Header {
    size: u16(texts.size),
    end_width: u64(texts.sum(text => text.size)).bit_width(),
    label_width: u64(label_sizes.max() else panic("a tree has a phrase")).bit_width(),
  }

  // What comes before a fork is the forks that were listed before it, and the phrases before its
  // own.
  var shape = List.filled(header.shape_size(), u8(0))
  for forks_before, fork in forks { write_field(edit shape, forks_before + fork.first, 1) }

  var entries = List.filled(header.entries_size(), u8(0)), text_end: Size = 0
  for position, text in texts {
    text_end += text.size
    write_field(edit entries, header.text_end_at(u16(position)), text_end)
    write_field(edit entries, header.label_size_at(u16(position)), label_sizes[position])
  }

  var bytes = List<u8>()
  header.write(edit bytes)
  bytes.append(shape)
  bytes.append(entries)
  for text in texts { bytes.extend(text) }
  bytes.put_le32(crc.crc32(0, bytes))
  bytes
}

// Stores a number at bit `at`, in a field that's all zeros.
fn write_field(edit bytes: [u8], at: Size, value: Size) {
  var rest = u64(value) << (at % 8), index = at / 8
  while rest != 0 {
    bytes[index] |= u8.wrap(rest)
    rest >>= 8
    index += 1
  }
}
