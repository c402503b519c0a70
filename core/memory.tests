test "memory keeps its bytes as it grows, and stops at its end" {
  end: Address = 100 + first_words + growth_words * 2
  var memory = Memory.new(100, end)
  memory.bytes[5] = 7
  for wanted in [100 + first_words + 1, 200, end - 1, end] {
    memory.extend_to(wanted)
    expect offset(wanted) <= memory.bytes.size <= offset(end)
    expect memory.bytes[5] == 7 and memory.bytes[offset(wanted) - 1] == 0
  }
}

test "memory with a very large nursery never has to move" {
  start: Address = 3 << 20
  memory = Memory.new(start, start + first_words * 2)
  expect memory.bytes.size == offset(start + first_words * 2)
}

test "tags read back, are found and are unmarked as a plain list of them would be" (
  writes: List<(u8, u8)>,
  start: u8,
  end: u8,
) {
  var memory = Memory.new(0, 256), tags = List.filled(256, untagged)
  for (word, tag) in writes {
    memory.set_tag(word, tag % 4)
    tags[word] = tag % 4
  }

  first = List
    .filled_by(256, word => u32(word))
    .first_where(word => start <= word < end and tags[word] == linking)
  expect memory.find_linking(start, end) == first
  for word, tag in tags { expect memory.tag(u32(word)) == tag }

  memory.unmark(0, 256)
  for word, tag in tags {
    expect memory.tag(u32(word)) == if tag == marked { linking } else { tag }
  }
}

test "a stretch is unmarked up to its first linking tag, and no other tag changes" (
  writes: List<(u8, u8)>,
  start: u8,
  length: u8,
) {
  var memory = Memory.new(0, 512), tags = List.filled(512, marked)
  for (word, tag) in writes { tags[word] = tag % 4 }
  for word, tag in tags { memory.set_tag(u32(word), tag) }

  end = u32(start) + u32(length) + 1
  var stop = u32(start)
  while stop < end and stop / 32 == start / 32 and tags[stop] != linking {
    if tags[stop] == marked { tags[stop] = linking }
    stop += 1
  }

  expect memory.unmark_stretch(start, end) == stop
  for word, tag in tags { expect memory.tag(u32(word)) == tag }
}
