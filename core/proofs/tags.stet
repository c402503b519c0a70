// Why the bit tricks on a group of 32 tags do what they would to each tag by itself.

part of memory

proof fn writing_a_tag(group: u64, place: Int, tag: u64) {
  require 0 <= place < 32

  spec written = (group & ~(u64(3) <<% (place * 2))) | (tag <<% (place * 2))
  claim every other in 0..32 {
    tag > 3 or tag_in(written, other) == if other == place { tag } else { tag_in(group, other) }
  } by bits
}

proof fn unmarking_a_group(group: u64) {
  claim every place in 0..32 {
    tag_in(group & ~((group >> 1) & low_bits), place)
      == if tag_in(group, place) == marked { linking } else { tag_in(group, place) }
  } by bits
}

proof fn finding_a_tag(group: u64, first: Int) {
  require 0 <= first < 32

  spec bits = (group >> 1) & ~group & (low_bits <<% (first * 2))
  spec found = bits.trailing_zeros() / 2
  claim if bits == 0 {
    found == 32
  } else {
    first <= found < 32 and tag_in(group, found) == linking
  } by bits

  claim every place in 0..32 {
    if first <= place < found { tag_in(group, place) != linking }
  } by bits
}

proof fn unmarking_some(group: u64, first: Int, last: Int) {
  require 0 <= first <= last < 32

  spec passed = (low_bits <<% (first * 2)) & (low_bits >> (62 - last * 2))
  claim every place in 0..32 {
    tag_in(group & ~((group >> 1) & passed), place)
      == if first <= place <= last and tag_in(group, place) == marked {
        linking
      } else {
        tag_in(group, place)
      }
  } by bits
}
