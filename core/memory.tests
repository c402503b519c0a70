test "memory keeps its bytes as it grows, and stops at its end" {
  end: Address = 100 + first_words + growth_words * 2
  var memory = Memory.new(100, end)
  memory.bytes[5] = 7
  for wanted in [100 + first_words + 1, 200, end - 1, end] {
    memory.extend_to(wanted)
    expect offset(wanted) <= memory.bytes.size <= offset(end)
    expect memory.bytes[5] == 7 and memory.bytes[offset(wanted) - 1] == 0
  }
}
