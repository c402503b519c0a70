expect Shape { links: 0, bytes: 0 }.charged_words() == 2
expect Shape { links: 1, bytes: 4 }.charged_words() == 3
expect Shape { links: 1, bytes: 5 }.charged_words() == 4

expect Shape { links: 1, bytes: 0 }.stored_words() == 1
expect Shape { links: 1, bytes: 1 }.stored_words() == 2
expect Shape { links: 255, bytes: 0 }.stored_words() == 128
expect Shape { links: 256, bytes: 0 }.stored_words() == 130

fn reads_back(shape: Shape) {
  var memory = Memory.new(0, 4)
  set_shape(edit memory, 1, shape)
  start = 8 + shape.header_bytes()
  expect body_of(memory, 1) == Body { start, shape } and not is_old(memory, 1)
  expect memory.bytes[..8].all(byte => byte == 0) and memory.bytes[start..].all(byte => byte == 0)
}

test "a shape reads back, and leaves the bytes around it alone" (shape: Shape) { reads_back(shape) }

test "a shape that's only just short, or only just wide, reads back" {
  reads_back(Shape { links: each(0, 1, 255, 256), bytes: each(0, 1, 254, 255, 256) })
}
