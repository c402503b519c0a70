expect Shape { links: 0, bytes: 0 }.words() == 2
expect Shape { links: 1, bytes: 4 }.words() == 3
expect Shape { links: 1, bytes: 5 }.words() == 4

test "a shape reads back, and leaves the words around it alone" (shape: Shape) {
  var memory = Memory.new(0, 4)
  set_shape(edit memory, 1, shape)
  expect shape_of(memory, 1) == shape
  expect memory.bytes[..16].all(byte => byte == 0) and memory.bytes[24..].all(byte => byte == 0)
}
