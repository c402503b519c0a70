test "a stack gives back what a List would" (steps: List<u8?>) {
  var stack = Stack<u8>.new(steps.size, 0), expected = List<u8>()
  for step in steps {
    if step is some(item) {
      stack.push(item)
      expected.push(item)
    } else {
      expect stack.pop() == expected.pop()
    }
  }

  stack.clear()
  expect stack.pop() is none
}
