import ulterior { Heap, Options }
import /test/support/objects { node, number_in }

test "two roots of one object have their own numbers, and using those changes nothing" {
  var heap = Heap()
  object = node(edit heap, 7)
  roots = [heap.hold(object), heap.hold(object)]
  numbers = roots.map(root => heap.number_of(root))
  expect numbers[0] != numbers[1] and not numbers.has(0)
  for at, number in numbers {
    found = try heap.find_root(number)
    expect found == roots[at] and heap.get(found) == object
  }

  expect number_in(heap, object) == 7
  report = heap.collect()
  expect report.promoted == 1 and report.settled == 2
}

test "roots keep their numbers through every kind of collection" {
  var heap = Heap(Options { trace_steps: 1 })
  object = node(edit heap, 7)
  roots = [heap.hold(object), heap.hold(object)]
  numbers = roots.map(root => heap.number_of(root))

  // The paced trace starts at the fourth, and goes on until it's finished.
  while heap.traces < 2 {
    match heap.collections {
      1 => heap.drain()
      2 => {
        heap.collect_cycles()
        heap.ask_for_trace()
      }
      else => heap.collect()
    }

    for at, root in roots {
      expect heap.number_of(root) == numbers[at] and heap.find_root(numbers[at]) == root
      expect number_in(heap, heap.get(root)) == 7
    }
  }

  expect heap.collections > 5
}

test "a number that's kept in an object's data gives a root to move and to release" {
  var heap = Heap()
  original = heap.hold(node(edit heap, 1))
  keeper = heap.hold(node(edit heap, 0))
  heap.bytes(heap.get(keeper)).store_le64(0, heap.number_of(original))
  heap.drain()

  number = heap.bytes(heap.get(keeper)).load_le64(0)
  heap.set(try heap.find_root(number), node(edit heap, 2))
  expect number_in(heap, heap.get(original)) == 2 and heap.number_of(original) == number
  heap.drain()
  expect heap.old_objects == 2

  heap.release(try heap.find_root(number))
  heap.drain()
  expect heap.old_objects == 1 and heap.find_root(number) is none
}

test "a new heap has no root for any number, and no heap has one for 0" {
  var heap = Heap()
  for number in [0, 1, 4_294_967_296, u64.max_value()] { expect heap.find_root(number) is none }
  _ = heap.hold(node(edit heap, 0))
  expect heap.find_root(0) is none
}

test "a released root's number gives none at once, and isn't given to a later root" {
  var heap = Heap(), released = List<u64>()
  for _ in 0..100 {
    root = heap.hold(heap.allocate())
    expect released.all(number => heap.find_root(number) is none)
    released.push(heap.number_of(root))
    heap.release(root)
    expect released.all(number => heap.find_root(number) is none)
  }
}

test "another heap's number doesn't give the root at the same place in this one" {
  var heap = Heap(), other = Heap()
  _ = heap.hold(heap.allocate())
  foreign = other.hold(other.allocate())
  expect heap.find_root(other.number_of(foreign)) is none
}

test "a million roots have different numbers, and only those that are held are found" {
  var heap = Heap(), numbers = List<u64>()
  for position in 0..1_000_000 {
    numbers.push(heap.number_of(heap.hold(node(edit heap, position))))
    heap.collect_if_due()
  }

  expect Set.of(numbers).size == 1_000_000
  for position in 1..1_000_000 by 2 { heap.release(try heap.find_root(numbers[position])) }
  heap.drain()
  expect heap.old_objects == 500_000
  for position, number in numbers {
    found = heap.find_root(number).map(root => number_in(heap, heap.get(root)))
    expect found == if position % 2 == 0 { position } else { none }
  }
}
