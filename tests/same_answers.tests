// Makes the same calls on the package and on its plain version, which have to give the same
// answers.
// That covers what the model leaves open: sizes, when a collection is due, and each Report. Neither
// heap comes near to filling up, since what fits then depends on where the holes are.

import random { Rng }
import ulterior { Heap, Options, Ref, Root }
import ./plain/heap as plain

// The same object, or the same root, in each heap.
data Object { tuned: Ref, plain: plain.Ref }
data Held { tuned: Root, plain: plain.Root }

type Twins { tuned: Heap, plain: plain.Heap, rng: Rng }

fn Twins.new(seed: u32, nursery_bytes: Size, free_steps: Size) -> Twins {
  capacity_bytes = 16 << 20
  Twins {
    tuned: Heap(Options { capacity_bytes, nursery_bytes, free_steps }),
    plain: plain.Heap(plain.Options { capacity_bytes, nursery_bytes, free_steps }),
    rng: random.new(seed),
  }
}

fn Twins.allocate(edit self, links: Int, bytes: Int) -> Object {
  object = Object { tuned: @tuned.allocate(links, bytes), plain: @plain.allocate(links, bytes) }
  @compare(object)
  for index in 0..links { expect @link(object, index) is none }

  contents = @rng.bytes(bytes)
  @tuned.bytes(object.tuned).copy_from(contents)
  @plain.bytes(object.plain).copy_from(contents)
  object
}

fn Twins.compare(self, object: Object) {
  expect @tuned.link_slots(object.tuned) == @plain.link_slots(object.plain)
  expect @tuned.bytes(object.tuned) == @plain.bytes(object.plain)
  expect @tuned.count(object.tuned) == @plain.count(object.plain)
}

fn Twins.link(self, object: Object, index: Int) -> Object? {
  (tuned_target, plain_target) =
    (@tuned.link(object.tuned, index), @plain.link(object.plain, index))
  expect (tuned_target is none) == (plain_target is none)
  target = Object { tuned: try tuned_target, plain: try plain_target }
  @compare(target)
  target
}

fn Twins.set_link(edit self, object: Object, index: Int, target: Object?) {
  @tuned.set_link(object.tuned, index, target?.tuned)
  @plain.set_link(object.plain, index, target?.plain)
}

fn Twins.hold(edit self, object: Object) -> Held {
  Held { tuned: @tuned.hold(object.tuned), plain: @plain.hold(object.plain) }
}

fn Twins.get(self, root: Held) -> Object {
  object = Object { tuned: @tuned.get(root.tuned), plain: @plain.get(root.plain) }
  @compare(object)
  object
}

fn Twins.release(edit self, root: Held) {
  @tuned.release(root.tuned)
  @plain.release(root.plain)
}

// The Reports are of two types, so they're compared as text.
fn Twins.collect_if_due(edit self) -> ignorable Bool {
  expect @tuned.is_due() == @plain.is_due()
  if not @plain.is_due() { return false }
  expect "{@tuned.collect()}" == "{@plain.collect()}"
  @compare_totals()
  true
}

fn Twins.collect_cycles(edit self) {
  expect "{@tuned.collect_cycles()}" == "{@plain.collect_cycles()}"
  @compare_totals()
}

fn Twins.compare_totals(self) {
  expect @tuned.old_objects == @plain.old_objects and @tuned.old_bytes == @plain.old_bytes
  expect @tuned.collections == @plain.collections
  expect @tuned.has_pending_frees() == @plain.has_pending_frees()
}

fn Twins.compare_all_from(self, roots: [Held]) {
  var unvisited = roots.map(root => @get(root)), seen = List<Ref>()
  while unvisited.pop() is some(object) {
    if seen.has(object.tuned) { continue }
    seen.push(object.tuned)
    for index in 0..@plain.link_slots(object.plain) {
      if @link(object, index) is some(target) { unvisited.push(target) }
    }
  }
}

// Mostly small, but often on one side or the other of a power of two.
fn Twins.any_length(edit self, most_bits: Int) -> Int {
  if @rng.chance(0.85) { return @rng.below(most_bits) }
  max(0, (1 << @rng.between(3, most_bits)) - @rng.below(if @rng.chance(0.7) { 3 } else { 40 }))
}

test "random calls get the plain version's answers" (seed: u32) {
  var rng = random.new(seed)
  var twins = Twins(seed, try rng.choice([0, 300, 8192, 40_000]), try rng.choice([1, 7, 4096]))
  var roots = List<Held>(), objects = List<Object>()
  for _ in 0..500 {
    if objects.is_empty() or rng.chance(0.25) {
      objects.push(twins.allocate(twins.any_length(9), twins.any_length(12)))
    }

    object = try rng.choice(objects)
    links = twins.plain.link_slots(object.plain)
    match rng.below(100) {
      0..=49 if links > 0 => twins.set_link(object, rng.below(links), rng.choice(objects))
      50..=54 if links > 0 => twins.set_link(object, rng.below(links), none)
      55..=79 if links > 0 => if twins.link(object, rng.below(links)) is some(next) {
        objects.push(next)
      }
      80..=85 => roots.push(twins.hold(object))
      86..=89 if not roots.is_empty() => twins.release(roots.swap_remove(rng.below(roots.size)))
      90..=98 => if twins.collect_if_due() { objects = roots.map(root => twins.get(root)) }
      99 => {
        twins.collect_cycles()
        objects = roots.map(root => twins.get(root))
      }
      else => {}
    }
  }

  twins.compare_all_from(roots)
}

fn Twins.lasting(edit self, links: Int) -> Object {
  @allocate(
    links,
    if @rng.below(200) == 0 { @rng.between(2048, 8192) } else { @rng.between(8, 200) },
  )
}

fn Twins.tree(edit self, depth: Int) -> Object {
  links = if depth == 0 { 0 } else { @rng.between(2, 4) }
  top = @lasting(links)

  // allow(may-not-terminate): the depth goes down to zero.
  for index in 0..links { @set_link(top, index, @tree(depth - 1)) }
  top
}

test "a small copy of the benchmark's service gets the plain version's answers" {
  keys = 500
  var twins = Twins(1, 64 << 10, 100), rng = random.new(2), sessions = List<Held>()
  table = twins.hold(twins.allocate(keys, 0))
  for key in 0..keys { twins.set_link(twins.get(table), key, twins.tree(1)) }

  for request in 1..=1500 {
    var last = try twins.link(twins.get(table), rng.below(keys))
    if rng.below(20) == 0 {
      twins.set_link(last, 1, twins.link(twins.get(table), rng.below(keys)))
    }

    for _ in 0..rng.between(2, 6) {
      brief = twins.allocate(rng.between(1, 4), rng.between(8, 71))
      twins.set_link(brief, 0, last)
      last = brief
    }

    match rng.below(100) {
      0..=4 => twins.set_link(twins.get(table), rng.below(keys), twins.tree(1))
      5..=9 => {
        session = twins.lasting(1)
        twins.set_link(session, 0, twins.lasting(1))
        if rng.below(4) == 0 { twins.set_link(try twins.link(session, 0), 0, session) }
        sessions.push(twins.hold(session))
      }
      10..=13 if not sessions.is_empty() =>
        twins.release(sessions.swap_remove(rng.below(sessions.size)))
      14 => _ = twins.allocate(0, rng.between(4 << 10, 16 << 10))
      else => {}
    }

    if request % 300 == 0 { twins.set_link(twins.get(table), 0, twins.tree(5)) }
    if request % 500 == 0 { twins.collect_cycles() }
    twins.collect_if_due()
  }

  twins.compare_all_from(sessions + [table])
}
