// Runs random programs on a heap and on a plain model of the spec, and compares the two after every
// collection. The model has no addresses, logs or stored counts.

import random { Rng }
import ulterior { Heap, Options, OutOfMemory, Percent, Ref, Root }
import /test/support/charges { bytes_to_fill, charge_of }
import /test/support/objects { allocate_if_room }

// An object's position in the model.
type Id = Int
type Age = young | mature | freed
data Object { links: List<Id?>, bytes: List<u8>, age: Age = :young }

data Model {
  objects: List<Object> = [],
  roots: List<Id> = [],

  // A paced trace is asked for, and then has the garbage that it began with.
  is_trace_asked: Bool = false,
  traced_garbage: List<Id>? = none,
  traces: Int = 0,

  // What a trace starts by itself from, and whether a refusal has made a collection due.
  base: Int = 0,
  is_due: Bool = false,

  // A paced trace may also free garbage that the model still has.
  is_exact: Bool = true,
}

fn Model.with_age(self, age: Age) -> List<Id> {
  List.filled_by(@objects.size, id => id).filter(id => @objects[id].age == age)
}

fn Model.reachable_from(self, take starts: List<Id>) -> Set<Id> {
  var found = Set<Id>()
  while starts.pop() is some(id) {
    if found.add(id) { starts.append(@objects[id].links.filter_map(link => link)) }
  }

  found
}

// For each object, the links to it from other old objects.
fn Model.counts(self) -> List<Int> { @counts_from(@with_age(:mature)) }

fn Model.counts_from(self, owners: [Id]) -> List<Int> {
  var counts = List.filled(@objects.size, 0)
  for owner in owners {
    for link in @objects[owner].links {
      if link is some(target) and target != owner { counts[target] += 1 }
    }
  }

  counts
}

// A young object survives if a root or an old object leads to it. Returns how many did.
fn Model.collect(edit self) -> Int {
  held = @reachable_from(@roots + @with_age(:mature))
  young = @with_age(:young)
  for id in young {
    @objects[id].age = if held.has(id) { :mature } else { :freed }
  }

  young.count(id => held.has(id))
}

fn Model.free_uncounted(edit self) {
  loop {
    counts = @counts()
    unheld = @with_age(:mature).filter(id => counts[id] == 0 and not @roots.has(id))
    if unheld.is_empty() { return }
    for id in unheld { @objects[id].age = :freed }
  }
}

fn Model.garbage(self) -> List<Id> {
  live = @reachable_from(@roots)
  @with_age(:mature).filter(id => not live.has(id))
}

fn Model.is_tracing(self) -> Bool { @is_trace_asked or @traced_garbage is not none }

fn Model.ask_for_trace(edit self) {
  if not @is_tracing() { @is_trace_asked = true }
}

fn Model.refuse(edit self, options: Options, charge: Int) {
  if charge > options.capacity_bytes { return }
  if options.trace_growth_percent is not none { @ask_for_trace() }
  @is_due = true
}

fn Model.end_collection(edit self, options: Options, old_bytes: Int, has_finished_trace: Bool) {
  @is_due = false
  @base = if has_finished_trace { old_bytes } else { min(@base, old_bytes) }
  percent = options.trace_growth_percent else return
  margin = min(max(@base * percent / 100, 1 << 20), (options.capacity_bytes - @base) / 2)
  if old_bytes > @base + margin { @ask_for_trace() }
}

fn Model.begin_trace(edit self) {
  @is_trace_asked = false
  @traced_garbage = @garbage()
  @is_exact = false
}

fn Model.finish_trace(edit self) {
  garbage = @traced_garbage.take() else panic("a trace has begun")
  for id in garbage { @objects[id].age = :freed }
  @traces += 1
}

fn Model.free_unreachable(edit self) {
  @begin_trace()
  @finish_trace()
  @is_exact = true
}

fn Object.charge(self) -> Int { charge_of(@links.size, @bytes.size) }

type Collection = ordinary | drain | full_trace

type Trial {
  heap: Heap,
  options: Options,
  rng: Rng,
  model: Model = Model {},

  // In the same order as the model's.
  roots: List<Root> = [],

  // Every number that a root has had, and that root while it's held.
  numbers: Map<u64, Root?> = Map(),

  // Every object that the program could have a Ref to. That includes those that it has unlinked
  // since the last collection, which it's free to link again.
  refs: Map<Id, Ref> = Map(),
  writes: Int = 0,
}

fn one_of(edit rng: Rng, choices: [Int]) -> Int { choices[rng.below(choices.size)] }

fn any_trace_steps(edit rng: Rng) -> Int { one_of(edit rng, [1, 2, 7, 1000]) }

// Its nursery, its free steps and its program are drawn.
fn Trial.new(
  edit rng: Rng,
  capacity_bytes: Size,
  trace_steps: Size = 4096,
  trace_growth_percent: Percent? = none,
) -> Trial {
  options = Options {
    capacity_bytes,
    nursery_bytes: one_of(edit rng, [0, 200, 8192]),
    free_steps: one_of(edit rng, [1, 3, 1000]),
    trace_steps,
    trace_growth_percent,
  }

  Trial { heap: Heap(options), options, rng: random.new(rng.next()) }
}

fn Trial.run(edit self, steps: Int) {
  for _ in 0..steps { @step() }
}

fn Trial.ask_for_trace(edit self) {
  @heap.ask_for_trace()
  @model.ask_for_trace()
}

fn Trial.step(edit self) {
  expect @heap.is_tracing() == @model.is_tracing()
  if @model.is_due { expect @heap.is_due() }

  if @refs.size == 0 { return @allocate() }
  id = @any_object()
  match @rng.below(100) {
    0..=27 => @allocate()
    28..=74 => @write_link(id)
    75..=78 => @write_bytes(id)
    79..=84 => @hold(id)
    85..=92 => @move_or_release_root(id)
    93..=96 => @collect(:ordinary)
    97..=98 => @collect(:drain)
    else => @collect(:full_trace)
  }
}

fn Trial.any_object(edit self) -> Id { @rng.choice(@refs.keys()) else panic("there's an object") }

fn Trial.ref_to(self, id: Id) -> Ref { @refs.get(id) else panic("the object is in reach") }

fn Trial.allocate(edit self) {
  links = @rng.below(if @rng.chance(0.05) { 40 } else { 4 })
  bytes = @rng.below(if @rng.chance(0.05) { 3000 } else { 20 })
  object = @heap.allocate(links, bytes) catch OutOfMemory(_) {
    expect @options.capacity_bytes < roomy_capacity
    @model.refuse(@options, charge_of(links, bytes))
    return
  }

  expect @heap.bytes(object) == List.filled(bytes, u8(0))
  id = @model.objects.size
  @model.objects.push(Object { links: List.filled(links, none), bytes: @heap.bytes(object) })
  @refs[id] = object
  @write_bytes(id)
}

fn Trial.write_bytes(edit self, id: Id) {
  bytes = @rng.bytes(@model.objects[id].bytes.size)
  @heap.bytes(@ref_to(id)).copy_from(bytes)
  @model.objects[id].bytes = bytes
}

fn Trial.write_link(edit self, id: Id) {
  if @model.objects[id].links.is_empty() { return }
  index = @rng.below(@model.objects[id].links.size)
  target: Id? = if @rng.chance(0.15) { none } else { @any_object() }
  @heap.set_link(@ref_to(id), index, target.map(other => @ref_to(other)))
  @model.objects[id].links[index] = target
  @writes += 1
}

fn Trial.hold(edit self, id: Id) {
  root = @heap.hold(@ref_to(id))
  number = @heap.number_of(root)
  expect number != 0 and not @numbers.has(number)
  @numbers[number] = root
  @roots.push(root)
  @model.roots.push(id)
  @writes += 1
  @compare_numbers()
}

// The numbers that are nearest to a real one are the likeliest to be taken for one.
fn Trial.compare_numbers(self) {
  for number, root in @numbers {
    expect @heap.find_root(number) == root
    if root is some(held) { expect @heap.number_of(held) == number }
    for near in [number +% 1, number -% 1, number +% (1 << 32), number -% (1 << 32)] {
      if not @numbers.has(near) { expect @heap.find_root(near) is none }
    }
  }
}

fn Trial.move_or_release_root(edit self, id: Id) {
  if @roots.is_empty() { return }
  index = @rng.below(@roots.size)
  if @rng.chance(0.4) {
    @heap.set(@roots[index], @ref_to(id))
    @model.roots[index] = id
  } else {
    @numbers[@heap.number_of(@roots[index])] = none
    @heap.release(@roots.remove(index))
    @model.roots.remove(index)
  }

  @writes += 1
  @compare_numbers()
}

fn Trial.collect(edit self, kind: Collection) {
  young = @model.with_age(:young)
  survivors = @model.collect()
  promoted = young.map(id => @model.objects[id]).filter(object => object.age == :mature)
  if @model.is_trace_asked { @model.begin_trace() }
  most_trace_steps = if @model.is_tracing() and kind != :full_trace {
    @options.trace_steps + promoted.sum(object => object.charge()) / 3
  } else {
    0
  }

  (objects_before, traces_before) = (@heap.old_objects, @heap.traces)
  report = match kind {
    :ordinary => @heap.collect()
    :drain => @heap.drain()
    :full_trace => {
      @model.free_unreachable()
      @heap.collect_cycles()
    }
  }

  // Only the heap can say which collection finishes a paced trace.
  if @model.is_tracing() and @heap.traces > traces_before { @model.finish_trace() }
  if kind == :drain { @model.free_uncounted() }
  @model.end_collection(@options, @heap.old_bytes, @model.traces > traces_before)
  expect not @heap.is_due()
  expect @heap.is_tracing() == @model.is_tracing() and @heap.traces == @model.traces
  expect 0 <= report.trace_steps <= most_trace_steps

  expect report.promoted == survivors and report.settled <= @writes
  expect @heap.old_objects == objects_before + survivors - report.freed
  expect @heap.old_bytes <= @options.capacity_bytes
  @writes = 0
  @compare_graphs()
  @compare_numbers()
  if kind == :ordinary {
    expect report.free_steps <= @options.free_steps + 2 * (survivors + report.scanned_links)
  } else {
    @compare_counts()
  }
}

// Walks both from their roots, and gathers new Refs on the way.
fn Trial.compare_graphs(edit self) {
  @refs.clear()
  var pairs = List.filled_by(@roots.size, at => (@model.roots[at], @heap.get(@roots[at])))
  while pairs.pop() is some((id, object)) {
    if @refs.get(id) is some(known) {
      expect object == known
      continue
    }

    expect not @refs.any((_, other) => other == object)
    @refs[id] = object
    expected = @model.objects[id]
    expect @heap.bytes(object) == expected.bytes and @heap.link_slots(object) == expected.links.size
    for index, link in expected.links {
      found = @heap.link(object, index)
      expect (found is none) == (link is none)
      if link is some(target) and found is some(next) { pairs.push((target, next)) }
    }
  }
}

fn Trial.compare_counts(self) {
  expect not @heap.has_pending_frees()
  most = @model.with_age(:mature)
  least = if @model.is_exact { most } else { @refs.keys() }
  expect least.size <= @heap.old_objects <= most.size
  (least_counts, most_counts) = (@model.counts_from(least), @model.counts_from(most))
  for id, object in @refs {
    expect @heap.count(object) is some(count) and least_counts[id] <= count <= most_counts[id]
  }
}

// This ends the comparison, since the model isn't told.
fn Trial.release_all(edit self) {
  for root in @roots { @heap.release(root) }
}

fn Trial.expect_all_memory_back(edit self) {
  expect @heap.old_objects == 0 and @heap.old_bytes == 0
  expect @heap.allocate(bytes: bytes_to_fill(@options.capacity_bytes)) succeeds
}

// No trial can fill this.
const roomy_capacity = 1 << 21

test "a heap agrees with the model, and gives all of its memory back" (seed: u32) {
  var rng = random.new(seed)
  for capacity_bytes in [1024, 6000, roomy_capacity] {
    var trial = Trial(edit rng, capacity_bytes)
    trial.run(600)

    trial.release_all()
    trial.heap.collect_cycles()
    trial.expect_all_memory_back()
  }
}

test "a heap agrees with the model while paced traces run, and they alone give all memory back" (
  seed: u32,
) {
  var rng = random.new(seed)
  for capacity_bytes in [1024, 6000, roomy_capacity] {
    var trial = Trial(edit rng, capacity_bytes, any_trace_steps(edit rng))
    for _ in 0..4 {
      // What's promoted speeds a trace up, so it takes quiet spells to see it at every step.
      trial.run(100)
      trial.ask_for_trace()
      for _ in 0..150 {
        if rng.chance(0.5) { trial.step() } else { trial.collect(:ordinary) }
        if rng.chance(0.05) { trial.ask_for_trace() }
      }
    }

    while trial.heap.is_tracing() { trial.collect(:drain) }
    trial.release_all()
    trial.heap.ask_for_trace()
    while trial.heap.is_tracing() { trial.heap.collect() }
    trial.heap.drain()
    trial.expect_all_memory_back()
  }
}

test "a heap agrees with the model while growth and refusals start traces, and gets all back" (
  seed: u32,
) {
  var rng = random.new(seed)
  for capacity_bytes in [256, 1024, 6000] {
    trace_steps = any_trace_steps(edit rng)
    percent: Percent = one_of(edit rng, [1, 50, 10_000])
    var trial = Trial(edit rng, capacity_bytes, trace_steps, percent)
    trial.run(600)

    // It may take the rest of one trace and all of another, at a step for each try.
    trial.release_all()
    var refusals = 0
    while allocate_if_room(edit trial.heap, bytes: bytes_to_fill(capacity_bytes)) is none {
      refusals += 1
      expect refusals < capacity_bytes
      trial.heap.collect_if_due()
    }

    expect trial.heap.old_objects == 0
  }
}
