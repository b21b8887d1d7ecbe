// Small random programs, for the tests that compare the checker with the plain version.
import random { Rng }
import ../plain/programs { Branch, Check, Formula, Kind, Operation, Program }

pub fn pick<T: Copy>(edit rng: Rng, choices: [T]) -> T { choices[rng.below(choices.size)] }

fn random_check(edit rng: Rng) -> Check {
  Check { is_equal: rng.below(3) > 0, value: rng.below(3) }
}

fn random_initial_values(edit rng: Rng, count: Size) -> List<Int> {
  var values = List<Int>()
  for _ in 0..count { values.push(pick(edit rng, [0, 0, 0, 1, 2, -1])) }
  values
}

// Gives the operations barriers, dependencies and branches. One in `rarity` opens an `if`.
fn decorated(edit rng: Rng, take operations: List<Operation>, rarity: Size) -> List<Operation> {
  var open = List<Branch>(), in_scope = List<Size>()
  for at in 0..operations.size {
    if at > 0 and operations[at].thread != operations[at - 1].thread {
      open.clear()
      in_scope.clear()
    }

    if rng.below(2) == 0 and open.pop() is some(closed) {
      in_scope.retain(register => operations[register].branches.size <= open.size)
      if not closed.is_else and rng.below(2) == 0 { open.push(Branch { ..closed, is_else: true }) }
    }

    while not in_scope.is_empty() and open.size < 3 and rng.below(rarity) == 0 {
      register = pick(edit rng, in_scope)
      open.push(Branch { register, check: random_check(edit rng), is_else: rng.below(3) == 0 })
    }

    edit operation = operations[at]
    operation.branches = open
    if operation.kind == :fence {
      operation.barrier = if rng.below(3) > 0 { "mb" } else { "wmb" }
      continue
    }

    if rng.below(3) == 0 {
      operation.barrier = if rng.below(2) == 0 { "acquire" } else { "release" }
    }

    if rng.below(3) < in_scope.size { operation.after = in_scope.filter(_ => rng.below(4) > 0) }
    if operation.reads() { in_scope.push(at) }
  }

  operations
}

pub fn random_formula(edit rng: Rng, operations: [Operation], depth: Size) -> Formula {
  if depth > 0 and rng.below(4) > 0 {
    left = random_formula(edit rng, operations, depth - 1)
    right = random_formula(edit rng, operations, depth - 1)
    return if rng.below(3) > 0 { :both(left, right) } else { :either(left, right) }
  }

  at = rng.below(operations.size)
  check = random_check(edit rng)
  if operations[at].reads() { :on_register(at, check) } else { :on_location(rng.below(2), check) }
}

// Any `size` operations on two locations, with any forbidden result.
pub fn random_program(edit rng: Rng, size: Size) -> Program {
  kinds: List<Kind> = [:load, :load, :load, :store, :store, :store, :swap, :fence]
  var bare = List<Operation>(), thread = 0

  // Some begin with two reads and a long thread, which leaves room for branches inside branches.
  is_branchy = size > 3 and rng.below(4) == 0
  first_thread_size = if is_branchy { size - 1 } else { size / 2 }
  for at in 0..size {
    if at == first_thread_size or (at > 0 and rng.below(8) == 0) { thread += 1 }
    kind = if is_branchy and at < 2 { Kind.load } else { pick(edit rng, kinds) }
    bare.push(Operation { thread, kind, location: rng.below(2), value: 1 + rng.below(2) })
  }

  operations = decorated(edit rng, bare, if is_branchy { 2 } else { 3 })
  forbidden = random_formula(edit rng, operations, 2)
  Program { initial: random_initial_values(edit rng, 2), operations, forbidden }
}

// Two threads that each read first, and then have many branches, often with just a fence in them.
pub fn random_branches(edit rng: Rng) -> Program {
  kinds: List<Kind> = [:load, :store, :store, :swap, :fence, :fence]
  var bare = List<Operation>()
  for at in 0..7 {
    kind = if at % 4 == 0 { Kind.load } else { pick(edit rng, kinds) }
    bare.push(Operation { thread: at / 4, kind, location: rng.below(2), value: 1 + rng.below(2) })
  }

  operations = decorated(edit rng, bare, 2)
  initial = random_initial_values(edit rng, 2)
  Program { initial, operations, forbidden: random_alternatives(edit rng, operations, initial, 4) }
}

// This has many an `or`, and compares only with values that some write gives.
fn random_alternatives(
  edit rng: Rng,
  operations: [Operation],
  initial: [Int],
  depth: Size,
) -> Formula {
  if depth > 0 and rng.below(5) > 0 {
    left = random_alternatives(edit rng, operations, initial, depth - 1)
    right = random_alternatives(edit rng, operations, initial, depth - 1)
    return if rng.below(2) == 0 { :both(left, right) } else { :either(left, right) }
  }

  at = rng.below(operations.size)
  location = operations[at].location
  writes = operations.filter(operation => operation.writes() and operation.location == location)
  values = writes.map(operation => operation.value) + [initial[location]]
  check = Check { is_equal: rng.below(6) > 0, value: pick(edit rng, values) }
  if operations[at].reads() { :on_register(at, check) } else { :on_location(location, check) }
}

// A barrier seldom matters in a wholly random program, so this makes the shapes in which one does:
// message passing, store buffering and the like. Each thread uses one location and then the next
// thread's, with up to two fences between. The forbidden result is that each thread's last access
// came before the next thread's first.
pub fn random_ring(edit rng: Rng, thread_count: Size) -> Program {
  initial = random_initial_values(edit rng, thread_count)
  meetings: List<(Kind, Kind)> = [(:store, :load), (:load, :store), (:store, :store)]
  var kinds = List<(Kind, Kind)>(), bare = List<Operation>()
  for _ in 0..thread_count { kinds.push(pick(edit rng, meetings)) }
  for thread in 0..thread_count {
    next = (thread + 1) % thread_count
    bare.push(Operation { thread, kind: kinds[thread].1, location: thread, value: 3 })
    for _ in 0..pick(edit rng, [0, 1, 1, 1, 2]) { bare.push(Operation { thread, kind: :fence }) }
    bare.push(Operation { thread, kind: kinds[next].0, location: next, value: 2 })
  }

  var forbidden: Formula? = none
  for at, operation in bare {
    location = operation.location
    is_first = location == operation.thread
    seen = if is_first { 2 } else { initial[location] }
    part: Formula = match operation.kind {
      :load => :on_register(at, Check { is_equal: true, value: seen })
      :store if is_first and kinds[location].0 == :store => {
        :on_location(location, Check { is_equal: true, value: 3 })
      }
      else => continue
    }

    forbidden = if forbidden is some(earlier) { :both(earlier, part) } else { part }
  }

  operations = decorated(edit rng, bare, 8)
  Program { initial, operations, forbidden: forbidden else panic("each location has a part") }
}

// Nearly all of a ring's barriers run, so this makes a shape in which many don't. Each of two
// threads reads, and goes by what it saw to run a fence, and a write for the other to read. The
// forbidden result is that both see those writes.
pub fn random_handshake(edit rng: Rng) -> Program {
  is_written = Check { is_equal: true, value: 1 }
  var operations = List<Operation>()
  for thread in 0..2 {
    register = operations.size
    operations.push(Operation { thread, kind: :load, location: thread })
    for operation in [
      Operation { thread, kind: :fence, barrier: "mb" },
      Operation { thread, kind: :store, location: 1 - thread, value: 1, barrier: "release" },
    ] {
      var branches = List<Branch>()
      for _ in 0..rng.below(3) {
        branches.push(Branch { register, check: is_written, is_else: rng.below(5) == 0 })
      }

      operations.push(Operation { ..operation, branches })
    }
  }

  forbidden = Formula.both(:on_register(0, is_written), :on_register(3, is_written))
  Program { initial: [0, 0], operations, forbidden }
}

// Threads that take turns with two locations, by a lock or by handing on a number. They have very
// many candidate graphs, and few that are allowed. Any of the three locations may be the guard.
pub fn random_turns(edit rng: Rng, thread_count: Size) -> Program {
  guard = rng.below(3)
  is_lock = rng.below(2) == 0
  var operations = List<Operation>()
  for thread in 0..thread_count {
    check = Check { is_equal: true, value: if is_lock { 0 } else { thread } }
    branches: List<Branch> = [Branch { register: operations.size, check, is_else: false }]
    kind: Kind = if is_lock { :swap } else { :load }
    operations.push(Operation { thread, kind, location: guard, value: 1 })
    for step in 1..=2 {
      inner = pick<Kind>(edit rng, [:store, :store, :store, :load])
      location = (guard + step) % 3
      operations.push(Operation { thread, kind: inner, location, value: thread + 1, branches })
    }

    value = if is_lock { 0 } else { thread + 1 }
    operations.push(Operation { thread, kind: :store, location: guard, value, branches })
  }

  forbidden = Formula.on_location(guard, Check { is_equal: true, value: 9 })
  Program { initial: [0, 0, 0], operations, forbidden }
}
