// Small random programs, for tests that compare the checker with something plainer. They have their
// own types, and reach the checker only as text.
import random { Rng }

pub type Kind = load | store | swap | fence

// An operation that reads has the register `r` followed by its position in the program.
pub data Operation {
  thread: Size,
  kind: Kind,
  location: Size = 0,
  value: Int = 0,
  // A fence is `mb` or `wmb`, and a mark is `acquire` or `release`. A fence with none was removed.
  barrier: Text? = none,
  after: List<Size> = [],
  // The branches that it's in, outermost first.
  branches: List<Branch> = [],
}

pub data Check { is_equal: Bool, value: Int }

// One side of `if register check`.
pub data Branch { register: Size, check: Check, is_else: Bool }

pub type Formula =
  | on_register(Size, Check)
  | on_location(Size, Check)
  | both(Formula, Formula)
  | either(Formula, Formula)

pub data Program { initial: List<Int>, operations: List<Operation>, forbidden: Formula }

pub const location_names: List<Text> = ["x", "y", "z"]

pub fn Operation.reads(self) -> Bool { @kind is :load | :swap }

pub fn Operation.writes(self) -> Bool { @kind is :store | :swap }

// `registers` has an item for each operation, here and below.
pub fn Operation.runs(self, registers: [Int?]) -> Bool {
  @branches.all(branch => branch.taken_if().passes(registers[branch.register]))
}

pub fn Branch.taken_if(self) -> Check { Check { ..@check, is_equal: @check.is_equal != @is_else } }

pub fn Check.passes(self, value: Int?) -> Bool {
  value is some(seen) and if @is_equal { seen == @value } else { seen != @value }
}

pub fn Formula.is_true(self, registers: [Int?], memory: [Int]) -> Bool {
  match self {
    :on_register(register, check) => check.passes(registers[register])
    :on_location(location, check) => check.passes(memory[location])
    :both(left, right) => left.is_true(registers, memory) and right.is_true(registers, memory)
    :either(left, right) => left.is_true(registers, memory) or right.is_true(registers, memory)
  }
}

pub fn Formula.names(self, location: Size) -> Bool {
  match self {
    :on_register(_, _) => false
    :on_location(named, _) => named == location
    :both(left, right) | :either(left, right) => left.names(location) or right.names(location)
  }
}

pub fn Program.outcome(self, registers: [Int?], memory: [Int]) -> List<Int?> {
  var outcome = List<Int?>()
  for at, operation in @operations {
    if operation.reads() { outcome.push(registers[at]) }
  }

  for location, value in memory {
    if @forbidden.names(location) { outcome.push(value) }
  }

  outcome
}

// The positions of the operations that have a barrier.
pub fn Program.barriers(self) -> List<Size> {
  List<Size>.filled_by(@operations.size, at => at).filter(at => @operations[at].barrier is not none)
}

// Removes the barriers of these operations. Each line stays where it was, and each branch too, even
// if that empties it.
pub fn Program.without_barriers(take self, removed: [Size]) -> Program {
  for at in removed { @operations[at].barrier = none }
  self
}

pub fn Program.bare(self) -> Program { @without_barriers(@barriers()) }

pub fn pick<T: Copy>(edit rng: Rng, choices: [T]) -> T { choices[rng.below(choices.size)] }

fn random_check(edit rng: Rng) -> Check {
  Check { is_equal: rng.below(3) > 0, value: rng.below(3) }
}

fn random_initial_values(edit rng: Rng, count: Size) -> List<Int> {
  var values = List<Int>()
  for _ in 0..count { values.push(pick(edit rng, [0, 0, 0, 1, 2, -1])) }
  values
}

// Gives the operations barriers, dependencies and branches. One in `rarity` opens an `if`.
fn decorated(edit rng: Rng, take operations: List<Operation>, rarity: Size) -> List<Operation> {
  var open = List<Branch>(), in_scope = List<Size>()
  for at in 0..operations.size {
    if at > 0 and operations[at].thread != operations[at - 1].thread {
      open.clear()
      in_scope.clear()
    }

    if rng.below(2) == 0 and open.pop() is some(closed) {
      in_scope.retain(register => operations[register].branches.size <= open.size)
      if not closed.is_else and rng.below(2) == 0 { open.push(Branch { ..closed, is_else: true }) }
    }

    while not in_scope.is_empty() and open.size < 3 and rng.below(rarity) == 0 {
      register = pick(edit rng, in_scope)
      open.push(Branch { register, check: random_check(edit rng), is_else: rng.below(3) == 0 })
    }

    edit operation = operations[at]
    operation.branches = open
    if operation.kind == :fence {
      operation.barrier = if rng.below(3) > 0 { "mb" } else { "wmb" }
      continue
    }

    if rng.below(3) == 0 {
      operation.barrier = if rng.below(2) == 0 { "acquire" } else { "release" }
    }

    if rng.below(3) < in_scope.size { operation.after = in_scope.filter(_ => rng.below(4) > 0) }
    if operation.reads() { in_scope.push(at) }
  }

  operations
}

pub fn random_formula(edit rng: Rng, operations: [Operation], depth: Size) -> Formula {
  if depth > 0 and rng.below(4) > 0 {
    left = random_formula(edit rng, operations, depth - 1)
    right = random_formula(edit rng, operations, depth - 1)
    return if rng.below(3) > 0 { :both(left, right) } else { :either(left, right) }
  }

  at = rng.below(operations.size)
  check = random_check(edit rng)
  if operations[at].reads() { :on_register(at, check) } else { :on_location(rng.below(2), check) }
}

// Any `size` operations on two locations, with any forbidden result.
pub fn random_program(edit rng: Rng, size: Size) -> Program {
  kinds: List<Kind> = [:load, :load, :load, :store, :store, :store, :swap, :fence]
  var bare = List<Operation>(), thread = 0

  // Some begin with two reads and a long thread, which leaves room for branches inside branches.
  is_branchy = size > 3 and rng.below(4) == 0
  first_thread_size = if is_branchy { size - 1 } else { size / 2 }
  for at in 0..size {
    if at == first_thread_size or (at > 0 and rng.below(8) == 0) { thread += 1 }
    kind = if is_branchy and at < 2 { Kind.load } else { pick(edit rng, kinds) }
    bare.push(Operation { thread, kind, location: rng.below(2), value: 1 + rng.below(2) })
  }

  operations = decorated(edit rng, bare, if is_branchy { 2 } else { 3 })
  forbidden = random_formula(edit rng, operations, 2)
  Program { initial: random_initial_values(edit rng, 2), operations, forbidden }
}

// Two threads that each read first, and then have many branches, often with just a fence in them.
pub fn random_branches(edit rng: Rng) -> Program {
  kinds: List<Kind> = [:load, :store, :store, :swap, :fence, :fence]
  var bare = List<Operation>()
  for at in 0..7 {
    kind = if at % 4 == 0 { Kind.load } else { pick(edit rng, kinds) }
    bare.push(Operation { thread: at / 4, kind, location: rng.below(2), value: 1 + rng.below(2) })
  }

  operations = decorated(edit rng, bare, 2)
  initial = random_initial_values(edit rng, 2)
  Program { initial, operations, forbidden: random_alternatives(edit rng, operations, initial, 4) }
}

// This has many an `or`, and compares only with values that some write gives.
fn random_alternatives(
  edit rng: Rng,
  operations: [Operation],
  initial: [Int],
  depth: Size,
) -> Formula {
  if depth > 0 and rng.below(5) > 0 {
    left = random_alternatives(edit rng, operations, initial, depth - 1)
    right = random_alternatives(edit rng, operations, initial, depth - 1)
    return if rng.below(2) == 0 { :both(left, right) } else { :either(left, right) }
  }

  at = rng.below(operations.size)
  location = operations[at].location
  writes = operations.filter(operation => operation.writes() and operation.location == location)
  values = writes.map(operation => operation.value) + [initial[location]]
  check = Check { is_equal: rng.below(6) > 0, value: pick(edit rng, values) }
  if operations[at].reads() { :on_register(at, check) } else { :on_location(location, check) }
}

// A barrier seldom matters in a wholly random program, so this makes the shapes in which one does:
// message passing, store buffering and the like. Each thread uses one location and then the next
// thread's, with up to two fences between. The forbidden result is that each thread's last access
// came before the next thread's first.
pub fn random_ring(edit rng: Rng, thread_count: Size) -> Program {
  initial = random_initial_values(edit rng, thread_count)
  meetings: List<(Kind, Kind)> = [(:store, :load), (:load, :store), (:store, :store)]
  var kinds = List<(Kind, Kind)>(), bare = List<Operation>()
  for _ in 0..thread_count { kinds.push(pick(edit rng, meetings)) }
  for thread in 0..thread_count {
    next = (thread + 1) % thread_count
    bare.push(Operation { thread, kind: kinds[thread].1, location: thread, value: 3 })
    for _ in 0..pick(edit rng, [0, 1, 1, 1, 2]) { bare.push(Operation { thread, kind: :fence }) }
    bare.push(Operation { thread, kind: kinds[next].0, location: next, value: 2 })
  }

  var forbidden: Formula? = none
  for at, operation in bare {
    location = operation.location
    is_first = location == operation.thread
    seen = if is_first { 2 } else { initial[location] }
    part: Formula = match operation.kind {
      :load => :on_register(at, Check { is_equal: true, value: seen })
      :store if is_first and kinds[location].0 == :store => {
        :on_location(location, Check { is_equal: true, value: 3 })
      }
      else => continue
    }

    forbidden = if forbidden is some(earlier) { :both(earlier, part) } else { part }
  }

  operations = decorated(edit rng, bare, 8)
  Program { initial, operations, forbidden: forbidden else panic("each location has a part") }
}

// Nearly all of a ring's barriers run, so this makes a shape in which many don't. Each of two
// threads reads, and goes by what it saw to run a fence, and a write for the other to read. The
// forbidden result is that both see those writes.
pub fn random_handshake(edit rng: Rng) -> Program {
  is_written = Check { is_equal: true, value: 1 }
  var operations = List<Operation>()
  for thread in 0..2 {
    register = operations.size
    operations.push(Operation { thread, kind: :load, location: thread })
    for operation in [
      Operation { thread, kind: :fence, barrier: "mb" },
      Operation { thread, kind: :store, location: 1 - thread, value: 1, barrier: "release" },
    ] {
      var branches = List<Branch>()
      for _ in 0..rng.below(3) {
        branches.push(Branch { register, check: is_written, is_else: rng.below(5) == 0 })
      }

      operations.push(Operation { ..operation, branches })
    }
  }

  forbidden = Formula.both(:on_register(0, is_written), :on_register(3, is_written))
  Program { initial: [0, 0], operations, forbidden }
}

// Threads that take turns with two locations, by a lock or by handing on a number. They have very
// many candidate graphs, and few that are allowed. Any of the three locations may be the guard.
pub fn random_turns(edit rng: Rng, thread_count: Size) -> Program {
  guard = rng.below(3)
  is_lock = rng.below(2) == 0
  var operations = List<Operation>()
  for thread in 0..thread_count {
    check = Check { is_equal: true, value: if is_lock { 0 } else { thread } }
    branches: List<Branch> = [Branch { register: operations.size, check, is_else: false }]
    kind: Kind = if is_lock { :swap } else { :load }
    operations.push(Operation { thread, kind, location: guard, value: 1 })
    for step in 1..=2 {
      inner = pick<Kind>(edit rng, [:store, :store, :store, :load])
      location = (guard + step) % 3
      operations.push(Operation { thread, kind: inner, location, value: thread + 1, branches })
    }

    value = if is_lock { 0 } else { thread + 1 }
    operations.push(Operation { thread, kind: :store, location: guard, value, branches })
  }

  forbidden = Formula.on_location(guard, Check { is_equal: true, value: 9 })
  Program { initial: [0, 0, 0], operations, forbidden }
}

pub fn Check.source(self) -> Text { "{if @is_equal { "==" } else { "!=" }} {@value}" }

// This has only the parentheses that it needs.
pub fn Formula.source(self, is_in_and: Bool = false) -> Text {
  match self {
    :on_register(register, check) => "r{register} {check.source()}"
    :on_location(location, check) => "{location_names[location]} {check.source()}"
    :both(left, right) => "{left.source(true)} and {right.source(true)}"
    :either(_, _) if is_in_and => "({@source()})"
    :either(left, right) => "{left.source()} or {right.source()}"
  }
}

pub fn Operation.source(self, at: Size) -> Text {
  barrier = @barrier else ""
  mark = if barrier.is_empty() { "" } else { ".{barrier}" }
  name = location_names[@location]
  action = match @kind {
    :load => "r{at} = read{mark} {name}"
    :store => "write{mark} {name} {@value}"
    :swap => "r{at} = swap{mark} {name} {@value}"
    :fence if barrier.is_empty() => ""
    :fence => "fence {barrier}"
  }

  if @after.is_empty() { return action }
  "{action} after {@after.map(register => "r{register}").join(", ")}"
}

// The text that leaves some branches and enters others.
fn crossing(from: [Branch], to: [Branch]) -> Text {
  entered = to.first() else return "} ".repeat(from.size)
  if from.first() == entered { return crossing(from[1..], to[1..]) }
  inner = crossing([], to[1..])
  if entered.is_else and from.first() == Branch { ..entered, is_else: false } {
    return "{"} ".repeat(from.size)}else \{ {inner}"
  }

  skipped = if entered.is_else { "} else \{ " } else { "" }
  "{"} ".repeat(from.size)}if r{entered.register} {entered.check.source()} \{ {skipped}{inner}"
}

// An `if`, with the branches that it's in.
pub data Fork { line: Int, outer: List<Branch>, register: Size, check: Check }

// Each `if` in the source, in order.
pub fn Program.forks(self) -> List<Fork> {
  var forks = List<Fork>(), open = List<Branch>()
  for at, operation in @operations {
    for depth, branch in operation.branches {
      outer = operation.branches[..depth]
      is_open = open.first_items(depth + 1) == outer + [branch]
        or open.first_items(depth + 1) == outer + [Branch { ..branch, is_else: false }]
      if is_open { continue }
      forks.push(Fork { line: line_of(at), outer, register: branch.register, check: branch.check })
    }

    open = operation.branches
  }

  forks
}

// The source declares the locations on line 1, and then gives each operation a line.
const first_line = 2

pub fn line_of(operation: Size) -> Int { first_line + operation }

pub fn operation_on(line: Int) -> Size { line - first_line }

pub fn Program.source(self) -> Text {
  locations = List.filled_by(@initial.size, at => {
    if @initial[at] == 0 { "{location_names[at]}" } else { "{location_names[at]} = {@initial[at]}" }
  })

  var text = "shared {locations.join(", ")} thread t0 \{\n", thread = 0, open = List<Branch>()
  for at, operation in @operations {
    if operation.thread != thread {
      text += "{crossing(open, [])}} thread t{operation.thread} \{ "
      open.clear()
    }

    text += "{crossing(open, operation.branches)}{operation.source(at)}\n"
    thread = operation.thread
    open = operation.branches
  }

  "{text}{crossing(open, [])}} forbid {@forbidden.source()}"
}
