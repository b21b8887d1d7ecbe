// Programs as the plain version has them. They have their own types, and reach the checker only as
// text. Nothing in this folder calls the checker's code, so that no slip can be in both.

pub type Kind = load | store | swap | fence

// An operation that reads has the register `r` followed by its position in the program.
pub data Operation {
  thread: Size,
  kind: Kind,
  location: Size = 0,
  value: Int = 0,
  // A fence is `mb` or `wmb`, and a mark is `acquire` or `release`. A fence with none was removed.
  barrier: Text? = none,
  after: List<Size> = [],
  // The branches that it's in, outermost first.
  branches: List<Branch> = [],
}

pub data Check { is_equal: Bool, value: Int }

// One side of `if register check`.
pub data Branch { register: Size, check: Check, is_else: Bool }

pub type Formula =
  | on_register(Size, Check)
  | on_location(Size, Check)
  | both(Formula, Formula)
  | either(Formula, Formula)

pub data Program { initial: List<Int>, operations: List<Operation>, forbidden: Formula }

pub const location_names: List<Text> = ["x", "y", "z"]

pub fn Operation.reads(self) -> Bool { @kind is :load | :swap }

pub fn Operation.writes(self) -> Bool { @kind is :store | :swap }

// `registers` has an item for each operation, here and below.
pub fn Operation.runs(self, registers: [Int?]) -> Bool {
  @branches.all(branch => branch.taken_if().passes(registers[branch.register]))
}

pub fn Branch.taken_if(self) -> Check { Check { ..@check, is_equal: @check.is_equal != @is_else } }

pub fn Check.passes(self, value: Int?) -> Bool {
  value is some(seen) and if @is_equal { seen == @value } else { seen != @value }
}

pub fn Formula.is_true(self, registers: [Int?], memory: [Int]) -> Bool {
  match self {
    :on_register(register, check) => check.passes(registers[register])
    :on_location(location, check) => check.passes(memory[location])
    :both(left, right) => left.is_true(registers, memory) and right.is_true(registers, memory)
    :either(left, right) => left.is_true(registers, memory) or right.is_true(registers, memory)
  }
}

pub fn Formula.names(self, location: Size) -> Bool {
  match self {
    :on_register(_, _) => false
    :on_location(named, _) => named == location
    :both(left, right) | :either(left, right) => left.names(location) or right.names(location)
  }
}

pub fn Program.outcome(self, registers: [Int?], memory: [Int]) -> List<Int?> {
  var outcome = List<Int?>()
  for at, operation in @operations {
    if operation.reads() { outcome.push(registers[at]) }
  }

  for location, value in memory {
    if @forbidden.names(location) { outcome.push(value) }
  }

  outcome
}

// The positions of the operations that have a barrier.
pub fn Program.barriers(self) -> List<Size> {
  List<Size>.filled_by(@operations.size, at => at).filter(at => @operations[at].barrier is not none)
}

// Removes the barriers of these operations. Each line stays where it was, and each branch too, even
// if that empties it.
pub fn Program.without_barriers(take self, removed: [Size]) -> Program {
  for at in removed { @operations[at].barrier = none }
  self
}

pub fn Program.bare(self) -> Program { @without_barriers(@barriers()) }

pub fn Check.source(self) -> Text { "{if @is_equal { "==" } else { "!=" }} {@value}" }

// This has only the parentheses that it needs.
pub fn Formula.source(self, is_in_and: Bool = false) -> Text {
  match self {
    :on_register(register, check) => "r{register} {check.source()}"
    :on_location(location, check) => "{location_names[location]} {check.source()}"
    :both(left, right) => "{left.source(true)} and {right.source(true)}"
    :either(_, _) if is_in_and => "({@source()})"
    :either(left, right) => "{left.source()} or {right.source()}"
  }
}

pub fn Operation.source(self, at: Size) -> Text {
  barrier = @barrier else ""
  mark = if barrier.is_empty() { "" } else { ".{barrier}" }
  name = location_names[@location]
  action = match @kind {
    :load => "r{at} = read{mark} {name}"
    :store => "write{mark} {name} {@value}"
    :swap => "r{at} = swap{mark} {name} {@value}"
    :fence if barrier.is_empty() => ""
    :fence => "fence {barrier}"
  }

  if @after.is_empty() { return action }
  "{action} after {@after.map(register => "r{register}").join(", ")}"
}

// The text that leaves some branches and enters others.
fn crossing(from: [Branch], to: [Branch]) -> Text {
  entered = to.first() else return "} ".repeat(from.size)
  if from.first() == entered { return crossing(from[1..], to[1..]) }
  inner = crossing([], to[1..])
  if entered.is_else and from.first() == Branch { ..entered, is_else: false } {
    return "{"} ".repeat(from.size)}else \{ {inner}"
  }

  skipped = if entered.is_else { "} else \{ " } else { "" }
  "{"} ".repeat(from.size)}if r{entered.register} {entered.check.source()} \{ {skipped}{inner}"
}

// An `if`, with the branches that it's in.
pub data Fork { line: Int, outer: List<Branch>, register: Size, check: Check }

// Each `if` in the source, in order.
pub fn Program.forks(self) -> List<Fork> {
  var forks = List<Fork>(), open = List<Branch>()
  for at, operation in @operations {
    for depth, branch in operation.branches {
      outer = operation.branches[..depth]
      is_open = open.first_items(depth + 1) == outer + [branch]
        or open.first_items(depth + 1) == outer + [Branch { ..branch, is_else: false }]
      if is_open { continue }
      forks.push(Fork { line: line_of(at), outer, register: branch.register, check: branch.check })
    }

    open = operation.branches
  }

  forks
}

// The source declares the locations on line 1, and then gives each operation a line.
const first_line = 2

pub fn line_of(operation: Size) -> Int { first_line + operation }

pub fn operation_on(line: Int) -> Size { line - first_line }

pub fn Program.source(self) -> Text {
  locations = List.filled_by(@initial.size, at => {
    if @initial[at] == 0 { "{location_names[at]}" } else { "{location_names[at]} = {@initial[at]}" }
  })

  var text = "shared {locations.join(", ")} thread t0 \{\n", thread = 0, open = List<Branch>()
  for at, operation in @operations {
    if operation.thread != thread {
      text += "{crossing(open, [])}} thread t{operation.thread} \{ "
      open.clear()
    }

    text += "{crossing(open, operation.branches)}{operation.source(at)}\n"
    thread = operation.thread
    open = operation.branches
  }

  "{text}{crossing(open, [])}} forbid {@forbidden.source()}"
}
