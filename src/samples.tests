// Small random programs, for tests that compare the checker with something plainer. They have their
// own types, and reach the checker only as text.
import random { Rng }

pub type Kind = load | store | swap | fence

// An operation that reads has the register `r` followed by its position in the program.
pub data Operation {
  thread: Size,
  kind: Kind,
  location: Size,
  value: Int,
  // A fence is `mb`, and a mark is `acquire`.
  is_barrier: Bool,
  after: Size?,
  only_if: Check?,
}

pub data Check { register: Size, is_equal: Bool, value: Int }

// The forbidden result is that each register in `wanted` has its value, and x ends as `final_x`.
pub data Program { operations: List<Operation>, wanted: List<Check>, final_x: Int? }

pub fn Operation.reads(self) -> Bool { @kind is :load | :swap }

pub fn Operation.writes(self) -> Bool { @kind is :store | :swap }

pub fn Check.passes(self, value: Int?) -> Bool {
  value is some(seen) and if @is_equal { seen == @value } else { seen != @value }
}

fn random_check(edit rng: Rng, register: Size) -> Check {
  Check { register, is_equal: rng.below(3) > 0, value: rng.below(2) }
}

pub fn random_program(edit rng: Rng, size: Size) -> Program {
  kinds: List<Kind> = [:load, :load, :load, :store, :store, :store, :swap, :fence]
  var operations = List<Operation>(), wanted = List<Check>()
  var thread = 0, last_read: Size? = none
  for at in 0..size {
    if at == size / 2 or (at > 0 and rng.below(8) == 0) {
      thread += 1
      last_read = none
    }

    kind = kinds[rng.below(kinds.size)]
    operation = Operation {
      thread,
      kind,
      location: rng.below(2),
      value: 1 + rng.below(2),
      is_barrier: kind == :fence or rng.below(3) == 0,
      after: if kind != :fence and rng.below(3) == 0 { last_read } else { none },
      only_if: if last_read is some(register) and rng.below(3) == 0 {
        random_check(edit rng, register)
      } else {
        none
      },
    }

    if operation.reads() and operation.only_if is none { last_read = at }
    if operation.reads() and rng.below(3) > 0 { wanted.push(random_check(edit rng, at)) }
    operations.push(operation)
  }

  Program { operations, wanted, final_x: if rng.below(3) == 0 { rng.below(3) } else { none } }
}

fn Check.source(self) -> Text {
  "r{@register} {if @is_equal { "==" } else { "!=" }} {@value}"
}

fn Operation.source(self, at: Size) -> Text {
  mark = if @is_barrier { ".acquire" } else { "" }
  name = if @location == 0 { "x" } else { "y" }
  var line = match @kind {
    :load => "r{at} = read{mark} {name}"
    :store => "write{mark} {name} {@value}"
    :swap => "r{at} = swap{mark} {name} {@value}"
    :fence => if @is_barrier { "fence mb" } else { "" }
  }

  if @after is some(register) { line += " after r{register}" }
  check = @only_if else return line

  // Half of the conditions are written the other way round, to try `else`.
  if at % 2 == 0 { return "if {check.source()} \{ {line} }" }
  "if {Check { ..check, is_equal: not check.is_equal }.source()} \{ } else \{ {line} }"
}

// The forbidden result always names x and y, so every outcome ends with their final values.
pub fn Program.source(self) -> Text {
  var text = "shared x, y thread t0 \{\n", thread = 0
  for at, operation in @operations {
    if operation.thread != thread { text += "} thread t{operation.thread} \{\n" }
    thread = operation.thread
    text += "{operation.source(at)}\n"
  }

  on_x = if @final_x is some(value) { "x == {value}" } else { "x != 9" }
  parts = @wanted.map(check => check.source()) + [on_x]
  "{text}} forbid y == 9 or {parts.join(" and ")}"
}

// `registers` has an item for each operation.
pub fn Program.outcome(self, registers: [Int?], memory: [Int]) -> List<Int?> {
  var outcome = List<Int?>()
  for at, operation in @operations {
    if operation.reads() { outcome.push(registers[at]) }
  }

  for value in memory { outcome.push(value) }
  outcome
}

pub fn Program.forbids(self, registers: [Int?], memory: [Int]) -> Bool {
  @wanted.all(check => check.passes(registers[check.register]))
    and (@final_x is none or @final_x == memory[0])
}
