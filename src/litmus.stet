// A litmus test: a few short threads, and a result that they must never give.
//
// Locations, threads, registers and places are referred to by their positions in the Test's lists.

pub const keywords: List<Text> = [
  "shared", "thread", "forbid", "read", "write", "swap", "fence", "after", "if", "else", "and",
  "or",
]

pub data Test {
  locations: List<Location>,
  threads: List<Text>,
  registers: List<Text>,
  // Each thread's instructions are together, in the order in which they're written.
  instructions: List<Instruction>,
  // These are in the same order. They keep each `if` and `else`, even one with nothing in it.
  places: List<Place>,
  forbidden: Condition,
}

pub data Location { name: Text, initial: Int }

// Somewhere that fences can be written. Its guards are those that they'd have.
pub data Place { thread: Size, guards: List<Guard>, next: Landmark }

// What comes after a place: a read, a write or a swap, `if … {`, `} else {` or `}`.
pub type Landmark = access | if_branch(Guard, line: Int) | else_branch | block_end

pub data Instruction {
  thread: Size,
  line: Int,
  // The place that a fence is in, or that any other instruction comes after.
  place: Size,
  action: Action,
  // A fence's kind, or the mark on any other instruction, as in `read.acquire`.
  barrier: Text? = none,
  // The registers that its address or its value is worked out from.
  depends_on: List<Size> = [],
  // It only runs if all of these hold. There's one for each enclosing `if`, outermost first.
  guards: List<Guard> = [],
}

pub data Guard { register: Size, comparison: Comparison }

pub fn Guard.negated(self) -> Guard { Guard { ..self, comparison: @comparison.negated() } }

pub fn Guard.condition(self) -> Condition { :compare(:register(@register), @comparison) }

pub fn Instruction.is_guarded_by(self, register: Size) -> Bool {
  @guards.any(guard => guard.register == register)
}

pub type Action =
  | load(register: Size, location: Size)
  | store(location: Size, value: Int)
  | swap(register: Size, location: Size, value: Int)
  | fence

// Something that has a value once the threads have finished.
pub type Variable = register(Size) | location(Size)

pub data Comparison { wants_equal: Bool, value: Int }

pub fn Comparison.accepts(self, value: Int) -> Bool { (value == @value) == @wants_equal }

pub fn Comparison.negated(self) -> Comparison {
  Comparison { ..self, wants_equal: not @wants_equal }
}

pub type Condition =
  | compare(Variable, Comparison)
  | all_of(List<Condition>)
  | any_of(List<Condition>)

pub fn Condition.comparisons(self) -> List<(Variable, Comparison)> {
  match self {
    :compare(variable, comparison) => [(variable, comparison)]
    :all_of(parts) | :any_of(parts) => parts.flat_map(part => part.comparisons())
  }
}

// What an `and` or an `or` joins directly. A comparison has no parts.
pub fn Condition.parts(self) -> [Condition] {
  match self {
    :compare(_, _) => []
    :all_of(parts) | :any_of(parts) => parts
  }
}

// The same condition, with no `and` directly inside an `and`, and no `or` directly inside an `or`.
// So `(a or b) or c` then has three parts.
pub fn Condition.flattened(self) -> Condition {
  if self is :compare(_, _) { return self }

  var parts = List<Condition>()
  for part in @parts() {
    flat = part.flattened()
    match take flat {
      :all_of(inner) if self is :all_of(_) => parts.append(inner)
      :any_of(inner) if self is :any_of(_) => parts.append(inner)
      other => parts.push(other)
    }
  }

  if self is :all_of(_) { :all_of(parts) } else { :any_of(parts) }
}

// What an outcome is made of: every register, and the locations that the forbidden result names.
pub fn Test.observed(self) -> List<Variable> {
  named = @forbidden.comparisons().map(((variable, _)) => variable)
  var variables = List.filled_by(@registers.size, register => Variable.register(register))
  for location in 0..@locations.size {
    if named.has(:location(location)) { variables.push(:location(location)) }
  }

  variables
}

// Whether the location starts with the value, or some instruction writes it there.
pub spec fn Test.gives(self, location: Size, value: Int) -> Bool {
  @locations.get(location)?.initial == value or any instruction in @instructions {
    instruction.action is :store(to, written) | :swap(_, to, written)
      and to == location
      and written == value
  }
}

// Each value that the variable could have under some model, once.
pub fn Test.possible_values(self, variable: Variable) -> List<Int> {
  claim if variable is :location(location) {
    every value: Int {
      if @gives(location, value) { result.has(value) }
    }
  }

  wanted = @location_of(variable)
  var values: List<Int> = [@locations[wanted].initial]
  for instruction in @instructions {
    if instruction.action is :store(location, value) | :swap(_, location, value)
        and location == wanted {
      values.push_unique(value)
    }
  }

  values
}

// For a register, this is the location that it's read from.
fn Test.location_of(self, variable: Variable) -> Size {
  if variable is :location(location) { return location }
  for instruction in @instructions {
    if instruction.action is :load(register, location) | :swap(register, location, _)
        and variable == :register(register) {
      return location
    }
  }

  panic("every register has a read")
}

// The same test without the barrier of instruction `at`.
pub fn Test.without_barrier(self, at: Size) -> Test {
  require at < @instructions.size

  // Only that barrier goes: a fence is deleted, and a marked read or write becomes a plain one.
  claim result == Test { ..self, instructions: result.instructions }
  claim result.instructions
    == if @instructions[at].action is :fence {
      @instructions.without(at)
    } else {
      @instructions.with_item_at(at, Instruction { ..@instructions[at], barrier: none })
    }

  // The test that's judged never loses, gains or reorders a read or a write.
  claim accesses_in(result.instructions) == accesses_in(@instructions)

  var smaller = copy self
  if @instructions[at].action is :fence {
    _ = smaller.instructions.remove(at)
  } else {
    smaller.instructions[at].barrier = none
  }

  smaller
}

spec fn accesses_in(instructions: [Instruction]) -> [(Size, Action)] {
  instructions.map(each => (each.thread, each.action)).filter(pair => pair.1 is not :fence)
}

pub fn Test.name_of(self, variable: Variable) -> Str {
  match variable {
    :register(register) => @registers[register]
    :location(location) => @locations[location].name
  }
}

// Writes an instruction as it would be written in a thread.
pub fn Test.spell(self, instruction: Instruction) -> Text {
  mark = if instruction.barrier is some(name) { ".{name}" } else { "" }
  action = match instruction.action {
    :load(register, location) => "{@registers[register]} = read{mark} {@locations[location].name}"
    :store(location, value) => "write{mark} {@locations[location].name} {value}"
    :swap(register, location, value) => {
      "{@registers[register]} = swap{mark} {@locations[location].name} {value}"
    }
    :fence => "fence {instruction.barrier else panic("every fence has a kind")}"
  }

  if instruction.depends_on.is_empty() { return action }
  "{action} after {instruction.depends_on.map(register => @registers[register]).join(", ")}"
}

// Writes the whole test, in a standard layout.
pub fn Test.source(self) -> Text {
  locations = @locations.map(each => {
    if each.initial == 0 { each.name } else { "{each.name} = {each.initial}" }
  })

  var text = "shared {locations.join(", ")}\n"
  for at, place in @places {
    if @places.get(at - 1)?.thread != place.thread {
      text += "thread {@threads[place.thread]} \{\n"
    }

    margin = "  ".repeat(place.guards.size)
    for instruction in @instructions {
      if instruction.place == at { text += "{margin}  {@spell(instruction)}\n" }
    }

    match place.next {
      :access => {}
      :if_branch(guard, _) => text += "{margin}  if {@describe(guard.condition())} \{\n"
      :else_branch => text += "{margin}} else \{\n"
      :block_end => text += "{margin}}\n"
    }
  }

  "{text}forbid {@describe(@forbidden)}\n"
}

// Writes a condition as it would be written after `forbid`.
pub fn Test.describe(self, condition: Condition) -> Text {
  match condition {
    :compare(variable, comparison) => {
      operator = if comparison.wants_equal { "==" } else { "!=" }
      "{@name_of(variable)} {operator} {comparison.value}"
    }
    :all_of(parts) => {
      parts
        .map(part => if part is :any_of(_) { "({@describe(part)})" } else { @describe(part) })
        .join(" and ")
    }
    :any_of(parts) => parts.map(part => @describe(part)).join(" or ")
  }
}
