// Reads a litmus test. README.md describes the language.
import scan { Scanner }
import ./litmus {
  Action, Comparison, Condition, Guard, Instruction, Location, Place, Test, Variable, keywords,
}
import ./models { Barrier, Vocabulary }
import ./source { Name, eat_keyword, expect_symbol, expected, next_offset, read_number }

type Parser {
  input: Scanner,
  lines: scan.LineIndex,
  vocabulary: Vocabulary,
  variables: Map<Text, Variable> = Map(),
  locations: List<Location> = [],
  threads: List<Text> = [],
  registers: List<Text> = [],
  instructions: List<Instruction> = [],
  places: List<Place> = [],
  // The registers that the next instruction may use.
  in_scope: List<Size> = [],
}

pub fn parse(text: Str, vocabulary: Vocabulary = Vocabulary {}) -> Test {
  var parser = Parser {
    input: source.scanner_for(text),
    lines: scan.LineIndex.new(text),
    vocabulary,
  }

  while not eat_keyword(edit parser.input, "forbid") {
    if eat_keyword(edit parser.input, "shared") {
      parser.read_locations()
    } else if eat_keyword(edit parser.input, "thread") {
      parser.read_thread()
    } else {
      fail expected(edit parser.input, "'shared', 'thread' or 'forbid'")
    }
  }

  forbidden = parser.read_condition()
  if parser.input.skip_to_token() is not none {
    fail expected(edit parser.input, "'and', 'or' or the end of the test")
  }

  Test {
    locations: parser.locations,
    threads: parser.threads,
    registers: parser.registers,
    instructions: parser.instructions,
    places: parser.places,
    forbidden,
  }
}

fn Parser.read_name(edit self, what: Str) -> Name { source.read_name(edit @input, what, keywords) }

fn Parser.error(self, name: Name, problem: Str) -> scan.ParseError {
  @input.error_at(name.offset, "'{name.text}' {problem}")
}

fn Parser.declare(edit self, name: Name, variable: Variable) {
  match @variables.get(name.text) {
    none => @variables[name.text] = variable
    some(:location(_)) => fail @error(name, "is already a shared location")
    some(:register(_)) => fail @error(name, "is already a register, and each read needs its own")
  }
}

fn Parser.read_locations(edit self) {
  loop {
    name = @read_name("a location's name")
    @declare(name, :location(@locations.size))
    initial = if @input.eat_token("=") { read_number(edit @input) } else { 0 }
    @locations.push(Location { name: name.text, initial })
    if not @input.eat_token(",") { return }
  }
}

fn Parser.read_location(edit self) -> Size {
  name = @read_name("a location")
  some(:location(location)) =
    @variables.get(name.text) else fail @error(name, "isn't a location that's declared by 'shared'")
  location
}

fn Parser.read_thread(edit self) {
  name = @read_name("a thread's name")
  if @threads.has(name.text) { fail @error(name, "is already a thread") }
  thread = @threads.size
  @threads.push(name.text)
  @read_block(thread, [])
}

fn Parser.read_block(edit self, thread: Size, guards: [Guard]) {
  max_depth 200  // This keeps the stack from overflowing.

  outer_count = @in_scope.size
  expect_symbol(edit @input, "\{")
  while not @input.eat_token("}") {
    line = @lines.line_at(next_offset(edit @input))
    if eat_keyword(edit @input, "if") {
      @read_branches(thread, line, guards)
    } else {
      @read_instruction(thread, line, guards)
    }
  }

  @places.push(Place { thread, guards, next: :block_end })
  @in_scope.truncate(outer_count)
}

fn Parser.read_branches(edit self, thread: Size, line: Int, guards: [Guard]) {
  register = @read_register()
  comparison = @read_comparison()
  guard = Guard { register, comparison }
  @places.push(Place { thread, guards, next: :if_branch(guard, line) })
  @read_block(thread, guards + [guard])
  if eat_keyword(edit @input, "else") {
    @places[@places.size - 1].next = :else_branch
    @read_block(thread, guards + [guard.negated()])
  }
}

fn Parser.read_instruction(edit self, thread: Size, line: Int, guards: [Guard]) {
  (action, barrier) = @read_action()
  var depends_on = List<Size>()
  if action is not :fence and eat_keyword(edit @input, "after") {
    depends_on.push(@read_register())
    while @input.eat_token(",") { depends_on.push(@read_register()) }
  }

  if action is :load(register, _) | :swap(register, _, _) { @in_scope.push(register) }
  place = @places.size
  @instructions.push(Instruction { thread, line, place, action, barrier, depends_on, guards })
  if action is not :fence { @places.push(Place { thread, guards, next: :access }) }
}

fn Parser.read_register(edit self) -> Size {
  name = @read_name("a register")
  if @variables.get(name.text) is some(:register(register)) and @in_scope.has(register) {
    return register
  }

  fail @error(name, "isn't a register that this thread is sure to have read by now")
}

// A barrier that the model didn't know would order nothing, and so would look unnecessary.
fn Parser.read_barrier(edit self, sort: Str, declared: [Barrier]) -> Text {
  name = @read_name("a {sort}'s name")
  if not declared.any(barrier => barrier.name == name.text) {
    known = if declared.is_empty() { "none" } else { declared.map(each => each.name).join(", ") }
    fail @error(name, "isn't a {sort} in the model, which has {known}")
  }

  name.text
}

fn Parser.read_mark(edit self) -> Text? {
  if @input.eat(".") { @read_barrier("mark", @vocabulary.marks) } else { none }
}

// Returns the action and its barrier.
fn Parser.read_action(edit self) -> (Action, Text?) {
  if eat_keyword(edit @input, "fence") {
    return (:fence, @read_barrier("fence", @vocabulary.fences))
  }

  if eat_keyword(edit @input, "write") {
    mark = @read_mark()
    location = @read_location()
    return (:store(location, read_number(edit @input)), mark)
  }

  name = @read_name("an instruction or '}'")
  if not @input.eat_token("=") {
    fail @error(name, "isn't an instruction, and has no '=' after it")
  }

  register = @registers.size
  @declare(name, :register(register))
  @registers.push(name.text)
  is_swap = eat_keyword(edit @input, "swap")
  if not is_swap and not eat_keyword(edit @input, "read") {
    fail expected(edit @input, "'read' or 'swap'")
  }

  mark = @read_mark()
  location = @read_location()
  if not is_swap { return (:load(register, location), mark) }
  (:swap(register, location, read_number(edit @input)), mark)
}

fn Parser.read_condition(edit self) -> Condition {
  max_depth 200  // This keeps the stack from overflowing.

  var choices: List<Condition> = [@read_conjunction()]
  while eat_keyword(edit @input, "or") { choices.push(@read_conjunction()) }
  if choices is [only] { only } else { :any_of(choices) }
}

fn Parser.read_conjunction(edit self) -> Condition {
  var parts: List<Condition> = [@read_operand()]
  while eat_keyword(edit @input, "and") { parts.push(@read_operand()) }
  if parts is [only] { only } else { :all_of(parts) }
}

fn Parser.read_operand(edit self) -> Condition {
  if @input.eat_token("(") {
    inner = @read_condition()
    expect_symbol(edit @input, ")")
    return inner
  }

  name = @read_name("a register or a location")
  variable = @variables.get(name.text) else fail @error(name, "isn't a register or a location")
  :compare(variable, @read_comparison())
}

fn Parser.read_comparison(edit self) -> Comparison {
  wants_equal = @input.eat_token("==")
  if not wants_equal and not @input.eat_token("!=") { fail expected(edit @input, "'==' or '!='") }
  Comparison { wants_equal, value: read_number(edit @input) }
}
