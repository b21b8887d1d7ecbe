// Compares the checker with a plain version, on random programs under random invented models. The
// plain version builds every candidate in full, skips nothing, and calls none of the checker's
// code.
import random { Rng }
import ./graphs { Graph }
import ./necessity
import ./samples { Operation, Program, line_of, operation_on, pick }
import ./search
import ./testing/inputs { parse_both }

// `at` is the operation that it comes from, which an initial value doesn't have.
data Node { at: Size?, thread: Int, is_read: Bool = false, written: Int? = none, location: Size? }

// `picks` has the source of each read, and the rank of each write among those to its location.
data Candidate { operations: List<Operation>, nodes: List<Node>, picks: List<Size> }

pub type Expression = named(Text) | postfix(Text, Expression) | infix(Text, Expression, Expression)
pub data PlainRule { demand: Text, expression: Expression }

const relation_names: List<Text> = [
  "po", "po", "po-loc", "rf", "rf", "rfe", "co", "co", "fr", "fr", "fre", "loc", "int", "ext", "id",
  "dep", "ctrl", "rmw", "[R]", "[W]", "[IW]", "[F]", "[mb]", "[acquire]", "[wmb]",
  "[release]", "rfi", "coe", "coi", "fri", "[M]",
]

pub fn random_expression(edit rng: Rng, depth: Size) -> Expression {
  if depth == 0 or rng.below(6) == 0 { return :named(pick(edit rng, relation_names)) }
  left = random_expression(edit rng, depth - 1)
  if rng.below(5) == 0 {
    return :postfix(pick<Str>(edit rng, ["^-1", "+", "*", "?"]), left)
  }

  operator = pick<Str>(edit rng, ["|", "|", "|", ";", ";", "&", "\\", "\\"])
  :infix(operator, left, random_expression(edit rng, depth - 1))
}

fn chain(operator: Str, take parts: List<Expression>) -> Expression {
  last = parts.pop() else panic("a chain has a part")
  if parts.is_empty() { last } else { :infix(operator, chain(operator, parts), last) }
}

const orderings: List<Text> = [
  "po [mb] po",
  "[mb] po",
  "po [mb]",
  "[W] po [wmb] po [W]",
  "[acquire] po",
  "po [release]",
  "dep",
  "ctrl",
]

// Wholly random rules seldom depend on a barrier, so this makes one that does. Sometimes it's
// turned inside out, so that a barrier allows more.
pub fn random_ordering(edit rng: Rng) -> PlainRule {
  var parts = List<Expression>()
  for at, ordering in orderings {
    if rng.below(if at == 0 { 8 } else { 3 }) == 0 { continue }
    parts.push(chain(";", ordering.words().map(name => Expression.named(name))))
  }

  parts.push(:named("rmw"))
  var ordered = chain("|", parts)
  if rng.below(8) == 0 { ordered = :infix("\\", :named("po"), ordered) }
  expression = chain("|", [ordered, :named("rf"), :named("co"), :named("fr")])
  PlainRule { demand: "acyclic", expression }
}

fn random_rule(edit rng: Rng) -> PlainRule {
  demand = pick<Str>(edit rng, ["acyclic", "acyclic", "irreflexive", "empty"])
  PlainRule { demand, expression: random_expression(edit rng, 3) }
}

// A program, and a model to check it under.
pub data Trial { program: Program, rules: List<PlainRule> }

pub fn random_trial(edit rng: Rng, is_ring: Bool) -> Trial {
  var rules = List<PlainRule>()
  if is_ring or rng.below(2) == 0 { rules.push(random_ordering(edit rng)) }
  if rules.is_empty() or rng.below(if is_ring { 5 } else { 2 }) == 0 {
    rules.push(random_rule(edit rng))
  }

  if rules.size == 1 and not is_ring and rng.below(3) == 0 { rules.push(random_rule(edit rng)) }
  if is_ring {
    return Trial { program: samples.random_ring(edit rng, pick(edit rng, [2, 2, 3])), rules }
  }

  Trial { program: samples.random_program(edit rng, pick(edit rng, [2, 3, 4, 4, 5, 5, 6])), rules }
}

pub fn Expression.source(self) -> Text {
  match self {
    :named(name) => name
    :postfix(operator, inner) => inner.source() + operator
    :infix(operator, left, right) => "({left.source()} {operator} {right.source()})"
  }
}

// A model with every barrier that a program may have, and no rules.
pub const declarations: Str = "fences mb, wmb marks acquire, release\n"

pub fn model_source(rules: [PlainRule], barriers: Str = declarations) -> Text {
  var text = "{barriers}"
  for at, rule in rules {
    text += "{rule.demand} {rule.expression.source()} as rule{at}\n"
  }

  text
}

const brackets = ascii_set("[]")

fn Candidate.relates(self, name: Str, a: Size, b: Size) -> Bool {
  from = @nodes[a]
  to = @nodes[b]
  match name {
    "po" => from.thread == to.thread and a < b
    "po-loc" => @relates("po", a, b) and @relates("loc", a, b)
    "rf" => to.is_read and @picks[b] == a
    "co" => {
      from.written is not none
        and to.written is not none
        and from.location == to.location
        and @picks[a] < @picks[b]
    }
    "fr" => from.is_read and @relates("co", @picks[a], b)
    "rfe" | "coe" | "fre" => @relates(name[..2], a, b) and from.thread != to.thread
    "rfi" | "coi" | "fri" => @relates(name[..2], a, b) and from.thread == to.thread
    "loc" => from.location is not none and from.location == to.location
    "int" => from.thread == to.thread
    "ext" => from.thread != to.thread
    "id" => a == b
    "dep" => from.is_read and to.at is some(at) and @operations[at].after.any(r => r == from.at)
    "ctrl" => {
      from.is_read
        and to.at is some(at)
        and @operations[at].branches.any(branch => branch.register == from.at)
    }
    "rmw" => from.is_read and to.written is not none and from.at == to.at
    "[R]" => a == b and to.is_read
    "[W]" => a == b and to.written is not none
    "[IW]" => a == b and to.at is none
    "[F]" => a == b and to.location is none
    "[M]" => a == b and to.location is not none
    "[mb]" | "[wmb]" | "[acquire]" | "[release]" => {
      a == b and to.at is some(at) and @operations[at].barrier == name.trim_chars(brackets)
    }
    else => panic("no such relation")
  }
}

type Matrix = List<List<Bool>>

fn matrix(size: Size, is_related: fn(Size, Size) -> Bool) -> Matrix {
  List.filled_by(size, a => List.filled_by(size, b => is_related(a, b)))
}

fn is_joined(left: Matrix, right: Matrix, a: Size, b: Size) -> Bool {
  for middle in 0..left.size {
    if left[a][middle] and right[middle][b] { return true }
  }

  false
}

fn repeated(steps: Matrix) -> Matrix {
  longer = matrix(steps.size, (a, b) => steps[a][b] or is_joined(steps, steps, a, b))
  if longer == steps { longer } else { repeated(longer) }
}

fn Candidate.value(self, expression: Expression) -> Matrix {
  size = @nodes.size
  match expression {
    :named(name) => matrix(size, (a, b) => @relates(name, a, b))
    :postfix(operator, operand) => {
      inner = if operator is "+" | "*" { repeated(@value(operand)) } else { @value(operand) }
      if operator == "^-1" { return matrix(size, (a, b) => inner[b][a]) }
      matrix(size, (a, b) => inner[a][b] or (a == b and operator != "+"))
    }
    :infix(operator, first, second) => {
      left = @value(first)
      right = @value(second)
      matrix(size, (a, b) => match operator {
        "|" => left[a][b] or right[a][b]
        "&" => left[a][b] and right[a][b]
        ";" => is_joined(left, right, a, b)
        else => left[a][b] and not right[a][b]
      })
    }
  }
}

fn Candidate.obeys(self, rule: PlainRule) -> Bool {
  pairs = @value(rule.expression)
  if rule.demand == "empty" { return not pairs.any(row => row.has(true)) }
  for at, row in if rule.demand == "acyclic" { repeated(pairs) } else { pairs } {
    if row[at] { return false }
  }

  true
}

// Bit n of `running` says whether operation n runs.
fn nodes_for(program: Program, running: Int) -> List<Node> {
  var nodes = List.filled_by(program.initial.size, n => {
    Node { at: none, thread: -1 - n, written: program.initial[n], location: n }
  })

  for at, operation in program.operations {
    if ((running >> at) & 1) == 0 { continue }
    node = Node { at, thread: operation.thread, location: operation.location }
    if operation.reads() { nodes.push(Node { ..node, is_read: true }) }
    if operation.writes() { nodes.push(Node { ..node, written: operation.value }) }
    if operation.kind == :fence and operation.barrier is not none {
      nodes.push(Node { ..node, location: none })
    }
  }

  nodes
}

fn all_picks(nodes: [Node]) -> List<List<Size>> {
  var lists: List<List<Size>> = [[]]
  for node in nodes {
    writes = List
      .filled_by(nodes.size, n => n)
      .filter(n => nodes[n].written is not none and nodes[n].location == node.location)
    lists = lists.flat_map(picks => {
      if node.is_read { return writes.map(source => picks + [source]) }
      if node.at is none or node.written is none { return [picks + [0]] }
      List
        .filled_by(writes.size - 1, n => n + 1)
        .filter(rank => not writes.any(other => picks.get(other) == rank))
        .map(rank => picks + [rank])
    })
  }

  lists
}

fn running_set(operations: [Operation], registers: [Int?]) -> Int {
  var running = 0
  for at, operation in operations {
    if operation.runs(registers) { running |= 1 << at }
  }

  running
}

// What one candidate leaves in each operation's register, and in each location.
pub data Ending { registers: List<Int?>, memory: List<Int> }

fn ending_of(program: Program, nodes: [Node], picks: [Size]) -> Ending {
  var registers = List<Int?>.filled(program.operations.size, none)
  var memory = copy program.initial, ranks = List.filled(program.initial.size, 0)
  for n, node in nodes {
    some(at) = node.at else continue
    location = program.operations[at].location
    if node.is_read { registers[at] = nodes[picks[n]].written }
    if node.written is some(value) and picks[n] > ranks[location] {
      ranks[location] = picks[n]
      memory[location] = value
    }
  }

  Ending { registers, memory }
}

// Tries each set of operations with each list of picks, and keeps those whose reads send the
// threads through just those operations.
fn for_each_candidate(program: Program, visit: fn(Candidate, Ending)) {
  operations = program.operations
  unconditional = running_set(operations, List<Int?>.filled(operations.size, none))
  for running in 0..(1 << operations.size) {
    if (running | unconditional) != running { continue }
    nodes = nodes_for(program, running)
    for picks in all_picks(nodes) {
      ending = ending_of(program, nodes, picks)
      if running_set(operations, ending.registers) == running {
        visit(Candidate { operations, nodes, picks }, ending)
      }
    }
  }
}

// What tells a program's graphs apart: each event's line, or 0 for an initial value, and its pick.
pub type Fingerprint = List<(Int, Size)>

fn Candidate.fingerprint(self) -> Fingerprint {
  List.filled_by(@nodes.size, n => (@nodes[n].at.map(at => line_of(at)) else 0, @picks[n]))
}

pub data Answer {
  counts: Map<List<Int?>, Int> = Map(),
  forbidden: Set<List<Int?>> = Set(),
  offenders: List<Fingerprint> = [],
  // The operations that have a barrier, and are in some allowed graph.
  running_barriers: Set<Size> = Set(),
}

pub fn plain_answer(program: Program, rules: [PlainRule]) -> Answer {
  var answer = Answer {}
  for_each_candidate(program, (candidate, ending) => {
    if rules.all(rule => candidate.obeys(rule)) { answer.add(program, candidate, ending) }
  })

  answer.offenders.sort()
  answer
}

// Counts a candidate that the model allows.
fn Answer.add(edit self, program: Program, candidate: Candidate, ending: Ending) {
  outcome = program.outcome(ending.registers, ending.memory)
  @counts.increment(outcome)
  for node in candidate.nodes {
    if node.at is some(at) and program.operations[at].barrier is not none {
      @running_barriers.add(at)
    }
  }

  if program.forbidden.is_true(ending.registers, ending.memory) {
    @forbidden.add(outcome)
    @offenders.push(candidate.fingerprint())
  }
}

// The endings of all of a program's candidates, with no model to reject any.
pub fn plain_endings(program: Program) -> List<Ending> {
  var endings = Set<Ending>()
  for_each_candidate(program, (_, ending) => endings.add(ending))
  endings.keys()
}

fn fingerprint_of(graph: Graph) -> Fingerprint {
  var picks = graph.choices.sources.map(source => source else 0)
  for order in graph.choices.write_orders {
    for rank, store in order { picks[store] = rank }
  }

  List.filled_by(picks.size, n => (graph.choices.events[n].instruction?.line else 0, picks[n]))
}

// Returns the barriers that were needed to exclude the forbidden result, and those that weren't.
fn compare_with_plain(trial: Trial) -> (List<Text>, List<Text>) {
  Trial { program, rules } = trial
  inputs = "{program.source()}\n{model_source(rules)}"
  (litmus, model) = parse_both(program.source(), model_source(rules))
  findings = search.explore(litmus, model, keeps_all: true)
  answer = Answer {
    counts: Map.of(findings.outcomes.entry_list(), entry => (entry.key, entry.value.graph_count)),
    forbidden: Set.of(findings.outcomes.filter_map((outcome, tally) => if tally.is_forbidden {
      outcome
    } else {
      none
    })),
    offenders: findings.offenders.map(graph => fingerprint_of(graph)).sorted(),
    running_barriers: Set.of(
      findings.running_barriers.map(instruction => operation_on(instruction.line))
    ),
  }

  expect (inputs, answer) == (inputs, plain_answer(program, rules))

  var needed = List<Text>(), spare = List<Text>()
  verdicts = necessity.judge_barriers(litmus, model)
  expect verdicts.size == program.barriers().size
  for verdict in verdicts {
    barrier = program.operations[verdict.at].barrier else panic("it has no barrier")
    offenders = plain_answer(program.without_barriers([verdict.at]), rules).offenders
    is_right = match verdict.finding {
      :necessary(graph) => offenders.has(fingerprint_of(graph))
      :unnecessary => offenders.is_empty()
    }

    expect (inputs, verdict.at, is_right) == (inputs, verdict.at, true)
    if offenders.is_empty() { spare.push(barrier) } else { needed.push(barrier) }
  }

  if not answer.offenders.is_empty() { return ([], []) }
  removable = necessity.removable_together(litmus, model, verdicts)
  leanest = program.without_barriers(removable.map(index => verdicts[index].at))
  expect (inputs, plain_answer(leanest, rules).offenders.size) == (inputs, 0)
  (needed, spare)
}

test "outcomes, offending graphs and verdicts are those of the plain version" {
  set_time_limit(120s)
  var rng = random.new(each(1..=4)), needed = List<Text>(), spare = List<Text>()
  for round in 0..650 {
    (more_needed, more_spare) = compare_with_plain(random_trial(edit rng, is_ring: round >= 500))
    needed.append(more_needed)
    spare.append(more_spare)
  }

  // Each kind of barrier got both verdicts, in programs whose forbidden result is excluded.
  expect needed.size >= 50
  for barrier in ["mb", "wmb", "acquire", "release"] {
    expect needed.has(barrier) and spare.has(barrier)
  }
}

// The comparison is only as good as the programs that it's given.
test "the random programs use every part of the language" {
  var rng = random.new(1), programs = List<Program>()
  for _ in 0..500 {
    programs.push(random_trial(edit rng, is_ring: false).program)
  }

  operations = programs.flat_map(program => program.operations)
  expect operations.count(operation => operation.after.size > 1) >= 10
  expect operations.count(operation => {
    operation.branches.any(inner => inner.register != operation.branches[0].register)
  }) >= 10

  expect programs.count(program => program.initial.any(value => value != 0)) >= 100
  for shape in ["\n} else \{", "\{ } else \{", ") and ", " and (", " or ", " != "] {
    expect (shape, programs.count(program => program.source().contains(shape)) >= 10)
      == (shape, true)
  }
}
