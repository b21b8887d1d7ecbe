// Compares the checker with a plain version, on random programs under random invented models. The
// plain version builds every candidate in full, skips nothing, and calls none of the checker's
// code.
import random { Rng }
import ./graphs { Graph }
import ./litmus_parser
import ./model_parser
import ./necessity
import ./samples { Operation, Program }
import ./search

// `at` is the operation that it comes from, which an initial value doesn't have.
data Node { at: Size?, thread: Int, is_read: Bool = false, written: Int? = none, location: Size? }

// `picks` has the source of each read, and the rank of each write among those to its location.
data Candidate { operations: List<Operation>, nodes: List<Node>, picks: List<Size> }

type Expression = named(Text) | postfix(Text, Expression) | infix(Text, Expression, Expression)
data PlainRule { demand: Text, expression: Expression }

const relation_names: List<Text> = [
  "po", "po", "po-loc", "rf", "rf", "rfe", "co", "co", "fr", "fr", "fre", "loc", "int", "ext", "id",
  "dep", "ctrl", "rmw", "[R]", "[W]", "[IW]", "[F]", "[mb]", "[acquire]",
]

fn pick(edit rng: Rng, choices: [Text]) -> Text { choices[rng.below(choices.size)] }

fn random_expression(edit rng: Rng, depth: Size) -> Expression {
  if depth == 0 or rng.below(6) == 0 { return :named(pick(edit rng, relation_names)) }
  left = random_expression(edit rng, depth - 1)
  if rng.below(5) == 0 {
    return :postfix(pick(edit rng, ["^-1", "+", "*", "?"]), left)
  }

  operator = pick(edit rng, ["|", "|", "|", ";", ";", "&", "\\", "\\"])
  :infix(operator, left, random_expression(edit rng, depth - 1))
}

fn chain(operator: Str, take parts: List<Expression>) -> Expression {
  last = parts.pop() else panic("a chain has a part")
  if parts.is_empty() { last } else { :infix(operator, chain(operator, parts), last) }
}

// Wholly random rules seldom depend on a barrier, so half of the models begin with one that does.
fn random_rules(edit rng: Rng) -> List<PlainRule> {
  var rules = List<PlainRule>()
  if rng.below(2) == 0 {
    barrier = chain("|", [:named("[mb]"), :named("[acquire]")])
    near = chain("|", [chain(";", [:named("po"), barrier]), chain(";", [barrier, :named("po")])])
    expression = chain("|", [near, :named("rf"), :named("co"), :named("fr")])
    rules.push(PlainRule { demand: "acyclic", expression })
  }

  for _ in 0..1 + rng.below(2) - rules.size {
    demand = pick(edit rng, ["acyclic", "acyclic", "irreflexive", "empty"])
    rules.push(PlainRule { demand, expression: random_expression(edit rng, 3) })
  }

  rules
}

fn Expression.source(self) -> Text {
  match self {
    :named(name) => name
    :postfix(operator, inner) => inner.source() + operator
    :infix(operator, left, right) => "({left.source()} {operator} {right.source()})"
  }
}

fn model_source(rules: [PlainRule]) -> Text {
  var text = "fences mb marks acquire\n"
  for at, rule in rules {
    text += "{rule.demand} {rule.expression.source()} as rule{at}\n"
  }

  text
}

fn Candidate.relates(self, name: Str, a: Size, b: Size) -> Bool {
  from = @nodes[a]
  to = @nodes[b]
  later = to.at.map(at => @operations[at])
  is_barrier = later?.is_barrier == true
  match name {
    "po" => from.thread == to.thread and a < b
    "po-loc" => @relates("po", a, b) and @relates("loc", a, b)
    "rf" => to.is_read and @picks[b] == a
    "rfe" => @relates("rf", a, b) and from.thread != to.thread
    "co" => {
      from.written is not none
        and to.written is not none
        and from.location == to.location
        and @picks[a] < @picks[b]
    }
    "fr" => from.is_read and @relates("co", @picks[a], b)
    "fre" => @relates("fr", a, b) and from.thread != to.thread
    "loc" => from.location is not none and from.location == to.location
    "int" => from.thread == to.thread
    "ext" => from.thread != to.thread
    "id" => a == b
    "dep" => from.is_read and later?.after == from.at
    "ctrl" => from.is_read and later?.only_if?.register == from.at
    "rmw" => from.is_read and to.written is not none and from.at == to.at
    "[R]" => a == b and to.is_read
    "[W]" => a == b and to.written is not none
    "[IW]" => a == b and to.at is none
    "[F]" => a == b and to.location is none
    "[mb]" => a == b and is_barrier and to.location is none
    "[acquire]" => a == b and is_barrier and to.location is not none
    else => panic("no such relation")
  }
}

type Matrix = List<List<Bool>>

fn matrix(size: Size, is_related: fn(Size, Size) -> Bool) -> Matrix {
  List.filled_by(size, a => List.filled_by(size, b => is_related(a, b)))
}

fn is_joined(left: Matrix, right: Matrix, a: Size, b: Size) -> Bool {
  for middle in 0..left.size {
    if left[a][middle] and right[middle][b] { return true }
  }

  false
}

fn repeated(steps: Matrix) -> Matrix {
  longer = matrix(steps.size, (a, b) => steps[a][b] or is_joined(steps, steps, a, b))
  if longer == steps { longer } else { repeated(longer) }
}

fn Candidate.value(self, expression: Expression) -> Matrix {
  size = @nodes.size
  match expression {
    :named(name) => matrix(size, (a, b) => @relates(name, a, b))
    :postfix(operator, operand) => {
      inner = if operator is "+" | "*" { repeated(@value(operand)) } else { @value(operand) }
      if operator == "^-1" { return matrix(size, (a, b) => inner[b][a]) }
      matrix(size, (a, b) => inner[a][b] or (a == b and operator != "+"))
    }
    :infix(operator, first, second) => {
      left = @value(first)
      right = @value(second)
      matrix(size, (a, b) => match operator {
        "|" => left[a][b] or right[a][b]
        "&" => left[a][b] and right[a][b]
        ";" => is_joined(left, right, a, b)
        else => left[a][b] and not right[a][b]
      })
    }
  }
}

fn Candidate.obeys(self, rule: PlainRule) -> Bool {
  pairs = @value(rule.expression)
  if rule.demand == "empty" { return not pairs.any(row => row.has(true)) }
  for at, row in if rule.demand == "acyclic" { repeated(pairs) } else { pairs } {
    if row[at] { return false }
  }

  true
}

// Bit n of `running` says whether operation n runs.
fn nodes_for(operations: [Operation], running: Int) -> List<Node> {
  var nodes = List.filled_by(2, n => Node { at: none, thread: -1 - n, written: 0, location: n })
  for at, operation in operations {
    if ((running >> at) & 1) == 0 { continue }
    node = Node { at, thread: operation.thread, location: operation.location }
    if operation.reads() { nodes.push(Node { ..node, is_read: true }) }
    if operation.writes() { nodes.push(Node { ..node, written: operation.value }) }
    if operation.kind == :fence and operation.is_barrier {
      nodes.push(Node { ..node, location: none })
    }
  }

  nodes
}

fn all_picks(nodes: [Node]) -> List<List<Size>> {
  var lists: List<List<Size>> = [[]]
  for node in nodes {
    writes = List
      .filled_by(nodes.size, n => n)
      .filter(n => nodes[n].written is not none and nodes[n].location == node.location)
    lists = lists.flat_map(picks => {
      if node.is_read { return writes.map(source => picks + [source]) }
      if node.at is none or node.written is none { return [picks + [0]] }
      List
        .filled_by(writes.size - 1, n => n + 1)
        .filter(rank => not writes.any(other => picks.get(other) == rank))
        .map(rank => picks + [rank])
    })
  }

  lists
}

// `offenders` has the picks of each offending graph.
data Answer { counts: Map<List<Int?>, Int> = Map(), offenders: List<List<Size>> = [] }

fn plain_answer(program: Program, rules: [PlainRule]) -> Answer {
  var answer = Answer {}
  operations = program.operations
  for running in 0..(1 << operations.size) {
    if (running | running_set(operations, List<Int?>.filled(operations.size, none))) != running {
      continue
    }

    nodes = nodes_for(operations, running)
    for picks in all_picks(nodes) {
      var registers = List<Int?>.filled(operations.size, none), memory = [0, 0], ranks = [0, 0]
      for n, node in nodes {
        some(at) = node.at else continue
        if node.is_read { registers[at] = nodes[picks[n]].written }
        if node.written is some(value) and picks[n] > ranks[operations[at].location] {
          ranks[operations[at].location] = picks[n]
          memory[operations[at].location] = value
        }
      }

      if running_set(operations, registers) != running { continue }
      candidate = Candidate { operations, nodes, picks }
      if not rules.all(rule => candidate.obeys(rule)) { continue }
      answer.counts.increment(program.outcome(registers, memory))
      if program.forbids(registers, memory) { answer.offenders.push(picks) }
    }
  }

  answer.offenders.sort()
  answer
}

fn running_set(operations: [Operation], registers: [Int?]) -> Int {
  var running = 0
  for at, operation in operations {
    is_skipped = operation.only_if is some(check) and not check.passes(registers[check.register])
    if not is_skipped { running |= 1 << at }
  }

  running
}

fn picks_in(graph: Graph) -> List<Size> {
  var picks = graph.choices.sources.map(source => source else 0)
  for order in graph.choices.write_orders {
    for rank, store in order { picks[store] = rank }
  }

  picks
}

test "outcomes, offending graphs and verdicts are those of the plain version" {
  set_time_limit(120s)
  var rng = random.new(each(1..=4)), necessary_count = 0, unnecessary_count = 0
  for _ in 0..500 {
    program = samples.random_program(edit rng, 2 + rng.below(4))
    rules = random_rules(edit rng)
    inputs = "{program.source()}\n{model_source(rules)}"
    model = model_parser.parse(model_source(rules))
    litmus = litmus_parser.parse(program.source(), model.vocabulary)
    findings = search.explore(litmus, model, keeps_all: true)
    answer = Answer {
      counts: Map.of(findings.outcomes.entry_list(), entry => (entry.key, entry.value.graph_count)),
      offenders: findings.offenders.map(graph => picks_in(graph)).sorted(),
    }

    expect (inputs, answer) == (inputs, plain_answer(program, rules))

    verdicts = necessity.judge_barriers(litmus, model)
    expect verdicts.size == program.operations.count(operation => operation.is_barrier)
    for verdict in verdicts {
      var weaker = copy program
      weaker.operations[verdict.at].is_barrier = false
      offenders = plain_answer(weaker, rules).offenders
      is_right = match verdict.finding {
        :necessary(graph) => offenders.has(picks_in(graph))
        :unnecessary => offenders.is_empty()
      }

      expect (inputs, verdict.at, is_right) == (inputs, verdict.at, true)
      if not answer.offenders.is_empty() { continue }
      if offenders.is_empty() { unnecessary_count += 1 } else { necessary_count += 1 }
    }

    if not answer.offenders.is_empty() { continue }
    var leanest = copy program
    for index in necessity.removable_together(litmus, model, verdicts) {
      leanest.operations[verdicts[index].at].is_barrier = false
    }

    expect (inputs, plain_answer(leanest, rules).offenders.size) == (inputs, 0)
  }

  // Both verdicts came up in programs whose forbidden result is excluded.
  expect necessary_count > 0 and unnecessary_count > 0
}
