// The plain search, which builds every candidate in full, and skips nothing.
import ./programs { Operation, Program, line_of }
import ./rules { Expression, PlainRule }

// `at` is the operation that it comes from, which an initial value doesn't have.
data Node { at: Size?, thread: Int, is_read: Bool = false, written: Int? = none, location: Size? }

// `picks` has the source of each read, and the rank of each write among those to its location.
data Candidate { operations: List<Operation>, nodes: List<Node>, picks: List<Size> }

const brackets = ascii_set("[]")

fn Candidate.relates(self, name: Str, a: Size, b: Size) -> Bool {
  from = @nodes[a]
  to = @nodes[b]
  match name {
    "po" => from.thread == to.thread and a < b
    "po-loc" => @relates("po", a, b) and @relates("loc", a, b)
    "rf" => to.is_read and @picks[b] == a
    "co" => {
      from.written is not none
        and to.written is not none
        and from.location == to.location
        and @picks[a] < @picks[b]
    }
    "fr" => from.is_read and @relates("co", @picks[a], b)
    "rfe" | "coe" | "fre" => @relates(name[..2], a, b) and from.thread != to.thread
    "rfi" | "coi" | "fri" => @relates(name[..2], a, b) and from.thread == to.thread
    "loc" => from.location is not none and from.location == to.location
    "int" => from.thread == to.thread
    "ext" => from.thread != to.thread
    "id" => a == b
    "dep" => from.is_read and to.at is some(at) and @operations[at].after.any(r => r == from.at)
    "ctrl" => {
      from.is_read
        and to.at is some(at)
        and @operations[at].branches.any(branch => branch.register == from.at)
    }
    "rmw" => from.is_read and to.written is not none and from.at == to.at
    "[R]" => a == b and to.is_read
    "[W]" => a == b and to.written is not none
    "[IW]" => a == b and to.at is none
    "[F]" => a == b and to.location is none
    "[M]" => a == b and to.location is not none
    "[mb]" | "[wmb]" | "[acquire]" | "[release]" => {
      a == b and to.at is some(at) and @operations[at].barrier == name.trim_chars(brackets)
    }
    else => panic("no such relation")
  }
}

type Matrix = List<List<Bool>>

fn matrix(size: Size, is_related: fn(Size, Size) -> Bool) -> Matrix {
  List.filled_by(size, a => List.filled_by(size, b => is_related(a, b)))
}

fn is_joined(left: Matrix, right: Matrix, a: Size, b: Size) -> Bool {
  for middle in 0..left.size {
    if left[a][middle] and right[middle][b] { return true }
  }

  false
}

fn repeated(steps: Matrix) -> Matrix {
  longer = matrix(steps.size, (a, b) => steps[a][b] or is_joined(steps, steps, a, b))
  if longer == steps { longer } else { repeated(longer) }
}

fn Candidate.value(self, expression: Expression) -> Matrix {
  size = @nodes.size
  match expression {
    :named(name) => matrix(size, (a, b) => @relates(name, a, b))
    :postfix(operator, operand) => {
      inner = if operator is "+" | "*" { repeated(@value(operand)) } else { @value(operand) }
      if operator == "^-1" { return matrix(size, (a, b) => inner[b][a]) }
      matrix(size, (a, b) => inner[a][b] or (a == b and operator != "+"))
    }
    :infix(operator, first, second) => {
      left = @value(first)
      right = @value(second)
      matrix(size, (a, b) => match operator {
        "|" => left[a][b] or right[a][b]
        "&" => left[a][b] and right[a][b]
        ";" => is_joined(left, right, a, b)
        else => left[a][b] and not right[a][b]
      })
    }
  }
}

fn Candidate.obeys(self, rule: PlainRule) -> Bool {
  pairs = @value(rule.expression)
  if rule.demand == "empty" { return not pairs.any(row => row.has(true)) }
  for at, row in if rule.demand == "acyclic" { repeated(pairs) } else { pairs } {
    if row[at] { return false }
  }

  true
}

// Bit n of `running` says whether operation n runs.
fn nodes_for(program: Program, running: Int) -> List<Node> {
  var nodes = List.filled_by(program.initial.size, n => {
    Node { at: none, thread: -1 - n, written: program.initial[n], location: n }
  })

  for at, operation in program.operations {
    if ((running >> at) & 1) == 0 { continue }
    node = Node { at, thread: operation.thread, location: operation.location }
    if operation.reads() { nodes.push(Node { ..node, is_read: true }) }
    if operation.writes() { nodes.push(Node { ..node, written: operation.value }) }
    if operation.kind == :fence and operation.barrier is not none {
      nodes.push(Node { ..node, location: none })
    }
  }

  nodes
}

fn all_picks(nodes: [Node]) -> List<List<Size>> {
  var lists: List<List<Size>> = [[]]
  for node in nodes {
    writes = List
      .filled_by(nodes.size, n => n)
      .filter(n => nodes[n].written is not none and nodes[n].location == node.location)
    lists = lists.flat_map(picks => {
      if node.is_read { return writes.map(source => picks + [source]) }
      if node.at is none or node.written is none { return [picks + [0]] }
      List
        .filled_by(writes.size - 1, n => n + 1)
        .filter(rank => not writes.any(other => picks.get(other) == rank))
        .map(rank => picks + [rank])
    })
  }

  lists
}

fn running_set(operations: [Operation], registers: [Int?]) -> Int {
  var running = 0
  for at, operation in operations {
    if operation.runs(registers) { running |= 1 << at }
  }

  running
}

// What one candidate leaves in each operation's register, and in each location.
pub data Ending { registers: List<Int?>, memory: List<Int> }

fn ending_of(program: Program, nodes: [Node], picks: [Size]) -> Ending {
  var registers = List<Int?>.filled(program.operations.size, none)
  var memory = copy program.initial, ranks = List.filled(program.initial.size, 0)
  for n, node in nodes {
    some(at) = node.at else continue
    location = program.operations[at].location
    if node.is_read { registers[at] = nodes[picks[n]].written }
    if node.written is some(value) and picks[n] > ranks[location] {
      ranks[location] = picks[n]
      memory[location] = value
    }
  }

  Ending { registers, memory }
}

// Tries each set of operations with each list of picks, and keeps those whose reads send the
// threads through just those operations.
fn for_each_candidate(program: Program, visit: fn(Candidate, Ending)) {
  operations = program.operations
  unconditional = running_set(operations, List<Int?>.filled(operations.size, none))
  for running in 0..(1 << operations.size) {
    if (running | unconditional) != running { continue }
    nodes = nodes_for(program, running)
    for picks in all_picks(nodes) {
      ending = ending_of(program, nodes, picks)
      if running_set(operations, ending.registers) == running {
        visit(Candidate { operations, nodes, picks }, ending)
      }
    }
  }
}

// What tells a program's graphs apart: each event's line, or 0 for an initial value, and its pick.
pub type Fingerprint = List<(Int, Size)>

fn Candidate.fingerprint(self) -> Fingerprint {
  List.filled_by(@nodes.size, n => (@nodes[n].at.map(at => line_of(at)) else 0, @picks[n]))
}

pub data Answer {
  counts: Map<List<Int?>, Int> = Map(),
  forbidden: Set<List<Int?>> = Set(),
  offenders: List<Fingerprint> = [],
  // The operations that have a barrier, and are in some allowed graph.
  running_barriers: Set<Size> = Set(),
}

pub fn plain_answer(program: Program, rules: [PlainRule]) -> Answer {
  var answer = Answer {}
  for_each_candidate(program, (candidate, ending) => {
    if rules.all(rule => candidate.obeys(rule)) { answer.add(program, candidate, ending) }
  })

  answer.offenders.sort()
  answer
}

// Counts a candidate that the model allows.
fn Answer.add(edit self, program: Program, candidate: Candidate, ending: Ending) {
  outcome = program.outcome(ending.registers, ending.memory)
  @counts.increment(outcome)
  for node in candidate.nodes {
    if node.at is some(at) and program.operations[at].barrier is not none {
      @running_barriers.add(at)
    }
  }

  if program.forbidden.is_true(ending.registers, ending.memory) {
    @forbidden.add(outcome)
    @offenders.push(candidate.fingerprint())
  }
}

// The endings of all of a program's candidates, with no model to reject any.
pub fn plain_endings(program: Program) -> List<Ending> {
  var endings = Set<Ending>()
  for_each_candidate(program, (_, ending) => endings.add(ending))
  endings.keys()
}
