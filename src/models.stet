// A memory model: relations that are worked out from a graph, and rules about them.
//
// A set of events is kept as the relation that pairs each member with itself, so the same steps
// serve for both.

pub data Model { vocabulary: Vocabulary, steps: List<Step>, rules: List<Rule> }

// The barriers that a model declares, which are the only ones that a test may use.
pub data Vocabulary { fences: List<Barrier> = [], marks: List<Barrier> = [] }

pub data Barrier { name: Text, cost: Cost }

pub const max_cost = 1_000_000

pub type Cost = Int where 1 <= it <= max_cost

pub fn Vocabulary.find(self, name: Text) -> read Barrier? {
  @fences.first_where(fence => fence.name == name)
    else @marks.first_where(mark => mark.name == name)
}

// One operation. Its operands are the positions of earlier steps.
pub type Step = builtin(Builtin) | barrier(Text) | unary(Unary, Size) | binary(Binary, Size, Size)

pub table Builtin | word: Str | is_set: Bool {
  reads           | "R"       | true
  writes          | "W"       | true
  fences          | "F"       | true
  initial_writes  | "IW"      | true
  identity        | "id"      | false
  program_order   | "po"      | false
  same_location   | "loc"     | false
  same_thread     | "int"     | false
  other_thread    | "ext"     | false
  dependency      | "dep"     | false
  control         | "ctrl"    | false
  same_swap       | "rmw"     | false
  reads_from      | "rf"      | false
  write_order     | "co"      | false
}

pub table Unary | symbol: Str {
  inverse       | "^-1"
  one_or_more   | "+"
  any_number    | "*"
  optional      | "?"
}

// These are in order of precedence, loosest first.
pub table Binary | symbol: Str {
  union          | "|"
  sequence       | ";"
  difference     | "\\"
  intersection   | "&"
}

pub type Demand = acyclic | irreflexive | empty

pub data Rule { name: Text, demand: Demand, step: Size }

pub spec fn Step.uses(self, operand: Int) -> Bool {
  match self {
    :builtin(_) | :barrier(_) => false
    :unary(_, only) => operand == only
    :binary(_, left, right) => operand == left or operand == right
  }
}

pub spec fn Step.uses_only_before(self, end: Int) -> Bool {
  match self {
    :builtin(_) | :barrier(_) => true
    :unary(_, operand) => operand < end
    :binary(_, left, right) => left < end and right < end
  }
}

// The plan has the goal, and each step in it comes after its operands.
pub spec fn is_plan(steps: [Step], plan: [Size], goal: Size) -> Bool {
  plan.has(goal)
    and (every j in 0..plan.size {
      every i in 0..j { plan[i] < plan[j] }
    })
    and every at in plan {
      at < steps.size and every operand in 0..at {
        if steps[at].uses(operand) { plan.has(operand) }
      }
    }
}

// The steps that have to be worked out, in this order, to test the rule.
pub fn Model.steps_for(self, rule: Rule) -> List<Size> {
  proved require every at, step in @steps { step.uses_only_before(at) }
  claim is_plan(@steps, result, rule.step)

  var is_needed = List.filled(rule.step + 1, false), needed = List<Size>()
  is_needed[rule.step] = true
  for step in reverse 0..is_needed.size {
    invariant is_needed.size == rule.step + 1 and is_needed[rule.step]
    invariant every at in step..is_needed.size {
      if is_needed[at] { needed.has(at) }
    }

    invariant every at in needed { step <= at < is_needed.size and at < @steps.size }
    invariant every at in needed {
      every operand in 0..is_needed.size {
        if @steps[at].uses(operand) { is_needed[operand] }
      }
    }

    if not is_needed[step] { continue }
    needed.push(step)
    match @steps[step] {
      :builtin(_) | :barrier(_) => {}
      :unary(_, operand) => is_needed[operand] = true
      :binary(_, left, right) => {
        is_needed[left] = true
        is_needed[right] = true
      }
    }
  }

  needed.reversed()
}
