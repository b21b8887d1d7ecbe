// A memory model: relations that are worked out from a graph, and rules about them.
//
// A set of events is kept as the relation that pairs each member with itself, so the same steps
// serve for both.

pub data Model { vocabulary: Vocabulary, steps: List<Step>, rules: List<Rule> }

// The barriers that a model declares, which are the only ones that a test may use.
pub data Vocabulary { fences: List<Text> = [], marks: List<Text> = [] }

// One operation. Its operands are the positions of earlier steps.
pub type Step = builtin(Builtin) | barrier(Text) | unary(Unary, Size) | binary(Binary, Size, Size)

pub table Builtin | word: Str | is_set: Bool {
  reads           | "R"       | true
  writes          | "W"       | true
  fences          | "F"       | true
  initial_writes  | "IW"      | true
  identity        | "id"      | false
  program_order   | "po"      | false
  same_location   | "loc"     | false
  same_thread     | "int"     | false
  other_thread    | "ext"     | false
  dependency      | "dep"     | false
  control         | "ctrl"    | false
  same_swap       | "rmw"     | false
  reads_from      | "rf"      | false
  write_order     | "co"      | false
}

pub table Unary | symbol: Str {
  inverse       | "^-1"
  one_or_more   | "+"
  any_number    | "*"
  optional      | "?"
}

// These are in order of precedence, loosest first.
pub table Binary | symbol: Str {
  union          | "|"
  sequence       | ";"
  difference     | "\\"
  intersection   | "&"
}

pub type Demand = acyclic | irreflexive | empty

pub data Rule { name: Text, demand: Demand, step: Size }

// The steps that have to be worked out, in this order, to test the rule.
pub fn Model.steps_for(self, rule: Rule) -> List<Size> {
  var is_needed = List.filled(rule.step + 1, false), needed = List<Size>()
  is_needed[rule.step] = true
  for step in reverse 0..is_needed.size {
    if not is_needed[step] { continue }
    needed.push(step)
    match @steps[step] {
      :builtin(_) | :barrier(_) => {}
      :unary(_, operand) => is_needed[operand] = true
      :binary(_, left, right) => {
        is_needed[left] = true
        is_needed[right] = true
      }
    }
  }

  needed.reversed()
}
