// Random invented models, and trials that pair one with a random program.
import random { Rng }
import ../plain/programs { Program }
import ../plain/rules { Expression, PlainRule }
import ./samples { pick }

const relation_names: List<Text> = [
  "po", "po", "po-loc", "rf", "rf", "rfe", "co", "co", "fr", "fr", "fre", "loc", "int", "ext", "id",
  "dep", "ctrl", "rmw", "[R]", "[W]", "[IW]", "[F]", "[mb]", "[acquire]", "[wmb]",
  "[release]", "rfi", "coe", "coi", "fri", "[M]",
]

pub fn random_expression(edit rng: Rng, depth: Size) -> Expression {
  if depth == 0 or rng.below(6) == 0 { return :named(pick(edit rng, relation_names)) }
  left = random_expression(edit rng, depth - 1)
  if rng.below(5) == 0 {
    return :postfix(pick<Str>(edit rng, ["^-1", "+", "*", "?"]), left)
  }

  operator = pick<Str>(edit rng, ["|", "|", "|", ";", ";", "&", "\\", "\\"])
  :infix(operator, left, random_expression(edit rng, depth - 1))
}

fn chain(operator: Str, take parts: List<Expression>) -> Expression {
  last = parts.pop() else panic("a chain has a part")
  if parts.is_empty() { last } else { :infix(operator, chain(operator, parts), last) }
}

const orderings: List<Text> = [
  "po [mb] po",
  "[mb] po",
  "po [mb]",
  "[W] po [wmb] po [W]",
  "[acquire] po",
  "po [release]",
  "dep",
  "ctrl",
]

// Wholly random rules seldom depend on a barrier, so this makes one that does. Sometimes it's
// turned inside out, so that a barrier allows more.
pub fn random_ordering(edit rng: Rng) -> PlainRule {
  var parts = List<Expression>()
  for at, ordering in orderings {
    if rng.below(if at == 0 { 8 } else { 3 }) == 0 { continue }
    parts.push(chain(";", ordering.words().map(name => Expression.named(name))))
  }

  parts.push(:named("rmw"))
  var ordered = chain("|", parts)
  if rng.below(8) == 0 { ordered = :infix("\\", :named("po"), ordered) }
  expression = chain("|", [ordered, :named("rf"), :named("co"), :named("fr")])
  PlainRule { demand: "acyclic", expression }
}

fn random_rule(edit rng: Rng) -> PlainRule {
  demand = pick<Str>(edit rng, ["acyclic", "acyclic", "irreflexive", "empty"])
  PlainRule { demand, expression: random_expression(edit rng, 3) }
}

// A program, and a model to check it under.
pub data Trial { program: Program, rules: List<PlainRule> }

pub fn random_trial(edit rng: Rng, is_ring: Bool) -> Trial {
  var rules = List<PlainRule>()
  if is_ring or rng.below(2) == 0 { rules.push(random_ordering(edit rng)) }
  if rules.is_empty() or rng.below(if is_ring { 5 } else { 2 }) == 0 {
    rules.push(random_rule(edit rng))
  }

  if rules.size == 1 and not is_ring and rng.below(3) == 0 { rules.push(random_rule(edit rng)) }
  if is_ring {
    return Trial { program: samples.random_ring(edit rng, pick(edit rng, [2, 2, 3])), rules }
  }

  Trial { program: samples.random_program(edit rng, pick(edit rng, [2, 3, 4, 4, 5, 5, 6])), rules }
}

// The comparison is only as good as the programs that it's given.
test "the random programs use every part of the language" {
  var rng = random.new(1), programs = List<Program>()
  for _ in 0..500 {
    programs.push(random_trial(edit rng, is_ring: false).program)
  }

  operations = programs.flat_map(program => program.operations)
  expect operations.count(operation => operation.after.size > 1) >= 10
  expect operations.count(operation => {
    operation.branches.any(inner => inner.register != operation.branches[0].register)
  }) >= 10

  expect programs.count(program => program.initial.any(value => value != 0)) >= 100
  for shape in ["\n} else \{", "\{ } else \{", ") and ", " and (", " or ", " != "] {
    expect (shape, programs.count(program => program.source().contains(shape)) >= 10)
      == (shape, true)
  }
}
