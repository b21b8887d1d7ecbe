fn problem_in(text: Str) -> Text {
  _ = parse(text) catch scan.ParseError(e) { return "{e.line}:{e.column}: {e.message}" }
  "none"
}

fn spelled(model: Model, step: Size) -> Text {
  match model.steps[step] {
    :builtin(builtin) => builtin.word
    :barrier(name) => name
    :unary(operator, operand) => "{spelled(model, operand)}{operator.symbol}"
    :binary(operator, left, right) => {
      "({spelled(model, left)} {operator.symbol} {spelled(model, right)})"
    }
  }
}

// Writes out an expression with all of its parentheses.
fn grouped(expression: Str) -> Text {
  model = parse("empty {expression} as rule")
  spelled(model, model.rules[0].step)
}

test "operators bind as they do in herd's cat language" {
  expect grouped(`po | rf ; co \ id & loc+`) == `(po | (rf ; (co \ (id & loc+))))`
  expect grouped(`po & rf \ co ; id | loc`) == `((((po & rf) \ co) ; id) | loc)`
  expect grouped(`po \ rf \ co`) == `((po \ rf) \ co)`
  expect grouped("(po | rf)^-1*? ; [M]") == "((po | rf)^-1*? ; (R | W))"
}

test "a rule has a name and a demand, and may use earlier definitions" {
  model = parse(`
    let com = rf | co  # a comment
    acyclic po-loc | com as coherence
    irreflexive fre as other
    `)
  expect model.rules.map(rule => "{rule.name} {rule.demand.name} {spelled(model, rule.step)}")
    == ["coherence acyclic ((po & loc) | (rf | co))", "other irreflexive ((rf^-1 ; co) & ext)"]
}

fn listed(barriers: [Barrier]) -> List<(Text, Int)> {
  barriers.map(barrier => (barrier.name, barrier.cost))
}

test "a model declares its barriers" {
  declared = parse("fences mb, wmb  marks acquire  fences rmb").vocabulary
  expect listed(declared.fences) == [("mb", 1), ("wmb", 1), ("rmb", 1)]
  expect listed(declared.marks) == [("acquire", 1)]
  expect problem_in("fences mb  marks mb") == "1:18: 'mb' is already defined"
}

test "a barrier costs what's declared, or 1" {
  model = parse("fences mb = 1000000, rmb,wmb=3  marks acquire = 1 # cheap\n , _release = 6")
  expect listed(model.vocabulary.fences) == [("mb", 1_000_000), ("rmb", 1), ("wmb", 3)]
  expect listed(model.vocabulary.marks) == [("acquire", 1), ("_release", 6)]
}

test "a cost is a whole number from 1 to a million" {
  cost = each(
    "0",
    "-1",
    "1000001",
    "99999999999999999999",
    "1.5",
    "2.0",
    "1e3",
    "1,000",
    "1 000",
    "1_000",
    "+3",
    "2*3",
    "5€",
    "ten",
    "",
  )
  expect problem_in("marks mb = {cost}{each("", ", rmb", "\nacyclic po as a")}")
    .ends_with(": a cost has to be a whole number from 1 to 1000000")
}

test "a mistake is reported where it is" {
  brackets = "needs a relation, so put the set in brackets, as in [W]"
  expect problem_in("acyclic po | rff as a") == "1:14: 'rff' isn't defined"
  expect problem_in("let a = a") == "1:9: 'a' isn't defined"
  expect problem_in("let fr = po") == "1:5: 'fr' is already defined"
  expect problem_in("acyclic po") == "1:11: expected 'as'"
  expect problem_in("empty W as a empty R as a") == "1:25: 'a' is already a rule"
  expect problem_in("acylic po as a").starts_with("1:1: expected 'fences', 'marks', 'let', ")
  expect problem_in("let a = po & W") == "1:12: '&' {brackets}"
  expect problem_in("let a = R ; W") == "1:11: ';' {brackets}"
  expect problem_in("let a = R+") == "1:10: '+' {brackets}"
  expect problem_in("acyclic W as a") == "1:9: 'acyclic' {brackets}"
  expect problem_in("let a = [po]") == "1:9: only a set of events can go in brackets"
  expect problem_in("let a = (po") == "1:12: expected ')'"
  expect problem_in("let a = po |\nlet b = po")
    == "2:1: expected a relation or a set, but found the keyword 'let'"
}

expect parse("let a = " + "(".repeat(10_000)) fails TooDeep {}
