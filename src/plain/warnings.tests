// The warnings of typing slips that a program should get, found by looking at every candidate.
import ./answers { Ending, plain_endings }
import ./programs { Check, Fork, Formula, Program }

// Whether the location's initial value, or any value that's written there, passes the check.
fn can_pass(program: Program, location: Size, check: Check) -> Bool {
  check.passes(program.initial[location]) or program.operations.any(operation => {
    operation.writes() and operation.location == location and check.passes(operation.value)
  })
}

fn formula_warnings(program: Program, formula: Formula) -> List<Text> {
  (location, check) = match formula {
    :on_register(register, check) => (program.operations[register].location, check)
    :on_location(location, check) => (location, check)
    :both(left, right) | :either(left, right) => {
      return formula_warnings(program, left) + formula_warnings(program, right)
    }
  }

  if can_pass(program, location, check) { return [] }
  ["Warning: {formula.source()} is never true, since no write gives it such a value."]
}

// `around` has every part that contains the formula, outermost first.
fn alternative_warnings(
  program: Program,
  formula: Formula,
  around: [Formula],
  endings: [Ending],
) -> List<Text> {
  parts = around + [formula]
  is_alternative = around.last() is some(:either(_, _)) and formula is not :either(_, _)
  if is_alternative and not can_all_be_true(parts, endings) {
    if not formula_warnings(program, formula).is_empty() { return [] }
    return ["Warning: {formula.source()} can never give the forbidden result."]
  }

  :both(left, right) | :either(left, right) = formula else return []
  alternative_warnings(program, left, parts, endings)
    + alternative_warnings(program, right, parts, endings)
}

fn can_all_be_true(parts: [Formula], endings: [Ending]) -> Bool {
  endings.any(ending => parts.all(part => part.is_true(ending.registers, ending.memory)))
}

fn fork_warning(program: Program, fork: Fork, endings: [Ending]) -> Text? {
  sides = [true, false].map(is_equal => Check { ..fork.check, is_equal })
  location = program.operations[fork.register].location
  if sides.first_where(side => not can_pass(program, location, side)) is some(side) {
    cause = "no write makes r{fork.register} {side.source()} true"
    return "Warning: an 'if' always goes the same way, since {cause}."
  }

  reaching = endings.filter(ending => {
    fork.outer.all(branch => branch.taken_if().passes(ending.registers[branch.register]))
  })

  [unused] = sides.filter(
    side => not reaching.any(each => side.passes(each.registers[fork.register]))
  ) else return none
  cause = "r{fork.register} {unused.source()} is never true there"
  "Warning: the 'if' on line {fork.line} always goes the same way, since {cause}."
}

// Wherever a program compares a value, its user is told if that shuts out a result or a branch
// under every model.
pub fn warning_lines(program: Program) -> List<Text> {
  endings = plain_endings(program)
  var lines = formula_warnings(program, program.forbidden)
  if can_all_be_true([program.forbidden], endings) {
    for line in alternative_warnings(program, program.forbidden, [], endings) {
      lines.push_unique(line)
    }
  }

  for fork in program.forks() {
    if fork_warning(program, fork, endings) is some(line) { lines.push_unique(line) }
  }

  lines
}
