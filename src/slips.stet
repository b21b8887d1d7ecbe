// Warns of typing slips that shut out a part of the forbidden result, or a branch, under any model.
import ./candidates
import ./litmus { Comparison, Condition, Guard, Test, Variable }

pub fn warnings(litmus: Test) -> List<Text> {
  comparison_warnings(litmus) + branch_warnings(litmus)
}

// The comparison accepts none of the values that the variable could have.
fn is_never_true(litmus: Test, variable: Variable, comparison: Comparison) -> Bool {
  not litmus.possible_values(variable).any(value => comparison.accepts(value))
}

fn comparison_warnings(litmus: Test) -> List<Text> {
  litmus.forbidden.comparisons().filter_map(((variable, comparison)) => {
    if not is_never_true(litmus, variable, comparison) { return none }
    never_true = litmus.describe(:compare(variable, comparison))
    "Warning: {never_true} is never true, since no write gives it such a value.\n"
  })
}

// An `if`, with the guards of the branches that it's in.
data Fork { guard: Guard, line: Int, outer: List<Guard> }

// It's true of the graphs that reach the `if` and pass this guard. The innermost guard comes first,
// as the likeliest to fail.
fn Fork.reached_with(self, side: Guard) -> Condition {
  :all_of((@outer + [side]).reversed().map(guard => guard.condition()))
}

fn branch_warnings(litmus: Test) -> List<Text> {
  forks = litmus.places.filter_map(place => {
    :if_branch(guard, line) = place.next else return none
    Fork { guard, line, outer: place.guards }
  })

  is_taken = candidates.which_can_be_true(litmus, forks.flat_map(fork => {
    [fork.reached_with(fork.guard), fork.reached_with(fork.guard.negated())]
  }))

  var lines = Set<Text>()
  for at, fork in forks {
    line =
      fork.warning(litmus, can_pass: is_taken[2 * at], can_fail: is_taken[2 * at + 1]) else continue
    lines.add(line)
  }

  lines.keys()
}

fn Fork.warning(self, litmus: Test, can_pass: Bool, can_fail: Bool) -> Text? {
  for side in [@guard, @guard.negated()] {
    if is_never_true(litmus, :register(side.register), side.comparison) {
      never_true = litmus.describe(side.condition())
      return "Warning: an 'if' always goes the same way, since no write makes {never_true} true.\n"
    }
  }

  // It goes both ways, or no graph reaches it.
  if can_pass == can_fail { return none }
  unused = if can_pass { @guard.negated() } else { @guard }
  cause = "{litmus.describe(unused.condition())} is never true there"
  "Warning: the 'if' on line {@line} always goes the same way, since {cause}.\n"
}
