// Warns of typing slips that shut out a part of the forbidden result, or a branch, under any model.
import ./alternatives
import ./candidates
import ./litmus { Comparison, Condition, Guard, Test, Variable }
import ./search

// `is_impossible` says that no graph gives the whole result, so that no alternative is to blame.
pub fn warnings(litmus: Test, is_impossible: Bool) -> List<Text> {
  proved require is_impossible == not search.can_be_true(litmus, litmus.forbidden)

  var lines = comparison_warnings(litmus)
  if not is_impossible { lines.append(alternative_warnings(litmus)) }
  lines + branch_warnings(litmus)
}

// The comparison accepts none of the values that the variable could have.
fn is_never_true(litmus: Test, variable: Variable, comparison: Comparison) -> Bool {
  not litmus.possible_values(variable).any(value => comparison.accepts(value))
}

fn comparison_warnings(litmus: Test) -> List<Text> {
  litmus.forbidden.comparisons().filter_map(((variable, comparison)) => {
    if not is_never_true(litmus, variable, comparison) { return none }
    never_true = litmus.describe(:compare(variable, comparison))
    "Warning: {never_true} is never true, since no write gives it such a value.\n"
  })
}

fn has_never_true_comparison(litmus: Test, part: Condition) -> Bool {
  part.comparisons().any(((variable, comparison)) => is_never_true(litmus, variable, comparison))
}

fn alternative_warnings(litmus: Test) -> List<Text> {
  var lines = Set<Text>()
  for part in alternatives.idle_in(litmus) {
    // That comparison's own warning already points to the slip.
    if has_never_true_comparison(litmus, part) { continue }
    lines.add("Warning: {litmus.describe(part)} can never give the forbidden result.\n")
  }

  lines.keys()
}

// An `if`, with the guards of the branches that it's in.
data Fork { guard: Guard, line: Int, outer: List<Guard> }

// The guards of its two branches.
fn Fork.sides(self) -> List<Guard> { [@guard, @guard.negated()] }

// It's true of the graphs that reach the `if` and pass this guard. The innermost guard comes first,
// as the likeliest to fail.
fn Fork.reached_with(self, side: Guard) -> Condition {
  :all_of((@outer + [side]).reversed().map(guard => guard.condition()))
}

fn branch_warnings(litmus: Test) -> List<Text> {
  forks = litmus.places.filter_map(place => {
    :if_branch(guard, line) = place.next else return none
    Fork { guard, line, outer: place.guards }
  })

  var lines = Set<Text>()
  for at, untaken in untaken_sides(litmus, forks) {
    if forks[at].warning(litmus, untaken) is some(line) { lines.add(line) }
  }

  lines.keys()
}

// One side of fork number `fork`, and the condition that's true of the graphs that take it.
data Branch { fork: Size, side: Guard, taken_if: Condition }

// For each fork, the sides that no candidate graph takes. It asks about all of them together, so as
// to go through the test's paths only once.
fn untaken_sides(litmus: Test, forks: [Fork]) -> List<List<Guard>> {
  var branches = List<Branch>()
  for at, fork in forks {
    for side in fork.sides() {
      branches.push(Branch { fork: at, side, taken_if: fork.reached_with(side) })
    }
  }

  is_taken = candidates.which_can_be_true(litmus, branches, branch => branch.taken_if)
  var untaken = List<List<Guard>>.filled(forks.size, [])
  for at, branch in branches {
    if not is_taken[at] { untaken[branch.fork].push(branch.side) }
  }

  untaken
}

fn Fork.warning(self, litmus: Test, untaken: [Guard]) -> Text? {
  for side in @sides() {
    if is_never_true(litmus, :register(side.register), side.comparison) {
      never_true = litmus.describe(side.condition())
      return "Warning: an 'if' always goes the same way, since no write makes {never_true} true.\n"
    }
  }

  // If neither side is taken, then no graph reaches the `if`, and the slip is somewhere else.
  [unused] = untaken else return none
  cause = "{litmus.describe(unused.condition())} is never true there"
  "Warning: the 'if' on line {@line} always goes the same way, since {cause}.\n"
}
