// Warns of typing slips that shut out a part of the forbidden result, or a branch, under any model.
import ./candidates
import ./litmus { Comparison, Condition, Guard, Test, Variable }
import ./search

// `is_impossible` says that no graph gives the whole result, so that no alternative is to blame.
pub fn warnings(litmus: Test, is_impossible: Bool) -> List<Text> {
  proved require is_impossible == not search.can_be_given(litmus)

  var lines = comparison_warnings(litmus, litmus.forbidden)
  if not is_impossible { lines.append(alternative_warnings(litmus)) }
  lines + branch_warnings(litmus)
}

// The comparison accepts none of the values that the variable could have.
fn is_never_true(litmus: Test, variable: Variable, comparison: Comparison) -> Bool {
  not litmus.possible_values(variable).any(value => comparison.accepts(value))
}

fn comparison_warnings(litmus: Test, condition: Condition) -> List<Text> {
  condition.comparisons().filter_map(((variable, comparison)) => {
    if not is_never_true(litmus, variable, comparison) { return none }
    never_true = litmus.describe(:compare(variable, comparison))
    "Warning: {never_true} is never true, since no write gives it such a value.\n"
  })
}

// One side of an `or`. All of `required` have to be true for that `or` to give the forbidden
// result, and number `slot` is the `or` itself. Sorting by `position` gives the written order.
data Alternative {
  part: Condition,
  required: Frozen<List<Condition>>,
  slot: Size,
  position: List<Size>,
} where slot < required.size

// What has to be true besides, for every part that contains the alternative to be true.
fn Alternative.context(self) -> List<Condition> { @required[..@slot] + @required[@slot + 1..] }

// The outermost alternatives inside a part that has this context and position.
fn alternatives_in(part: Condition, context: [Condition], position: [Size]) -> List<Alternative> {
  factors = part.factors()
  required = Frozen.of(factors + context)
  var found = List<Alternative>(), seen = Set<Condition>()
  for slot, factor in factors {
    if factor is not :any_of(_) { continue }
    for inner in factor.alternatives() {
      // Its fate is the same in any of these `or`s, since they all have to be true.
      if seen.has(inner) { continue }
      seen.add(inner)
      found.push(Alternative { part: inner, required, slot, position: position + [found.size] })
    }
  }

  found
}

// The outermost alternatives that can't give the forbidden result, in written order.
fn idle_alternatives(litmus: Test) -> List<Condition> {
  var idle = List<Alternative>(), level = alternatives_in(litmus.forbidden, [], [])
  while not level.is_empty() {
    can_give = candidates.which_can_be_true(litmus, level, each => {
      :all_of(each.part.factors() + each.context())
    })

    var deeper = List<Alternative>()
    for at, each in level {
      if not can_give[at] {
        idle.push(each)
      } else if each.part is :all_of(_) {
        deeper.append(alternatives_in(each.part, each.context(), each.position))
      }
    }

    level = deeper
  }

  idle.sorted_by(each => each.position).map(each => each.part)
}

fn alternative_warnings(litmus: Test) -> List<Text> {
  var lines = Set<Text>()
  for part in idle_alternatives(litmus) {
    if not comparison_warnings(litmus, part).is_empty() { continue }
    lines.add("Warning: {litmus.describe(part)} can never give the forbidden result.\n")
  }

  lines.keys()
}

// An `if`, with the guards of the branches that it's in.
data Fork { guard: Guard, line: Int, outer: List<Guard> }

// It's true of the graphs that reach the `if` and pass this guard. The innermost guard comes first,
// as the likeliest to fail.
fn Fork.reached_with(self, side: Guard) -> Condition {
  :all_of((@outer + [side]).reversed().map(guard => guard.condition()))
}

fn branch_warnings(litmus: Test) -> List<Text> {
  forks = litmus.places.filter_map(place => {
    :if_branch(guard, line) = place.next else return none
    Fork { guard, line, outer: place.guards }
  })

  sides =
    forks.flat_map(fork => [fork.reached_with(fork.guard), fork.reached_with(fork.guard.negated())])
  is_taken = candidates.which_can_be_true(litmus, sides, side => side)
  var lines = Set<Text>()
  for at, fork in forks {
    line =
      fork.warning(litmus, can_pass: is_taken[2 * at], can_fail: is_taken[2 * at + 1]) else continue
    lines.add(line)
  }

  lines.keys()
}

fn Fork.warning(self, litmus: Test, can_pass: Bool, can_fail: Bool) -> Text? {
  for side in [@guard, @guard.negated()] {
    if is_never_true(litmus, :register(side.register), side.comparison) {
      never_true = litmus.describe(side.condition())
      return "Warning: an 'if' always goes the same way, since no write makes {never_true} true.\n"
    }
  }

  // It goes both ways, or no graph reaches it.
  if can_pass == can_fail { return none }
  unused = if can_pass { @guard.negated() } else { @guard }
  cause = "{litmus.describe(unused.condition())} is never true there"
  "Warning: the 'if' on line {@line} always goes the same way, since {cause}.\n"
}
