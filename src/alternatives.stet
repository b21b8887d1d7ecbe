// Finds the alternatives that can never give the forbidden result. An alternative is one side of an
// `or`, and it's idle if no candidate graph makes both it and every part that contains it true.
import ./candidates
import ./litmus { Condition, Test }

// Where a part is in a condition: its position in each `and` or `or` on the way down to it.
type Route = List<Size>

// The outermost idle alternatives, in written order.
pub fn idle_in(litmus: Test) -> List<Condition> {
  whole = litmus.forbidden.flattened()

  // Asking about one alternative at a time would go through all of the test's paths for each.
  // Asking about all at once would also solve those inside an idle one, which can each be a hard
  // puzzle. So this asks about one level of nesting at a time.
  var idle = List<Route>(), level = alternatives_below(whole, [])
  while not level.is_empty() {
    can_give =
      candidates.which_can_be_true(litmus, level, route => { :all_of(requirements(whole, route)) })

    var deeper = List<Route>()
    for at, route in level {
      if can_give[at] { deeper.append(alternatives_below(whole, route)) } else { idle.push(route) }
    }

    level = deeper
  }

  // They were found in order of depth, and sorting their routes puts them in written order.
  idle.sorted().map(route => part_at(whole, route))
}

fn part_at(condition: Condition, route: [Size]) -> read Condition {
  at = route.first() else return condition
  part_at(condition.parts()[at], route[1..])
}

// What has to be true for the part at this route, and every part that contains it, to be true.
fn requirements(condition: Condition, route: [Size]) -> List<Condition> {
  at = route.first() else return if condition is :all_of(factors) { factors } else { [condition] }
  var required = requirements(condition.parts()[at], route[1..])

  // An `and` needs its other parts too, and an `or` needs nothing more.
  if condition is :all_of(factors) {
    required.extend(factors[..at])
    required.extend(factors[at + 1..])
  }

  required
}

// The outermost alternatives inside the part at this route. Their `or`s all have to be true, so two
// that are written alike have the same fate, and only the first is listed.
fn alternatives_below(whole: Condition, route: [Size]) -> List<Route> {
  var first_routes = Map<Condition, Route>()
  add_alternatives(edit first_routes, part_at(whole, route), route)
  first_routes.values()
}

fn add_alternatives(edit first_routes: Map<Condition, Route>, part: Condition, route: [Size]) {
  for at, inner in part.parts() {
    if part is :all_of(_) {
      add_alternatives(edit first_routes, inner, route + [at])
    } else if not first_routes.has(inner) {
      first_routes[inner] = route + [at]
    }
  }
}
