// Finds the cheapest placement that works.
//
// It keeps families of placements that haven't been ruled out, and always looks next at the one
// that could hold the cheapest. So the first placement that's found to work is the answer.
import ./candidates
import ./litmus { Test }
import ./models { Model }
import ./placements { Family, Menu }
import ./search

// No placement in the family works for less than `bound`.
data Lead { family: Family, bound: Int, depth: Int }

// Of two that are as promising, the one with more decided is nearer to an answer.
fn comes_first(one: Lead, other: Lead) -> Bool {
  one.bound < other.bound or (one.bound == other.bound and one.depth > other.depth)
}

// The cheapest placement that works, of those that cost less than `limit`, if that's given.
pub fn find(litmus: Test, model: Model, limit: Int? = none) -> Test? {
  menu = Menu.new(litmus, model)
  var leads = Heap<Lead>()
  leads.push(Lead { family: List.filled(menu.options.size, true), bound: 0, depth: 0 }, comes_first)
  while leads.pop(comes_first) is some(lead) {
    if limit is some(too_much) and lead.bound >= too_much { return none }
    placement = menu.cheapest_in(lead.family) else continue
    bound = placement.sum(at => menu.options[at].cost)
    if bound > lead.bound {
      leads.push(Lead { ..lead, bound }, comes_first)
      continue
    }

    placed = menu.test_for(placement)
    if search.find_offender(placed, model) is none and not checks_nothing(placed, model) {
      return placed
    }

    for family in menu.split(lead.family, menu.options_outside(menu.family_of(placement))) {
      leads.push(Lead { family, bound: lead.bound, depth: lead.depth + 1 }, comes_first)
    }
  }

  none
}

pub fn checks_nothing(litmus: Test, model: Model) -> Bool {
  not search.allows_some_graph(litmus, model) or candidates.is_impossible(litmus)
}
