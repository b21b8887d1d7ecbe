// Finds the cheapest placement that works.
//
// It keeps families of placements that haven't been ruled out, and always looks next at the one
// that could hold the cheapest. So the first placement that's found to work is the answer.
import ./candidates
import ./litmus { Test }
import ./models { Model }
import ./placements { Family, Menu }
import ./search
import ./sketches { Sketch }

// Each placement that works takes at least one of these options.
type Need = List<Size>

// No placement in the family works for less than `bound`.
data Lead { family: Family, bound: Int, depth: Int }

// Of two that are as promising, the one with more decided is nearer to an answer.
fn comes_first(one: Lead, other: Lead) -> Bool {
  one.bound < other.bound or (one.bound == other.bound and one.depth > other.depth)
}

// The cheapest placement that works, of those that cost less than `limit`, if that's given.
pub fn find(litmus: Test, model: Model, limit: Int? = none) -> Test? {
  menu = Menu.new(litmus, model)
  sketch = Sketch.of_all(menu, model)
  var leads = Heap<Lead>(), needs = List<Need>()
  leads.push(Lead { family: List.filled(menu.options.size, true), bound: 0, depth: 0 }, comes_first)
  while leads.pop(comes_first) is some(lead) {
    if limit is some(too_much) and lead.bound >= too_much { return none }
    placement = menu.cheapest_in(lead.family) else continue
    unmet = unmet_needs(menu, needs, lead.family, placement)
    bound = lower_bound(menu, placement, unmet) else continue
    if bound > lead.bound {
      leads.push(Lead { ..lead, bound }, comes_first)
      continue
    }

    need = unmet.first() else {
      placed = menu.test_for(placement)
      failing = if search.find_offender(placed, model) is some(graph) {
        (copy sketch).narrowed_to(graph, placement).family_around(placement, is_allowed: true)
      } else if checks_nothing(placed, model) {
        sketch.family_around(placement, is_allowed: false)
      } else {
        return placed
      }

      if failing is some(family) {
        needs.push(menu.options_outside(family))
        leads.push(lead, comes_first)
      } else {
        follow(edit leads, menu, lead, menu.options_outside(menu.family_of(placement)))
      }

      continue
    }

    follow(edit leads, menu, lead, need)
  }

  none
}

fn follow(edit leads: Heap<Lead>, menu: Menu, lead: Lead, need: [Size]) {
  for family in menu.split(lead.family, need) {
    leads.push(Lead { family, bound: lead.bound, depth: lead.depth + 1 }, comes_first)
  }
}

// The needs that the placement doesn't meet, with just the family's options, and the shortest
// first.
fn unmet_needs(menu: Menu, needs: [Need], family: [Bool], placement: [Size]) -> List<Need> {
  is_taken = menu.family_of(placement)
  needs
    .filter(need => not need.any(at => is_taken[at]))
    .map(need => need.filter(at => family[at]))
    .sorted_by(need => need.size)
}

// The least that a placement could cost, if it meets the needs and no site is cheaper than in
// `cheapest`. It's none if there's a need that nothing meets.
//
// Each need adds the least that any of its options would, and takes that off all of them, so an
// option that meets several needs is never charged more than it costs.
fn lower_bound(menu: Menu, cheapest: [Size], unmet: [Need]) -> Int? {
  var bound = cheapest.sum(at => menu.options[at].cost)
  var extras = menu.options.map(option => option.cost - menu.options[cheapest[option.site]].cost)
  for need in unmet {
    least = try need.map(at => extras[at]).min()
    bound += least
    for at in need { extras[at] -= least }
  }

  bound
}

pub fn checks_nothing(litmus: Test, model: Model) -> Bool {
  not search.allows_some_graph(litmus, model) or candidates.is_impossible(litmus)
}
