// Finds the cheapest placement that works.
//
// It keeps families of placements that haven't been ruled out, and always looks next at the one
// that could hold the cheapest. So the first placement that's found to work is the answer.
import ./candidates
import ./fillings { is_placement, unmarked_accesses }
import ./graphs { Graph }
import ./litmus { Test }
import ./models { Model }
import ./placements { Family, Menu, Placement }
import ./search
import ./sketches { Sketch }

// Each placement that works takes at least one of these options.
type Need = List<Size>

// No placement in the family works for less than `bound`.
data Lead { family: Family, bound: Int, depth: Int }

// Of two that are as promising, the one with more decided is nearer to an answer.
fn comes_first(one: Lead, other: Lead) -> Bool {
  one.bound < other.bound or (one.bound == other.bound and one.depth > other.depth)
}

// The cheapest placement that works, of those that cost less than `limit`, if that's given.
pub fn find(litmus: Test, model: Model, limit: Int? = none) -> Test? {
  // Rule 8.
  claim if result is some(placed) {
    is_placement(litmus, model, placed)
      and unmarked_accesses(placed.instructions) == unmarked_accesses(litmus.instructions)
      and search.is_passed(placed, model)
  }

  menu = Menu.new(litmus, model)
  placement = try best_placement(menu, model, limit)
  proof placements.makes_a_placement(menu, model, placement)
  proof placements.only_barriers_change(litmus, model, menu.placed(placement))
  menu.test_for(placement)
}

fn best_placement(menu: Menu, model: Model, limit: Int?) -> Placement? {
  claim if result is some(placement) { works(menu, model, placement) }

  sketch = Sketch.of_all(menu)
  var leads = Heap<Lead>(), needs = List<Need>()
  leads.push(Lead { family: List.filled(menu.options.size, true), bound: 0, depth: 0 }, comes_first)
  while leads.pop(comes_first) is some(lead) {
    if limit is some(too_much) and lead.bound >= too_much { return none }
    placement = menu.cheapest_in(lead.family) else continue
    unmet = unmet_needs(menu, needs, lead.family, placement)
    bound = lower_bound(menu, placement, unmet) else continue
    if bound > lead.bound {
      leads.push(Lead { ..lead, bound }, comes_first)
      continue
    }

    if unmet.first() is some(shortest) {
      follow(edit leads, menu, lead, shortest)
      continue
    }

    failing = failing_family(menu, model, sketch, placement) else return placement
    need = menu.options_outside(failing)
    follow(edit leads, menu, lead, need)

    // No lead has this placement now, so a need that rules out no other would only slow things.
    if failing != menu.family_of(placement) { needs.push(need) }
  }

  none
}

spec fn works(menu: Menu, model: Model, placement: [Size]) -> Bool {
  menu.is_filled_by(placement) and search.is_passed(menu.placed(placement), model)
}

// A family that has the placement, and in which none works. It's none if the placement works.
fn failing_family(menu: Menu, model: Model, sketch: Sketch, placement: [Size]) -> Family? {
  proved require menu.is_filled_by(placement) and sketch.layout.menu == menu
  claim (result is none) == works(menu, model, placement)

  placed = menu.test_for(placement)
  wider = if search.find_offender(placed, model) is some(graph) {
    sketch.narrowed_to(graph, placement).family_around(placement, model, is_allowed: true)
  } else if checks_nothing(placed, model) {
    sketch.family_around(placement, model, is_allowed: false)
  } else {
    return none
  }

  wider else menu.family_of(placement)
}

// Narrows the lead to the placements that meet the need.
fn follow(edit leads: Heap<Lead>, menu: Menu, lead: Lead, need: [Size]) {
  for family in menu.split(lead.family, need) {
    leads.push(Lead { family, bound: lead.bound, depth: lead.depth + 1 }, comes_first)
  }
}

// The needs that the placement doesn't meet, with just the family's options, and the shortest
// first.
fn unmet_needs(menu: Menu, needs: [Need], family: [Bool], placement: [Size]) -> List<Need> {
  proved require menu.is_filled_by(placement)

  is_taken = menu.family_of(placement)
  needs
    .filter(need => not need.any(at => is_taken[at]))
    .map(need => need.filter(at => family[at]))
    .sorted_by(need => need.size)
}

// The least that a placement could cost, if it meets the needs and no site is cheaper than in
// `cheapest`. It's none if there's a need that nothing meets.
//
// Each need adds the least that any of its options would, and takes that off all of them, so an
// option that meets several needs is never charged more than it costs.
fn lower_bound(menu: Menu, cheapest: [Size], unmet: [Need]) -> Int? {
  var bound = cheapest.sum(at => menu.options[at].cost)
  var extras = menu.options.map(option => option.cost - menu.options[cheapest[option.site]].cost)
  for need in unmet {
    least = try need.map(at => extras[at]).min()
    bound += least
    for at in need { extras[at] -= least }
  }

  bound
}

pub fn checks_nothing(litmus: Test, model: Model) -> Bool {
  claim result
    == not (search.can_be_given(litmus)
      and any graph: Graph { search.is_possible(litmus, model, graph) })

  not search.allows_some_graph(litmus, model) or candidates.is_impossible(litmus)
}
