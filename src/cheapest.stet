// Finds the cheapest placement that works.
//
// It keeps families of placements that haven't been ruled out, and always looks next at the one
// that could hold the cheapest. So the first placement that's found to work is the answer. Each one
// that fails shows something that all working placements need, which raises those families' bounds.
import ./candidates
import ./fillings { is_placement, unmarked_accesses }
import ./graphs { Graph }
import ./litmus { Test }
import ./models { Model }
import ./placements { Family, Menu, Placement, takes_any }
import ./search
import ./sketches { Sketch }

part proofs/cheapest

// Each placement that works takes at least one of these options.
type Need = List<Size>

// No placement in the family works for less than `bound`.
data Lead { family: Family, bound: Int, depth: Int }

// Of two that are as promising, the one with more decided is nearer to an answer.
fn comes_first(one: Lead, other: Lead) -> Bool {
  one.bound < other.bound or (one.bound == other.bound and one.depth > other.depth)
}

type Hunt {
  menu: read Menu,
  model: read Model,
  sketch: Sketch,
  leads: Heap<Lead> = Heap(),
  needs: List<Need> = [],
}
  claim @sketch.layout.menu == @menu and @sketch.covers_all()
  claim is_heap(@leads.items(), comes_first)
  claim every need in @needs { is_needed(@menu, @model, need) }

// The cheapest placement that works, of those that cost less than `limit`, if that's given.
pub fn find(litmus: Test, model: Model, limit: Int? = none) -> Test? {
  // Rule 8.
  claim if result is some(placed) {
    is_placement(litmus, model, placed)
      and unmarked_accesses(placed.instructions) == unmarked_accesses(litmus.instructions)
      and search.is_passed(placed, model)
  }

  // Rule 9.
  claim every rival: Test {
    if is_placement(litmus, model, rival) and search.is_passed(rival, model) {
      cost = fillings.cost_of(rival.instructions, model)
      if result is some(placed) {
        fillings.cost_of(placed.instructions, model) <= cost
      } else {
        limit is some(too_much) and too_much <= cost
      }
    }
  }

  claim if result is some(placed) and limit is some(too_much) {
    fillings.cost_of(placed.instructions, model) < too_much
  }

  menu = Menu.new(litmus, model)
  proof menu_has_every_rival(menu, model)
  placement = try best_placement(menu, model, limit)
  proof placements.makes_a_placement(menu, model, placement)
  proof placements.only_barriers_change(litmus, model, menu.placed(placement))
  menu.test_for(placement)
}

fn best_placement(menu: Menu, model: Model, limit: Int?) -> Placement? {
  claim if result is some(placement) {
    works(menu, model, placement)
      and (limit is none or limit is some(too_much) and menu.total(placement) < too_much)
  }

  claim every rival: List<Size> {
    if works(menu, model, rival) {
      if result is some(placement) {
        menu.total(placement) <= menu.total(rival)
      } else {
        limit is some(too_much) and too_much <= menu.total(rival)
      }
    }
  }

  var hunt = Hunt { menu, model, sketch: Sketch.of_all(menu) }
  hunt.add(Lead { family: List.filled(menu.options.size, true), bound: 0, depth: 0 })
  while hunt.take_best() is some(lead) {
    invariant every rival: List<Size> {
      if works(menu, model, rival) { hunt.leads_to(rival) }
    }

    if limit is some(too_much) and lead.bound >= too_much { return none }
    if hunt.pursue(lead) is some(placement) { return placement }
  }

  none
}

fn Hunt.add(edit self, take lead: Lead) {
  claim @follows(old self)
  claim every placement: List<Size> {
    if (old lead).leads_to(@menu, placement) { @leads_to(placement) }
  }

  @leads.push(lead, comes_first)
}

fn Hunt.take_best(edit self) -> Lead? {
  claim @menu == old @menu and @model == old @model
  claim every placement: List<Size> {
    if (old self).leads_to(placement) {
      result is some(lead)
        and lead.bound <= @menu.total(placement)
        and (lead.leads_to(@menu, placement) or @leads_to(placement))
    }
  }

  @leads.pop(comes_first)
}

// Finds a placement that works for the lead's bound, or else puts closer leads in its place.
fn Hunt.pursue(edit self, lead: Lead) -> Placement? {
  claim @follows(old self)
  claim if result is some(placement) {
    works(@menu, @model, placement) and @menu.total(placement) <= lead.bound
  } else {
    every rival: List<Size> {
      if works(@menu, @model, rival) and lead.leads_to(@menu, rival) { @leads_to(rival) }
    }
  }

  placement = try @menu.cheapest_in(lead.family)
  unmet = @unmet_needs(lead.family, placement)
  bound = try lower_bound(@menu, lead.family, placement, unmet)
  if bound > lead.bound {
    @add(Lead { ..lead, bound })
  } else if unmet.first() is some(shortest) {
    @narrow(lead, shortest)
  } else {
    failing = failing_family(@menu, @model, @sketch, placement) else return placement
    need = @menu.options_outside(failing)

    // No lead is left with this placement, so a need that rules out no other isn't worth keeping.
    if failing != @menu.family_of(placement) { @needs.push(need) }
    @narrow(lead, need)
  }

  none
}

// Adds leads to those of this one's placements that meet the need.
fn Hunt.narrow(edit self, lead: Lead, need: [Size]) {
  claim @follows(old self)
  claim every placement: List<Size> {
    if lead.leads_to(@menu, placement) and takes_any(placement, need) { @leads_to(placement) }
  }

  parts = @menu.split(lead.family, need)
  for index, family in parts {
    invariant every placement: List<Size> {
      if lead.leads_to(@menu, placement)
          and any done in parts[..index] { @menu.is_in(done, placement) } {
        @leads_to(placement)
      }
    }

    @add(Lead { family, bound: lead.bound, depth: lead.depth + 1 })
  }
}

// The needs that the placement doesn't meet, with just the family's options, the shortest first.
fn Hunt.unmet_needs(self, family: [Bool], placement: [Size]) -> List<Need> {
  proved require @menu.is_filled_by(placement)
  claim every need in result {
    (every at in need { family.get(at) == true }) and every rival: List<Size> {
      if works(@menu, @model, rival) and @menu.is_in(family, rival) { takes_any(rival, need) }
    }
  }

  is_taken = @menu.family_of(placement)
  @needs
    .filter(need => not need.any(at => is_taken[at]))
    .map(need => need.filter(at => family[at]))
    .sorted_by(need => need.size)
}

// A family that has the placement, and in which none works. It's none if the placement works.
fn failing_family(menu: Menu, model: Model, sketch: Sketch, placement: [Size]) -> Family? {
  proved require menu.is_filled_by(placement) and sketch.layout.menu == menu and sketch.covers_all()
  claim (result is none) == works(menu, model, placement)
  claim if result is some(family) {
    every other: List<Size> {
      if menu.is_in(family, other) { not works(menu, model, other) }
    }
  }

  placed = menu.test_for(placement)
  wider = if search.find_offender(placed, model) is some(graph) {
    sketch.narrowed_to(graph, placement).family_around(placement, model, is_allowed: true)
  } else if not search.allows_some_graph(placed, model) {
    sketch.family_around(placement, model, is_allowed: false)
  } else if candidates.is_impossible(placed) {
    none  // The model isn't to blame, so a sketch has nothing to add.
  } else {
    return none
  }

  wider else menu.family_of(placement)
}

// The least that a placement could cost, if it meets the needs and no site is cheaper than in
// `cheapest`. It's none if there's a need that nothing meets.
//
// Each need adds the least that any of its options would, and takes that off all of them, so an
// option that meets several needs is never charged more than it costs.
fn lower_bound(menu: Menu, family: [Bool], cheapest: [Size], unmet: [Need]) -> Int? {
  proved require menu.is_filled_by(cheapest) and menu.undercuts(cheapest, family)
  proved require every need in unmet {
    every at in need { family.get(at) == true }
  }

  claim if result is some(bound) { bound >= menu.total(cheapest) }
  claim every placement: List<Size> {
    if menu.is_in(family, placement) and every need in unmet { takes_any(placement, need) } {
      result is some(bound) and bound <= menu.total(placement)
    }
  }

  var bound = cheapest.sum(at => menu.options[at].cost)
  var extras = menu.options.map(option => option.cost - menu.options[cheapest[option.site]].cost)
  for index, need in unmet {
    // Each option has its extra cost, and the bound only ever rises.
    invariant extras.size == menu.options.size and bound >= menu.total(cheapest)
    invariant every at in 0..extras.size { family.get(at) != true or extras[at] >= 0 }
    invariant every placement: List<Size> {
      if menu.is_in(family, placement)
          and every done in unmet[..index] { takes_any(placement, done) } {
        bound + sum_of(extras, placement) <= menu.total(placement)
      }
    }

    spec before = extras
    least = try charge(edit extras, need)
    prove every placement: List<Size> {
      if takes_any(placement, need) {
        sum_of(extras, placement) + least <= sum_of(before, placement)
      }
    } by {
      charging_lowers_the_sum(before, extras, need, least, placement)
    }

    bound += least
  }

  bound
}

// Takes as much off each of the options as all of them have left, and returns how much that is.
fn charge(edit extras: List<Int>, options: [Size]) -> Int? {
  claim (result is none) == options.is_empty()
  claim extras.size == old extras.size
  claim if result is some(least) {
    (every at in 0..extras.size {
      extras[at] == (old extras)[at] - if options.has(at) { least } else { 0 }
    })
      and (every at in options { at < extras.size and extras[at] >= 0 })
      and any at in options { at < extras.size and extras[at] == 0 }
  }

  least = try options.map(at => extras[at]).min()
  before = copy extras
  for index, at in options {
    invariant extras.size == before.size and every each in 0..extras.size {
      extras[each] == before[each] - if options[..index].has(each) { least } else { 0 }
    }

    extras[at] = before[at] - least
  }

  least
}
