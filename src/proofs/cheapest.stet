// Why no placement that works is cheaper than the one that's found.
part of cheapest

spec fn works(menu: Menu, model: Model, placement: [Size]) -> Bool {
  opaque

  menu.is_filled_by(placement) and search.is_passed(menu.placed(placement), model)
}

spec fn is_needed(menu: Menu, model: Model, need: [Size]) -> Bool {
  every placement: List<Size> {
    if works(menu, model, placement) { takes_any(placement, need) }
  }
}

spec fn Lead.leads_to(self, menu: Menu, placement: [Size]) -> Bool {
  menu.is_in(@family, placement) and @bound <= menu.total(placement)
}

spec fn Hunt.leads_to(self, placement: [Size]) -> Bool {
  any lead in @leads.items() { lead.leads_to(@menu, placement) }
}

// It's the same hunt, and has lost no lead that it had.
spec fn Hunt.follows(self, earlier: Hunt) -> Bool {
  @menu == earlier.menu and @model == earlier.model and every placement: List<Size> {
    if earlier.leads_to(placement) { @leads_to(placement) }
  }
}

proof fn menu_has_every_rival(menu: Menu, model: Model) {
  require menu.is_priced_by(model)
  claim every rival: Test {
    if is_placement(menu.litmus, model, rival) and search.is_passed(rival, model) {
      any placement: List<Size> {
        works(menu, model, placement)
          and menu.total(placement) == fillings.cost_of(rival.instructions, model)
      }
    }
  } by {
    placements.misses_no_placement(menu, model, rival)
    prove every placement: List<Size> {
      if menu.is_filled_by(placement) {
        menu.total(placement) == fillings.cost_of(menu.placed(placement).instructions, model)
      }
    } by {
      placements.makes_a_placement(menu, model, placement)
    }
  }
}

spec fn sum_of(amounts: [Int], placement: [Size]) -> Int {
  placement.sum(at => amounts.get(at) else 0)
}

proof fn charging_lowers_the_sum(
  before: [Int],
  after: [Int],
  need: [Size],
  least: Int,
  placement: [Size],
) {
  require least >= 0, after.size == before.size, every at in need { at < before.size }
  require every at in 0..after.size {
    after[at] == before[at] - if need.has(at) { least } else { 0 }
  }

  decreases placement.size
  claim sum_of(after, placement)
    <= sum_of(before, placement) - if takes_any(placement, need) { least } else { 0 }

  if placement.size > 0 {
    charging_lowers_the_sum(before, after, need, least, placement[..placement.size - 1])
  }
}
