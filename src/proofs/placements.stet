// Why the menu's options make just the test's placements, each at its true cost.
part of placements

// These are all the ways to fill the first `count` sites.
spec fn are_options(options: [Option], sites: [Instruction], count: Int, model: Model) -> Bool {
  count <= sites.size
    and (every option in options {
      option.site < count
        and can_have(sites[option.site], option.barrier, model)
        and option.cost == price_of(option.barrier, model)
    })
    and every site in 0..count {
      every barrier: Text? {
        if can_have(sites[site], barrier, model) {
          any option in options { option.site == site and option.barrier == barrier }
        }
      }
    }
}

pub spec fn Menu.is_priced_by(self, model: Model) -> Bool {
  opaque

  @sites == fillings.sites_of(@litmus, model.vocabulary.fences.map(fence => fence.name))
    and are_options(@options, @sites, @sites.size, model)
}

pub spec fn Menu.is_filled_by(self, placement: [Size]) -> Bool {
  placement.size == @sites.size
    and every site, at in placement { at < @options.size and @options[at].site == site }
}

pub spec fn Menu.is_in(self, family: [Bool], placement: [Size]) -> Bool {
  @is_filled_by(placement) and every at in placement { family.get(at) == true }
}

pub spec fn takes_any(placement: [Size], options: [Size]) -> Bool {
  any at in options { placement.has(at) }
}

// None of the family's options costs less than the one that the placement has at that site.
pub spec fn Menu.undercuts(self, placement: [Size], family: [Bool]) -> Bool {
  require @is_filled_by(placement)

  every at, option in @options {
    if family.get(at) == true { @options[placement[option.site]].cost <= option.cost }
  }
}

pub spec fn Menu.barriers_of(self, placement: [Size]) -> [Text?] {
  placement.map(at => if @options.get(at) is some(option) { option.barrier } else { none })
}

pub spec fn Menu.placed(self, placement: [Size]) -> Test {
  Test { ..@litmus, instructions: filled(@sites, @barriers_of(placement), @sites.size) }
}

pub spec fn Menu.total(self, placement: [Size]) -> Int {
  placement.sum(at => @options.get(at)?.cost else 0)
}

pub proof fn makes_a_placement(menu: Menu, model: Model, placement: List<Size>) {
  require menu.is_priced_by(model), menu.is_filled_by(placement)
  claim is_placement(menu.litmus, model, menu.placed(placement))
  claim fillings.cost_of(menu.placed(placement).instructions, model) == menu.total(placement)

  costs_add_up(menu, model, placement, menu.sites.size)
}

proof fn costs_add_up(menu: Menu, model: Model, placement: [Size], count: Int) {
  require menu.is_priced_by(model), menu.is_filled_by(placement), 0 <= count <= placement.size
  decreases count
  claim fillings.cost_of(filled(menu.sites, menu.barriers_of(placement), count), model)
    == menu.total(placement[..count])

  if count > 0 { costs_add_up(menu, model, placement, count - 1) }
}

// The options that have the first `count` of these barriers.
spec fn Menu.options_for(self, barriers: [Text?], count: Int) -> [Size] {
  range_list(0, count).map(site => {
    @options.find_where(
      option => option.site == site and barriers.get(site) == some(option.barrier)
    ) else 0
  })
}

pub proof fn misses_no_placement(menu: Menu, model: Model, placed: Test) {
  require menu.is_priced_by(model), is_placement(menu.litmus, model, placed)
  claim any placement: List<Size> {
    menu.is_filled_by(placement) and menu.placed(placement) == placed
  }

  prove every barriers: List<Text?> {
    if barriers.size == menu.sites.size
        and (every at, site in menu.sites { can_have(site, barriers[at], model) }) {
      any placement: List<Size> {
        menu.is_filled_by(placement) and menu.barriers_of(placement) == barriers
      }
    }
  } by {
    placement = menu.options_for(barriers, barriers.size)
    prove menu.is_filled_by(placement) and menu.barriers_of(placement) == barriers
  }
}

// A placement has just the test's reads, writes and swaps, in the same order and the same branches.
pub proof fn only_barriers_change(litmus: Test, model: Model, placed: Test) {
  require is_placement(litmus, model, placed)
  claim unmarked_accesses(placed.instructions) == unmarked_accesses(litmus.instructions)

  kinds = model.vocabulary.fences.map(fence => fence.name)
  sites = fillings.sites_of(litmus, kinds)
  sites_have_the_accesses(litmus, kinds, litmus.instructions.size)
  fences_are_no_accesses(
    litmus,
    fillings.sites_until(litmus, kinds, litmus.instructions.size),
    litmus.places.size,
    kinds,
  )
  prove every barriers: List<Text?> {
    if barriers.size == sites.size {
      unmarked_accesses(filled(sites, barriers, sites.size)) == unmarked_accesses(sites)
    }
  } by {
    filling_keeps_accesses(sites, barriers, sites.size)
  }
}

proof fn fences_are_no_accesses(litmus: Test, sites: [Instruction], end: Int, kinds: [Text]) {
  decreases max(end, 0)
  claim unmarked_accesses(fillings.with_fences(litmus, sites, end, kinds))
    == unmarked_accesses(sites)

  if end > 0 { fences_are_no_accesses(litmus, sites, end - 1, kinds) }
}

proof fn sites_have_the_accesses(litmus: Test, kinds: [Text], count: Int) {
  require 0 <= count <= litmus.instructions.size
  decreases count
  claim unmarked_accesses(fillings.sites_until(litmus, kinds, count))
    == unmarked_accesses(litmus.instructions[..count])

  if count > 0 {
    sites_have_the_accesses(litmus, kinds, count - 1)
    fences_are_no_accesses(
      litmus,
      fillings.sites_until(litmus, kinds, count - 1),
      litmus.instructions[count - 1].place + 1,
      kinds,
    )
  }
}

proof fn filling_keeps_accesses(sites: [Instruction], barriers: [Text?], count: Int) {
  require 0 <= count <= sites.size, barriers.size == sites.size
  decreases count
  claim unmarked_accesses(filled(sites, barriers, count)) == unmarked_accesses(sites[..count])

  if count > 0 { filling_keeps_accesses(sites, barriers, count - 1) }
}
