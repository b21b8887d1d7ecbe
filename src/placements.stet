// The placements of a test: what it can become once its barriers are removed and any are put in.
import ./fillings { can_have, filled, is_placement, price_of, unmarked_accesses }
import ./litmus { Instruction, Test, keywords }
import ./models { Cost, Model }

part proofs/placements

// One way to fill a site: with this barrier, or with none.
pub data Option { site: Size, barrier: Text?, cost: Size }

// For each site, the position of the option that fills it.
pub type Placement = List<Size>

// A set of placements. It says of each option whether they may take it.
pub type Family = List<Bool>

pub type Menu {
  pub readonly litmus: read Test,
  // Each instruction that could have a barrier, in order: the test's reads, writes and swaps, with
  // no marks, and a fence of each kind in each place.
  pub readonly sites: List<Instruction>,
  pub readonly options: List<Option>,
}
  claim every option in @options { option.site < @sites.size }
  claim every option in @options {
    if @sites[option.site].action is :fence and option.barrier is not none {
      option.barrier == @sites[option.site].barrier
    }
  }

pub fn Menu.new(litmus: Test, model: Model) -> Menu {
  from litmus
  claim result.litmus == litmus and result.is_priced_by(model)

  sites = sites_of(litmus, model.vocabulary.fences.map(fence => fence.name))
  var options = List<Option>()
  for site, instruction in sites { options.append(options_at(site, instruction, model)) }
  Menu { litmus, sites, options }
}

fn options_at(site: Size, instruction: Instruction, model: Model) -> List<Option> {
  claim every option in result {
    option.site == site
      and can_have(instruction, option.barrier, model)
      and option.cost == price_of(option.barrier, model)
  }

  claim every barrier: Text? {
    if can_have(instruction, barrier, model) {
      any option in result { option.barrier == barrier }
    }
  }

  barriers = if instruction.action is :fence {
    [instruction.barrier else panic("every fence has a kind")]
  } else {
    model.vocabulary.marks.map(mark => mark.name)
  }

  writable = barriers.filter(barrier => not keywords.has(barrier))
  [Option { site, barrier: none, cost: 0 }]
    + writable.map(barrier => Option { site, barrier, cost: barrier_cost(barrier, model) })
}

fn sites_of(litmus: Test, kinds: [Text]) -> List<Instruction> {
  claim result == fillings.sites_of(litmus, kinds)

  var sites = List<Instruction>()
  for at, instruction in litmus.instructions {
    invariant sites == fillings.sites_until(litmus, kinds, at)

    if instruction.action is :fence { continue }
    add_fences(edit sites, litmus, instruction.place + 1, kinds)
    sites.push(Instruction { ..instruction, barrier: none })
  }

  add_fences(edit sites, litmus, litmus.places.size, kinds)
  sites
}

// Adds a fence of each kind, in each further place that comes before `end`. None has a line.
fn add_fences(edit sites: List<Instruction>, litmus: Test, end: Size, kinds: [Text]) {
  claim sites == fillings.with_fences(litmus, old sites, end, kinds)

  start = sites.last().map(last => last.place + 1) else 0
  for place in start..end {
    thread = litmus.places[place].thread
    guards = litmus.places[place].guards
    sites += kinds.map(barrier => Instruction {
      thread,
      line: 0,
      place,
      action: :fence,
      barrier,
      guards,
    })
  }
}

pub fn Menu.test_for(self, placement: [Size]) -> Test {
  proved require @is_filled_by(placement)
  claim result == @placed(placement)

  var instructions = List<Instruction>()
  for site, instruction in @sites {
    if @is_left_out(site, placement) { continue }
    instructions.push(Instruction { ..instruction, barrier: @options[placement[site]].barrier })
  }

  Test { ..@litmus, instructions }
}

pub fn Menu.is_left_out(self, site: Size, placement: [Size]) -> Bool {
  @sites[site].action is :fence and @options[placement[site]].barrier is none
}

// The family that has just this placement.
pub fn Menu.family_of(self, placement: [Size]) -> Family {
  proved require @is_filled_by(placement)
  claim result.size == @options.size
    and every at in 0..result.size { result[at] == placement.has(at) }

  List.filled_by(@options.size, at => placement[@options[at].site] == at)
}

// Each placement that's not in the family takes one of these.
pub fn Menu.options_outside(self, family: [Bool]) -> List<Size> {
  claim every at in 0..@options.size { family.get(at) == true or result.has(at) }

  var outside = List<Size>()
  for at in 0..@options.size {
    if not family[at] { outside.push(at) }
  }

  outside
}

// For each site, whether its barrier is this one, if that's the same all through the family.
pub fn Menu.agreement(self, family: [Bool], barrier: Text?) -> List<Bool?> {
  claim result.size == @sites.size
  claim every at, option in @options {
    if family.get(at) == true and result[option.site] is some(has_it) {
      has_it == (option.barrier == barrier)
    }
  }

  var can_have_it = List.filled(@sites.size, false), can_lack_it = List.filled(@sites.size, false)
  for at, option in @options {
    invariant every done in 0..at {
      if family.get(done) == true {
        if @options[done].barrier == barrier {
          can_have_it[@options[done].site]
        } else {
          can_lack_it[@options[done].site]
        }
      }
    }

    if not family[at] { continue }
    if option.barrier == barrier {
      can_have_it[option.site] = true
    } else {
      can_lack_it[option.site] = true
    }
  }

  List.filled_by(@sites.size, site => {
    if can_have_it[site] != can_lack_it[site] { some(can_have_it[site]) } else { none }
  })
}

// This is none if the family leaves some site with no option, and so has no placement.
pub fn Menu.cheapest_in(self, family: [Bool]) -> Placement? {
  claim if result is some(placement) {
    @is_filled_by(placement) and @undercuts(placement, family)
  } else {
    every placement: List<Size> { not @is_in(family, placement) }
  }

  var cheapest = List<Size?>.filled(@sites.size, none)
  for at, option in @options {
    invariant every done in 0..at {
      if family.get(done) == true {
        cheapest[@options[done].site] is some(best) and @options[best].cost <= @options[done].cost
      }
    }

    if not family[at] { continue }
    if cheapest[option.site] is some(best) and @options[best].cost <= option.cost { continue }
    cheapest[option.site] = at
  }

  var placement = List<Size>()
  for best in cheapest { placement.push(try best) }
  placement
}

// The family's placements that take any of the `wanted` options, in families that don't overlap.
pub fn Menu.split(self, family: [Bool], wanted: [Size]) -> List<Family> {
  claim every placement: List<Size> {
    if @is_in(family, placement) and takes_any(placement, wanted) {
      any part in result { @is_in(part, placement) }
    }
  }

  var parts = List<Family>(), rest = copy family
  for index, taken in wanted {
    invariant every placement: List<Size> {
      if @is_in(family, placement) {
        (any part in parts { @is_in(part, placement) })
          or @is_in(rest, placement) and not takes_any(placement, wanted[..index])
      }
    }

    if not rest[taken] { continue }
    parts.push(@taking(rest, taken))
    rest[taken] = false
  }

  parts
}

// The family's placements that take the option.
fn Menu.taking(self, family: [Bool], taken: Size) -> Family {
  claim every placement: List<Size> {
    if @is_in(family, placement) and placement.has(taken) { @is_in(result, placement) }
  }

  site = @options[taken].site
  List.filled_by(family.size, at => family[at] and (at == taken or @options[at].site != site))
}

// Each barrier counts once, whichever branches run.
pub fn cost_of(litmus: Test, model: Model) -> Int {
  claim result == fillings.cost_of(litmus.instructions, model)

  var total = 0
  for instruction in litmus.instructions {
    if instruction.barrier is some(barrier) { total += barrier_cost(barrier, model) }
  }

  total
}

fn barrier_cost(name: Text, model: Model) -> Cost {
  model.vocabulary.find(name)?.cost else panic("a test is read with its model's vocabulary")
}
