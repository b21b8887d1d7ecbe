// The placements of a test: what it can become once its barriers are removed and any are put in.
import ./litmus { Instruction, Test }
import ./models { Model }

// One way to fill a site: with this barrier, or with none.
pub data Option { site: Size, barrier: Text?, cost: Size }

// For each site, the position of the option that fills it.
pub type Placement = List<Size>

// A set of placements. It says of each option whether they may take it.
pub type Family = List<Bool>

pub type Menu {
  pub readonly litmus: read Test,
  // Each instruction that could have a barrier, in order: the test's reads, writes and swaps, with
  // no marks, and a fence of each kind in each place.
  pub readonly sites: List<Instruction>,
  pub readonly options: List<Option>,
}

pub fn Menu.new(litmus: Test, model: Model) -> Menu {
  from litmus

  sites = sites_of(litmus, model.vocabulary.fences)
  var options = List<Option>()
  for site, instruction in sites {
    options.push(Option { site, barrier: none, cost: 0 })
    barriers = if instruction.barrier is some(kind) { [kind] } else { model.vocabulary.marks }
    for barrier in barriers {
      options.push(Option { site, barrier, cost: model.cost_of(barrier) })
    }
  }

  Menu { litmus, sites, options }
}

fn sites_of(litmus: Test, kinds: [Text]) -> List<Instruction> {
  var sites = List<Instruction>(), next_place: Size = 0
  for instruction in litmus.instructions {
    if instruction.action is :fence { continue }
    sites.append(fences_in(litmus, next_place, instruction.place + 1, kinds))
    sites.push(Instruction { ..instruction, barrier: none })
    next_place = instruction.place + 1
  }

  sites + fences_in(litmus, next_place, litmus.places.size, kinds)
}

// A fence of each kind, in each place from `start` up to `end`. None was read from a line.
fn fences_in(litmus: Test, start: Size, end: Size, kinds: [Text]) -> List<Instruction> {
  var fences = List<Instruction>()
  for place in start..end {
    thread = litmus.places[place].thread
    guards = litmus.places[place].guards
    for barrier in kinds {
      fences.push(Instruction { thread, line: 0, place, action: :fence, barrier, guards })
    }
  }

  fences
}

pub fn Menu.test_for(self, placement: [Size]) -> Test {
  var instructions = List<Instruction>()
  for site, instruction in @sites {
    if @is_left_out(site, placement) { continue }
    instructions.push(Instruction { ..instruction, barrier: @options[placement[site]].barrier })
  }

  Test { ..@litmus, instructions }
}

pub fn Menu.is_left_out(self, site: Size, placement: [Size]) -> Bool {
  @sites[site].action is :fence and @options[placement[site]].barrier is none
}

// The family that has just this placement.
pub fn Menu.family_of(self, placement: [Size]) -> Family {
  List.filled_by(@options.size, at => placement[@options[at].site] == at)
}

// Each placement that's not in the family takes one of these.
pub fn Menu.options_outside(self, family: [Bool]) -> List<Size> {
  var outside = List<Size>()
  for at in 0..@options.size {
    if not family[at] { outside.push(at) }
  }

  outside
}

// For each site, whether its barrier passes the test, if that's the same all through the family.
pub fn Menu.agreed(self, family: [Bool], passes: fn(Text?) -> Bool) -> List<Bool?> {
  var can_pass = List.filled(@sites.size, false), can_fail = List.filled(@sites.size, false)
  for at, option in @options {
    if not family[at] { continue }
    if passes(option.barrier) { can_pass[option.site] = true } else { can_fail[option.site] = true }
  }

  List.filled_by(@sites.size, site => if can_pass[site] != can_fail[site] {
    some(can_pass[site])
  } else {
    none
  })
}

// This is none if the family leaves some site with no option, and so has no placement.
pub fn Menu.cheapest_in(self, family: [Bool]) -> Placement? {
  var cheapest = List<Size?>.filled(@sites.size, none)
  for at, option in @options {
    if not family[at] { continue }
    if cheapest[option.site] is some(best) and @options[best].cost <= option.cost { continue }
    cheapest[option.site] = at
  }

  var placement = List<Size>()
  for best in cheapest { placement.push(try best) }
  placement
}

// The family's placements that take any of the `wanted` options, in families that don't overlap.
pub fn Menu.split(self, take family: Family, wanted: [Size]) -> List<Family> {
  var parts = List<Family>()
  for taken in wanted {
    if not family[taken] { continue }
    site = @options[taken].site
    parts.push(
      List.filled_by(family.size, at => family[at] and (at == taken or @options[at].site != site))
    )
    family[taken] = false
  }

  parts
}

// Each barrier counts once, whichever branches run.
pub fn cost_of(litmus: Test, model: Model) -> Int {
  var total = 0
  for instruction in litmus.instructions {
    if instruction.barrier is some(barrier) { total += model.cost_of(barrier) }
  }

  total
}
