// What a placement is, and what it costs. Only claims use this, and it calls none of the code that
// it judges.
import ./litmus { Instruction, Test, keywords }
import ./models { Model }

// It's the test with each of its sites filled in some way, and nothing else changed.
pub spec fn is_placement(litmus: Test, model: Model, placed: Test) -> Bool {
  sites = sites_of(litmus, model.vocabulary.fences.map(fence => fence.name))
  placed == Test { ..litmus, instructions: placed.instructions } and any barriers: List<Text?> {
    barriers.size == sites.size
      and (every at, site in sites { can_have(site, barriers[at], model) })
      and placed.instructions == filled(sites, barriers, sites.size)
  }
}

// The test's reads, writes and swaps with no marks, and around them each kind of fence in each
// place.
pub spec fn sites_of(litmus: Test, kinds: [Text]) -> [Instruction] {
  with_fences(
    litmus,
    sites_until(litmus, kinds, litmus.instructions.size),
    litmus.places.size,
    kinds,
  )
}

// The sites as far as the last access among the first `count` instructions.
pub spec fn sites_until(litmus: Test, kinds: [Text], count: Int) -> [Instruction] {
  opaque

  decreases max(count, 0)

  instruction = litmus.instructions.get(count - 1) else return []
  earlier = sites_until(litmus, kinds, count - 1)
  if instruction.action is :fence { return earlier }
  with_fences(litmus, earlier, instruction.place + 1, kinds)
    + [Instruction { ..instruction, barrier: none }]
}

// Adds the fences of the places that come after the sites so far, and before place `end`.
pub spec fn with_fences(
  litmus: Test,
  sites: [Instruction],
  end: Int,
  kinds: [Text],
) -> [Instruction] {
  opaque

  decreases max(end, 0)

  place = litmus.places.get(end - 1) else return sites
  if sites.last() is some(last) and last.place >= end - 1 { return sites }
  with_fences(litmus, sites, end - 1, kinds) + kinds.map(barrier => {
    Instruction {
      thread: place.thread,
      line: 0,
      place: Size(end - 1),
      action: :fence,
      barrier,
      guards: place.guards,
    }
  })
}

// A fence is there or it isn't, and anything else has one of the model's marks or none. A model
// may name a barrier by a word such as `read`, but no test that has it can be checked.
pub spec fn can_have(site: Instruction, barrier: Text?, model: Model) -> Bool {
  name = barrier else return true
  if keywords.has(name) { return false }
  if site.action is :fence {
    site.barrier == name
  } else {
    model.vocabulary.marks.any(mark => mark.name == name)
  }
}

// What the first `count` sites become with these barriers.
pub spec fn filled(sites: [Instruction], barriers: [Text?], count: Int) -> [Instruction] {
  opaque

  decreases max(count, 0)
  claim result.size <= max(count, 0)

  site = sites.get(count - 1) else return []
  barrier = barriers.get(count - 1) else return []
  earlier = filled(sites, barriers, count - 1)
  if site.action is :fence and barrier is none {
    earlier
  } else {
    earlier + [Instruction { ..site, barrier }]
  }
}

pub spec fn price_of(barrier: Text?, model: Model) -> Int {
  name = barrier else return 0
  declared = model.vocabulary.fences + model.vocabulary.marks
  declared.first_where(each => each.name == name)?.cost else 0
}

pub spec fn cost_of(instructions: [Instruction], model: Model) -> Int {
  instructions.sum(instruction => price_of(instruction.barrier, model))
}

// The reads, writes and swaps, with all that's written in them and around them but their marks.
pub spec fn unmarked_accesses(instructions: [Instruction]) -> [Instruction] {
  instructions
    .filter(each => each.action is not :fence)
    .map(each => Instruction { ..each, barrier: none })
}
