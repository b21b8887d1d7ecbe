// Why the paths have every run of a test, and nothing else.
part of paths

// The draft's run begins with this path.
spec fn Path.fits(self, litmus: Test, draft: Draft) -> Bool {
  opaque

  so_far = run(litmus, draft, @done)
  so_far.events == @events and every register: Size {
    if runs.is_tested(litmus, register) { so_far.registers.get(register) == @assumed.get(register) }
  }
}

spec fn Path.is_sound(self, litmus: Test) -> Bool {
  @done <= litmus.instructions.size
    and (every location in 0..litmus.locations.size {
      graphs.writes_to(@events, location, location)
    })
    and every draft: Draft {
      if sees_as_assumed(draft, @events) { @fits(litmus, draft) }
    }
}

spec fn Path.passes_guards(self, instruction: Instruction) -> Bool {
  every guard in instruction.guards {
    results.passes(guard.comparison, @assumed.get(guard.register))
  }
}

// The register that the instruction reads into, if an `if` tests it.
spec fn tested_register(litmus: Test, instruction: Instruction) -> Size? {
  :load(register, _) | :swap(register, _, _) = instruction.action else return none
  if runs.is_tested(litmus, register) { register } else { none }
}

proof fn taking_fits(path: Path, longer: Path, litmus: Test, must_see: Int?) {
  require path.done < litmus.instructions.size, path.is_sound(litmus)

  spec instruction = litmus.instructions[path.done]

  require path.passes_guards(instruction), longer.done == path.done + 1
  require longer.events == path.events + runs.events_of(instruction, must_see)
  require (must_see is none) == (tested_register(litmus, instruction) is none)
  require every register: Size {
    longer.assumed.get(register)
      == if tested_register(litmus, instruction) == register {
        must_see
      } else {
        path.assumed.get(register)
      }
  }

  claim every draft: Draft {
    if path.fits(litmus, draft)
        and (must_see is none or value_seen(draft, path.events.size) == must_see) {
      longer.fits(litmus, draft)
    }
  }

  claim longer.is_sound(litmus)
}

proof fn run_grows(litmus: Test, draft: Draft, count: Int, more: Int) {
  require 0 <= count <= more <= litmus.instructions.size
  decreases more
  claim run(litmus, draft, count).events.is_prefix_of(run(litmus, draft, more).events)

  if count < more { run_grows(litmus, draft, count, more - 1) }
}

proof fn run_writes_given_values(litmus: Test, draft: Draft, count: Int) {
  require 0 <= count <= litmus.instructions.size
  decreases count
  claim every event in run(litmus, draft, count).events {
    if event.access is :store(location, value) { litmus.gives(location, value) }
  }

  if count > 0 { run_writes_given_values(litmus, draft, count - 1) }
}

proof fn read_has_possible_value(path: Path, litmus: Test, location: Size) {
  require path.done < litmus.instructions.size
    and path.passes_guards(litmus.instructions[path.done])
  require litmus.instructions[path.done].action is :load(_, from) | :swap(_, from, _)
    and from == location
  claim every graph: Graph {
    if is_run_of(litmus, graph.choices) and path.fits(litmus, graph.choices) {
      value_seen(graph.choices, path.events.size) is some(value) and litmus.gives(location, value)
    }
  } by {
    run_grows(litmus, graph.choices, path.done + 1, litmus.instructions.size)
    run_writes_given_values(litmus, graph.choices, litmus.instructions.size)
  }
}

proof fn run_notes_what_is_seen(litmus: Test, draft: Draft, count: Int) {
  require 0 <= count <= litmus.instructions.size
  decreases count
  claim every at, event in run(litmus, draft, count).events {
    if event.access is :load(_, _) and event.must_see is some(value) {
      (value_seen(draft, at) else 0) == value
    }
  }

  if count > 0 { run_notes_what_is_seen(litmus, draft, count - 1) }
}

pub proof fn runs_see_as_assumed(litmus: Test) {
  claim every graph: Graph {
    if is_run_of(litmus, graph.choices) { sees_as_assumed(graph.choices, graph.choices.events) }
  } by {
    run_notes_what_is_seen(litmus, graph.choices, litmus.instructions.size)
  }
}
