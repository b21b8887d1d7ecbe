// Which graphs belong to a test. Only claims use this, and it calls none of the code that it
// judges.
import ./events { Event }
import ./graphs { Draft }
import ./litmus { Instruction, Test }
import ./results { passes, value_seen }

// The graph's events are those that the threads carry out, if each read sees what the graph says.
pub spec fn is_run_of(litmus: Test, draft: Draft) -> Bool {
  draft.write_orders.size == litmus.locations.size
    and draft.events == run(litmus, draft, litmus.instructions.size).events
}

pub spec data Run { events: List<Event>, registers: SpecMap<Size, Int> }

// Carries out the test's first `count` instructions.
pub spec fn run(litmus: Test, draft: Draft, count: Int) -> Run {
  opaque

  decreases max(count, 0)

  instruction = litmus.instructions.get(count - 1)
    else return Run { events: initial_events(litmus), registers: SpecMap<Size, Int>() }

  before = run(litmus, draft, count - 1)
  if not before.reaches(instruction) { return before }

  // The graph has no value here only if the instruction doesn't read, or the graph isn't a run.
  before.after(instruction, value_seen(draft, before.events.size) else 0)
}

pub spec fn initial_events(litmus: Test) -> [Event] {
  range_list(0, litmus.locations.size).map(at => {
    Event { instruction: none, access: :store(Size(at), litmus.locations[at].initial) }
  })
}

pub spec fn Run.reaches(self, instruction: Instruction) -> Bool {
  every guard in instruction.guards { passes(guard.comparison, @registers.get(guard.register)) }
}

pub spec fn Run.after(self, instruction: Instruction, seen: Int) -> Run {
  events = @events + events_of(instruction)
  :load(register, _) | :swap(register, _, _) = instruction.action
    else return Run { events, registers: @registers }
  Run { events, registers: @registers.with_entry(register, seen) }
}

pub spec fn events_of(instruction: Instruction) -> [Event] {
  event = Event { instruction, access: :fence }
  match instruction.action {
    :load(register, location) => [Event { ..event, access: :load(register, location) }]
    :store(location, value) => [Event { ..event, access: :store(location, value) }]
    :swap(register, location, value) => {
      [
        Event { ..event, access: :load(register, location) },
        Event { ..event, access: :store(location, value) },
      ]
    }
    :fence => [event]
  }
}
