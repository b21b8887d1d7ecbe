// The ways through a test's branches. Each way has its own events, and so its own graphs.
//
// A path assumes a value for each register that an `if` tests. The search then only lets that read
// see a write of that value, so each graph belongs to exactly one path.
import ./events { Access, Event }
import ./graphs { Draft, Graph }
import ./litmus { Action, Instruction, Test }
import ./results { value_seen }
import ./runs { is_run_of, run }

part proofs/paths

// `done` is how many instructions it has taken or skipped.
type Path { events: List<Event> = [], assumed: Map<Size, Int> = Map(), done: Size = 0 }

// The paths that haven't been handed out yet, as a stack of their beginnings.
pub type Paths { pub readonly litmus: read Test, waiting: List<Path> }
  claim every path in @waiting { path.is_sound(@litmus) }

pub spec fn Paths.lead_to(self, graph: Graph) -> Bool {
  any path in @waiting { path.fits(@litmus, graph.choices) }
}

// Each read that the events assume a value for sees that value.
pub spec fn sees_as_assumed(draft: Draft, events: [Event]) -> Bool {
  every at, event in events {
    if event.access is :load(_, _) and event.must_see is some(value) {
      value_seen(draft, at) == value
    }
  }
}

pub fn Paths.new(litmus: Test) -> Paths {
  from litmus
  claim result.litmus == litmus and every graph: Graph { result.lead_to(graph) }

  events = List.filled_by(litmus.locations.size, at => {
    Event { instruction: none, access: :store(at, litmus.locations[at].initial) }
  })

  Paths { litmus, waiting: [Path { events }] }
}

// The next path's events. The initial values come first, so location n's is event n. Each thread's
// events follow, in program order.
pub fn Paths.next(edit self) -> List<Event>? {
  claim @litmus == old @litmus

  // No run of the test is passed over.
  claim every graph: Graph {
    if is_run_of(@litmus, graph.choices) and (old self).lead_to(graph) {
      result is some(events) and (events == graph.choices.events or @lead_to(graph))
    }
  }

  claim if result is some(events) { is_path(@litmus, events) }

  while @waiting.pop() is some(path) {
    invariant every graph: Graph {
      if is_run_of(@litmus, graph.choices) and (old self).lead_to(graph) { @lead_to(graph) }
    }

    if path.done == @litmus.instructions.size { return path.events }
    @waiting.append(path.continuations(@litmus))
  }

  none
}

// The events begin with the initial values, and any graph of them that sees as assumed is a run.
pub spec fn is_path(litmus: Test, events: [Event]) -> Bool {
  (every location in 0..litmus.locations.size { graphs.writes_to(events, location, location) })
    and every draft: Draft {
      if sees_as_assumed(draft, events) {
        run(litmus, draft, litmus.instructions.size).events == events
      }
    }
}

// The ways to take or skip the next instruction, with the one to try first at the end.
fn Path.continuations(take self, litmus: Test) -> List<Path> {
  proved require @is_sound(litmus) and @done < litmus.instructions.size
  claim every longer in result { longer.is_sound(litmus) }
  claim every graph: Graph {
    if is_run_of(litmus, graph.choices) and (old self).fits(litmus, graph.choices) {
      any longer in result { longer.fits(litmus, graph.choices) }
    }
  }

  instruction = litmus.instructions[@done]
  if not @reaches(instruction) {
    @done += 1
    return [self]
  }

  if instruction.action is :load(register, location) | :swap(register, location, _)
      and is_tested(litmus, register) {
    proof read_has_possible_value(self, litmus, location)
    return @forks(litmus, register, litmus.possible_values(:location(location)))
  }

  @add(instruction, none)
  [self]
}

fn Path.forks(self, litmus: Test, register: Size, values: [Int]) -> List<Path> {
  proved require @is_sound(litmus) and @done < litmus.instructions.size
  proved require @passes_guards(litmus.instructions[@done])
  proved require tested_register(litmus, litmus.instructions[@done]) == register
  claim every fork in result { fork.is_sound(litmus) }
  claim every draft: Draft {
    if @fits(litmus, draft)
        and value_seen(draft, @events.size) is some(value)
        and values.has(value) {
      any fork in result { fork.fits(litmus, draft) }
    }
  }

  var forks = List<Path>()
  for value in reverse values {
    var fork = copy self
    fork.assumed[register] = value
    fork.add(litmus.instructions[@done], value)
    proof taking_fits(self, fork, litmus, value)
    forks.push(fork)
  }

  forks
}

fn Path.reaches(self, instruction: Instruction) -> Bool {
  claim result == @passes_guards(instruction)

  instruction.guards.all(guard => {
    value = @assumed.get(guard.register) else panic("a register is read before an `if` tests it")
    guard.comparison.accepts(value)
  })
}

fn Path.add(edit self, instruction: Instruction, must_see: Int?) {
  claim @events == old @events + runs.events_of(instruction, must_see)
  claim @done == old @done + 1 and identical(@assumed, old @assumed)

  for access in accesses_of(instruction.action) {
    @events.push(Event { instruction, access, must_see })
  }

  @done += 1
}

fn accesses_of(action: Action) -> List<Access> {
  match action {
    :load(register, location) => [:load(register, location)]
    :store(location, value) => [:store(location, value)]
    :swap(register, location, value) => [:load(register, location), :store(location, value)]
    :fence => [:fence]
  }
}

fn is_tested(litmus: Test, register: Size) -> Bool {
  claim result == runs.is_tested(litmus, register)

  litmus.instructions.any(instruction => instruction.is_guarded_by(register))
}
