// The ways through a test's branches. Each way has its own events, and so its own graphs.
//
// A path assumes an answer for each `if` that it comes to. The search then only lets a read see a
// value that gives those answers, so each graph belongs to exactly one path.
import ./events { Access, Event }
import ./graphs { Choice, Draft, is_load }
import ./litmus { Action, Comparison, Guard, Test }
import ./results { passes, value_seen, value_written }
import ./runs { run }

part proofs/paths

// The comparison is true of what event `load` reads.
pub data Assumption { load: Size, comparison: Comparison }

pub type Path {
  // The initial values come first, so location n's is event n. Each thread's events follow, in
  // program order.
  pub readonly events: List<Event>,
  pub readonly assumed: List<Assumption> = [],
  // The event that reads each register.
  loads: Map<Size, Size> = Map(),
  // How many instructions it has taken or skipped.
  done: Size = 0,
}

// The paths that haven't been handed out yet, as a stack of their beginnings.
pub type Paths { pub readonly litmus: read Test, waiting: List<Path> }
  claim every path in @waiting { path.is_sound(@litmus) }

// The draft's reads give the answers that the path assumes.
pub spec fn Path.fits(self, draft: Draft) -> Bool {
  every each in @assumed { passes(each.comparison, value_seen(draft, each.load) else 0) }
}

pub spec fn Paths.lead_to(self, draft: Draft) -> Bool {
  any path in @waiting { path.fits(draft) }
}

pub fn Paths.new(litmus: Test) -> Paths {
  from litmus
  claim result.litmus == litmus and every draft: Draft { result.lead_to(draft) }

  Paths { litmus, waiting: [Path { events: initial_events(litmus) }] }
}

pub fn initial_events(litmus: Test) -> List<Event> {
  List.filled_by(litmus.locations.size, at => {
    Event { instruction: none, access: :store(at, litmus.locations[at].initial) }
  })
}

pub fn Paths.next(edit self) -> Path? {
  claim @litmus == old @litmus

  // No run of the test is passed over.
  claim every draft: Draft {
    if (old self).lead_to(draft) {
      result is some(path) and (path.fits(draft) or @lead_to(draft))
    }
  }

  claim if result is some(path) { path.is_way_through(@litmus) }

  while @waiting.pop() is some(path) {
    if path.done == @litmus.instructions.size { return path }
    @waiting.append(path.continuations(@litmus))
  }

  none
}

// The threads carry out just the path's events, whenever their reads fit it.
pub spec fn Path.is_way_through(self, litmus: Test) -> Bool {
  @is_well_formed(litmus) and every draft: Draft {
    if @fits(draft) {
      run(litmus, draft, litmus.instructions.size).events == @events
    }
  }
}

// Whether the branches still go this way once the choice is made.
pub fn Path.permits(self, draft: Draft, choice: Choice) -> Bool {
  claim result == @is_kept_by(draft, choice)

  :source(load) = choice.question else return true
  value = draft.stored_value(choice.store)
  @assumed.all(each => each.load != load or each.comparison.accepts(value))
}

// Takes or skips the next instruction, or forks at the first of its guards that's still undecided.
// The path to try first is at the end.
fn Path.continuations(take self, litmus: Test) -> List<Path> {
  proved require @is_sound(litmus) and @done < litmus.instructions.size
  claim every longer in result { longer.is_sound(litmus) }
  claim every draft: Draft {
    if (old self).fits(draft) {
      any longer in result { longer.fits(draft) }
    }
  }

  instruction = litmus.instructions[@done]
  for at, guard in instruction.guards {
    invariant identical(self, old self) and @passes_all(litmus, instruction.guards[..at])

    load = @loads.get(guard.register) else panic("a register is read before an `if` tests it")
    is_true = @answer(load, guard.comparison)
      else return [@assuming(load, guard.comparison.negated()), @assuming(load, guard.comparison)]

    if not is_true {
      @done += 1
      return [self]
    }
  }

  @add(litmus)
  [self]
}

// Whether the comparison is true of what event `load` reads, if the assumptions settle that.
fn Path.answer(self, load: Size, comparison: Comparison) -> Bool? {
  claim every draft: Draft {
    if result is some(is_true) and @fits(draft) {
      passes(comparison, value_seen(draft, load) else 0) == is_true
    }
  }

  for each in @assumed {
    if each.load != load { continue }
    if each.comparison.wants_equal { return comparison.accepts(each.comparison.value) }
    if each.comparison.value == comparison.value { return not comparison.wants_equal }
  }

  none
}

fn Path.assuming(self, load: Size, comparison: Comparison) -> Path {
  Path { ..self, assumed: @assumed + [Assumption { load, comparison }] }
}

// Takes the next instruction.
fn Path.add(edit self, litmus: Test) {
  proved require @is_sound(litmus) and @done < litmus.instructions.size
  proved require @passes_all(litmus, litmus.instructions[@done].guards)
  claim @is_sound(litmus) and @assumed == old @assumed

  instruction = litmus.instructions[@done]
  if instruction.action is :load(register, _) | :swap(register, _, _) {
    @loads[register] = @events.size
  }

  for access in accesses_of(instruction.action) { @events.push(Event { instruction, access }) }
  prove @events == old @events + runs.events_of(instruction)
  @done += 1
}

pub fn accesses_of(action: Action) -> List<Access> {
  match action {
    :load(register, location) => [:load(register, location)]
    :store(location, value) => [:store(location, value)]
    :swap(register, location, value) => [:load(register, location), :store(location, value)]
    :fence => [:fence]
  }
}
