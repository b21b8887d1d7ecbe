// The ways through a test's branches. Each way has its own events, and so its own graphs.
//
// A path assumes a value for each register that an `if` tests. The search then only lets that read
// see a write of that value, so each graph belongs to exactly one path.
import ./events { Access, Event }
import ./litmus { Action, Instruction, Test }

type Path { events: List<Event> = [], assumed: Map<Size, Int> = Map() }

// Passes each path's events to `visit`. The initial values come first, so location n's is event n.
// Each thread's events follow, in program order.
pub fn each_path(litmus: Test, visit: fn([Event])) {
  var path = Path {}
  for index, location in litmus.locations {
    path.events.push(Event { instruction: none, access: :store(index, location.initial) })
  }

  follow(litmus, path, 0, visit)
}

// Finishes the path in every way, from instruction `start` on.
fn follow(litmus: Test, take path: Path, start: Size, visit: fn([Event])) {
  for at in start..litmus.instructions.size {
    instruction = litmus.instructions[at]
    if not path.reaches(instruction) { continue }
    if instruction.action is :load(register, location) | :swap(register, location, _)
        and is_tested(litmus, register) {
      for value in litmus.possible_values(:location(location)) {
        var fork = copy path
        fork.assumed[register] = value
        fork.add(instruction, value)
        follow(litmus, fork, at + 1, visit)
      }

      return
    }

    path.add(instruction, none)
  }

  visit(path.events)
}

fn Path.reaches(self, instruction: Instruction) -> Bool {
  instruction.guards.all(guard => {
    value = @assumed.get(guard.register) else panic("a register is read before an `if` tests it")
    guard.comparison.accepts(value)
  })
}

fn Path.add(edit self, instruction: Instruction, must_see: Int?) {
  for access in accesses_of(instruction.action) {
    @events.push(Event { instruction, access, must_see })
  }
}

fn accesses_of(action: Action) -> List<Access> {
  match action {
    :load(register, location) => [:load(register, location)]
    :store(location, value) => [:store(location, value)]
    :swap(register, location, value) => [:load(register, location), :store(location, value)]
    :fence => [:fence]
  }
}

fn is_tested(litmus: Test, register: Size) -> Bool {
  litmus.instructions.any(instruction => instruction.is_guarded_by(register))
}
