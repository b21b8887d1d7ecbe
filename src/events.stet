// The events of a test: what each thread does to memory. Each graph has these as its nodes.
import ./litmus { Action, Instruction, Test }

pub type Access = load(register: Size, location: Size) | store(location: Size, value: Int) | fence

// A location's initial value is a store that comes from no instruction.
pub data Event { instruction: Instruction?, access: Access }

pub fn Event.thread(self) -> Size? { @instruction?.thread }

pub fn Event.has_barrier(self, name: Str) -> Bool {
  @instruction is some(instruction) and instruction.barrier is some(barrier) and barrier == name
}

pub fn Event.location(self) -> Size? {
  match @access {
    :load(_, location) | :store(location, _) => location
    :fence => none
  }
}

pub fn Event.is_load(self) -> Bool { @access is :load(_, _) }

pub fn Event.is_store(self) -> Bool { @access is :store(_, _) }

// A swap's read is the event just before this one.
pub fn Event.ends_swap(self) -> Bool {
  @is_store() and @instruction?.action is some(:swap(_, _, _))
}

pub fn Event.depends_on(self, earlier: Event) -> Bool {
  earlier.access is :load(register, _)
    and @instruction is some(instruction)
    and instruction.depends_on.has(register)
}

pub fn Event.stores_to(self, wanted: Size) -> Bool {
  @access is :store(location, _) and location == wanted
}

// The initial values come first, so location n's is event n. Each thread's events follow, in
// program order.
pub fn events_of(litmus: Test) -> List<Event> {
  var events = List<Event>()
  for index, location in litmus.locations {
    events.push(Event { instruction: none, access: :store(index, location.initial) })
  }

  for instruction in litmus.instructions {
    for access in accesses_of(instruction.action) { events.push(Event { instruction, access }) }
  }

  events
}

fn accesses_of(action: Action) -> List<Access> {
  match action {
    :load(register, location) => [:load(register, location)]
    :store(location, value) => [:store(location, value)]
    :swap(register, location, value) => [:load(register, location), :store(location, value)]
    :fence => [:fence]
  }
}
