// Runs a program on a machine, step by step in every order. The machine knows nothing of graphs.
import ./programs { Operation, Program }

data Machine {
  is_done: List<Bool>,
  registers: List<Int?>,
  memory: List<Int>,
  // The stores that haven't reached memory yet, oldest first.
  buffered: List<Size>,
}

// Returns none if operation `at` can't run yet.
fn after_running(take machine: Machine, all: [Operation], at: Size, has_buffers: Bool) -> Machine? {
  operation = all[at]
  is_next = at == 0 or all[at - 1].thread != operation.thread or machine.is_done[at - 1]
  if machine.is_done[at] or not is_next { return none }
  machine.is_done[at] = true
  if not operation.runs(machine.registers) { return machine }

  own = machine.buffered.map(store => all[store]).filter(store => store.thread == operation.thread)
  waits_for_buffer = operation.kind == :swap or operation.barrier == "mb"
  if waits_for_buffer and not own.is_empty() { return none }
  if operation.reads() {
    forwarded = own.last_where(store => store.location == operation.location)?.value
    machine.registers[at] = forwarded else machine.memory[operation.location]
  }

  if operation.kind == :store and has_buffers {
    machine.buffered.push(at)
  } else if operation.writes() {
    machine.memory[operation.location] = operation.value
  }

  machine
}

// Returns none unless this is the oldest store in its thread's buffer.
fn after_draining(take machine: Machine, all: [Operation], index: Size) -> Machine? {
  store = all[machine.buffered[index]]
  if machine.buffered[..index].any(older => all[older].thread == store.thread) { return none }
  _ = machine.buffered.remove(index)
  machine.memory[store.location] = store.value
  machine
}

pub fn machine_outcomes(program: Program, has_buffers: Bool) -> Set<List<Int?>> {
  all = program.operations
  start = Machine {
    is_done: List.filled(all.size, false),
    registers: List<Int?>.filled(all.size, none),
    memory: program.initial,
    buffered: [],
  }

  var waiting: List<Machine> = [start], seen = Set<Machine>(), outcomes = Set<List<Int?>>()
  while waiting.pop() is some(machine) {
    if seen.has(machine) { continue }
    seen.add(machine)
    if machine.buffered.is_empty() and not machine.is_done.has(false) {
      outcomes.add(program.outcome(machine.registers, machine.memory))
    }

    for at in 0..all.size {
      if after_running(machine, all, at, has_buffers) is some(next) { waiting.push(next) }
    }

    for index in 0..machine.buffered.size {
      if after_draining(machine, all, index) is some(next) { waiting.push(next) }
    }
  }

  outcomes
}
