// Runs programs on a machine, step by step in every order, and compares the outcomes with those of
// the two textbook models. The machine knows nothing of graphs.
import random
import ./samples { Check, Operation, Program }
import ./search
import ./testing/inputs { parse_both, sc, tso }

data Machine {
  is_done: List<Bool>,
  registers: List<Int?>,
  memory: List<Int>,
  // The stores that haven't reached memory yet, oldest first.
  buffered: List<Size>,
}

// Returns none if operation `at` can't run yet.
fn after_running(take machine: Machine, all: [Operation], at: Size, has_buffers: Bool) -> Machine? {
  operation = all[at]
  is_next = at == 0 or all[at - 1].thread != operation.thread or machine.is_done[at - 1]
  if machine.is_done[at] or not is_next { return none }
  machine.is_done[at] = true
  if not operation.runs(machine.registers) { return machine }

  own = machine.buffered.map(store => all[store]).filter(store => store.thread == operation.thread)
  waits_for_buffer = operation.kind == :swap or operation.barrier == "mb"
  if waits_for_buffer and not own.is_empty() { return none }
  if operation.reads() {
    forwarded = own.last_where(store => store.location == operation.location)?.value
    machine.registers[at] = forwarded else machine.memory[operation.location]
  }

  if operation.kind == :store and has_buffers {
    machine.buffered.push(at)
  } else if operation.writes() {
    machine.memory[operation.location] = operation.value
  }

  machine
}

// Returns none unless this is the oldest store in its thread's buffer.
fn after_draining(take machine: Machine, all: [Operation], index: Size) -> Machine? {
  store = all[machine.buffered[index]]
  if machine.buffered[..index].any(older => all[older].thread == store.thread) { return none }
  _ = machine.buffered.remove(index)
  machine.memory[store.location] = store.value
  machine
}

fn machine_outcomes(program: Program, has_buffers: Bool) -> Set<List<Int?>> {
  all = program.operations
  start = Machine {
    is_done: List.filled(all.size, false),
    registers: List<Int?>.filled(all.size, none),
    memory: program.initial,
    buffered: [],
  }

  var waiting: List<Machine> = [start], seen = Set<Machine>(), outcomes = Set<List<Int?>>()
  while waiting.pop() is some(machine) {
    if seen.has(machine) { continue }
    seen.add(machine)
    if machine.buffered.is_empty() and not machine.is_done.has(false) {
      outcomes.add(program.outcome(machine.registers, machine.memory))
    }

    for at in 0..all.size {
      if after_running(machine, all, at, has_buffers) is some(next) { waiting.push(next) }
    }

    for index in 0..machine.buffered.size {
      if after_draining(machine, all, index) is some(next) { waiting.push(next) }
    }
  }

  outcomes
}

// The same program, whose outcomes end with every location's final value. Nothing writes a 9.
fn Program.naming_every_location(take self) -> Program {
  for location in 0..@initial.size {
    @forbidden = :either(:on_location(location, Check { is_equal: true, value: 9 }), @forbidden)
  }

  self
}

fn model_outcomes(program: Program, model_text: Str) -> Set<List<Int?>> {
  (litmus, model) = parse_both(program.source(), model_text)
  Set.of(search.explore(litmus, model).outcomes.keys())
}

test "sc.model and tso.model allow just what their machines can do" {
  set_time_limit(120s)
  var rng = random.new(1), differing_count = 0
  for round in 0..1800 {
    drawn = if round < 1500 {
      samples.random_program(edit rng, 6)
    } else {
      samples.random_ring(edit rng, 2)
    }

    program = drawn.naming_every_location()
    in_turn = machine_outcomes(program, false)
    buffered = machine_outcomes(program, true)
    expect (program.source(), model_outcomes(program, sc)) == (program.source(), in_turn)
    expect (program.source(), model_outcomes(program, tso)) == (program.source(), buffered)
    if in_turn != buffered { differing_count += 1 }
  }

  // Enough of the programs tell the two machines apart.
  expect differing_count >= 15
}

// This runs out of time if the search goes through orders of writes that no reads could agree with.
test "threads that take turns are as quick to check as to run" {
  set_time_limit(120s)
  var rng = random.new(1)
  for _ in 0..8 {
    program = samples.random_turns(edit rng, 5).naming_every_location()
    in_turn = machine_outcomes(program, false)
    expect (program.source(), model_outcomes(program, sc)) == (program.source(), in_turn)
  }
}
