// Compares the outcomes of the two textbook models with those of their machines.
import random
import ./plain/machines { machine_outcomes }
import ./plain/programs { Check, Program }
import ./search
import ./testing/inputs { parse_both, sc, tso }
import ./testing/samples

// The same program, whose outcomes end with every location's final value. Nothing writes a 9.
fn Program.naming_every_location(take self) -> Program {
  for location in 0..@initial.size {
    @forbidden = :either(:on_location(location, Check { is_equal: true, value: 9 }), @forbidden)
  }

  self
}

fn model_outcomes(program: Program, model_text: Str) -> Set<List<Int?>> {
  (litmus, model) = parse_both(program.source(), model_text)
  Set.of(search.explore(litmus, model).outcomes.keys())
}

test "sc.model and tso.model allow just what their machines can do" {
  set_time_limit(120s)
  var rng = random.new(1), differing_count = 0
  for round in 0..1800 {
    drawn = if round < 1500 {
      samples.random_program(edit rng, 6)
    } else {
      samples.random_ring(edit rng, 2)
    }

    program = drawn.naming_every_location()
    in_turn = machine_outcomes(program, false)
    buffered = machine_outcomes(program, true)
    expect (program.source(), model_outcomes(program, sc)) == (program.source(), in_turn)
    expect (program.source(), model_outcomes(program, tso)) == (program.source(), buffered)
    if in_turn != buffered { differing_count += 1 }
  }

  // Enough of the programs tell the two machines apart.
  expect differing_count >= 15
}

// This runs out of time if the search goes through orders of writes that no reads could agree with.
test "threads that take turns are as quick to check as to run" {
  set_time_limit(120s)
  var rng = random.new(1)
  for _ in 0..8 {
    program = samples.random_turns(edit rng, 5).naming_every_location()
    in_turn = machine_outcomes(program, false)
    expect (program.source(), model_outcomes(program, sc)) == (program.source(), in_turn)
  }
}
