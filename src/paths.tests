import random
import ./plain/programs { Operation }
import ./plain/rules { declarations }
import ./testing/inputs { parse_both }
import ./testing/samples

fn path_count(litmus: Test) -> Int {
  var paths = Paths.new(litmus), count = 0
  while paths.next() is not none { count += 1 }
  count
}

// Tries every value in each register that's tested, and notes which branch turns each operation
// away. No sample compares with a 9, so that stands for all the other values.
fn ways_through(operations: [Operation]) -> Int {
  var assignments: List<List<Int>> = [[]]
  for at in 0..operations.size {
    is_tested = operations.any(later => later.branches.any(branch => branch.register == at))
    values: List<Int> = if is_tested { [0, 1, 2, 9] } else { [9] }
    assignments = assignments.flat_map(earlier => values.map(value => earlier + [value]))
  }

  ways = assignments.map(registers => operations.map(operation => {
    operation.branches.find_where(
      branch => not branch.taken_if().passes(registers[branch.register])
    )
  }))

  Set.of(ways).size
}

test "there are no more paths than ways through the branches, whatever is written" (seed: u64) {
  var rng = random.new(seed)
  for _ in 0..10 {
    program = samples.random_program(edit rng, 8)
    (litmus, _) = parse_both(program.source(), declarations)
    count = path_count(litmus)
    expect (program.source(), count <= ways_through(program.operations)) == (program.source(), true)
  }
}
