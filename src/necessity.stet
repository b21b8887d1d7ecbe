// Tests whether each barrier is necessary, by searching again without it.
//
// There's no shortcut through the first search's graphs, since an invented model may forbid more
// when a barrier is gone.
import ./graphs { Graph }
import ./litmus { Instruction, Test }
import ./models { Model }
import ./search { find_offender, is_excluded, is_offender }

part proofs/necessity

// `at` is the position of the barrier's instruction.
pub data Verdict { at: Size, finding: Finding }

// A necessary barrier comes with a graph that's allowed without it.
pub type Finding = necessary(Graph) | unnecessary

pub fn judge_barriers(litmus: Test, model: Model) -> List<Verdict> {
  // Rule 2, and its converse.
  claim every verdict in result {
    verdict.at < litmus.instructions.size
      and litmus.instructions[verdict.at].barrier is not none
      and (verdict.finding is :unnecessary)
        == is_excluded(litmus.without_barrier(verdict.at), model)
  }

  // Rule 4, for the graph that shows a barrier to be necessary.
  claim every verdict in result {
    if verdict.finding is :necessary(graph) {
      verdict.at < litmus.instructions.size
        and is_offender(litmus.without_barrier(verdict.at), model, graph)
    }
  }

  claim are_in_order(result)

  // No barrier goes unjudged.
  claim every at, instruction in litmus.instructions {
    if instruction.barrier is not none { result.any(verdict => verdict.at == at) }
  }

  var verdicts = List<Verdict>()
  for at, instruction in litmus.instructions {
    if instruction.barrier is none { continue }
    offender = find_offender(litmus.without_barrier(at), model)
    finding: Finding = if offender is some(graph) { :necessary(graph) } else { :unnecessary }
    verdicts.push(Verdict { at, finding })
  }

  verdicts
}

pub spec fn are_in_order(verdicts: [Verdict]) -> Bool {
  every j in 0..verdicts.size {
    every i in 0..j { verdicts[i].at < verdicts[j].at }
  }
}

// The instructions from `at` on, without the barriers of the verdicts that are `chosen`.
spec fn stripped(
  all: [Instruction],
  verdicts: [Verdict],
  chosen: [Size],
  at: Int,
) -> [Instruction] {
  opaque

  decreases max(all.size - at, 0)

  instruction = all.get(at) else return []
  rest = stripped(all, verdicts, chosen, at + 1)
  if not (any index in chosen { verdicts.get(index)?.at == at }) { return [instruction] + rest }
  if instruction.action is :fence {
    rest
  } else {
    [Instruction { ..instruction, barrier: none }] + rest
  }
}

// Two barriers may each be unnecessary only because the other is there. This returns the positions
// in `verdicts` of unnecessary barriers that can all go at once. A larger set may exist.
pub fn removable_together(litmus: Test, model: Model, verdicts: [Verdict]) -> List<Size> {
  proved require are_in_order(verdicts)
    and every verdict in verdicts { verdict.at < litmus.instructions.size }

  // The forbidden result is still excluded once they've all gone.
  claim result.is_empty() or any leaner: Test {
    leaner == Test { ..litmus, instructions: leaner.instructions }
      and leaner.instructions == stripped(litmus.instructions, verdicts, result, 0)
      and is_excluded(leaner, model)
  }

  claim every index in result {
    index < verdicts.size and verdicts[index].finding is :unnecessary
  }

  var remaining = copy litmus, removed = List<Size>()

  proof stripping_nothing(litmus.instructions, verdicts, removed, 0, litmus.instructions.size)

  // Removing a fence moves the instructions after it, so this works from the last one.
  for index, verdict in reverse verdicts {
    invariant remaining == Test { ..litmus, instructions: remaining.instructions }
    invariant remaining.instructions == stripped(litmus.instructions, verdicts, removed, 0)
    invariant removed.is_empty() or is_excluded(remaining, model)
    invariant every gone in removed {
      index <= gone < verdicts.size and verdicts[gone].finding is :unnecessary
    }

    if verdict.finding is not :unnecessary { continue }
    proof stripping_one_more(litmus.instructions, verdicts, removed, index)
    smaller = remaining.without_barrier(verdict.at)
    if find_offender(smaller, model) is none {
      remaining = smaller
      removed.push(index)
    }
  }

  removed.reversed()
}
