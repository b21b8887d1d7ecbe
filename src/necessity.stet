// Tests whether each barrier is necessary, by searching again without it.
//
// There's no shortcut through the first search's graphs, since an invented model may forbid more
// when a barrier is gone.
import ./graphs { Graph }
import ./litmus { Test }
import ./models { Model }
import ./search { find_offender }

// `at` is the position of the barrier's instruction.
pub data Verdict { at: Size, finding: Finding }

// A necessary barrier comes with a graph that's allowed without it.
pub type Finding = necessary(Graph) | unnecessary

pub fn judge_barriers(litmus: Test, model: Model) -> List<Verdict> {
  // Rule 2, and its converse.
  claim every verdict in result {
    verdict.at < litmus.instructions.size
      and litmus.instructions[verdict.at].barrier is not none
      and (verdict.finding is :unnecessary)
        == (find_offender(litmus.without_barrier(verdict.at), model) is none)
  }

  // No barrier goes unjudged.
  claim every at, instruction in litmus.instructions {
    if instruction.barrier is not none { result.any(verdict => verdict.at == at) }
  }

  var verdicts = List<Verdict>()
  for at, instruction in litmus.instructions {
    if instruction.barrier is none { continue }
    offender = find_offender(litmus.without_barrier(at), model)
    finding: Finding = if offender is some(graph) { :necessary(graph) } else { :unnecessary }
    verdicts.push(Verdict { at, finding })
  }

  verdicts
}

// Two barriers may each be unnecessary only because the other is there. This returns the positions
// in `verdicts` of unnecessary barriers that can all go at once. A larger set may exist.
pub fn removable_together(litmus: Test, model: Model, verdicts: [Verdict]) -> List<Size> {
  var remaining = copy litmus, removed = List<Size>()

  // Removing a fence moves the instructions after it, so this works from the last one.
  for index, verdict in reverse verdicts {
    if verdict.finding is not :unnecessary { continue }
    smaller = remaining.without_barrier(verdict.at)
    if find_offender(smaller, model) is none {
      remaining = smaller
      removed.push(index)
    }
  }

  removed.reversed()
}
