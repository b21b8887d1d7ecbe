// What a run comes to, which decides its exit code and what its report goes on to say.
import ./candidates
import ./graphs { Graph }
import ./litmus { Test }
import ./models { Model }
import ./search

pub type Conclusion =
  | allowed     // The model allows a graph that gives the forbidden result.
  | impossible  // No candidate graph gives it, whatever the model.
  | no_graph    // Some candidate gives it, but the model allows no graph at all.
  | passed      // The model rejects each candidate that gives it, and allows some other.

pub fn Conclusion.checks_nothing(self) -> Bool { self is :impossible | :no_graph }

// The caller finds out the two facts about the model, by whichever search suits its report.
pub fn conclude(
  litmus: Test,
  model: Model,
  is_excluded: Bool,
  allows_some_graph: Bool,
) -> Conclusion {
  proved require is_excluded == search.is_excluded(litmus, model)
  proved require allows_some_graph == any graph: Graph { search.is_possible(litmus, model, graph) }
  claim (result == :allowed) == not search.is_excluded(litmus, model)

  // Rule 6.
  claim (result == :impossible) == not search.can_be_true(litmus, litmus.forbidden)

  // Rule 7.
  claim (result == :passed) == search.is_passed(litmus, model)

  if not is_excluded { return :allowed }
  if candidates.is_impossible(litmus) { return :impossible }
  if allows_some_graph { :passed } else { :no_graph }
}
