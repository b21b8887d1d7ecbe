// Goes through the candidate graphs of a test, by ordering each location's writes and choosing a
// source for each read, and keeps those that the model allows. It drops a draft as soon as the
// model is sure to reject it, which is what makes more than a handful of writes affordable.
import ./events { Event }
import ./filter { Filter }
import ./graphs { Choice, Draft, Graph, Question }
import ./litmus { Condition, Instruction, Test, Variable }
import ./meaning
import ./models { Model }
import ./paths { Path, Paths }
import ./results { final_value, is_true }
import ./runs

part proofs/search

// One of the test's graphs, which the model allows.
pub spec fn is_possible(litmus: Test, model: Model, graph: Graph) -> Bool {
  runs.is_run_of(litmus, graph.choices) and meaning.is_allowed(model, graph.choices)
}

pub spec fn is_offender(litmus: Test, model: Model, graph: Graph) -> Bool {
  is_possible(litmus, model, graph) and is_true(litmus.forbidden, graph.choices)
}

// No graph of the test that the model allows gives the forbidden result.
pub spec fn is_excluded(litmus: Test, model: Model) -> Bool {
  opaque

  every graph: Graph { not is_offender(litmus, model, graph) }
}

// Some candidate graph of the test makes the condition true, whatever a model may say of it.
pub spec fn can_be_true(litmus: Test, condition: Condition) -> Bool {
  opaque

  any graph: Graph {
    runs.is_run_of(litmus, graph.choices) and is_true(condition, graph.choices)
  }
}

// There's something to exclude, and the model excludes it without excluding everything.
pub spec fn is_passed(litmus: Test, model: Model) -> Bool {
  can_be_true(litmus, litmus.forbidden)
    and is_excluded(litmus, model)
    and any graph: Graph { is_possible(litmus, model, graph) }
}

// The instruction is in some graph of the test that the model allows.
pub spec fn ever_runs(litmus: Test, model: Model, instruction: Instruction) -> Bool {
  opaque

  any graph: Graph {
    is_possible(litmus, model, graph)
      and any event in graph.choices.events { event.instruction == instruction }
  }
}

pub spec fn outcome_of(observed: [Variable], graph: Graph) -> [Int?] {
  observed.map(variable => final_value(graph.choices, variable))
}

// The final value of each variable in `Test.observed`. A read that's skipped leaves none.
pub type Outcome = List<Int?>

pub data Tally { graph_count: Int, is_forbidden: Bool }

pub data Findings {
  outcomes: Map<Outcome, Tally> = Map(),
  // The first graph that gives the forbidden result, or all of them if that was asked for.
  offenders: List<Graph> = [],
  // The instructions that have a barrier, and are in some allowed graph. Two instructions are only
  // equal if they're in the same place, and then they run together.
  running_barriers: Set<Instruction> = Set(),
}

type Goal = first_offender | all_outcomes | all_outcomes_and_offenders

type Search {
  litmus: read Test,
  model: read Model,
  goal: Goal,
  observed: List<Variable>,
  findings: Findings = Findings {},
}
  claim every graph in @findings.offenders { is_offender(@litmus, @model, graph) }
  claim every outcome, _ in @findings.outcomes { is_outcome(@litmus, @model, @observed, outcome) }
  claim every instruction in @findings.running_barriers {
    instruction.barrier is not none and ever_runs(@litmus, @model, instruction)
  }

pub spec fn is_outcome(litmus: Test, model: Model, observed: [Variable], outcome: [Int?]) -> Bool {
  opaque

  any graph: Graph {
    is_possible(litmus, model, graph) and outcome == outcome_of(observed, graph)
  }
}

pub spec fn are_running_barriers(litmus: Test, model: Model, barriers: Set<Instruction>) -> Bool {
  every instruction: Instruction {
    barriers.has(instruction)
      == (instruction.barrier is not none and ever_runs(litmus, model, instruction))
  }
}

pub fn explore(litmus: Test, model: Model, keeps_all: Bool = false) -> Findings {
  // Rule 3: no outcome is missed, and none is made up.
  claim every graph: Graph {
    if is_possible(litmus, model, graph) { result.lists(outcome_of(litmus.observed(), graph)) }
  }

  claim every outcome, _ in result.outcomes {
    is_outcome(litmus, model, litmus.observed(), outcome)
  }

  // Rule 4, and its converse.
  claim every graph in result.offenders { is_offender(litmus, model, graph) }
  claim result.offenders.is_empty() == is_excluded(litmus, model)
  claim every graph: Graph {
    if keeps_all and is_offender(litmus, model, graph) { result.offenders.has(graph) }
  }

  // Rule 10, and its converse.
  claim are_running_barriers(litmus, model, result.running_barriers)

  run(litmus, model, if keeps_all { :all_outcomes_and_offenders } else { :all_outcomes }).findings
}

pub spec fn Findings.lists(self, outcome: [Int?]) -> Bool {
  any listed, _ in @outcomes { listed == outcome }
}

// A graph that the model allows and that gives the forbidden result, if there is one.
pub fn find_offender(litmus: Test, model: Model) -> Graph? {
  claim (result is none) == is_excluded(litmus, model)
  claim if result is some(graph) { is_offender(litmus, model, graph) }

  run(litmus, model, :first_offender).findings.offenders.first()
}

pub fn allows_some_graph(litmus: Test, model: Model) -> Bool {
  claim result == any graph: Graph { is_possible(litmus, model, graph) }

  // Every graph meets a condition that has no parts.
  forbidding_all = Test { ..litmus, forbidden: :all_of([]) }
  find_offender(forbidding_all, model) is not none
}

fn run(litmus: Test, model: Model, goal: Goal) -> Search {
  from litmus, model
  claim result.litmus == litmus and result.model == model and result.goal == goal
  claim result.observed == litmus.observed()
  claim every graph: Graph {
    if is_possible(litmus, model, graph) {
      result.has_found(graph) and result.has_barriers_of(graph.choices.events)
    }
  }

  var search = Search { litmus, model, goal, observed: litmus.observed() }
  var ways = Paths.new(litmus)
  while ways.next() is some(path) {
    invariant every graph: Graph {
      if is_possible(litmus, model, graph) {
        ways.lead_to(graph.choices)
          or search.has_found(graph) and search.has_barriers_of(graph.choices.events)
      }
    }

    var draft = Draft.new(path.events, litmus.locations.size)
    var filter = Filter.new(model, draft)
    is_taken = search.complete(path, edit draft, edit filter)
    if is_taken and goal != :first_offender { search.record_barriers(path) }
  }

  search
}

fn Search.is_done(self) -> Bool {
  claim if result {
    every graph: Graph { @has_found(graph) }
  }

  @goal == :first_offender and not @findings.offenders.is_empty()
}

// Tries every way to finish the draft, and returns whether it came to a graph that's allowed.
fn Search.complete(edit self, path: Path, edit draft: Draft, edit filter: Filter) -> Bool {
  proved require @is_ready_for(path, draft, filter)
  claim draft == old draft and filter.is_for(@model, draft.events)
  claim @follows(old self) and @has_searched(path, draft)
  claim if result { @allows_some_of(path) }
  claim result or @goal == :first_offender or every graph: Graph {
    if draft.can_become(graph.choices) { not @is_wanted(path, graph) }
  }

  if @is_done() { return false }
  choices = @fewest_choices(path, edit draft, edit filter) else {
    graph = draft.finish()
    proof nothing_is_left_to_choose(graph)
    if not filter.allows(graph) { return false }
    @record(graph)
    return true
  }

  var found_any = false
  for index, choice in choices {
    invariant draft == old draft and filter.is_for(@model, draft.events) and @follows(old self)
    invariant every graph: Graph {
      if @is_wanted(path, graph)
          and any tried in choices[..index] { draft.leads_by(tried, graph.choices) } {
        @has_found(graph) and (found_any or @goal == :first_offender)
      }
    }

    draft.make(choice)
    if @complete(path, edit draft, edit filter) { found_any = true }
    draft.undo(choice)
  }

  found_any
}

// The choices for the open question that has the fewest, or none if the draft is finished. No fixed
// order of questions would do: in a lock, it's the reads that rule out most orders of the writes,
// and in one long thread, it's the other way round.
fn Search.fewest_choices(
  self,
  path: Path,
  edit draft: Draft,
  edit filter: Filter,
) -> List<Choice>? {
  proved require @is_ready_for(path, draft, filter)
  claim draft == old draft and filter.is_for(@model, draft.events)
  claim if result is some(choices) {
    @are_enough(choices, path, draft)
  } else {
    draft.is_finished()
  }

  var fewest: List<Choice>? = none
  for index, question in draft.open_questions() {
    invariant draft == old draft and filter.is_for(@model, draft.events)

    // Any one question's choices would do, so which is picked can only affect the speed.
    invariant if fewest is some(choices) { @are_enough(choices, path, draft) } else { index == 0 }

    choices = @viable_choices(path, edit draft, edit filter, question, fewest?.size) else continue
    if choices.size <= 1 { return choices }
    fewest = choices
  }

  fewest
}

// The choices for the question that aren't ruled out yet, or none if there are as many as `limit`.
fn Search.viable_choices(
  self,
  path: Path,
  edit draft: Draft,
  edit filter: Filter,
  question: Question,
  limit: Size?,
) -> List<Choice>? {
  proved require @is_ready_for(path, draft, filter) and draft.is_open(question)
  claim draft == old draft and filter.is_for(@model, draft.events)
  claim if result is some(choices) { @are_enough(choices, path, draft) } else { limit is not none }

  candidates = draft.choices_for(question).filter(choice => path.permits(draft, choice))
  proof some_choice_is_made(draft, question)
  prove @are_enough(candidates, path, draft)

  // If a lone choice is hopeless, that shows at the next question.
  if candidates.size <= 1 { return candidates }

  var viable = List<Choice>()
  for index, choice in candidates {
    invariant draft == old draft and filter.is_for(@model, draft.events)
    invariant every kept in viable { candidates.has(kept) }
    invariant every graph: Graph {
      every tried in candidates[..index] {
        if @is_wanted(path, graph) and draft.leads_by(tried, graph.choices) { viable.has(tried) }
      }
    }

    draft.make(choice)
    if @could_want(draft, edit filter) { viable.push(choice) }
    draft.undo(choice)
    if viable.size == limit { return none }
  }

  viable
}

fn Search.could_want(self, draft: Draft, edit filter: Filter) -> Bool {
  proved require filter.is_for(@model, draft.events)
  claim filter.is_for(@model, draft.events)
  claim result or every graph: Graph {
    if draft.can_become(graph.choices) { not @is_of_use(graph) }
  }

  if @goal == :first_offender and not draft.could_satisfy(@litmus.forbidden) { return false }
  filter.could_allow(draft)
}

fn Search.record(edit self, take graph: Graph) {
  proved require is_possible(@litmus, @model, graph)
  claim @follows(old self) and @has_found(old graph)

  outcome = @observed.map(variable => graph.choices.value_of(variable))
  prove outcome == outcome_of(@observed, graph)
  is_forbidden = graph.satisfies(@litmus.forbidden)
  edit tally = @findings.outcomes.get_or_insert(outcome, Tally { graph_count: 0, is_forbidden })
  tally.graph_count += 1
  keeps_all = @goal == :all_outcomes_and_offenders
  if is_forbidden and (keeps_all or @findings.offenders.is_empty()) {
    @findings.offenders.push(graph)
  }
}

// All of a path's graphs have the same events, so this is done once for them all.
fn Search.record_barriers(edit self, path: Path) {
  proved require @allows_some_of(path)
  claim @follows(old self) and @has_barriers_of(path.events)

  for event in path.events {
    if event.instruction is some(instruction) and instruction.barrier is not none {
      @findings.running_barriers.add(instruction)
    }
  }
}
