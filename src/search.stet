// Goes through the candidate graphs of a test, by ordering each location's writes and then choosing
// a source for each read, and keeps those that the model allows. It drops a draft as soon as the
// model is sure to reject it, which is what makes more than a handful of writes affordable.
import ./filter { Filter }
import ./graphs { Draft, Graph }
import ./litmus { Test, Variable }
import ./meaning
import ./models { Model }
import ./paths { Path, Paths }
import ./results { final_value, is_true }
import ./runs

part proofs/search

// One of the test's graphs, which the model allows.
pub spec fn is_possible(litmus: Test, model: Model, graph: Graph) -> Bool {
  runs.is_run_of(litmus, graph.choices) and meaning.is_allowed(model, graph.choices)
}

pub spec fn is_offender(litmus: Test, model: Model, graph: Graph) -> Bool {
  is_possible(litmus, model, graph) and is_true(litmus.forbidden, graph.choices)
}

// No graph of the test that the model allows gives the forbidden result.
pub spec fn is_excluded(litmus: Test, model: Model) -> Bool {
  opaque

  every graph: Graph { not is_offender(litmus, model, graph) }
}

pub spec fn outcome_of(observed: [Variable], graph: Graph) -> [Int?] {
  observed.map(variable => final_value(graph.choices, variable))
}

// The final value of each variable in `Test.observed`. A read that's skipped leaves none.
pub type Outcome = List<Int?>

pub data Tally { graph_count: Int, is_forbidden: Bool }

pub data Findings {
  outcomes: Map<Outcome, Tally> = Map(),
  // The first graph that gives the forbidden result, or all of them if that was asked for.
  offenders: List<Graph> = [],
}

type Goal = first_offender | all_outcomes | all_outcomes_and_offenders

type Search {
  litmus: read Test,
  model: read Model,
  goal: Goal,
  observed: List<Variable>,
  findings: Findings = Findings {},
}
  claim every graph in @findings.offenders { is_offender(@litmus, @model, graph) }
  claim every outcome, _ in @findings.outcomes { is_outcome(@litmus, @model, @observed, outcome) }

pub spec fn is_outcome(litmus: Test, model: Model, observed: [Variable], outcome: [Int?]) -> Bool {
  opaque

  any graph: Graph {
    is_possible(litmus, model, graph) and outcome == outcome_of(observed, graph)
  }
}

pub fn explore(litmus: Test, model: Model, keeps_all: Bool = false) -> Findings {
  // Rule 3: no outcome is missed, and none is made up.
  claim every graph: Graph {
    if is_possible(litmus, model, graph) { result.lists(outcome_of(litmus.observed(), graph)) }
  }

  claim every outcome, _ in result.outcomes {
    is_outcome(litmus, model, litmus.observed(), outcome)
  }

  // Rule 4, and its converse.
  claim every graph in result.offenders { is_offender(litmus, model, graph) }
  claim result.offenders.is_empty() == is_excluded(litmus, model)
  claim every graph: Graph {
    if keeps_all and is_offender(litmus, model, graph) { result.offenders.has(graph) }
  }

  run(litmus, model, if keeps_all { :all_outcomes_and_offenders } else { :all_outcomes }).findings
}

pub spec fn Findings.lists(self, outcome: [Int?]) -> Bool {
  any listed, _ in @outcomes { listed == outcome }
}

// A graph that the model allows and that gives the forbidden result, if there is one.
pub fn find_offender(litmus: Test, model: Model) -> Graph? {
  claim (result is none) == is_excluded(litmus, model)
  claim if result is some(graph) { is_offender(litmus, model, graph) }

  run(litmus, model, :first_offender).findings.offenders.first()
}

fn run(litmus: Test, model: Model, goal: Goal) -> Search {
  from litmus, model
  claim result.litmus == litmus and result.model == model and result.goal == goal
  claim result.observed == litmus.observed()
  claim every graph: Graph {
    if is_possible(litmus, model, graph) { result.has_found(graph) }
  }

  var search = Search { litmus, model, goal, observed: litmus.observed() }
  var ways = Paths.new(litmus)
  while ways.next() is some(path) {
    invariant every graph: Graph {
      if is_possible(litmus, model, graph) {
        ways.lead_to(graph.choices) or search.has_found(graph)
      }
    }

    var draft = Draft.new(path.events, litmus.locations.size)
    var filter = Filter.new(model, draft)
    search.order_writes(path, edit draft, edit filter, 0)
  }

  search
}

fn Search.is_done(self) -> Bool {
  claim if result {
    every graph: Graph { @has_found(graph) }
  }

  @goal == :first_offender and not @findings.offenders.is_empty()
}

// Tries every way to finish the order of the writes to `location`, and to those after it.
fn Search.order_writes(
  edit self,
  path: Path,
  edit draft: Draft,
  edit filter: Filter,
  location: Size,
) {
  proved require @is_ready_for(path, draft, filter) and is_chosen_before(path, draft, 0)
  proved require location <= draft.write_orders.size and draft.is_ordered_before(location)
  claim draft == old draft and filter.is_for(@model, draft.events)
  claim @follows(old self) and @has_searched(path, draft)

  if @is_done() { return }
  if location == draft.write_orders.size {
    return @choose_sources(path, edit draft, edit filter, 0)
  }

  unordered = draft.unordered_stores(location)
  if unordered.is_empty() {
    return @order_writes(path, edit draft, edit filter, location + 1)
  }

  if unordered.size > 1 and not filter.could_allow(draft) { return }
  for index, store in unordered {
    invariant draft == old draft and filter.is_for(@model, draft.events) and @follows(old self)
    invariant every graph: Graph {
      if @is_wanted(path, draft, graph)
          and next_write(draft, graph, location) is some(next)
          and unordered[..index].has(next) {
        @has_found(graph)
      }
    }

    draft.order_next(location, store)
    @order_writes(path, edit draft, edit filter, location)
    draft.undo_order(location)
  }

  proof some_write_is_next(draft, location, unordered[0])
}

// Tries every source for each read from event `at` on.
fn Search.choose_sources(edit self, path: Path, edit draft: Draft, edit filter: Filter, at: Size) {
  proved require @is_ready_for(path, draft, filter)
    and draft.is_ordered_before(draft.write_orders.size)
  proved require at <= draft.events.size and is_chosen_before(path, draft, at)
  claim draft == old draft and filter.is_for(@model, draft.events)
  claim @follows(old self) and @has_searched(path, draft)

  if @is_done() { return }
  if @goal == :first_offender and not draft.could_satisfy(@litmus.forbidden) { return }
  if at == draft.events.size {
    graph = draft.finish()
    proof nothing_is_left_to_choose(graph)
    if filter.allows(graph) { @record(graph) }
    return
  }

  :load(_, location) =
    draft.events[at].access else return @choose_sources(path, edit draft, edit filter, at + 1)
  if not filter.could_allow(draft) { return }
  for store in 0..draft.events.size {
    invariant every graph: Graph {
      if @is_wanted(path, old draft, graph)
          and graph.choices.sources[at] is some(source)
          and source < store {
        @has_found(graph)
      }
    }

    :store(written, value) = draft.events[store].access else continue
    if written != location or not path.lets_see(at, value) { continue }
    draft.link(at, store)
    proof linking_keeps_graphs(old draft, draft, at, store)
    @choose_sources(path, edit draft, edit filter, at + 1)
  }

  draft.unlink(at)
}

fn Search.record(edit self, take graph: Graph) {
  proved require is_possible(@litmus, @model, graph)
  claim @follows(old self) and @has_found(old graph)

  outcome = @observed.map(variable => graph.choices.value_of(variable))
  prove outcome == outcome_of(@observed, graph)
  is_forbidden = graph.satisfies(@litmus.forbidden)
  edit tally = @findings.outcomes.get_or_insert(outcome, Tally { graph_count: 0, is_forbidden })
  tally.graph_count += 1
  keeps_all = @goal == :all_outcomes_and_offenders
  if is_forbidden and (keeps_all or @findings.offenders.is_empty()) {
    @findings.offenders.push(graph)
  }
}
