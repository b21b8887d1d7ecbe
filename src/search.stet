// Goes through the candidate graphs of a test, by ordering each location's writes and then choosing
// a source for each read, and keeps those that the model allows. It drops a draft as soon as the
// model is sure to reject it, which is what makes more than a handful of writes affordable.
import ./filter { Filter }
import ./graphs { Draft, Graph }
import ./litmus { Test, Variable }
import ./models { Model }
import ./paths { Paths }

// The final value of each variable in `Test.observed`. A read that's skipped leaves none.
pub type Outcome = List<Int?>

pub data Tally { graph_count: Int, is_forbidden: Bool }

pub data Findings {
  outcomes: Map<Outcome, Tally> = Map(),
  // The first graph that gives the forbidden result, or all of them if that was asked for.
  offenders: List<Graph> = [],
}

type Goal = first_offender | all_outcomes | all_outcomes_and_offenders

type Search {
  litmus: read Test,
  goal: Goal,
  observed: List<Variable>,
  findings: Findings = Findings {},
}

pub fn explore(litmus: Test, model: Model, keeps_all: Bool = false) -> Findings {
  run(litmus, model, if keeps_all { :all_outcomes_and_offenders } else { :all_outcomes })
}

// A graph that the model allows and that gives the forbidden result, if there is one.
pub fn find_offender(litmus: Test, model: Model) -> Graph? {
  run(litmus, model, :first_offender).offenders.first()
}

fn run(litmus: Test, model: Model, goal: Goal) -> Findings {
  var search = Search { litmus, goal, observed: litmus.observed() }
  var paths = Paths.new(litmus)
  while paths.next() is some(events) {
    var draft = Draft.new(events, litmus.locations.size)
    var filter = Filter.new(model, draft)
    search.order_writes(edit draft, edit filter, 0)
  }

  search.findings
}

fn Search.is_done(self) -> Bool {
  @goal == :first_offender and not @findings.offenders.is_empty()
}

// Tries every way to finish the order of the writes to `location`, and to those after it.
fn Search.order_writes(edit self, edit draft: Draft, edit filter: Filter, location: Size) {
  proved require filter.first_draft.events == draft.events
  proved require location <= draft.write_orders.size and draft.is_ordered_before(location)
  claim draft.events == old draft.events and draft.write_orders == old draft.write_orders
  claim filter.first_draft == old filter.first_draft

  if @is_done() { return }
  if location == draft.write_orders.size { return @choose_sources(edit draft, edit filter, 0) }

  unordered = draft.unordered_stores(location)
  if unordered.is_empty() { return @order_writes(edit draft, edit filter, location + 1) }
  if unordered.size > 1 and not filter.could_allow(draft) { return }
  for store in unordered {
    draft.order_next(location, store)
    @order_writes(edit draft, edit filter, location)
    draft.undo_order(location)
  }
}

// Tries every source for each read from event `at` on.
fn Search.choose_sources(edit self, edit draft: Draft, edit filter: Filter, at: Size) {
  proved require at <= draft.events.size and draft.is_linked_before(at)
  proved require filter.first_draft.events == draft.events
  proved require draft.is_ordered_before(draft.write_orders.size)
  claim draft.events == old draft.events and draft.write_orders == old draft.write_orders
  claim draft.is_linked_before(at)
  claim filter.first_draft == old filter.first_draft

  if @is_done() { return }
  if @goal == :first_offender and not draft.could_satisfy(@litmus.forbidden) { return }
  if at == draft.events.size {
    graph = draft.finish()
    if filter.allows(graph) { @record(graph) }
    return
  }

  if not draft.events[at].is_load() { return @choose_sources(edit draft, edit filter, at + 1) }
  if not filter.could_allow(draft) { return }
  for store in 0..draft.events.size {
    if not draft.events[at].can_read_from(draft.events[store]) { continue }
    draft.link(at, store)
    @choose_sources(edit draft, edit filter, at + 1)
  }

  draft.unlink(at)
}

fn Search.record(edit self, take graph: Graph) {
  outcome = @observed.map(variable => graph.choices.value_of(variable))
  is_forbidden = graph.satisfies(@litmus.forbidden)
  edit tally = @findings.outcomes.get_or_insert(outcome, Tally { graph_count: 0, is_forbidden })
  tally.graph_count += 1
  keeps_all = @goal == :all_outcomes_and_offenders
  if is_forbidden and (keeps_all or @findings.offenders.is_empty()) {
    @findings.offenders.push(graph)
  }
}
