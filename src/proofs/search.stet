// Why the search comes to every graph that the model allows.
part of search

// The findings have all that the goal needs to know about this graph.
spec fn Search.has_found(self, graph: Graph) -> Bool {
  (@goal == :first_offender or @findings.lists(outcome_of(@observed, graph)))
    and if is_true(@litmus.forbidden, graph.choices) {
      not @findings.offenders.is_empty()
        and (@goal != :all_outcomes_and_offenders or @findings.offenders.has(graph))
    }
}

spec fn Search.has_barriers_of(self, all: [Event]) -> Bool {
  @goal == :first_offender or every event in all {
    if event.instruction is some(instruction) and instruction.barrier is not none {
      @findings.running_barriers.has(instruction)
    }
  }
}

spec fn Search.allows_some_of(self, path: Path) -> Bool {
  any graph: Graph {
    is_possible(@litmus, @model, graph) and graph.choices.events == path.events
  }
}

// It's the same search, and has lost nothing that it had found.
spec fn Search.follows(self, earlier: Search) -> Bool {
  @litmus == earlier.litmus
    and @model == earlier.model
    and @goal == earlier.goal
    and @observed == earlier.observed
    and @findings.running_barriers.has_all(earlier.findings.running_barriers)
    and every graph: Graph {
      if earlier.has_found(graph) { @has_found(graph) }
    }
}

spec fn Search.is_of_use(self, graph: Graph) -> Bool {
  meaning.is_allowed(@model, graph.choices)
    and (@goal != :first_offender or is_true(@litmus.forbidden, graph.choices))
}

spec fn Search.is_wanted(self, path: Path, graph: Graph) -> Bool {
  path.fits(graph.choices) and @is_of_use(graph)
}

spec fn Search.has_searched(self, path: Path, draft: Draft) -> Bool {
  every graph: Graph {
    if draft.can_become(graph.choices) and @is_wanted(path, graph) { @has_found(graph) }
  }
}

// Each choice can be made, and each graph that's wanted comes by way of one of them.
spec fn Search.are_enough(self, choices: [Choice], path: Path, draft: Draft) -> Bool {
  (every choice in choices { draft.can_make(choice) and path.is_kept_by(draft, choice) })
    and every graph: Graph {
      if draft.can_become(graph.choices) and @is_wanted(path, graph) {
        any choice in choices { draft.leads_by(choice, graph.choices) }
      }
    }
}

spec fn Search.is_ready_for(self, path: Path, draft: Draft, filter: Filter) -> Bool {
  filter.is_for(@model, draft.events)
    and path.is_way_through(@litmus)
    and draft.events == path.events
    and draft.write_orders.size == @litmus.locations.size
    // The reads that have a source see what the path assumes.
    and every each in path.assumed {
      draft.sources[each.load] is none
        or results.passes(each.comparison, results.value_seen(draft, each.load))
    }
}

spec fn answer_in(graph: Graph, draft: Draft, question: Question) -> Size? {
  match question {
    :source(load) => try graph.choices.sources.get(load)
    :next_write(location) => {
      order = try draft.write_orders.get(location)
      graph.choices.write_orders.get(location)?.get(order.size)
    }
  }
}

proof fn some_choice_is_made(draft: Draft, question: Question) {
  require draft.is_open(question)
  claim every graph: Graph {
    if draft.can_become(graph.choices) {
      answer_in(graph, draft, question) is some(store)
        and draft.leads_by(Choice { question, store }, graph.choices)
    }
  }
}

proof fn nothing_is_left_to_choose(finished: Graph) {
  claim every graph: Graph {
    if finished.choices.can_become(graph.choices) { graph == finished }
  }
}
