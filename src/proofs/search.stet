// Why the search comes to every graph that the model allows.
part of search

// The findings have all that the goal needs to know about this graph.
spec fn Search.has_found(self, graph: Graph) -> Bool {
  (@goal == :first_offender or @findings.lists(outcome_of(@observed, graph)))
    and if is_true(@litmus.forbidden, graph.choices) {
      not @findings.offenders.is_empty()
        and (@goal != :all_outcomes_and_offenders or @findings.offenders.has(graph))
    }
}

// It's the same search, and has lost nothing that it had found.
spec fn Search.follows(self, earlier: Search) -> Bool {
  @litmus == earlier.litmus
    and @model == earlier.model
    and @goal == earlier.goal
    and @observed == earlier.observed
    and every graph: Graph {
      if earlier.has_found(graph) { @has_found(graph) }
    }
}

spec fn Search.is_wanted(self, path: Path, draft: Draft, graph: Graph) -> Bool {
  draft.can_become(graph.choices)
    and path.fits(graph.choices)
    and meaning.is_allowed(@model, graph.choices)
}

spec fn Search.has_searched(self, path: Path, draft: Draft) -> Bool {
  every graph: Graph {
    if @is_wanted(path, draft, graph) { @has_found(graph) }
  }
}

spec fn Search.is_ready_for(self, path: Path, draft: Draft, filter: Filter) -> Bool {
  filter.is_for(@model, draft.events)
    and path.is_way_through(@litmus)
    and draft.events == path.events
    and draft.write_orders.size == @litmus.locations.size
}

// The reads before `end` see what their path assumes, and the others have no source yet.
spec fn is_chosen_before(path: Path, draft: Draft, end: Int) -> Bool {
  draft.is_linked_before(end)
    and (every at, source in draft.sources { at < end or source is none })
    and every each in path.assumed {
      each.load >= end or results.passes(each.comparison, results.value_seen(draft, each.load))
    }
}

spec fn differs_only_at(draft: Draft, changed: Draft, load: Int) -> Bool {
  changed.events == draft.events
    and changed.write_orders == draft.write_orders
    and every at, source in draft.sources { at == load or changed.sources[at] == source }
}

// The write that the graph puts after those that the draft has ordered.
spec fn next_write(draft: Draft, graph: Graph, location: Size) -> Size? {
  order = try draft.write_orders.get(location)
  graph.choices.write_orders.get(location)?.get(order.size)
}

proof fn some_write_is_next(draft: Draft, location: Size, unordered: Size) {
  require location < draft.write_orders.size

  spec order = draft.write_orders[location]

  require graphs.writes_to(draft.events, unordered, location) and not order.has(unordered)

  claim every graph: Graph {
    if draft.can_become(graph.choices) {
      next_write(draft, graph, location) is some(next)
        and graphs.writes_to(draft.events, next, location)
        and not order.has(next)
    }
  }
}

proof fn linking_keeps_graphs(draft: Draft, linked: Draft, load: Size, store: Size) {
  require load < draft.events.size
    and differs_only_at(draft, linked, load)
    and linked.sources[load] == store
  claim every graph: Graph {
    if draft.can_become(graph.choices) and graph.choices.sources[load] == store {
      linked.can_become(graph.choices)
    }
  }
}

proof fn nothing_is_left_to_choose(finished: Graph) {
  claim every graph: Graph {
    if finished.choices.can_become(graph.choices) { graph == finished }
  }
}
