// Why trying each variable's values by itself comes to the same as going through every graph.
part of candidates

spec fn Candidates.have(self, graph: Graph) -> Bool {
  opaque

  @draft.can_become(graph.choices) and @path.fits(graph.choices)
}

spec fn Candidates.have_one(self) -> Bool {
  any graph: Graph { @have(graph) }
}

spec fn Candidates.give(self, condition: Condition) -> Bool {
  any graph: Graph { @have(graph) and is_true(condition, graph.choices) }
}

spec fn Candidates.give_with(self, condition: Condition, variable: Variable, value: Int?) -> Bool {
  any graph: Graph {
    @have(graph)
      and is_true(condition, graph.choices)
      and final_value(graph.choices, variable) == value
  }
}

spec fn Candidates.offer(self, question: Question, store: Size) -> Bool {
  choice = Choice { question, store }
  @draft.can_make(choice) and @path.is_kept_by(@draft, choice)
}

spec fn Candidates.can_read(self, load: Size) -> Bool {
  not is_load(@draft.events, load) or any store: Size { @offer(:source(load), store) }
}

// The variable ends with the value in `after`, and the others end as they do in `before`.
spec fn is_set(before: Draft, variable: Variable, value: Int?, after: Draft) -> Bool {
  opaque

  final_value(after, variable) == value and every other: Variable {
    other == variable or final_value(after, other) == final_value(before, other)
  }
}

// Any of the graphs can be changed to give the variable this value, and the others the same ones.
spec fn Candidates.can_set(self, variable: Variable, value: Int?) -> Bool {
  opaque

  every before: Graph {
    if @have(before) {
      any after: Graph {
        @have(after) and is_set(before.choices, variable, value, after.choices)
      }
    }
  }
}

// `rest` says whether the condition would be true once the variable had the value.
spec fn is_rest_of(condition: Condition, variable: Variable, value: Int?, rest: Condition) -> Bool {
  every before: Draft, after: Draft {
    if is_set(before, variable, value, after) { is_true(rest, before) == is_true(condition, after) }
  }
}

proof fn has_the_runs(candidates: Candidates, litmus: Test) {
  require candidates.path.is_way_through(litmus)
  require candidates.draft.events == candidates.path.events
  require candidates.draft.write_orders.size == litmus.locations.size
  claim every graph: Graph {
    candidates.have(graph)
      == (runs.is_run_of(litmus, graph.choices) and candidates.path.fits(graph.choices))
  }
}

proof fn exist_if_reads_can(candidates: Candidates) {
  spec draft = candidates.draft
  claim candidates.have_one() == every load in 0..draft.events.size { candidates.can_read(load) }

  if every load in 0..draft.events.size { candidates.can_read(load) } {
    sources = range_list(0, draft.events.size).map(load => candidates.first_source(Size(load)))
    prove candidates.have(draft.finished_with(sources))
  }
}

spec fn Candidates.first_source(self, load: Size) -> Size? {
  opaque

  claim if result is some(store) {
    @offer(:source(load), store)
  } else {
    every store: Size { not @offer(:source(load), store) }
  }

  Size(try range_list(0, @draft.events.size).find_where(at => @offer(:source(load), Size(at))))
}

proof fn read_is_free(candidates: Candidates, register: Size, load: Size) {
  spec draft = candidates.draft

  require draft.events.find_where(e => e.access is :load(filled, _) and filled == register) == load

  claim every graph: Graph {
    if candidates.have(graph) {
      graph.choices.sources[load] is some(store)
        and candidates.offer(:source(load), store)
        and final_value(graph.choices, :register(register)) == value_written(draft, store)
    }
  }

  claim every store: Size {
    if candidates.offer(:source(load), store) {
      candidates.can_set(:register(register), value_written(draft, store))
    }
  } by {
    prove every before: Graph {
      if candidates.have(before) {
        after = before.with_source(load, store)
        candidates.have(after)
          and is_set(
            before.choices,
            :register(register),
            value_written(draft, store),
            after.choices,
          )
      }
    }
  }
}

proof fn last_write_is_free(candidates: Candidates, location: Size) {
  spec draft = candidates.draft

  require draft.is_open(:next_write(location))

  claim every graph: Graph {
    if candidates.have(graph) {
      graph.choices.write_orders[location].last() is some(store)
        and candidates.offer(:next_write(location), store)
        and final_value(graph.choices, :location(location)) == value_written(draft, store)
    }
  }

  claim every store: Size {
    if candidates.offer(:next_write(location), store) {
      candidates.can_set(:location(location), value_written(draft, store))
    }
  } by {
    prove every before: Graph {
      if candidates.have(before) {
        after = before.with_last(location, store)
        candidates.have(after)
          and is_set(
            before.choices,
            :location(location),
            value_written(draft, store),
            after.choices,
          )
      }
    }
  }
}

proof fn one_value_at_a_time(
  candidates: Candidates,
  condition: Condition,
  variable: Variable,
  value: Int?,
  rest: Condition,
) {
  require candidates.can_set(variable, value) and is_rest_of(condition, variable, value, rest)
  claim candidates.give(rest) == candidates.give_with(condition, variable, value)
}
