// Why a new draft can always be finished, and any one choice in a graph can be made another way.
part of graphs

// It has made no choice.
pub spec fn Draft.is_new(self) -> Bool {
  (every source in @sources { source is none }) and every order in @write_orders { order.size == 1 }
}

// The location's initial value, and then its other writes among the first `end` events.
spec fn written_order(events: [Event], location: Size, end: Int) -> [Size] {
  opaque

  require writes_to(events, location, location) and 0 <= end <= events.size <= 1 << 48
  decreases end
  claim is_write_order(events, location, result)
  claim result.size <= if location < end { end } else { end + 1 }
  claim every store in result { store == location or store < end }
  claim every store in 0..end {
    if writes_to(events, store, location) { result.has(store) }
  }

  if end == 0 { return [location] }
  earlier = written_order(events, location, end - 1)
  if end - 1 == location or not writes_to(events, end - 1, location) { return earlier }
  earlier + [Size(end - 1)]
}

pub spec fn Draft.finished_with(self, sources: List<Size?>) -> Graph {
  opaque

  require @is_new() and sources.size == @events.size
  require every load, source in sources {
    if source is some(store) {
      reads_same_location(@events, load, store)
    } else {
      not is_load(@events, load)
    }
  }

  claim @can_become(result.choices) and result.choices.sources == sources

  write_orders = @write_orders.map(order => written_order(@events, order[0], @events.size))
  Graph { choices: Draft { events: @events, sources, write_orders } }
}

pub spec fn Graph.with_source(self, load: Size, store: Size) -> Graph {
  opaque

  require reads_same_location(@choices.events, load, store)
  claim result.choices.events == @choices.events
  claim result.choices.write_orders == @choices.write_orders
  claim result.choices.sources == @choices.sources.with_item_at(load, store)

  Graph { choices: Draft { ..@choices, sources: @choices.sources.with_item_at(load, store) } }
}

// The write trades places with its location's last.
pub spec fn Graph.with_last(self, location: Size, store: Size) -> Graph {
  opaque

  require location < @choices.write_orders.size
  require writes_to(@choices.events, store, location) and store != location
  claim result.choices.events == @choices.events and result.choices.sources == @choices.sources
  claim result.choices.write_orders.size == @choices.write_orders.size
  claim every other, kept in result.choices.write_orders {
    if other == location { kept.last() == store } else { kept == @choices.write_orders[other] }
  }

  order = @choices.write_orders[location]
  rank = order.find(store) else return self
  last = order.size - 1
  swapped = order.with_item_at(rank, order[last]).with_item_at(last, store)
  write_orders = @choices.write_orders.with_item_at(location, swapped)
  Graph { choices: Draft { ..@choices, write_orders } }
}

pub spec fn is_access(events: [Event], at: Int) -> Bool {
  0 <= at < events.size and events[at].access is not :fence
}

// `to` takes each read and write to its like among the `others`, and `back` undoes that.
pub spec fn maps_accesses(events: [Event], others: [Event], to: [Int], back: [Int]) -> Bool {
  to.size == events.size and back.size == others.size and every a in 0..events.size {
    if is_access(events, a) {
      0 <= to[a] < others.size and back[to[a]] == a and others[to[a]].access == events[a].access
    }
  }
}

// Both lists have the same reads and writes in the same order, and only their barriers differ.
pub spec fn Draft.is_matched_by(self, others: [Event], to: [Int], back: [Int]) -> Bool {
  others.size <= 1 << 48
    and maps_accesses(@events, others, to, back)
    and maps_accesses(others, @events, back, to)
    and (every location in 0..@write_orders.size { to.get(location) == location })
    and every b in 0..@events.size {
      every a in 0..b {
        if is_access(@events, a) and is_access(@events, b) { to[a] < to[b] }
      }
    }
}

pub spec fn moved_to(to: [Int], at: Int) -> Size {
  if to.get(at) is some(there) and 0 <= there <= 1 << 48 { Size(there) } else { 0 }
}

spec fn Draft.moved_source(self, to: [Int], load: Int) -> Size? {
  if @sources.get(load) is some(some(store)) { moved_to(to, store) } else { none }
}

// The graph that makes the same choices among the other events.
pub spec fn Graph.moved(self, others: List<Event>, to: [Int], back: [Int]) -> Graph {
  opaque

  require @choices.is_matched_by(others, to, back)
  claim result.choices.events == others
  claim every a, source in @choices.sources {
    if is_access(@choices.events, a) {
      result.choices.sources[to[a]]
        == if source is some(store) { some(moved_to(to, store)) } else { none }
    }
  }

  claim result.choices.write_orders.size == @choices.write_orders.size
  claim every location, order in @choices.write_orders {
    result.choices.write_orders[location] == order.map(store => moved_to(to, store))
  }

  sources = range_list(0, others.size)
    .map(b => if is_access(others, b) { @choices.moved_source(to, back[b]) } else { none })
  write_orders = @choices.write_orders.map(order => order.map(store => moved_to(to, store)))
  Graph { choices: Draft { events: others, sources, write_orders } }
}

pub proof fn values_move(graph: Graph, others: List<Event>, to: [Int], back: [Int]) {
  require graph.choices.is_matched_by(others, to, back)

  spec moved = graph.moved(others, to, back).choices

  claim every a in 0..to.size {
    if is_access(graph.choices.events, a) {
      value_seen(moved, to[a]) == value_seen(graph.choices, a)
    }
  }
}

proof fn final_value_moves(
  graph: Graph,
  others: List<Event>,
  to: [Int],
  back: [Int],
  variable: Variable,
) {
  require graph.choices.is_matched_by(others, to, back)
  claim final_value(graph.moved(others, to, back).choices, variable)
    == final_value(graph.choices, variable)

  values_move(graph, others, to, back)
}

pub proof fn results_move(
  graph: Graph,
  others: List<Event>,
  to: [Int],
  back: [Int],
  condition: Condition,
) {
  require graph.choices.is_matched_by(others, to, back)
  claim is_true(condition, graph.moved(others, to, back).choices)
    == is_true(condition, graph.choices)

  prove every variable: Variable {
    final_value(graph.moved(others, to, back).choices, variable)
      == final_value(graph.choices, variable)
  } by {
    final_value_moves(graph, others, to, back, variable)
  }
}

pub proof fn choices_relate_accesses(draft: Draft, builtin: Builtin, a: Int, b: Int) {
  require builtin is :reads_from | :write_order
  claim if meaning.relates(builtin, draft, a, b) {
    is_access(draft.events, a) and is_access(draft.events, b)
  }
}

pub proof fn choices_move(
  graph: Graph,
  others: List<Event>,
  to: [Int],
  back: [Int],
  builtin: Builtin,
  a: Int,
  b: Int,
) {
  require graph.choices.is_matched_by(others, to, back), builtin is :reads_from | :write_order
  claim if is_access(graph.choices.events, a) and is_access(graph.choices.events, b) {
    meaning.relates(builtin, graph.moved(others, to, back).choices, to[a], to[b])
      == meaning.relates(builtin, graph.choices, a, b)
  }
}
