// Candidate graphs, which say which write each read sees, and in what order each location's writes
// reach memory.
import ./events { Event }
import ./litmus { Condition, Variable }
import ./results { final_value, is_true, value_seen }

// A graph that's still being chosen.
pub type Draft {
  pub readonly events: List<Event>,
  // For each event, the write that it reads from.
  pub readonly sources: List<Size?>,
  // For each location, the first of its writes to reach memory, beginning with its initial value.
  pub readonly write_orders: List<List<Size>>,
}
  claim @sources.size == @events.size
  claim every load, source in @sources {
    if source is some(store) { reads_same_location(@events, load, store) }
  }
  claim every location, order in @write_orders { is_write_order(@events, location, order) }

// Rule 1: a Graph is all that's ever shown, and each of its reads has one source, which is a write
// to the same location or that location's initial value.
pub type Graph { pub readonly choices: Draft }
  claim every load, event in @choices.events {
    if event.access is :load(_, _) {
      @choices.sources[load] is some(store) and reads_same_location(@choices.events, load, store)
    }
  }
  // Every write reaches memory.
  claim @choices.is_ordered_before(@choices.write_orders.size)

pub spec fn reads_same_location(events: [Event], load: Int, store: Int) -> Bool {
  0 <= load < events.size
    and 0 <= store < events.size
    and events[load].access is :load(_, read_location)
    and events[store].access is :store(written_location, _)
    and read_location == written_location
}

pub spec fn writes_to(events: [Event], store: Int, location: Int) -> Bool {
  0 <= store < events.size and events[store].access is :store(written, _) and written == location
}

// It begins with the initial value, and has only writes to the location, and none of them twice.
pub spec fn is_write_order(events: [Event], location: Int, order: [Size]) -> Bool {
  order.size > 0
    and order[0] == location
    and (every store in order { writes_to(events, store, location) })
    and every j in 0..order.size {
      every i in 0..j { order[i] != order[j] }
    }
}

pub spec fn Draft.is_ordered_before(self, end: Int) -> Bool {
  every location, order in @write_orders {
    every store in 0..@events.size {
      if location < end and writes_to(@events, store, location) { order.has(store) }
    }
  }
}

pub spec fn Draft.is_linked_before(self, end: Int) -> Bool {
  every at, event in @events {
    if at < end and event.access is :load(_, _) { @sources[at] is not none }
  }
}

// Whether `later` has the same events, and all the choices that this draft has made.
pub spec fn Draft.can_become(self, later: Draft) -> Bool {
  later.events == @events
    and later.write_orders.size == @write_orders.size
    and (every location, order in @write_orders {
      order.is_prefix_of(later.write_orders[location])
    })
    and every load, source in @sources { source is none or later.sources[load] == source }
}

pub fn Draft.new(take events: List<Event>, location_count: Size) -> Draft {
  proved require every location in 0..location_count { writes_to(events, location, location) }

  sources = List<Size?>.filled(events.size, none)
  write_orders = List<List<Size>>.filled_by(location_count, location => [location])
  Draft { events, sources, write_orders }
}

pub fn Draft.link(edit self, load: Size, store: Size) {
  proved require reads_same_location(@events, load, store)

  @sources[load] = store
}

pub fn Draft.unlink(edit self, load: Size) { @sources[load] = none }

pub fn Draft.unordered_stores(self, location: Size) -> List<Size> {
  proved require location < @write_orders.size
  claim every store: Size {
    result.has(store)
      == (writes_to(@events, store, location) and not @write_orders[location].has(store))
  }

  var stores = List<Size>()
  for at, event in @events {
    if event.stores_to(location) and not @write_orders[location].has(at) { stores.push(at) }
  }

  stores
}

pub fn Draft.order_next(edit self, location: Size, store: Size) {
  proved require location < @write_orders.size and not @write_orders[location].has(store)
  proved require writes_to(@events, store, location)

  @write_orders[location].push(store)
}

pub fn Draft.undo_order(edit self, location: Size) {
  proved require location < @write_orders.size and @write_orders[location].size > 1

  _ = @write_orders[location].pop()
}

pub fn Draft.finish(self) -> Graph {
  proved require @is_linked_before(@events.size) and @is_ordered_before(@write_orders.size)

  Graph { choices: self }
}

fn Draft.stored_value(self, store: Size) -> Int {
  :store(_, value) = @events[store].access else panic("only a write has a value")
  value
}

// The value that a read has, once its source is chosen.
pub fn Draft.value_read(self, load: Size) -> Int? {
  claim result == value_seen(self, load)

  @stored_value(try @sources[load])
}

// A variable's final value. Every location's writes have to be in order already.
pub fn Draft.value_of(self, variable: Variable) -> Int? {
  claim result == final_value(self, variable)

  match variable {
    :register(wanted) => {
      load = try @events.find_where(e => e.access is :load(register, _) and register == wanted)
      @value_read(load)
    }
    :location(location) => @stored_value(try @write_orders[location].last())
  }
}

pub fn Graph.satisfies(self, condition: Condition) -> Bool {
  claim result == is_true(condition, @choices)

  @choices.meets(condition, if_unknown: false)
}

// This is false only if no choice of the remaining sources could satisfy the condition.
pub fn Draft.could_satisfy(self, condition: Condition) -> Bool {
  proved require @is_ordered_before(@write_orders.size)
  claim result or every later: Draft {
    if @can_become(later) { not is_true(condition, later) }
  }

  @meets(condition, if_unknown: true)
}

// `if_unknown` decides each comparison whose variable has no value.
fn Draft.meets(self, condition: Condition, if_unknown: Bool) -> Bool {
  claim if_unknown or result == is_true(condition, self)
  claim every later: Draft {
    if if_unknown and @shares_values_with(later) and is_true(condition, later) { result }
  }

  match condition {
    :compare(variable, comparison) => {
      if @value_of(variable) is some(value) { comparison.accepts(value) } else { if_unknown }
    }
    :all_of(parts) => parts.all(part => @meets(part, if_unknown))
    :any_of(parts) => parts.any(part => @meets(part, if_unknown))
  }
}

spec fn Draft.shares_values_with(self, later: Draft) -> Bool {
  every variable: Variable {
    final_value(self, variable) is none
      or final_value(later, variable) == final_value(self, variable)
  }
}
