// Candidate graphs, which say which write each read sees, and in what order each location's writes
// reach memory.
import ./events { Event }
import ./litmus { Condition, Variable }
import ./meaning
import ./models { Builtin }
import ./results { final_value, is_true, value_seen }

part proofs/graphs

// A graph that's still being chosen.
pub type Draft {
  pub readonly events: List<Event>,
  // For each event, the write that it reads from.
  pub readonly sources: List<Size?>,
  // For each location, the first of its writes to reach memory, beginning with its initial value.
  pub readonly write_orders: List<List<Size>>,
}
  claim @sources.size == @events.size
  claim every load, source in @sources {
    if source is some(store) { reads_same_location(@events, load, store) }
  }
  claim every location, order in @write_orders { is_write_order(@events, location, order) }

// Rule 1: a Graph is all that's ever shown, and each of its reads has one source, which is a write
// to the same location or that location's initial value.
pub type Graph { pub readonly choices: Draft }
  claim every load, event in @choices.events {
    if event.access is :load(_, _) {
      @choices.sources[load] is some(store) and reads_same_location(@choices.events, load, store)
    }
  }
  // Every write reaches memory.
  claim every location in 0..@choices.write_orders.size { @choices.has_all_writes(location) }

pub spec fn reads_same_location(events: [Event], load: Int, store: Int) -> Bool {
  0 <= load < events.size
    and 0 <= store < events.size
    and events[load].access is :load(_, read_location)
    and events[store].access is :store(written_location, _)
    and read_location == written_location
}

pub spec fn writes_to(events: [Event], store: Int, location: Int) -> Bool {
  0 <= store < events.size and events[store].access is :store(written, _) and written == location
}

// It begins with the initial value, and has only writes to the location, and none of them twice.
pub spec fn is_write_order(events: [Event], location: Int, order: [Size]) -> Bool {
  order.size > 0
    and order[0] == location
    and (every store in order { writes_to(events, store, location) })
    and every j in 0..order.size {
      every i in 0..j { order[i] != order[j] }
    }
}

pub spec fn is_load(events: [Event], at: Int) -> Bool {
  0 <= at < events.size and events[at].access is :load(_, _)
}

pub spec fn Draft.has_all_writes(self, location: Int) -> Bool {
  every store in 0..@events.size {
    if writes_to(@events, store, location) {
      @write_orders.get(location) is some(order) and order.has(store)
    }
  }
}

pub spec fn Draft.is_finished(self) -> Bool {
  (every location in 0..@write_orders.size { @has_all_writes(location) })
    and every at, source in @sources { source is not none or not is_load(@events, at) }
}

// Whether `later` has the same events, and all the choices that this draft has made.
pub spec fn Draft.can_become(self, later: Draft) -> Bool {
  later.events == @events
    and later.write_orders.size == @write_orders.size
    and (every location, order in @write_orders {
      order.is_prefix_of(later.write_orders[location])
    })
    and every load, source in @sources { source is none or later.sources[load] == source }
}

pub fn Draft.new(take events: List<Event>, location_count: Size) -> Draft {
  proved require every location in 0..location_count { writes_to(events, location, location) }

  sources = List<Size?>.filled(events.size, none)
  write_orders = List<List<Size>>.filled_by(location_count, location => [location])
  Draft { events, sources, write_orders }
}

// What a draft may have left to decide: which write a read sees, or which reaches a location next.
pub type Question = source(load: Size) | next_write(location: Size)

// A write, as the answer to a question.
pub data Choice { question: Question, store: Size }

pub spec fn Draft.is_open(self, question: Question) -> Bool {
  match question {
    :source(load) => is_load(@events, load) and @sources[load] is none
    :next_write(location) => location < @write_orders.size and not @has_all_writes(location)
  }
}

pub spec fn Draft.can_make(self, choice: Choice) -> Bool {
  match choice.question {
    :source(load) => reads_same_location(@events, load, choice.store) and @sources[load] is none
    :next_write(location) => {
      location < @write_orders.size
        and writes_to(@events, choice.store, location)
        and not @write_orders[location].has(choice.store)
    }
  }
}

// Whether `later` can come of this draft, by way of the choice.
pub spec fn Draft.leads_by(self, choice: Choice, later: Draft) -> Bool {
  @can_make(choice) and @can_become(later) and match choice.question {
    :source(load) => later.sources[load] == choice.store
    :next_write(location) => {
      later.write_orders[location].get(@write_orders[location].size) == choice.store
    }
  }
}

pub fn Draft.open_questions(self) -> List<Question> {
  claim every question in result { @is_open(question) }
  claim if result.is_empty() { @is_finished() }

  var questions = List<Question>()
  for location in 0..@write_orders.size {
    if not @is_ordered(location) { questions.push(:next_write(location)) }
  }

  for at, event in @events {
    if event.is_load() and @sources[at] is none { questions.push(:source(at)) }
  }

  questions
}

fn Draft.is_ordered(self, location: Size) -> Bool {
  claim result == @has_all_writes(location)

  for at, event in @events {
    if event.stores_to(location) and not @write_orders[location].has(at) { return false }
  }

  true
}

pub fn Draft.choices_for(self, question: Question) -> List<Choice> {
  proved require @is_open(question)
  claim every choice in result { choice.question == question and @can_make(choice) }
  claim every store: Size {
    if @can_make(Choice { question, store }) { result.has(Choice { question, store }) }
  }

  var choices = List<Choice>()
  for store, event in @events {
    invariant every done in 0..store {
      if @can_make(Choice { question, store: done }) {
        choices.has(Choice { question, store: done })
      }
    }

    :store(written, _) = event.access else continue
    is_answer = match question {
      :source(load) => @events[load].location() == written
      :next_write(location) => location == written and not @write_orders[location].has(store)
    }

    if is_answer { choices.push(Choice { question, store }) }
  }

  choices
}

pub fn Draft.make(edit self, choice: Choice) {
  proved require @can_make(choice)
  claim every later: Draft {
    if (old self).leads_by(choice, later) { @can_become(later) }
  }

  match choice.question {
    :source(load) => @sources[load] = choice.store
    :next_write(location) => @write_orders[location].push(choice.store)
  }
}

// Takes back the last choice that was made.
pub fn Draft.undo(edit self, choice: Choice) {
  proved require if choice.question is :next_write(location) {
    location < @write_orders.size and @write_orders[location].size > 1
  }

  match choice.question {
    :source(load) => @sources[load] = none
    :next_write(location) => _ = @write_orders[location].pop()
  }
}

pub fn Draft.finish(self) -> Graph {
  proved require @is_finished()

  Graph { choices: self }
}

pub fn Draft.stored_value(self, store: Size) -> Int {
  :store(_, value) = @events[store].access else panic("only a write has a value")
  value
}

// The value that a read has, once its source is chosen.
pub fn Draft.value_read(self, load: Size) -> Int? {
  claim result == value_seen(self, load)

  @stored_value(try @sources[load])
}

// A variable's final value, if it has one yet.
pub fn Draft.value_of(self, variable: Variable) -> Int? {
  claim if @is_finished() { result == final_value(self, variable) }
  claim result is none or every later: Draft {
    if @can_become(later) { final_value(later, variable) == result }
  }

  match variable {
    :register(wanted) => {
      load = try @events.find_where(e => e.access is :load(register, _) and register == wanted)
      @value_read(load)
    }
    :location(location) => {
      last = try @write_orders[location].last()
      if @is_ordered(location) { @stored_value(last) } else { none }
    }
  }
}

pub fn Graph.satisfies(self, condition: Condition) -> Bool {
  claim result == is_true(condition, @choices)

  @choices.meets(condition, if_unknown: false)
}

// This is false only if no way to finish the draft could satisfy the condition.
pub fn Draft.could_satisfy(self, condition: Condition) -> Bool {
  claim result or every later: Draft {
    if @can_become(later) { not is_true(condition, later) }
  }

  @meets(condition, if_unknown: true)
}

// `if_unknown` decides each comparison whose variable has no value.
fn Draft.meets(self, condition: Condition, if_unknown: Bool) -> Bool {
  claim if @is_finished() and not if_unknown { result == is_true(condition, self) }
  claim every later: Draft {
    if if_unknown and @can_become(later) and is_true(condition, later) { result }
  }

  match condition {
    :compare(variable, comparison) => {
      if @value_of(variable) is some(value) { comparison.accepts(value) } else { if_unknown }
    }
    :all_of(parts) => parts.all(part => @meets(part, if_unknown))
    :any_of(parts) => parts.any(part => @meets(part, if_unknown))
  }
}
