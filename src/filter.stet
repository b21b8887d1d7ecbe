// Works out a model's relations for a graph, and decides whether the model allows it.
import ./events { Event }
import ./graphs { Draft, Graph }
import ./models { Builtin, Demand, Model }
import ./relation { Relation }

// How a relation changes as the search adds choices to a draft.
type Trend = fixed | grows | may_shrink

// A model that's been prepared for the graphs of one path.
pub type Filter {
  model: read Model,
  trends: List<Trend>,
  // For each rule, the steps that it needs, in order.
  plans: List<List<Size>>,
  // The last value of each step. A fixed step's is good for every graph.
  values: List<Relation>,
}

pub fn Filter.new(model: Model, draft: Draft) -> Filter {
  from model

  var trends = List<Trend>(), values = List<Relation>()
  for step in model.steps {
    trend = trend_of(step, trends)
    trends.push(trend)
    values.push(if trend == :fixed { evaluate(step, values, draft) } else { Relation.empty(0) })
  }

  Filter { model, trends, plans: model.rules.map(rule => model.steps_for(rule)), values }
}

// Only what's taken away by `\` can make a relation lose a pair.
fn trend_of(step: models.Step, trends: [Trend]) -> Trend {
  match step {
    :builtin(builtin) => if builtin is :reads_from | :write_order { :grows } else { :fixed }
    :barrier(_) => :fixed
    :unary(_, operand) => trends[operand]
    :binary(operator, left, right) => combined_trend(operator, trends[left], trends[right])
  }
}

table combined_trend(operator: models.Binary, left: Trend, right: Trend) -> Trend {
  _           | :fixed           | :fixed           => :fixed
  :difference | _                | :grows           => :may_shrink
  _           | :fixed or :grows | :fixed or :grows => :grows
  _           | _                | _                => :may_shrink
}

pub fn Filter.allows(edit self, graph: Graph) -> Bool { @meets_rules(graph.choices, true) }

// This is false only if the model rejects every graph that the draft could become. More pairs can't
// mend a broken rule, so that's known as soon as a relation that never shrinks breaks one.
pub fn Filter.could_allow(edit self, draft: Draft) -> Bool { @meets_rules(draft, false) }

fn Filter.meets_rules(edit self, draft: Draft, is_finished: Bool) -> Bool {
  var is_current = @trends.map(trend => trend == :fixed)
  for index, rule in @model.rules {
    if not is_finished and @trends[rule.step] == :may_shrink { continue }
    for step in @plans[index] {
      if is_current[step] { continue }
      @values[step] = evaluate(@model.steps[step], @values, draft)
      is_current[step] = true
    }

    if not meets(@values[rule.step], rule.demand) { return false }
  }

  true
}

fn meets(value: Relation, demand: Demand) -> Bool {
  match demand {
    :acyclic => value.is_acyclic()
    :irreflexive => value.is_irreflexive()
    :empty => value.is_empty()
  }
}

fn evaluate(step: models.Step, values: [Relation], draft: Draft) -> Relation {
  match step {
    :builtin(builtin) => builtin_relation(builtin, draft)
    :barrier(name) => set_where(draft.events, event => event.has_barrier(name))
    :unary(:inverse, operand) => values[operand].inverse()
    :unary(:one_or_more, operand) => values[operand].closure()
    :unary(:any_number, operand) => values[operand].closure().optional()
    :unary(:optional, operand) => values[operand].optional()
    :binary(:union, left, right) => values[left].union(values[right])
    :binary(:sequence, left, right) => values[left].then(values[right])
    :binary(:difference, left, right) => values[left].difference(values[right])
    :binary(:intersection, left, right) => values[left].intersection(values[right])
  }
}

fn builtin_relation(builtin: Builtin, draft: Draft) -> Relation {
  all = draft.events
  match builtin {
    :reads => set_where(all, event => event.is_load())
    :writes => set_where(all, event => event.is_store())
    :fences => set_where(all, event => event.access is :fence)
    :initial_writes => set_where(all, event => event.thread() is none)
    :identity => set_where(all, _ => true)
    :program_order => Relation.of(all.size, (a, b) => a < b and share_thread(all, a, b))
    :same_location => {
      Relation.of(all.size, (a, b) => {
        all[a].location() is not none and all[a].location() == all[b].location()
      })
    }
    :same_thread => Relation.of(all.size, (a, b) => share_thread(all, a, b))
    :other_thread => Relation.of(all.size, (a, b) => not share_thread(all, a, b))
    :dependency => Relation.of(all.size, (a, b) => all[b].depends_on(all[a]))
    :control => Relation.of(all.size, (a, b) => all[b].is_controlled_by(all[a]))
    :same_swap => Relation.of(all.size, (a, b) => a + 1 == b and all[b].ends_swap())
    :reads_from => reads_from(draft)
    :write_order => write_order(draft)
  }
}

fn set_where(all: [Event], is_member: fn(Event) -> Bool) -> Relation {
  Relation.of(all.size, (a, b) => a == b and is_member(all[a]))
}

// Each initial value counts as a thread of its own.
fn share_thread(all: [Event], a: Size, b: Size) -> Bool {
  a == b or (all[a].thread() is not none and all[a].thread() == all[b].thread())
}

fn reads_from(draft: Draft) -> Relation {
  var pairs = Relation.empty(draft.events.size)
  for load, source in draft.sources {
    if source is some(store) { pairs.add(store, load) }
  }

  pairs
}

// A write that's been put in order comes before every write to its location that hasn't yet.
fn write_order(draft: Draft) -> Relation {
  var pairs = Relation.empty(draft.events.size)
  for later, event in draft.events {
    :store(location, _) = event.access else continue
    for earlier in draft.write_orders[location] {
      if earlier == later { break }
      pairs.add(earlier, later)
    }
  }

  pairs
}
