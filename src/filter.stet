// Works out a model's relations for a graph, and decides whether the model allows it.
import ./events { Event }
import ./graphs { Draft, Graph }
import ./meaning { is_allowed, obeys, step_pairs }
import ./models { Builtin, Demand, Model, Step }
import ./pairs { Pairs, same_pairs }
import ./relation { Relation }

part proofs/filter

// How a relation changes as the search adds choices to a draft.
type Trend = fixed | grows | may_shrink

// A model that's been prepared for the graphs of one path.
pub type Filter {
  pub readonly model: read Model,
  pub readonly first_draft: ProofOnly<Draft>,
  trends: List<Trend>,
  // For each rule, the steps that it needs, in order.
  plans: List<List<Size>>,
  // The last value of each step. A fixed step's is good for every graph.
  values: List<Relation>,
}
  claim @trends.size == @model.steps.size, are_trends(@trends, @model.steps)
  claim are_plans(@plans, @model)
  claim @values.size == @trends.size
  claim every step, trend in @trends {
    if trend == :fixed {
      @values[step].pairs() == step_pairs(@model.steps, step, @first_draft)
    }
  }

pub spec fn Filter.is_for(self, model: Model, all: [Event]) -> Bool {
  @model == model and @first_draft.events == all
}

pub fn Filter.new(model: Model, draft: Draft) -> Filter {
  from model
  claim result.is_for(model, draft.events)

  var trends = List<Trend>(), values = List<Relation>()
  for at, step in model.steps {
    invariant trends.size == at and values.size == at and are_trends(trends, model.steps)

    // A step that no choice can change already has its final value.
    invariant every done in 0..at {
      if trends[done] == :fixed { values[done].pairs() == step_pairs(model.steps, done, draft) }
    }

    trend = trend_of(step, trends)
    trends.push(trend)
    values.push(if trend == :fixed { evaluate(step, values, draft) } else { Relation.empty(0) })
  }

  plans = model.rules.map(rule => model.steps_for(rule))
  Filter { model, first_draft: proof_only(draft), trends, plans, values }
}

// Only what's taken away by `\` can make a relation lose a pair.
fn trend_of(step: Step, trends: [Trend]) -> Trend {
  claim step.uses_only_before(trends.size) and is_trend(result, step, trends)

  match step {
    :builtin(builtin) => if builtin is :reads_from | :write_order { :grows } else { :fixed }
    :barrier(_) => :fixed
    :unary(_, operand) => trends[operand]
    :binary(operator, left, right) => combined_trend(operator, trends[left], trends[right])
  }
}

table combined_trend(operator: models.Binary, left: Trend, right: Trend) -> Trend {
  _           | :fixed           | :fixed           => :fixed
  :difference | _                | :grows           => :may_shrink
  _           | :fixed or :grows | :fixed or :grows => :grows
  _           | _                | _                => :may_shrink
}

pub fn Filter.allows(edit self, graph: Graph) -> Bool {
  proved require graph.choices.events == @first_draft.events
  claim @model == old @model and @first_draft == old @first_draft
  claim result == is_allowed(@model, graph.choices)

  @meets_rules(graph.choices, true)
}

// This is false only if the model rejects every graph that the draft could become. More pairs can't
// mend a broken rule, so that's known as soon as a relation that never shrinks breaks one.
pub fn Filter.could_allow(edit self, draft: Draft) -> Bool {
  proved require draft.events == @first_draft.events
  claim @model == old @model and @first_draft == old @first_draft
  claim result or is_hopeless(@model, draft)

  @meets_rules(draft, false)
}

pub spec fn is_hopeless(model: Model, draft: Draft) -> Bool {
  every later: Draft {
    if draft.can_become(later) { not is_allowed(model, later) }
  }
}

fn Filter.meets_rules(edit self, draft: Draft, is_finished: Bool) -> Bool {
  proved require draft.events == @first_draft.events
  claim @model == old @model and @first_draft == old @first_draft
  claim if is_finished {
    result == is_allowed(@model, draft)
  } else {
    result or is_hopeless(@model, draft)
  }

  var is_current = @trends.map(trend => trend == :fixed)
  proof fixed_values_are_current(self, is_current, draft)
  for index, rule in @model.rules {
    // The values that are marked as current are this draft's, and not an earlier one's.
    invariant @is_up_to_date(is_current, draft)

    if not is_finished and @trends[rule.step] == :may_shrink { continue }
    @work_out(index, edit is_current, draft)
    if not meets(@values[rule.step], rule.demand) {
      proof if not is_finished { broken_rule_stays_broken(@model, @trends, index, draft) }
      return false
    }
  }

  true
}

// Works out the steps that a rule needs, apart from those that are current for this draft already.
fn Filter.work_out(edit self, rule_index: Size, edit is_current: List<Bool>, draft: Draft) {
  proved require rule_index < @model.rules.size and @is_up_to_date(is_current, draft)
  claim @model == old @model and @first_draft == old @first_draft and @trends == old @trends
  claim @is_up_to_date(is_current, draft)
  claim is_current.get(@model.rules[rule_index].step) == true

  for position, step in @plans[rule_index] {
    invariant every done in 0..position { is_current[@plans[rule_index][done]] }

    if is_current[step] { continue }
    prove every operand in 0..step {
      if @model.steps[step].uses(operand) { is_current[operand] }
    }

    proof step_is_applied(@model.steps, step, draft)
    @values[step] = evaluate(@model.steps[step], @values, draft)
    is_current[step] = true
  }
}

pub fn meets(value: Relation, demand: Demand) -> Bool {
  claim result == meaning.is_met(demand, value.pairs())

  match demand {
    :acyclic => value.is_acyclic()
    :irreflexive => value.is_irreflexive()
    :empty => value.is_empty()
  }
}

fn evaluate(step: Step, values: [Relation], draft: Draft) -> Relation {
  proved require step.uses_only_before(values.size)
  claim result.pairs() == applied(step, values, draft)

  match step {
    :builtin(builtin) => builtin_relation(builtin, draft)
    :barrier(name) => barrier_set(name, draft.events)
    :unary(operator, operand) => apply_unary(operator, values[operand])
    :binary(operator, left, right) => apply_binary(operator, values[left], values[right])
  }
}

pub fn apply_unary(operator: models.Unary, operand: Relation) -> Relation {
  claim result.pairs() == meaning.unary_pairs(operator, operand.pairs())

  match operator {
    :inverse => operand.inverse()
    :one_or_more => operand.closure()
    :any_number => operand.closure().optional()
    :optional => operand.optional()
  }
}

pub fn apply_binary(operator: models.Binary, left: Relation, right: Relation) -> Relation {
  claim result.pairs() == meaning.binary_pairs(operator, left.pairs(), right.pairs())

  match operator {
    :union => left.union(right)
    :sequence => left.then(right)
    :difference => left.difference(right)
    :intersection => left.intersection(right)
  }
}

fn barrier_set(name: Text, all: [Event]) -> Relation {
  claim result.pairs() == meaning.barrier_pairs(name, all)

  set_where(all, event => event.has_barrier(name))
}

pub fn builtin_relation(builtin: Builtin, draft: Draft) -> Relation {
  claim holds_builtin(result, builtin, draft)
  claim result.pairs() == meaning.builtin_pairs(builtin, draft) by {
    same_pairs(result.pairs(), meaning.builtin_pairs(builtin, draft))
  }

  all = draft.events
  match builtin {
    :reads => set_where(all, event => event.is_load())
    :writes => set_where(all, event => event.is_store())
    :fences => set_where(all, event => event.access is :fence)
    :initial_writes => set_where(all, event => event.thread() is none)
    :identity => set_where(all, _ => true)
    :program_order => Relation.of(all.size, (a, b) => a < b and share_thread(all, a, b))
    :same_location => {
      Relation.of(all.size, (a, b) => {
        all[a].location() is not none and all[a].location() == all[b].location()
      })
    }
    :same_thread => Relation.of(all.size, (a, b) => share_thread(all, a, b))
    :other_thread => Relation.of(all.size, (a, b) => not share_thread(all, a, b))
    :dependency => Relation.of(all.size, (a, b) => all[b].depends_on(all[a]))
    :control => Relation.of(all.size, (a, b) => all[b].is_controlled_by(all[a]))
    :same_swap => Relation.of(all.size, (a, b) => a + 1 == b and all[b].ends_swap())
    :reads_from => reads_from(draft)
    :write_order => write_order(draft)
  }
}

fn set_where(all: [Event], is_member: fn(Event) -> Bool) -> Relation {
  Relation.of(all.size, (a, b) => a == b and is_member(all[a]))
}

// Each initial value counts as a thread of its own.
fn share_thread(all: [Event], a: Size, b: Size) -> Bool {
  a == b or (all[a].thread() is not none and all[a].thread() == all[b].thread())
}

fn reads_from(draft: Draft) -> Relation {
  claim holds_builtin(result, :reads_from, draft)

  var pairs = Relation.empty(draft.events.size)
  for load, source in draft.sources {
    invariant every a in 0..pairs.size {
      every b in 0..pairs.size {
        pairs.holds(a, b) == (b < load and meaning.relates(:reads_from, draft, a, b))
      }
    }

    if source is some(store) { pairs.add(store, load) }
  }

  pairs
}

// A write that's been put in order comes before every write to its location that hasn't yet.
fn write_order(draft: Draft) -> Relation {
  claim holds_builtin(result, :write_order, draft)

  var pairs = Relation.empty(draft.events.size)
  for later, event in draft.events {
    invariant every a in 0..pairs.size {
      every b in 0..pairs.size {
        pairs.holds(a, b) == (b < later and meaning.relates(:write_order, draft, a, b))
      }
    }

    :store(location, _) = event.access else continue
    add_earlier_writes(edit pairs, draft.write_orders[location], later)
  }

  pairs
}

fn add_earlier_writes(edit pairs: Relation, order: [Size], later: Size) {
  claim pairs.size == old pairs.size
  claim every a: Int, b: Int {
    pairs.holds(a, b)
      == ((old pairs).holds(a, b) or b == later and meaning.comes_before(order, a, later))
  }

  for earlier in order {
    if earlier == later { break }
    pairs.add(earlier, later)
  }
}
