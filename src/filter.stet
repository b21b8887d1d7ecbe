// Works out a model's relations for a graph, and decides whether the model allows it.
import ./events { Event }
import ./graphs { Draft }
import ./models { Builtin, Demand, Model }
import ./relation { Relation }

pub fn allows(model: Model, draft: Draft) -> Bool {
  values = relations_for(model, draft)
  model.rules.all(rule => meets(values[rule.step], rule.demand))
}

// The value of each of the model's steps.
fn relations_for(model: Model, draft: Draft) -> List<Relation> {
  var values = List<Relation>()
  for step in model.steps { values.push(evaluate(step, values, draft)) }
  values
}

fn meets(value: Relation, demand: Demand) -> Bool {
  match demand {
    :acyclic => value.is_acyclic()
    :irreflexive => value.is_irreflexive()
    :empty => value.is_empty()
  }
}

fn evaluate(step: models.Step, values: [Relation], draft: Draft) -> Relation {
  match step {
    :builtin(builtin) => builtin_relation(builtin, draft)
    :barrier(name) => set_where(draft.events, event => event.has_barrier(name))
    :unary(:inverse, operand) => values[operand].inverse()
    :unary(:one_or_more, operand) => values[operand].closure()
    :unary(:any_number, operand) => values[operand].closure().optional()
    :unary(:optional, operand) => values[operand].optional()
    :binary(:union, left, right) => values[left].union(values[right])
    :binary(:sequence, left, right) => values[left].then(values[right])
    :binary(:difference, left, right) => values[left].difference(values[right])
    :binary(:intersection, left, right) => values[left].intersection(values[right])
  }
}

fn builtin_relation(builtin: Builtin, draft: Draft) -> Relation {
  all = draft.events
  match builtin {
    :reads => set_where(all, event => event.is_load())
    :writes => set_where(all, event => event.is_store())
    :fences => set_where(all, event => event.access is :fence)
    :initial_writes => set_where(all, event => event.thread() is none)
    :identity => set_where(all, _ => true)
    :program_order => Relation.of(all.size, (a, b) => a < b and share_thread(all, a, b))
    :same_location => {
      Relation.of(all.size, (a, b) => {
        all[a].location() is not none and all[a].location() == all[b].location()
      })
    }
    :same_thread => Relation.of(all.size, (a, b) => share_thread(all, a, b))
    :other_thread => Relation.of(all.size, (a, b) => not share_thread(all, a, b))
    :dependency => Relation.of(all.size, (a, b) => all[b].depends_on(all[a]))
    :control => Relation.of(all.size, (a, b) => all[b].is_controlled_by(all[a]))
    :same_swap => Relation.of(all.size, (a, b) => a + 1 == b and all[b].ends_swap())
    :reads_from => reads_from(draft)
    :write_order => write_order(draft)
  }
}

fn set_where(all: [Event], is_member: fn(Event) -> Bool) -> Relation {
  Relation.of(all.size, (a, b) => a == b and is_member(all[a]))
}

// Each initial value counts as a thread of its own.
fn share_thread(all: [Event], a: Size, b: Size) -> Bool {
  a == b or (all[a].thread() is not none and all[a].thread() == all[b].thread())
}

fn reads_from(draft: Draft) -> Relation {
  var pairs = Relation.empty(draft.events.size)
  for load, source in draft.sources {
    if source is some(store) { pairs.add(store, load) }
  }

  pairs
}

fn write_order(draft: Draft) -> Relation {
  var pairs = Relation.empty(draft.events.size)
  for order in draft.write_orders {
    for rank, store in order {
      for earlier in order[..rank] { pairs.add(earlier, store) }
    }
  }

  pairs
}
