// What it means for a model to allow a graph, as README.md describes it. Only claims use this, and
// it calls none of the code that it judges.
import ./events { Event }
import ./graphs { Draft }
import ./models { Binary, Builtin, Demand, Model, Rule, Step, Unary }
import ./pairs { Pairs }

pub spec fn is_allowed(model: Model, draft: Draft) -> Bool {
  opaque

  every rule in model.rules { obeys(model, rule, draft) }
}

pub spec fn obeys(model: Model, rule: Rule, draft: Draft) -> Bool {
  is_met(rule.demand, step_pairs(model.steps, rule.step, draft))
}

pub spec fn is_met(demand: Demand, pairs: Pairs) -> Bool {
  match demand {
    :acyclic => pairs.is_acyclic()
    :irreflexive => pairs.is_irreflexive()
    :empty => pairs.is_empty()
  }
}

pub spec fn step_pairs(steps: [Step], at: Int, draft: Draft) -> Pairs {
  opaque

  decreases max(at, 0)
  claim result.size() == draft.events.size

  match steps.get(at) {
    some(:builtin(builtin)) => builtin_pairs(builtin, draft)
    some(:barrier(name)) => barrier_pairs(name, draft.events)
    some(:unary(operator, operand)) if operand < at => {
      unary_pairs(operator, step_pairs(steps, operand, draft))
    }
    some(:binary(operator, left, right)) if left < at and right < at => {
      binary_pairs(operator, step_pairs(steps, left, draft), step_pairs(steps, right, draft))
    }
    else => Pairs.of(draft.events.size, (_, _) => false)  // No model that's read has such a step.
  }
}

pub spec fn unary_pairs(operator: Unary, operand: Pairs) -> Pairs {
  opaque

  claim result.size() == operand.size()

  match operator {
    :inverse => operand.inverse()
    :one_or_more => operand.closure()
    :any_number => operand.closure().optional()
    :optional => operand.optional()
  }
}

pub spec fn binary_pairs(operator: Binary, left: Pairs, right: Pairs) -> Pairs {
  opaque

  claim result.size() == left.size()

  match operator {
    :union => left.union(right)
    :sequence => left.then(right)
    :difference => left.difference(right)
    :intersection => left.intersection(right)
  }
}

pub spec fn barrier_pairs(name: Text, all: [Event]) -> Pairs {
  Pairs.of(all.size, (a, b) => a == b and all.get(a)?.instruction?.barrier == name)
}

pub spec fn builtin_pairs(builtin: Builtin, draft: Draft) -> Pairs {
  Pairs.of(draft.events.size, (a, b) => relates(builtin, draft, a, b))
}

pub spec fn relates(builtin: Builtin, draft: Draft, a: Int, b: Int) -> Bool {
  first = draft.events.get(a) else return false
  second = draft.events.get(b) else return false
  match builtin {
    :reads => a == b and first.access is :load(_, _)
    :writes => a == b and first.access is :store(_, _)
    :fences => a == b and first.access is :fence
    :initial_writes => a == b and first.instruction is none
    :identity => a == b
    :program_order => a < b and are_in_one_thread(first, second)
    :same_thread => a == b or are_in_one_thread(first, second)
    :other_thread => a != b and not are_in_one_thread(first, second)
    :same_location => {
      first.access is :load(_, here) | :store(here, _)
        and second.access is :load(_, there) | :store(there, _)
        and here == there
    }
    :dependency => {
      first.access is :load(register, _)
        and second.instruction is some(later)
        and later.depends_on.has(register)
    }
    :control => {
      first.access is :load(register, _)
        and second.instruction is some(later)
        and any guard in later.guards { guard.register == register }
    }
    :same_swap => {
      a + 1 == b
        and second.access is :store(_, _)
        and second.instruction?.action is some(:swap(_, _, _))
    }
    :reads_from => draft.sources[b] is some(source) and source == a
    :write_order => {
      second.access is :store(location, _)
        and draft.write_orders.get(location) is some(order)
        and comes_before(order, a, b)
    }
  }
}

spec fn are_in_one_thread(first: Event, second: Event) -> Bool {
  first.instruction is some(one)
    and second.instruction is some(other)
    and one.thread == other.thread
}

// Whether a is in the order, and b hasn't come by then. In a finished graph, b then comes later.
pub spec fn comes_before(order: [Size], a: Int, b: Int) -> Bool {
  any rank in 0..order.size {
    order[rank] == a and every earlier in 0..rank + 1 { order[earlier] != b }
  }
}
