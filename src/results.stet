// What a graph's reads see, and what it leaves behind. Only claims use this, and it calls none of
// the code that it judges.
import ./graphs { Draft }
import ./litmus { Comparison, Condition, Variable }

pub spec fn value_written(draft: Draft, store: Int) -> Int? {
  if draft.events.get(store)?.access is some(:store(_, value)) { value } else { none }
}

pub spec fn value_seen(draft: Draft, load: Int) -> Int? {
  if draft.sources.get(load) is some(some(store)) { value_written(draft, store) } else { none }
}

// A register has what its read saw, and a location has the last write to reach it.
pub spec fn final_value(draft: Draft, variable: Variable) -> Int? {
  match variable {
    :register(wanted) => {
      load = try draft.events.find_where(e => e.access is :load(register, _) and register == wanted)
      value_seen(draft, load)
    }
    :location(location) => value_written(draft, try draft.write_orders.get(location)?.last())
  }
}

// No comparison is true of a register whose read was skipped.
pub spec fn passes(comparison: Comparison, value: Int?) -> Bool {
  value is some(number)
    and if comparison.wants_equal { number == comparison.value } else { number != comparison.value }
}

pub spec fn is_true(condition: Condition, draft: Draft) -> Bool {
  match condition {
    :compare(variable, comparison) => passes(comparison, final_value(draft, variable))
    :all_of(parts) => every part in parts { is_true(part, draft) }
    :any_of(parts) => any part in parts { is_true(part, draft) }
  }
}
