// What's known of a relation when it isn't even sure which events are there: the pairs that it may
// have, and those that it has whenever both of their events are there.
import ./filter { apply_binary, apply_unary }
import ./meaning { binary_pairs, is_met, unary_pairs }
import ./models { Binary, Demand, Unary }
import ./pairs { Pairs }
import ./relation { Relation }

part proofs/spans

// The relation has no pair that's not in `most`, and each pair in `least` whose events are both
// there. So `least` can keep an event that's in doubt, and `a \ id` is known not to relate it to
// itself: either it's missing, or `id` takes that pair away.
pub data Span { least: Relation, most: Relation }

// `there` has the pairs of events that are both there.
pub spec fn Span.bounds(self, actual: Pairs, there: Pairs) -> Bool {
  opaque

  is_floor(@least.pairs(), actual, there)
    and @most.pairs().includes(actual)
    and there.includes(actual)
}

// The pairs of events that are sure to be both there, and those that may be.
pub data Presence { sure: Relation, possible: Relation }

pub spec fn Presence.bounds(self, there: Pairs) -> Bool {
  opaque

  there.includes(@sure.pairs()) and @possible.pairs().includes(there) and is_square(there)
}

// Nothing is known of the relation but its size.
pub fn Span.unknown(size: Size) -> Span {
  claim every actual: Pairs, there: Pairs {
    if actual.size() == size and there.includes(actual) { result.bounds(actual, there) }
  }

  Span { least: Relation.empty(size), most: Relation.of(size, (_, _) => true) }
}

// Leaves out the events that can't be there.
pub fn Span.within(self, presence: Presence) -> Span {
  claim every actual: Pairs, there: Pairs {
    if @bounds(actual, there) and presence.bounds(there) { result.bounds(actual, there) }
  }

  Span {
    least: @least.intersection(presence.possible),
    most: @most.intersection(presence.possible),
  }
}

// The pairs that the relation has, whichever events are there. Only these are sure to join up.
fn Span.sure_pairs(self, presence: Presence) -> Relation {
  claim every actual: Pairs, there: Pairs {
    if @bounds(actual, there) and presence.bounds(there) { actual.includes(result.pairs()) }
  }

  @least.intersection(presence.sure)
}

pub fn Span.unary(self, operator: Unary, presence: Presence) -> Span {
  claim every actual: Pairs, there: Pairs {
    if @bounds(actual, there) and presence.bounds(there) {
      result.bounds(unary_pairs(operator, actual).intersection(there), there)
    }
  } by {
    unary_keeps_floor(operator, @least.pairs(), actual, presence.sure.pairs(), there)
    filter.unary_grows(operator, actual, @most.pairs())
  }

  least = match operator {
    :inverse | :optional => apply_unary(operator, @least)
    :one_or_more | :any_number => apply_unary(operator, @sure_pairs(presence)).union(@least)
  }

  Span { least, most: apply_unary(operator, @most).intersection(presence.possible) }
}

pub fn Span.binary(self, operator: Binary, other: Span, presence: Presence) -> Span {
  claim every left: Pairs, right: Pairs, there: Pairs {
    if @bounds(left, there) and other.bounds(right, there) and presence.bounds(there) {
      result.bounds(binary_pairs(operator, left, right), there)
    }
  } by {
    if operator == :sequence {
      sure = presence.sure.pairs()
      sequence_is_there(left, right, there)
      sequence_keeps_floor(
        @least.pairs().intersection(sure),
        left,
        other.least.pairs().intersection(sure),
        right,
        there,
      )
      pairs.binary_operators_grow(left, @most.pairs(), right, other.most.pairs())
    } else {
      binary_keeps_bounds(operator, self, other, left, right, there)
    }
  }

  // The more that a difference takes away, the less is left, so it crosses the two bounds.
  least = match operator {
    :union | :intersection => apply_binary(operator, @least, other.least)
    :sequence => @sure_pairs(presence).then(other.sure_pairs(presence))
    :difference => @least.difference(other.most)
  }

  most = match operator {
    :union | :intersection | :sequence => apply_binary(operator, @most, other.most)
    :difference => @most.difference(other.least)
  }

  Span { least, most }
}

// Whether the relation meets the demand, if that's sure.
pub fn Span.meets(self, demand: Demand, presence: Presence) -> Bool? {
  claim every actual: Pairs, there: Pairs {
    if @bounds(actual, there) and presence.bounds(there) and result is some(is_sure_to) {
      is_sure_to == is_met(demand, actual)
    }
  } by {
    // A broken rule stays broken with more pairs, from the sure ones to the relation and on to
    // `most`.
    if not is_met(demand, actual) {
      filter.more_pairs_mend_nothing(demand, actual, @most.pairs())
    }

    sure = @least.pairs().intersection(presence.sure.pairs())
    if not is_met(demand, sure) { filter.more_pairs_mend_nothing(demand, sure, actual) }
  }

  if filter.meets(@most, demand) { return true }
  if filter.meets(@sure_pairs(presence), demand) { none } else { false }
}
