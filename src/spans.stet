// Relations that are known only to lie between two others.
import ./filter { apply_binary, apply_unary }
import ./meaning { binary_pairs, is_met, unary_pairs }
import ./models { Binary, Demand, Unary }
import ./pairs { Pairs }
import ./relation { Relation }

// The relation has every pair in `least`, and no pair that's not in `most`.
pub data Span { least: Relation, most: Relation }

pub spec fn Span.bounds(self, actual: Pairs) -> Bool {
  opaque

  actual.includes(@least.pairs()) and @most.pairs().includes(actual)
}

// It bounds the relation once it's cut down to the pairs in `present`.
pub spec fn Span.bounds_within(self, actual: Pairs, present: Pairs) -> Bool {
  opaque

  actual.includes(@least.pairs().intersection(present))
    and @most.pairs().includes(actual)
    and present.includes(actual)
}

// Nothing is known of the relation but its size.
pub fn Span.unknown(size: Size) -> Span {
  claim every actual: Pairs, present: Pairs {
    if actual.size() == size and present.includes(actual) { result.bounds_within(actual, present) }
  }

  Span { least: Relation.empty(size), most: Relation.of(size, (_, _) => true) }
}

pub fn Span.within(self, present: Span) -> Span {
  claim every actual: Pairs, there: Pairs {
    if @bounds_within(actual, there) and present.bounds(there) { result.bounds(actual) }
  }

  Span { least: @least.intersection(present.least), most: @most.intersection(present.most) }
}

pub fn Span.unary(self, operator: Unary) -> Span {
  claim every actual: Pairs {
    if @bounds(actual) { result.bounds(unary_pairs(operator, actual)) }
  } by {
    // More pairs in the operand never make fewer in the result, so both ends stay in order.
    filter.unary_grows(operator, @least.pairs(), actual)
    filter.unary_grows(operator, actual, @most.pairs())
  }

  Span { least: apply_unary(operator, @least), most: apply_unary(operator, @most) }
}

pub fn Span.binary(self, operator: Binary, other: Span) -> Span {
  claim every left: Pairs, right: Pairs {
    if @bounds(left) and other.bounds(right) and left.size() == right.size() {
      result.bounds(binary_pairs(operator, left, right))
    }
  } by {
    pairs.binary_operators_grow(@least.pairs(), left, other.least.pairs(), right)
    pairs.binary_operators_grow(left, @most.pairs(), right, other.most.pairs())
  }

  // The more that's taken away, the less is left.
  if operator == :difference {
    return Span { least: @least.difference(other.most), most: @most.difference(other.least) }
  }

  Span {
    least: apply_binary(operator, @least, other.least),
    most: apply_binary(operator, @most, other.most),
  }
}

// Whether the relation meets the demand, if that's sure.
pub fn Span.meets(self, demand: Demand) -> Bool? {
  claim every actual: Pairs {
    if @bounds(actual) and result is some(is_sure_to) { is_sure_to == is_met(demand, actual) }
  } by {
    // A broken rule stays broken with more pairs, from `least` to the relation and on to `most`.
    if not is_met(demand, actual) {
      filter.more_pairs_mend_nothing(demand, actual, @most.pairs())
    }

    if not is_met(demand, @least.pairs()) {
      filter.more_pairs_mend_nothing(demand, @least.pairs(), actual)
    }
  }

  if filter.meets(@most, demand) { return true }
  if filter.meets(@least, demand) { none } else { false }
}
