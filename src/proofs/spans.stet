// Why a span still bounds its relation after each operator.
part of spans

// The relation has each of these pairs whose events are both there.
spec fn is_floor(least: Pairs, actual: Pairs, there: Pairs) -> Bool {
  least.size() == actual.size() and every a in 0..least.size() {
    every b in 0..least.size() {
      if least.has(a, b) and there.has(a, b) { actual.has(a, b) }
    }
  }
}

// It has just the pairs of the events that it relates to themselves.
spec fn is_square(there: Pairs) -> Bool {
  opaque

  every a in 0..there.size() {
    every b in 0..there.size() { there.has(a, b) == (there.has(a, a) and there.has(b, b)) }
  }
}

proof fn unary_keeps_floor(
  operator: Unary,
  least: Pairs,
  actual: Pairs,
  sure: Pairs,
  there: Pairs,
) {
  require is_floor(least, actual, there),
    there.includes(actual),
    there.includes(sure),
    is_square(there)

  spec after = unary_pairs(operator, actual).intersection(there)

  claim if operator is :inverse | :optional { is_floor(unary_pairs(operator, least), after, there) }
  claim if operator is :one_or_more | :any_number {
    is_floor(unary_pairs(operator, least.intersection(sure)).union(least), after, there)
  }

  filter.unary_grows(operator, least.intersection(sure), actual)
  pairs.closure_is_transitive(actual)
}

proof fn sequence_is_there(left: Pairs, right: Pairs, there: Pairs) {
  require there.includes(left), there.includes(right), is_square(there)
  claim there.includes(binary_pairs(:sequence, left, right))
}

proof fn sequence_keeps_floor(
  left_least: Pairs,
  left: Pairs,
  right_least: Pairs,
  right: Pairs,
  there: Pairs,
) {
  require left.includes(left_least), right.includes(right_least), left.size() == right.size()
  claim is_floor(left_least.then(right_least), binary_pairs(:sequence, left, right), there)
}

proof fn binary_keeps_bounds(
  operator: Binary,
  one: Span,
  other: Span,
  left: Pairs,
  right: Pairs,
  there: Pairs,
) {
  require operator != :sequence, one.bounds(left, there), other.bounds(right, there)

  spec after = binary_pairs(operator, left, right)

  claim there.includes(after)
  claim if operator is :difference {
    is_floor(one.least.pairs().difference(other.most.pairs()), after, there)
      and one.most.pairs().difference(other.least.pairs()).includes(after)
  } else {
    is_floor(binary_pairs(operator, one.least.pairs(), other.least.pairs()), after, there)
      and binary_pairs(operator, one.most.pairs(), other.most.pairs()).includes(after)
  }
}
