// Why a model's operators give the same pairs when a graph's events are spread out among others
// that aren't there. Only proofs use this.
import ./meaning { binary_pairs, is_met, unary_pairs }
import ./models { Binary, Demand, Unary }
import ./pairs { Pairs, same_pairs }

// Where each of a graph's events is in a longer list, and the other way round. An event of that
// list that's not in the graph has the rank -1.
pub spec type Embedding { pub readonly origins: List<Int>, pub readonly ranks: List<Int> }
  claim every a, x in @origins { 0 <= x < @ranks.size and @ranks[x] == a }
  claim every x, a in @ranks { a == -1 or 0 <= a < @origins.size and @origins[a] == x }
  claim every b in 0..@origins.size {
    every a in 0..b { @origins[a] < @origins[b] }
  }

// How many of the first `end` events are there.
pub spec fn rank(is_there: [Bool], end: Int) -> Int {
  opaque

  decreases max(end, 0)
  claim 0 <= result <= max(end, 0)

  if end <= 0 {
    0
  } else {
    rank(is_there, end - 1) + if is_there.get(end - 1) == true { 1 } else { 0 }
  }
}

pub spec fn Embedding.of(is_there: [Bool], end: Int) -> Embedding {
  opaque

  require 0 <= end <= is_there.size
  decreases end
  claim result.ranks.size == end and result.origins.size == rank(is_there, end)
  claim every x in 0..end {
    result.ranks[x] == if is_there[x] { rank(is_there, x) } else { -1 }
  }

  if end == 0 { return Embedding { origins: [], ranks: [] } }
  earlier = Embedding.of(is_there, end - 1)
  if not is_there[end - 1] { return Embedding { ..earlier, ranks: earlier.ranks + [-1] } }
  Embedding { origins: earlier.origins + [end - 1], ranks: earlier.ranks + [earlier.origins.size] }
}

pub spec fn Embedding.rank_of(self, x: Int) -> Int { @ranks.get(x) else -1 }

pub spec fn Embedding.origin_of(self, a: Int) -> Int { @origins.get(a) else -1 }

// A relation on the graph's events, as one on the longer list.
pub spec fn Embedding.spread(self, pairs: Pairs) -> Pairs {
  opaque

  claim result.size() == @ranks.size
  claim every x in 0..@ranks.size {
    every y in 0..@ranks.size { result.has(x, y) == pairs.has(@ranks[x], @ranks[y]) }
  }

  Pairs.of(@ranks.size, (x, y) => pairs.has(@rank_of(x), @rank_of(y)))
}

// The pairs of events that are both there.
pub spec fn Embedding.there(self) -> Pairs {
  opaque

  claim result.size() == @ranks.size
  claim every x in 0..@ranks.size {
    every y in 0..@ranks.size { result.has(x, y) == (@ranks[x] >= 0 and @ranks[y] >= 0) }
  }

  Pairs.of(@ranks.size, (x, y) => @rank_of(x) >= 0 and @rank_of(y) >= 0)
}

pub proof fn spread_pairs_are_there(embedding: Embedding, pairs: Pairs) {
  claim embedding.there().includes(embedding.spread(pairs))
}

proof fn spreading_loses_nothing(embedding: Embedding, pairs: Pairs) {
  require pairs.size() == embedding.origins.size
  claim every a in 0..pairs.size() {
    every b in 0..pairs.size() {
      pairs.has(a, b) == embedding.spread(pairs).has(embedding.origins[a], embedding.origins[b])
    }
  }
}

proof fn closure_spreads(embedding: Embedding, steps: Pairs) {
  require steps.size() == embedding.origins.size
  claim embedding.spread(steps.closure()) == embedding.spread(steps).closure()

  closed = embedding.spread(steps).closure()
  pairs.closure_is_transitive(steps)
  pairs.closure_is_transitive(embedding.spread(steps))
  pairs.closure_is_least(embedding.spread(steps), embedding.spread(steps.closure()))

  gathered =
    Pairs.of(steps.size(), (a, b) => closed.has(embedding.origin_of(a), embedding.origin_of(b)))
  pairs.closure_is_least(steps, gathered)
  same_pairs(embedding.spread(steps.closure()), closed)
}

// Only `?` and `*` could add a pair for an event that's not there.
pub proof fn unary_spreads(embedding: Embedding, operator: Unary, operand: Pairs) {
  require operand.size() == embedding.origins.size
  claim embedding.spread(unary_pairs(operator, operand))
    == unary_pairs(operator, embedding.spread(operand)).intersection(embedding.there())

  closure_spreads(embedding, operand)
  same_pairs(
    embedding.spread(unary_pairs(operator, operand)),
    unary_pairs(operator, embedding.spread(operand)).intersection(embedding.there()),
  )
}

pub proof fn binary_spreads(embedding: Embedding, operator: Binary, left: Pairs, right: Pairs) {
  require left.size() == embedding.origins.size, right.size() == left.size()
  claim embedding.spread(binary_pairs(operator, left, right))
    == binary_pairs(operator, embedding.spread(left), embedding.spread(right))

  spreading_loses_nothing(embedding, left)
  spreading_loses_nothing(embedding, right)
  same_pairs(
    embedding.spread(binary_pairs(operator, left, right)),
    binary_pairs(operator, embedding.spread(left), embedding.spread(right)),
  )
}

pub proof fn spreading_keeps_rules(embedding: Embedding, demand: Demand, pairs: Pairs) {
  require pairs.size() == embedding.origins.size
  claim is_met(demand, embedding.spread(pairs)) == is_met(demand, pairs)

  closure_spreads(embedding, pairs)
  spreading_loses_nothing(embedding, pairs)
}
