// Compares each operation with its definition, on plain sets of pairs.

// These events lie on both sides of the boundaries between a row's words.
table Event | number: Size {
  first     | 0
  second    | 1
  word_end  | 63
  next_word | 64
  last      | 129
}

const event_count = 130

type PairSet = Set<(Event, Event)>

fn relation_of(pairs: PairSet) -> Relation {
  var relation = Relation.empty(event_count)
  for (from, to) in pairs { relation.add(from.number, to.number) }
  relation
}

fn pairs_where(is_related: fn(Event, Event) -> Bool) -> PairSet {
  var pairs = PairSet()
  for from in Event.all {
    for to in Event.all {
      if is_related(from, to) { pairs.add((from, to)) }
    }
  }

  pairs
}

fn joined(a: PairSet, b: PairSet) -> PairSet {
  pairs_where((from, to) => Event.all.any(middle => a.has((from, middle)) and b.has((middle, to))))
}

fn closed(pairs: PairSet) -> PairSet {
  var reached = copy pairs
  for _ in Event.all { reached = reached.union(joined(reached, pairs)) }
  reached
}

test "operations on two relations match their definitions" (a: PairSet, b: PairSet) {
  left = relation_of(a)
  right = relation_of(b)
  expect left.union(right) == relation_of(a.union(b))
  expect left.intersection(right) == relation_of(a.intersection(b))
  expect left.difference(right) == relation_of(a.difference(b))
  expect left.then(right) == relation_of(joined(a, b))
}

test "operations on one relation match their definitions" (pairs: PairSet) {
  relation = relation_of(pairs)
  expect relation.inverse() == relation_of(pairs_where((from, to) => pairs.has((to, from))))
  expect relation.closure() == relation_of(closed(pairs))
  expect relation.optional() == relation.union(Relation.of(event_count, (from, to) => from == to))
  expect pairs_where((from, to) => relation.has(from.number, to.number)) == pairs
  expect relation.is_empty() == pairs.is_empty()
  expect relation.is_irreflexive() == pairs.all(((from, to)) => from != to)
  expect relation.is_acyclic() == closed(pairs).all(((from, to)) => from != to)
}

test "a cycle through every event is found" {
  var chain = Relation.of(event_count, (from, to) => from == to + 1)
  expect chain.is_acyclic()
  chain.add(0, event_count - 1)
  expect not chain.is_acyclic()
}

expect Relation.empty(0).is_acyclic()
