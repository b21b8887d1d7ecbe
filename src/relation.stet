// Binary relations over the events of one graph, which are numbered from 0.
//
// A relation is a matrix of bits. Row `from` has a bit for each event that `from` is related to, so
// the operations that a model uses work on 64 pairs at a time.

pub type Relation { pub readonly size: Size, row_words: Size, words: List<u64> }

pub fn Relation.empty(size: Size) -> Relation {
  row_words = size.ceil_div(64)
  Relation { size, row_words, words: List.filled(size * row_words, u64(0)) }
}

// The relation that holds the pairs that pass `is_related`.
pub fn Relation.of(size: Size, is_related: fn(Size, Size) -> Bool) -> Relation {
  var relation = Relation.empty(size)
  for from in 0..size {
    for to in 0..size {
      if is_related(from, to) { relation.add(from, to) }
    }
  }

  relation
}

fn bit_for(event: Size) -> u64 { u64(1) << (event % 64) }

pub fn Relation.has(self, from: Size, to: Size) -> Bool {
  require from < @size, to < @size

  (@words[from * @row_words + to / 64] & bit_for(to)) != 0
}

pub fn Relation.add(edit self, from: Size, to: Size) {
  require from < @size, to < @size

  @words[from * @row_words + to / 64] |= bit_for(to)
}

fn Relation.each_successor(self, from: Size, visit: fn(Size)) {
  for word_index in 0..@row_words {
    var rest = @words[from * @row_words + word_index]
    while rest != 0 {
      visit(word_index * 64 + rest.trailing_zeros())
      rest &= rest - 1
    }
  }
}

fn Relation.combined(self, other: Relation, combine: fn(u64, u64) -> u64) -> Relation {
  require @size == other.size

  words = List.filled_by(@words.size, at => combine(@words[at], other.words[at]))
  Relation { size: @size, row_words: @row_words, words }
}

pub fn Relation.union(self, other: Relation) -> Relation { @combined(other, (a, b) => a | b) }

pub fn Relation.intersection(self, other: Relation) -> Relation {
  @combined(other, (a, b) => a & b)
}

pub fn Relation.difference(self, other: Relation) -> Relation { @combined(other, (a, b) => a & ~b) }

// The pairs that are joined by a step of this relation and then a step of `next`.
pub fn Relation.then(self, next: Relation) -> Relation {
  require @size == next.size

  var joined = Relation.empty(@size)
  for from in 0..@size {
    @each_successor(from, middle => {
      for at in 0..@row_words {
        joined.words[from * @row_words + at] |= next.words[middle * @row_words + at]
      }
    })
  }

  joined
}

pub fn Relation.inverse(self) -> Relation {
  var inverse = Relation.empty(@size)
  for from in 0..@size { @each_successor(from, to => inverse.add(to, from)) }
  inverse
}

// The pairs that are joined by one or more steps, by Warshall's algorithm.
pub fn Relation.closure(self) -> Relation {
  var closed = copy self
  for middle in 0..@size {
    for from in 0..@size {
      if not closed.has(from, middle) { continue }
      for at in 0..@row_words {
        closed.words[from * @row_words + at] |= closed.words[middle * @row_words + at]
      }
    }
  }

  closed
}

// The pairs that are joined by one step or none.
pub fn Relation.optional(self) -> Relation {
  var widened = copy self
  for event in 0..@size { widened.add(event, event) }
  widened
}

pub fn Relation.is_empty(self) -> Bool { @words.all(word => word == 0) }

pub fn Relation.is_irreflexive(self) -> Bool {
  for event in 0..@size {
    if @has(event, event) { return false }
  }

  true
}

pub fn Relation.is_acyclic(self) -> Bool { @closure().is_irreflexive() }
