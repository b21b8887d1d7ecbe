// Binary relations over the events of one graph, which are numbered from 0.
//
// A relation is a matrix of bits. Row `from` has a bit for each event that `from` is related to, so
// the operations that a model uses work on 64 pairs at a time. Each one claims to do what the
// operation of the same name does on `Pairs`.
import ./pairs { Pairs, same_pairs }

part proofs/relation

pub type Relation { pub readonly size: Size, row_words: Size, words: List<u64> }
  claim @row_words == (@size + 63) / 64, @words.size == @size * @row_words
  // The spare bits at the end of each row are clear.
  claim every a: Int, b: Int {
    if bit_at(@words, @row_words, a, b) { 0 <= a < @size and 0 <= b < @size }
  }

pub spec fn Relation.holds(self, from: Int, to: Int) -> Bool {
  bit_at(@words, @row_words, from, to)
}

pub spec fn Relation.pairs(self) -> Pairs {
  opaque

  claim result.size() == @size
  claim every a in 0..@size {
    every b in 0..@size { result.has(a, b) == @holds(a, b) }
  }

  Pairs.of(@size, (a, b) => @holds(a, b))
}

pub fn Relation.empty(size: Size) -> Relation {
  claim result.size == size
  claim every a: Int, b: Int { not result.holds(a, b) }

  row_words = size.ceil_div(64)
  words = List.filled(size * row_words, u64(0))
  proof no_bits(words, row_words)
  Relation { size, row_words, words }
}

// The relation that holds the pairs that pass `is_related`.
pub fn Relation.of(size: Size, is_related: fn(Size, Size) -> Bool) -> Relation {
  claim result.size == size
  claim every a in 0..size {
    every b in 0..size { result.holds(a, b) == is_related(a, b) }
  }

  var relation = Relation.empty(size)
  for from in 0..size {
    invariant relation.size == size
    invariant every a in 0..size {
      every b in 0..size { relation.holds(a, b) == (a < from and is_related(a, b)) }
    }

    for to in 0..size {
      invariant relation.size == size
      invariant every a in 0..size {
        every b in 0..size {
          relation.holds(a, b) == ((a < from or a == from and b < to) and is_related(a, b))
        }
      }

      if is_related(from, to) { relation.add(from, to) }
    }
  }

  relation
}

// The relation that pairs each event that passes `is_member` with itself.
pub fn Relation.of_set(size: Size, is_member: fn(Size) -> Bool) -> Relation {
  claim result.size == size
  claim every a in 0..size {
    every b in 0..size { result.holds(a, b) == (a == b and is_member(a)) }
  }

  var members = Relation.empty(size)
  for event in 0..size {
    invariant members.size == size
    invariant every a in 0..size {
      every b in 0..size {
        members.holds(a, b) == (a == b and a < event and is_member(a))
      }
    }

    if is_member(event) { members.add(event, event) }
  }

  members
}

fn bit_for(event: Size) -> u64 { u64(1) << (event % 64) }

pub fn Relation.has(self, from: Size, to: Size) -> Bool {
  require from < @size, to < @size
  claim result == @holds(from, to)

  (@words[from * @row_words + to / 64] & bit_for(to)) != 0
}

pub fn Relation.add(edit self, from: Size, to: Size) {
  require from < @size, to < @size
  claim @size == old @size
  claim every a: Int, b: Int {
    @holds(a, b) == ((old self).holds(a, b) or a == from and b == to)
  }

  proof setting_bit(@words, @size, @row_words, from, to)
  @words[from * @row_words + to / 64] |= bit_for(to)
}

// The first event, from `start` on, that `from` is related to.
fn Relation.next_successor(self, from: Size, start: Size) -> Size? {
  proved require from < @size
  claim if result is some(to) { start <= to and @holds(from, to) }
  claim every b in start..(result else @size) { not @holds(from, b) }

  var at = start
  while at < @size {
    invariant at >= start and every b in start..at { not @holds(from, b) }

    proof scanning_word(@words, @size, @row_words, from, at)
    rest = @words[from * @row_words + at / 64] >> (at % 64)
    if rest != 0 { return at + rest.trailing_zeros() }
    at = at / 64 * 64 + 64
  }

  none
}

// Relates `from` to all that `other` relates `middle` to.
fn Relation.add_row(edit self, from: Size, other: Relation, middle: Size) {
  proved require other.size == @size, from < @size, middle < @size
  claim @size == old @size
  claim every a: Int, b: Int {
    @holds(a, b) == ((old self).holds(a, b) or a == from and other.holds(middle, b))
  }

  for at in 0..@row_words {
    invariant every a: Int, b: Int {
      bit_at(@words, @row_words, a, b)
        == ((old self).holds(a, b) or a == from and b < at * 64 and other.holds(middle, b))
    }

    proof merging_word(@words, other.words, @size, @row_words, from, middle, at)
    @words[from * @row_words + at] |= other.words[middle * @row_words + at]
  }
}

// Relates `from` to all that `middle` is related to.
fn Relation.add_own_row(edit self, from: Size, middle: Size) {
  proved require from < @size, middle < @size
  claim @size == old @size
  claim every a: Int, b: Int {
    @holds(a, b) == ((old self).holds(a, b) or a == from and (old self).holds(middle, b))
  }

  for at in 0..@row_words {
    invariant every a: Int, b: Int {
      bit_at(@words, @row_words, a, b)
        == ((old self).holds(a, b) or a == from and b < at * 64 and (old self).holds(middle, b))
    }

    proof merging_word(@words, @words, @size, @row_words, from, middle, at)
    @words[from * @row_words + at] |= @words[middle * @row_words + at]
  }
}

pub fn Relation.union(self, other: Relation) -> Relation {
  require @size == other.size
  claim result.pairs() == @pairs().union(other.pairs())

  words = List.filled_by(@words.size, at => @words[at] | other.words[at])
  proof combining_words(@words, other.words, words, @row_words)
  either = Relation { size: @size, row_words: @row_words, words }
  proof same_pairs(either.pairs(), @pairs().union(other.pairs()))
  either
}

pub fn Relation.intersection(self, other: Relation) -> Relation {
  require @size == other.size
  claim result.pairs() == @pairs().intersection(other.pairs())

  words = List.filled_by(@words.size, at => @words[at] & other.words[at])
  proof combining_words(@words, other.words, words, @row_words)
  both = Relation { size: @size, row_words: @row_words, words }
  proof same_pairs(both.pairs(), @pairs().intersection(other.pairs()))
  both
}

pub fn Relation.difference(self, other: Relation) -> Relation {
  require @size == other.size
  claim result.pairs() == @pairs().difference(other.pairs())

  words = List.filled_by(@words.size, at => @words[at] & ~other.words[at])
  proof combining_words(@words, other.words, words, @row_words)
  left = Relation { size: @size, row_words: @row_words, words }
  proof same_pairs(left.pairs(), @pairs().difference(other.pairs()))
  left
}

// The pairs that are joined by a step of this relation and then a step of `next`.
pub fn Relation.then(self, next: Relation) -> Relation {
  require @size == next.size
  claim result.pairs() == @pairs().then(next.pairs())

  var joined = Relation.empty(@size)
  for from in 0..@size {
    invariant every a in 0..@size {
      every b in 0..@size {
        joined.holds(a, b) == (a < from and @joins(next, a, b, @size))
      }
    }

    var start: Size = 0
    while @next_successor(from, start) is some(middle) {
      invariant every a in 0..@size {
        every b in 0..@size {
          joined.holds(a, b)
            == (a < from and @joins(next, a, b, @size) or a == from and @joins(next, a, b, start))
        }
      }

      joined.add_row(from, next, middle)
      start = middle + 1
    }
  }

  proof same_pairs(joined.pairs(), @pairs().then(next.pairs()))
  joined
}

pub fn Relation.inverse(self) -> Relation {
  claim result.pairs() == @pairs().inverse()

  var inverse = Relation.empty(@size)
  for from in 0..@size {
    invariant every a: Int, b: Int { inverse.holds(b, a) == (a < from and @holds(a, b)) }

    var start: Size = 0
    while @next_successor(from, start) is some(to) {
      invariant every a: Int, b: Int {
        inverse.holds(b, a) == ((a < from or a == from and b < start) and @holds(a, b))
      }

      inverse.add(to, from)
      start = to + 1
    }
  }

  proof same_pairs(inverse.pairs(), @pairs().inverse())
  inverse
}

// Adds the pairs that are joined by a step to `middle` and a step from it.
fn Relation.bypass(edit self, middle: Size) {
  proved require middle < @size
  claim @size == old @size
  claim every a in 0..@size {
    every b in 0..@size {
      @holds(a, b)
        == ((old self).holds(a, b) or (old self).holds(a, middle) and (old self).holds(middle, b))
    }
  }

  for from in 0..@size {
    invariant every a in 0..@size {
      every b in 0..@size {
        @holds(a, b)
          == ((old self).holds(a, b)
            or a < from and (old self).holds(a, middle) and (old self).holds(middle, b))
      }
    }

    if @has(from, middle) { @add_own_row(from, middle) }
  }
}

// The pairs that are joined by one or more steps, by Warshall's algorithm.
pub fn Relation.closure(self) -> Relation {
  claim result.pairs() == @pairs().closure()

  var closed = copy self
  for middle in 0..@size {
    // No pair is needless, and every route through the events below `middle` has its shortcut.
    invariant closed.size == @size and is_closed_below(closed.pairs(), @pairs(), middle)

    spec before = closed.pairs()
    closed.bypass(middle)
    proof closure_grows(before, closed.pairs(), @pairs(), middle)
  }

  proof closure_ends(closed.pairs(), @pairs())
  closed
}

// The pairs that are joined by one step or none.
pub fn Relation.optional(self) -> Relation {
  claim result.pairs() == @pairs().optional()

  var widened = copy self
  for event in 0..@size {
    invariant every a: Int, b: Int {
      widened.holds(a, b) == (@holds(a, b) or 0 <= a < event and a == b)
    }

    widened.add(event, event)
  }

  proof same_pairs(widened.pairs(), @pairs().optional())
  widened
}

pub fn Relation.is_empty(self) -> Bool {
  claim result == @pairs().is_empty()

  for from in 0..@size {
    if @next_successor(from, 0) is some(to) {
      prove @pairs().has(from, to)
      return false
    }
  }

  true
}

pub fn Relation.is_irreflexive(self) -> Bool {
  claim result == @pairs().is_irreflexive()

  for event in 0..@size {
    if @has(event, event) { return false }
  }

  true
}

pub fn Relation.is_acyclic(self) -> Bool {
  claim result == @pairs().is_acyclic()

  @closure().is_irreflexive()
}
