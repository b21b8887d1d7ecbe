// Why the words of a relation hold the pairs that they should.
part of relation

spec fn word_index(row_words: Int, row: Int, at: Int) -> Int {
  opaque

  row * row_words + at
}

spec fn bit_at(words: [u64], row_words: Int, from: Int, to: Int) -> Bool {
  opaque

  index = word_index(row_words, from, to / 64)
  0 <= from
    and 0 <= to < row_words * 64
    and 0 <= index < words.size
    and has_bit(words[index], to % 64)
}

proof fn word_bits(left: u64, right: u64, k: Int) {
  require 0 <= k < 64
  claim has_bit(left | right, k) == (has_bit(left, k) or has_bit(right, k))
  claim has_bit(left & right, k) == (has_bit(left, k) and has_bit(right, k))
  claim has_bit(left & ~right, k) == (has_bit(left, k) and not has_bit(right, k))
}

proof fn no_bits(words: [u64], row_words: Int) {
  require every word in words { word == 0 }
  claim every a: Int, b: Int { not bit_at(words, row_words, a, b) }
}

proof fn combining_words(left: [u64], right: [u64], words: [u64], row_words: Int) {
  require left.size == words.size, right.size == words.size
  claim if every at in 0..words.size { words[at] == left[at] | right[at] } {
    every a: Int, b: Int {
      bit_at(words, row_words, a, b)
        == (bit_at(left, row_words, a, b) or bit_at(right, row_words, a, b))
    }
  }

  claim if every at in 0..words.size { words[at] == left[at] & right[at] } {
    every a: Int, b: Int {
      bit_at(words, row_words, a, b)
        == (bit_at(left, row_words, a, b) and bit_at(right, row_words, a, b))
    }
  }

  claim if every at in 0..words.size { words[at] == left[at] & ~right[at] } {
    every a: Int, b: Int {
      bit_at(words, row_words, a, b)
        == (bit_at(left, row_words, a, b) and not bit_at(right, row_words, a, b))
    }
  }
}

proof fn reading_word(words: [u64], size: Int, row_words: Int, from: Int, at: Int) {
  require words.size == size * row_words, 0 <= from < size, 0 <= at < row_words
  claim 0 <= from * row_words + at < words.size
  claim every b in at * 64..at * 64 + 64 {
    bit_at(words, row_words, from, b) == has_bit(words[from * row_words + at], b % 64)
  }
}

proof fn setting_bit(words: [u64], size: Int, row_words: Int, from: Int, to: Int) {
  require words.size == size * row_words, 0 <= from < size, 0 <= to < row_words * 64

  spec index = from * row_words + to / 64
  claim 0 <= index < words.size
  claim every a: Int, b: Int {
    bit_at(words.with_item_at(index, words[index] | (u64(1) <<% (to % 64))), row_words, a, b)
      == (bit_at(words, row_words, a, b) or a == from and b == to)
  }
}

proof fn merging_word(
  words: [u64],
  others: [u64],
  size: Int,
  row_words: Int,
  from: Int,
  middle: Int,
  at: Int,
) {
  require words.size == size * row_words, others.size == words.size
  require 0 <= from < size, 0 <= middle < size, 0 <= at < row_words

  spec index = from * row_words + at
  spec other_index = middle * row_words + at
  claim 0 <= index < words.size, 0 <= other_index < words.size
  claim every a: Int, b: Int {
    bit_at(words.with_item_at(index, words[index] | others[other_index]), row_words, a, b)
      == (bit_at(words, row_words, a, b)
        or a == from and at * 64 <= b < at * 64 + 64 and bit_at(others, row_words, middle, b))
  } by {
    if b >= 0 { word_bits(words[index], others[other_index], b % 64) }
  }
}

proof fn scanning_word(words: [u64], size: Int, row_words: Int, from: Int, start: Int) {
  require words.size == size * row_words, 0 <= from < size, 0 <= start < row_words * 64

  spec index = from * row_words + start / 64
  spec rest = words[index] >> (start % 64)
  claim 0 <= index < words.size
  claim if rest != 0 {
    start + rest.trailing_zeros() < start / 64 * 64 + 64
      and bit_at(words, row_words, from, start + rest.trailing_zeros())
  }

  claim every b in start..start / 64 * 64 + 64 {
    if rest == 0 or b < start + rest.trailing_zeros() { not bit_at(words, row_words, from, b) }
  }

  reading_word(words, size, row_words, from, start / 64)
}

// Whether a step of this relation and one of `next` lead from a to b, through an event below `end`.
spec fn Relation.joins(self, next: Relation, a: Int, b: Int, end: Int) -> Bool {
  any middle in 0..end { @holds(a, middle) and next.holds(middle, b) }
}

// Warshall's algorithm has added no needless pair, and has every shortcut round the events below
// `end`.
spec fn is_closed_below(closed: Pairs, steps: Pairs, end: Int) -> Bool {
  opaque

  closed.includes(steps) and steps.closure().includes(closed) and every middle in 0..end {
    every a in 0..closed.size() {
      every b in 0..closed.size() {
        if closed.has(a, middle) and closed.has(middle, b) { closed.has(a, b) }
      }
    }
  }
}

proof fn closure_grows(before: Pairs, after: Pairs, steps: Pairs, middle: Int) {
  require is_closed_below(before, steps, middle),
    after.size() == before.size(),
    0 <= middle < before.size()
  require every a in 0..before.size() {
    every b in 0..before.size() {
      after.has(a, b) == (before.has(a, b) or before.has(a, middle) and before.has(middle, b))
    }
  }

  claim is_closed_below(after, steps, middle + 1)

  pairs.closure_is_transitive(steps)
}

proof fn closure_ends(closed: Pairs, steps: Pairs) {
  require is_closed_below(closed, steps, steps.size())
  claim closed == steps.closure()
}
