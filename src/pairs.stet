// What the operators of a model mean, on plain tables of pairs. Only claims use this.

// Row a, column b says whether event a is related to event b.
pub spec type Pairs { rows: List<List<Bool>> }
  claim every row in @rows { row.size == @rows.size }

pub spec fn Pairs.size(self) -> Int { @rows.size }

pub spec fn Pairs.has(self, a: Int, b: Int) -> Bool {
  opaque

  claim if result { 0 <= a < @size() and 0 <= b < @size() }

  0 <= a < @size() and 0 <= b < @size() and @rows[a][b]
}

pub spec fn Pairs.of(size: Int, is_related: fn(Int, Int) -> Bool) -> Pairs {
  require size >= 0
  claim result.size() == size
  claim every a in 0..size {
    every b in 0..size { result.has(a, b) == is_related(a, b) }
  }

  Pairs { rows: range_list(0, size).map(a => range_list(0, size).map(b => is_related(a, b))) }
}

pub spec fn Pairs.union(self, other: Pairs) -> Pairs {
  Pairs.of(@size(), (a, b) => @has(a, b) or other.has(a, b))
}

pub spec fn Pairs.intersection(self, other: Pairs) -> Pairs {
  Pairs.of(@size(), (a, b) => @has(a, b) and other.has(a, b))
}

pub spec fn Pairs.difference(self, other: Pairs) -> Pairs {
  Pairs.of(@size(), (a, b) => @has(a, b) and not other.has(a, b))
}

pub spec fn Pairs.then(self, next: Pairs) -> Pairs {
  Pairs.of(@size(), (a, b) => any middle in 0..@size() { @has(a, middle) and next.has(middle, b) })
}

pub spec fn Pairs.inverse(self) -> Pairs { Pairs.of(@size(), (a, b) => @has(b, a)) }

pub spec fn Pairs.optional(self) -> Pairs { Pairs.of(@size(), (a, b) => a == b or @has(a, b)) }

// One or more steps: the pairs that are in every transitive relation that includes this one.
pub spec fn Pairs.closure(self) -> Pairs {
  opaque

  claim result.size() == @size()

  Pairs.of(@size(), (a, b) => every wider: Pairs {
    if wider.includes(self) and wider.is_transitive() { wider.has(a, b) }
  })
}

pub spec fn Pairs.includes(self, other: Pairs) -> Bool {
  @size() == other.size() and every a in 0..@size() {
    every b in 0..@size() {
      if other.has(a, b) { @has(a, b) }
    }
  }
}

pub spec fn Pairs.is_transitive(self) -> Bool {
  every middle in 0..@size() {
    every a in 0..@size() {
      every b in 0..@size() {
        if @has(a, middle) and @has(middle, b) { @has(a, b) }
      }
    }
  }
}

pub spec fn Pairs.is_empty(self) -> Bool {
  every a in 0..@size() {
    every b in 0..@size() { not @has(a, b) }
  }
}

pub spec fn Pairs.is_irreflexive(self) -> Bool {
  every a in 0..@size() { not @has(a, a) }
}

pub spec fn Pairs.is_acyclic(self) -> Bool { @closure().is_irreflexive() }

pub proof fn same_pairs(left: Pairs, right: Pairs) {
  require left.size() == right.size()
  require every a in 0..left.size() {
    every b in 0..left.size() { left.has(a, b) == right.has(a, b) }
  }

  claim left == right
}

pub proof fn closure_is_least(steps: Pairs, wider: Pairs) {
  require wider.includes(steps), wider.is_transitive()
  claim wider.includes(steps.closure())
}

pub proof fn closure_is_transitive(steps: Pairs) {
  claim steps.closure().includes(steps)
  claim steps.closure().is_transitive()
}

// More pairs in an operand never make fewer in the result, unless they're subtracted.
pub proof fn unary_operators_grow(less: Pairs, more: Pairs) {
  require more.includes(less)
  claim more.inverse().includes(less.inverse())
  claim more.optional().includes(less.optional())
  claim more.closure().includes(less.closure())

  closure_is_least(less, more.closure())
}

pub proof fn binary_operators_grow(less: Pairs, more: Pairs, other_less: Pairs, other_more: Pairs) {
  require more.includes(less), other_more.includes(other_less), less.size() == other_less.size()
  claim more.union(other_more).includes(less.union(other_less))
  claim more.intersection(other_more).includes(less.intersection(other_less))
  claim more.then(other_more).includes(less.then(other_less))
  claim more.difference(other_less).includes(less.difference(other_less))
}
