// Why what a sketch says of a model holds for each graph that it covers.
part of sketches

spec fn are_builtins(fixed: [Relation], layout: Layout) -> Bool {
  opaque

  claim if result { fixed.size == Builtin.all.size }

  fixed.size == Builtin.all.size and any whole: Draft {
    whole.events == layout.events
      and every builtin: Builtin { fixed[Int(builtin)].pairs() == builtin_pairs(builtin, whole) }
  }
}

// The span bounds a relation of this graph of the placement, among the events that are there.
spec fn Sketch.frames(self, span: Span, pairs: Pairs, placement: [Size], draft: Draft) -> Bool {
  embedding = @layout.embedding_of(placement, draft)
  span.bounds(embedding.spread(pairs), embedding.there())
}

// It's a graph of the placement, and all that the sketch says is true of it.
pub spec fn Sketch.covers(self, placement: [Size], draft: Draft) -> Bool {
  opaque

  claim if result { is_run_of(@layout.menu.placed(placement), draft) }

  @layout.menu.is_filled_by(placement)
    and is_run_of(@layout.menu.placed(placement), draft)
    and (every site, known in @is_reached {
      known is none or known == reached_in(@layout.menu, placement, draft)[site]
    })
    and @frames(@reads_from, builtin_pairs(:reads_from, draft), placement, draft)
    and @frames(@write_order, builtin_pairs(:write_order, draft), placement, draft)
}

pub spec fn Sketch.covers_all(self) -> Bool {
  every placement: List<Size>, draft: Draft {
    if @layout.menu.is_filled_by(placement) and is_run_of(@layout.menu.placed(placement), draft) {
      @covers(placement, draft)
    }
  }
}

pub spec fn Sketch.is_sure_of(self, family: [Bool], model: Model, is_allowed: Bool) -> Bool {
  opaque

  every placement: List<Size>, draft: Draft {
    if @layout.menu.is_in(family, placement) and @covers(placement, draft) {
      meaning.is_allowed(model, draft) == is_allowed
    }
  }
}

// A step's pairs in this graph of the placement, spread out among all the events.
spec fn Sketch.actual(self, model: Model, step: Int, placement: [Size], draft: Draft) -> Pairs {
  @layout.embedding_of(placement, draft).spread(step_pairs(model.steps, step, draft))
}

spec fn Sketch.is_span_of(self, span: Span, step: Int, family: [Bool], model: Model) -> Bool {
  opaque

  every placement: List<Size>, draft: Draft {
    if @layout.menu.is_in(family, placement) and @covers(placement, draft) {
      @frames(span, step_pairs(model.steps, step, draft), placement, draft)
    }
  }
}

spec fn Sketch.is_presence(self, presence: Presence, family: [Bool]) -> Bool {
  opaque

  every placement: List<Size>, draft: Draft {
    if @layout.menu.is_in(family, placement) and @covers(placement, draft) {
      presence.bounds(@layout.embedding_of(placement, draft).there())
    }
  }
}

spec fn Sketch.is_always(
  self,
  rule: models.Rule,
  is_met: Bool,
  family: [Bool],
  model: Model,
) -> Bool {
  every placement: List<Size>, draft: Draft {
    if @layout.menu.is_in(family, placement) and @covers(placement, draft) {
      meaning.obeys(model, rule, draft) == is_met
    }
  }
}

// Whether two events are related doesn't depend on which others are there.
proof fn fixed_builtin_is_the_same(
  layout: Layout,
  builtin: Builtin,
  placement: [Size],
  draft: Draft,
  embedding: Embedding,
  whole: Draft,
  x: Int,
  y: Int,
) {
  require builtin is not :reads_from | :write_order, whole.events == layout.events
  require embedding == layout.embedding_of(placement, draft),
    layout.embeds(placement, draft.events, embedding)
  require embedding.rank_of(x) >= 0, embedding.rank_of(y) >= 0
  claim meaning.relates(builtin, draft, embedding.ranks[x], embedding.ranks[y])
    == meaning.relates(builtin, whole, x, y)
}

proof fn fixed_builtin_is_framed(
  sketch: Sketch,
  builtin: Builtin,
  placement: [Size],
  draft: Draft,
) {
  require builtin is not :reads_from | :write_order, sketch.covers(placement, draft)

  spec fixed = sketch.fixed[Int(builtin)]

  claim sketch.frames(
    Span { least: fixed, most: fixed },
    builtin_pairs(builtin, draft),
    placement,
    draft,
  )

  layout = sketch.layout
  embedding = layout.embedding_of(placement, draft)
  layouts.run_is_embedded(layout, placement, draft)
  prove every whole: Draft, x: Int, y: Int {
    if whole.events == layout.events and embedding.rank_of(x) >= 0 and embedding.rank_of(y) >= 0 {
      meaning.relates(builtin, draft, embedding.ranks[x], embedding.ranks[y])
        == meaning.relates(builtin, whole, x, y)
    }
  } by {
    fixed_builtin_is_the_same(layout, builtin, placement, draft, embedding, whole, x, y)
  }
}

proof fn rule_is_settled(
  sketch: Sketch,
  rule: models.Rule,
  span: Span,
  presence: Presence,
  is_met: Bool,
  family: [Bool],
  model: Model,
) {
  require sketch.is_span_of(span, rule.step, family, model), sketch.is_presence(presence, family)
  require every actual: Pairs, there: Pairs {
    if span.bounds(actual, there) and presence.bounds(there) {
      meaning.is_met(rule.demand, actual) == is_met
    }
  }

  claim every placement: List<Size>, draft: Draft {
    if sketch.layout.menu.is_in(family, placement) and sketch.covers(placement, draft) {
      meaning.obeys(model, rule, draft) == is_met
    }
  } by {
    layouts.run_is_embedded(sketch.layout, placement, draft)
    embeddings.spreading_keeps_rules(
      sketch.layout.embedding_of(placement, draft),
      rule.demand,
      step_pairs(model.steps, rule.step, draft),
    )
  }
}

// A step's pairs come from its operands' in the same way once they're all spread out.
proof fn step_spreads(sketch: Sketch, model: Model, at: Int, placement: [Size], draft: Draft) {
  require sketch.covers(placement, draft),
    0 <= at < model.steps.size,
    model.steps[at].uses_only_before(at)

  spec embedding = sketch.layout.embedding_of(placement, draft)

  claim sketch.actual(model, at, placement, draft) == match model.steps[at] {
    :builtin(builtin) => embedding.spread(builtin_pairs(builtin, draft))
    :barrier(name) => embedding.spread(meaning.barrier_pairs(name, draft.events))
    :unary(operator, operand) => meaning.binary_pairs(
      :intersection,
      meaning.unary_pairs(operator, sketch.actual(model, operand, placement, draft)),
      embedding.there(),
    )
    :binary(operator, left, right) => meaning.binary_pairs(
      operator,
      sketch.actual(model, left, placement, draft),
      sketch.actual(model, right, placement, draft),
    )
  }

  layouts.run_is_embedded(sketch.layout, placement, draft)
  if model.steps[at] is :unary(operator, operand) {
    embeddings.unary_spreads(embedding, operator, step_pairs(model.steps, operand, draft))
  }

  if model.steps[at] is :binary(operator, left, right) {
    embeddings.binary_spreads(
      embedding,
      operator,
      step_pairs(model.steps, left, draft),
      step_pairs(model.steps, right, draft),
    )
  }
}
