// Applies a model to a whole family of placements at once, to learn why one of them failed.
//
// Each of their graphs is made of some of the same events: those of all the sites. Each step of the
// model gets a span on those events, which has the pairs that any of the graphs may have, and those
// that each has if it has both events. That holds for any model, even one in which a barrier allows
// more, or a fence matters just by being an event.
import ./embeddings { Embedding }
import ./filter
import ./graphs { Draft, Graph }
import ./layouts { Layout, reached_in }
import ./meaning { builtin_pairs, step_pairs }
import ./models { Builtin, Model }
import ./pairs { Pairs }
import ./placements { Family, Menu }
import ./relation { Relation }
import ./results { is_true }
import ./runs { is_run_of }
import ./spans { Presence, Span }

part proofs/sketches

// What some graphs have in common, whatever their barriers.
pub type Sketch {
  pub readonly layout: Layout,
  // For each site, whether its branch is taken, if that's the same in all the graphs.
  is_reached: List<Bool?>,
  // The built-in relations, as if all the events were there. Its `rf` and `co` aren't used.
  fixed: List<Relation>,
  reads_from: Span,
  write_order: Span,
}
  claim @is_reached.size == @layout.menu.sites.size, are_builtins(@fixed, @layout)

// Every graph of every placement.
pub fn Sketch.of_all(menu: Menu) -> Sketch {
  from menu
  claim result.layout.menu == menu and result.covers_all()

  layout = Layout.new(menu)
  draft = Draft.new(layout.events, menu.litmus.locations.size)
  unknown = Span.unknown(layout.events.size)

  // It bounds any relation of any graph. The prover can find that alone, but takes a minute.
  prove every embedding: Embedding, pairs: Pairs {
    if embedding.ranks.size == layout.events.size {
      unknown.bounds(embedding.spread(pairs), embedding.there())
    }
  } by {
    embeddings.spread_pairs_are_there(embedding, pairs)
  }

  Sketch {
    layout,
    is_reached: menu.sites.map(site => if site.guards.is_empty() { some(true) } else { none }),
    fixed: Builtin.all.map(builtin => filter.builtin_relation(builtin, draft)),
    reads_from: unknown,
    write_order: unknown,
  }
}

// The graphs that make the same choices as this graph of the placement, one for each placement.
pub fn Sketch.narrowed_to(self, graph: Graph, placement: [Size]) -> Sketch {
  from self

  spec menu = @layout.menu

  proved require menu.is_filled_by(placement) and is_run_of(menu.placed(placement), graph.choices)
  claim result.layout == @layout
  claim every other: List<Size> {
    if menu.is_filled_by(other) {
      any twin: Graph {
        result.covers(other, twin.choices)
          and is_true(menu.litmus.forbidden, twin.choices)
            == is_true(menu.litmus.forbidden, graph.choices)
      }
    }
  } by {
    layouts.has_a_twin(@layout, placement, graph, other)
    prove every twin: Graph {
      if @layout.is_twin(placement, graph, other, twin) { result.covers(other, twin.choices) }
    }
  }

  proof layouts.run_is_embedded(@layout, placement, graph.choices)
  reached = @layout.reached_sites(placement, graph)
  reads_from =
    @layout.spread(filter.builtin_relation(:reads_from, graph.choices), placement, reached)
  write_order =
    @layout.spread(filter.builtin_relation(:write_order, graph.choices), placement, reached)
  Sketch {
    ..self,
    is_reached: reached.map(is_reached => some(is_reached)),
    reads_from: Span { least: reads_from, most: reads_from },
    write_order: Span { least: write_order, most: write_order },
  }
}

// As large a family as can be found, around the placement, in which the model allows all of the
// sketch's graphs, or rejects them all. It's none if that isn't sure even of the placement.
pub fn Sketch.family_around(self, placement: [Size], model: Model, is_allowed: Bool) -> Family? {
  proved require @layout.menu.is_filled_by(placement)
  claim if result is some(family) { @is_sure_of(family, model, is_allowed) }

  menu = @layout.menu
  var family = menu.family_of(placement)
  if @is_allowed_in(family, model) != is_allowed { return none }

  // It's more use to know that a placement needs a dear barrier than a cheap one.
  others = menu.options_outside(family).sorted_by(at => menu.options[at].cost)
  @widen(edit family, others, model, is_allowed)
  family
}

// Adds those of the options that keep that answer sure. Most do, so it tries many at a time.
fn Sketch.widen(self, edit family: Family, options: [Size], model: Model, is_allowed: Bool) {
  proved require @is_sure_of(family, model, is_allowed)
  claim @is_sure_of(family, model, is_allowed)

  var wider = copy family
  for at in options { wider[at] = true }
  if @is_allowed_in(wider, model) == is_allowed {
    family = wider
  } else if options.size > 1 {
    @widen(edit family, options[..options.size / 2], model, is_allowed)
    @widen(edit family, options[options.size / 2..], model, is_allowed)
  }
}

// Whether the model allows the sketch's graphs, if that's sure to be the same for the whole family.
fn Sketch.is_allowed_in(self, family: [Bool], model: Model) -> Bool? {
  claim if result is some(is_allowed) { @is_sure_of(family, model, is_allowed) }

  presence = @presence_in(family)
  var values = List<Span>()
  for at in 0..model.steps.size {
    invariant values.size == at
      and every done in 0..at { @is_span_of(values[done], done, family, model) }

    values.push(@evaluate(model, values, family, presence))
  }

  var is_sure = true
  for index, rule in model.rules {
    invariant if is_sure {
      every done in 0..index { @is_always(model.rules[done], true, family, model) }
    }

    is_met = values[rule.step].meets(rule.demand, presence)
    proof if is_met is some(always) {
      rule_is_settled(self, rule, values[rule.step], presence, always, family, model)
    }

    if is_met == false { return false }
    if is_met is none { is_sure = false }
  }

  if is_sure { true } else { none }
}

// Which events are sure to be there, and which may be, in the sketch's graphs of this family.
fn Sketch.presence_in(self, family: [Bool]) -> Presence {
  claim @is_presence(result, family)

  is_bare = @layout.menu.agreement(family, none)
  is_there: List<Bool?> = @layout.owners.map(owner => {
    site = owner else return some(true)
    if @layout.menu.sites[site].action is not :fence or is_bare[site] == false {
      return @is_reached[site]
    }

    if is_bare[site] == true or @is_reached[site] == false { false } else { none }
  })

  prove every placement: List<Size>, draft: Draft {
    if @layout.menu.is_in(family, placement) and @covers(placement, draft) {
      every x, known in is_there {
        if known is some(answer) {
          answer == (@layout.embedding_of(placement, draft).ranks[x] >= 0)
        }
      }
    }
  }

  Presence {
    sure: Relation.of(is_there.size, (a, b) => is_there[a] == true and is_there[b] == true),
    possible: Relation.of(is_there.size, (a, b) => is_there[a] != false and is_there[b] != false),
  }
}

// Works out the step that comes after those whose values are given.
fn Sketch.evaluate(self, model: Model, values: [Span], family: [Bool], presence: Presence) -> Span {
  proved require @is_presence(presence, family) and values.size < model.steps.size
  proved require every done, value in values { @is_span_of(value, done, family, model) }
  claim every placement: List<Size>, draft: Draft {
    if @layout.menu.is_in(family, placement) and @covers(placement, draft) {
      @frames(result, step_pairs(model.steps, values.size, draft), placement, draft)
    }
  } by {
    step_spreads(self, model, values.size, placement, draft)
  }

  match model.steps[values.size] {
    :builtin(builtin) => @builtin_span(builtin).within(presence)
    :barrier(name) => @barrier_span(name, family).within(presence)
    :unary(operator, operand) => values[operand].unary(operator, presence)
    :binary(operator, left, right) => values[left].binary(operator, values[right], presence)
  }
}

fn Sketch.builtin_span(self, builtin: Builtin) -> Span {
  claim every placement: List<Size>, draft: Draft {
    if @covers(placement, draft) {
      @frames(result, builtin_pairs(builtin, draft), placement, draft)
    }
  } by {
    if builtin is not :reads_from | :write_order {
      fixed_builtin_is_framed(self, builtin, placement, draft)
    }
  }

  match builtin {
    :reads_from => @reads_from
    :write_order => @write_order
    else => Span { least: @fixed[Int(builtin)], most: @fixed[Int(builtin)] }
  }
}

fn Sketch.barrier_span(self, name: Text, family: [Bool]) -> Span {
  claim every placement: List<Size>, draft: Draft {
    if @layout.menu.is_in(family, placement) and @covers(placement, draft) {
      @frames(result, meaning.barrier_pairs(name, draft.events), placement, draft)
    }
  } by {
    layouts.run_is_embedded(@layout, placement, draft)
  }

  has_it = @layout.menu.agreement(family, name)
  prove every placement: List<Size>, site: Size {
    if @layout.menu.is_in(family, placement) and has_it.get(site) is some(some(answer)) {
      answer == (layouts.barrier_at(@layout.menu, placement, site) == name)
    }
  }

  prove every placement: List<Size>, site: Size {
    barrier = layouts.barrier_at(@layout.menu, placement, site)
    if @layout.menu.is_in(family, placement)
        and @layout.menu.sites.get(site) is some(fence)
        and fence.action is :fence {
      barrier is none or barrier == fence.barrier
    }
  }

  // A fence's site may be left empty, but if its event is there, then so is its barrier.
  owners = @layout.owners
  sites = @layout.menu.sites
  Span {
    least: Relation.of_set(owners.size, at => {
      site = owners[at] else return false
      if sites[site].action is :fence { sites[site].barrier == name } else { has_it[site] == true }
    }),
    most: Relation.of_set(owners.size, at => owners[at] is some(site) and has_it[site] != false),
  }
}
