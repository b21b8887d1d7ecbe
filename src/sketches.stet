// Applies a model to a whole family of placements at once, to learn why one of them failed.
//
// Each of their graphs is made of some of the same events: those of all the sites. A step of the
// model is then known to lie between two relations on those events. That holds for any model, even
// one in which a barrier allows more, or a fence matters just by being an event.
import ./events { Event }
import ./filter
import ./graphs { Draft, Graph }
import ./models { Builtin, Model, Step }
import ./paths
import ./placements { Family, Menu }
import ./relation { Relation }

// A relation that has every pair in `least`, and no pair that's not in `most`.
data Span { least: Relation, most: Relation }

// What some graphs have in common, whatever their barriers.
pub type Sketch {
  pub readonly menu: read Menu,
  model: read Model,
  // The site that each event comes from. An initial value has none.
  owners: List<Size?>,
  // For each site, whether its branch is taken, if that's the same in all the graphs.
  is_reached: List<Bool?>,
  // These relate events as if all of them were there.
  builtins: List<Span>,
}

// Every graph of every placement.
pub fn Sketch.of_all(menu: Menu, model: Model) -> Sketch {
  from menu, model
  claim result.menu == menu

  var all = paths.initial_events(menu.litmus)
  var owners = List<Size?>.filled(all.size, none)
  for site, instruction in menu.sites {
    for access in paths.accesses_of(instruction.action) {
      all.push(Event { instruction, access })
      owners.push(site)
    }
  }

  draft = Draft.new(all, menu.litmus.locations.size)
  builtins = Builtin.all.map(builtin => {
    if builtin is :reads_from | :write_order {
      return Span { least: Relation.empty(all.size), most: Relation.of(all.size, (_, _) => true) }
    }

    fixed = filter.builtin_relation(builtin, draft)
    Span { least: fixed, most: fixed }
  })

  is_reached = menu.sites.map(site => if site.guards.is_empty() { some(true) } else { none })
  Sketch { menu, model, owners, is_reached, builtins }
}

// The graphs that make the same choices as this graph of the placement, one for each placement.
pub fn Sketch.narrowed_to(take self, graph: Graph, placement: [Size]) -> Sketch {
  from self
  proved require @menu.is_filled_by(placement)
  claim result.menu == old @menu

  @is_reached = reached_sites(@menu, graph, placement).map(is_reached => some(is_reached))

  // Where each of the graph's events is among those of all the sites.
  var origins = List<Size>()
  for at, is_present in @presence(@menu.family_of(placement)) {
    if is_present == true { origins.push(at) }
  }

  for builtin in [Builtin.reads_from, Builtin.write_order] {
    chosen = filter.builtin_relation(builtin, graph.choices)
    var moved = Relation.empty(@owners.size)
    for a, from in origins {
      for b, to in origins {
        if chosen.has(a, b) { moved.add(from, to) }
      }
    }

    @builtins[Int(builtin)] = Span { least: moved, most: moved }
  }

  self
}

// Follows the graph's run, to see which branches it takes, even those that it has nothing in.
fn reached_sites(menu: Menu, graph: Graph, placement: [Size]) -> List<Bool> {
  var reached = List<Bool>(), registers = Map<Size, Int>(), event_count = menu.litmus.locations.size
  for site, instruction in menu.sites {
    is_reached = instruction.guards.all(guard => {
      registers.get(guard.register) is some(value) and guard.comparison.accepts(value)
    })

    reached.push(is_reached)
    if not is_reached or menu.is_left_out(site, placement) { continue }
    if instruction.action is :load(register, _) | :swap(register, _, _) {
      registers[register] = graph.choices.value_read(event_count) else panic("a read has a source")
    }

    event_count += paths.accesses_of(instruction.action).size
  }

  reached
}

// As large a family as can be found, around the placement, in which the model allows all of the
// sketch's graphs, or rejects them all. It's none if that isn't sure even of the placement.
pub fn Sketch.family_around(self, placement: [Size], is_allowed: Bool) -> Family? {
  proved require @menu.is_filled_by(placement)

  var family = @menu.family_of(placement)
  if @verdict(family) != is_allowed { return none }

  // It's more use to know that a placement needs a dear barrier than a cheap one.
  others = @menu.options_outside(family).sorted_by(at => @menu.options[at].cost)
  @widen(edit family, others, is_allowed)
  family
}

// Adds those of the options that keep the verdict. Most do, so it tries many at a time.
fn Sketch.widen(self, edit family: Family, options: [Size], is_allowed: Bool) {
  var wider = copy family
  for at in options { wider[at] = true }
  if @verdict(wider) == is_allowed {
    family = wider
  } else if options.size > 1 {
    @widen(edit family, options[..options.size / 2], is_allowed)
    @widen(edit family, options[options.size / 2..], is_allowed)
  }
}

// Whether the model allows the sketch's graphs, if that's sure to be the same for the whole family.
fn Sketch.verdict(self, family: [Bool]) -> Bool? {
  present = present_pairs(@presence(family))
  var values = List<Span>()
  for step in @model.steps {
    value = @evaluate(step, values, family)
    values.push(Span {
      least: value.least.intersection(present.least),
      most: value.most.intersection(present.most),
    })
  }

  if @model.rules.all(rule => filter.meets(values[rule.step].most, rule.demand)) { return true }
  if @model.rules.all(rule => filter.meets(values[rule.step].least, rule.demand)) { return none }
  false
}

// For each event, whether it's there, if that's sure.
fn Sketch.presence(self, family: [Bool]) -> List<Bool?> {
  is_bare = @menu.agreement(family, none)
  @owners.map(owner => {
    site = owner else return some(true)
    if @menu.sites[site].action is not :fence or is_bare[site] == false { return @is_reached[site] }
    if is_bare[site] == true or @is_reached[site] == false { false } else { none }
  })
}

// The pairs of events that are both there.
fn present_pairs(presence: [Bool?]) -> Span {
  Span {
    least: Relation.of(presence.size, (a, b) => presence[a] == true and presence[b] == true),
    most: Relation.of(presence.size, (a, b) => presence[a] != false and presence[b] != false),
  }
}

fn Sketch.barrier_set(self, name: Text, family: [Bool]) -> Span {
  has_it = @menu.agreement(family, name)
  var members = Span { least: Relation.empty(@owners.size), most: Relation.empty(@owners.size) }
  for at, owner in @owners {
    site = owner else continue
    if has_it[site] == true { members.least.add(at, at) }
    if has_it[site] != false { members.most.add(at, at) }
  }

  members
}

fn Sketch.evaluate(self, step: Step, values: [Span], family: [Bool]) -> Span {
  match step {
    :builtin(builtin) => @builtins[Int(builtin)]
    :barrier(name) => @barrier_set(name, family)
    :unary(operator, operand) => Span {
      least: filter.apply_unary(operator, values[operand].least),
      most: filter.apply_unary(operator, values[operand].most),
    }
    :binary(:difference, left, right) => Span {
      least: values[left].least.difference(values[right].most),
      most: values[left].most.difference(values[right].least),
    }
    :binary(operator, left, right) => Span {
      least: filter.apply_binary(operator, values[left].least, values[right].least),
      most: filter.apply_binary(operator, values[left].most, values[right].most),
    }
  }
}
