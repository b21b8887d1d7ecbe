// Why each graph of a placement has just the events that its branches and fences call for, and why
// each other placement has a graph that makes the same choices.
part of layouts

spec fn are_owners(owners: [Size?], all: [Event], menu: Menu) -> Bool {
  owners.size == all.size and every x, event in all {
    if owners[x] is some(site) {
      site < menu.sites.size
        and event.instruction == menu.sites[site]
        and (event.access is :fence) == (menu.sites[site].action is :fence)
        and if event.ends_swap() { x > 0 and owners[x - 1] == site }
    } else {
      event.instruction is none and event.is_store()
    }
  }
}

// Where the site's events begin.
spec fn start(menu: Menu, site: Int) -> Int {
  opaque

  decreases max(site, 0)
  claim result >= menu.litmus.locations.size

  previous = menu.sites.get(site - 1) else return menu.litmus.locations.size
  start(menu, site - 1) + events_of(previous).size
}

// These are the initial values, and then the events of the first `count` sites.
spec fn are_laid_out(all: [Event], owners: [Size?], menu: Menu, count: Int) -> Bool {
  count <= menu.sites.size
    and all.size == start(menu, count)
    and owners.size == all.size
    and (every x, location in menu.litmus.locations {
      owners[x] is none
        and all[x] == Event { instruction: none, access: :store(x, location.initial) }
    })
    and every site in 0..count { is_site_at(all, owners, menu, site, start(menu, site)) }
}

spec fn is_site_at(all: [Event], owners: [Size?], menu: Menu, site: Int, at: Int) -> Bool {
  require 0 <= site < menu.sites.size and owners.size == all.size

  own = events_of(menu.sites[site])
  0 <= at
    and at + own.size <= all.size
    and all[at] == own[0]
    and owners[at] == site
    and if own.size == 2 { all[at + 1] == own[1] and owners[at + 1] == site }
}

pub spec fn barrier_at(menu: Menu, placement: [Size], site: Int) -> Text? {
  try menu.barriers_of(placement).get(site)
}

spec fn is_kept(menu: Menu, placement: [Size], site: Int) -> Bool {
  menu.sites.get(site) is some(instruction)
    and (instruction.action is not :fence or barrier_at(menu, placement, site) is not none)
}

// The placement's run, as far as its first `count` sites.
spec fn walk(menu: Menu, placement: [Size], draft: Draft, count: Int) -> Run {
  opaque

  decreases max(count, 0)

  site = menu.sites.get(count - 1)
    else return Run { events: runs.initial_events(menu.litmus), registers: SpecMap<Size, Int>() }

  before = walk(menu, placement, draft, count - 1)
  if not is_kept(menu, placement, count - 1) or not before.reaches(site) { return before }
  instruction = Instruction { ..site, barrier: barrier_at(menu, placement, count - 1) }
  before.after(instruction, value_seen(draft, before.events.size) else 0)
}

proof fn filling_goes_on(sites: [Instruction], barriers: [Text?], count: Int, end: Int) {
  require 0 <= count <= end <= sites.size, barriers.size == sites.size
  decreases end
  claim fillings.filled(sites, barriers, count).is_prefix_of(fillings.filled(sites, barriers, end))

  if count < end { filling_goes_on(sites, barriers, count, end - 1) }
}

proof fn walk_is_the_run(menu: Menu, placement: [Size], draft: Draft, count: Int) {
  require menu.is_filled_by(placement), 0 <= count <= menu.sites.size
  decreases count

  spec barriers = menu.barriers_of(placement)

  claim walk(menu, placement, draft, count)
    == runs.run(menu.placed(placement), draft, fillings.filled(menu.sites, barriers, count).size)

  if count > 0 {
    walk_is_the_run(menu, placement, draft, count - 1)
    filling_goes_on(menu.sites, barriers, count, menu.sites.size)
  }
}

// For each site, whether the run takes the branches that it's in.
pub spec fn reached_in(menu: Menu, placement: [Size], draft: Draft) -> [Bool] {
  opaque

  claim result.size == menu.sites.size
  claim every at, site in menu.sites {
    result[at] == walk(menu, placement, draft, at).reaches(site)
  }

  range_list(0, menu.sites.size).map(at => walk(menu, placement, draft, at).reaches(menu.sites[at]))
}

// For each event, whether it's there.
pub spec fn Layout.flags(self, placement: [Size], reached: [Bool]) -> [Bool] {
  opaque

  claim result.size == @owners.size
  claim every x, owner in @owners {
    result[x]
      == if owner is some(site) {
        reached.get(site) == true and is_kept(@menu, placement, site)
      } else {
        true
      }
  }

  @owners.map(owner => {
    if owner is some(site) {
      reached.get(site) == true and is_kept(@menu, placement, site)
    } else {
      true
    }
  })
}

pub spec fn Layout.embedding(self, placement: [Size], reached: [Bool]) -> Embedding {
  Embedding.of(@flags(placement, reached), @owners.size)
}

// Event x, with the barrier that the placement gives it.
pub spec fn Layout.event_in(self, placement: [Size], x: Int) -> Event {
  require 0 <= x < @events.size

  site = @owners[x] else return @events[x]
  instruction = Instruction { ..@menu.sites[site], barrier: barrier_at(@menu, placement, site) }
  Event { instruction, access: @events[x].access }
}

// Those of the first `end` events that are there.
spec fn Layout.events_in(self, placement: [Size], flags: [Bool], end: Int) -> [Event] {
  opaque

  require flags.size == @events.size and 0 <= end <= flags.size
  decreases end
  claim result.size == rank(flags, end)
  claim every x in 0..end {
    if flags[x] { result.get(rank(flags, x)) == @event_in(placement, x) }
  }

  if end == 0 { return [] }
  earlier = @events_in(placement, flags, end - 1)
  if flags[end - 1] { earlier + [@event_in(placement, end - 1)] } else { earlier }
}

proof fn initial_values_are_there(layout: Layout, placement: [Size], reached: [Bool], end: Int) {
  require 0 <= end <= layout.menu.litmus.locations.size
  decreases end
  claim layout.events_in(placement, layout.flags(placement, reached), end)
    == runs.initial_events(layout.menu.litmus)[..end]

  if end > 0 {
    initial_values_are_there(layout, placement, reached, end - 1)
  }
}

proof fn site_adds_its_events(layout: Layout, placement: [Size], reached: [Bool], site: Int) {
  require 0 <= site < layout.menu.sites.size, reached.size == layout.menu.sites.size

  spec menu = layout.menu
  spec flags = layout.flags(placement, reached)

  claim start(menu, site) < start(menu, site + 1) <= flags.size
  claim layout.events_in(placement, flags, start(menu, site + 1))
    == layout.events_in(placement, flags, start(menu, site))
      + if reached[site] and is_kept(menu, placement, site) {
        events_of(Instruction { ..menu.sites[site], barrier: barrier_at(menu, placement, site) })
      } else {
        []
      }

  at = start(menu, site)
  prove layout.events_in(placement, flags, at + 1)
    == layout.events_in(placement, flags, at)
      + if flags[at] { [layout.event_in(placement, at)] } else { [] }
}

proof fn walk_has_the_events(layout: Layout, placement: [Size], draft: Draft, count: Int) {
  require 0 <= count <= layout.menu.sites.size
  decreases count

  spec reached = reached_in(layout.menu, placement, draft)

  claim start(layout.menu, count) <= layout.events.size
  claim walk(layout.menu, placement, draft, count).events
    == layout.events_in(placement, layout.flags(placement, reached), start(layout.menu, count))

  if count == 0 {
    initial_values_are_there(layout, placement, reached, layout.menu.litmus.locations.size)
  } else {
    walk_has_the_events(layout, placement, draft, count - 1)
    site_adds_its_events(layout, placement, reached, count - 1)
  }
}

pub spec fn Layout.embedding_of(self, placement: [Size], draft: Draft) -> Embedding {
  @embedding(placement, reached_in(@menu, placement, draft))
}

// The events are just those that the embedding has, with the placement's barriers.
pub spec fn Layout.embeds(self, placement: [Size], events: [Event], embedding: Embedding) -> Bool {
  embedding.ranks.size == @events.size
    and embedding.origins.size == events.size
    and every a, x in embedding.origins { events[a] == @event_in(placement, x) }
}

pub proof fn run_is_embedded(layout: Layout, placement: [Size], draft: Draft) {
  require layout.menu.is_filled_by(placement), is_run_of(layout.menu.placed(placement), draft)
  claim layout.embeds(placement, draft.events, layout.embedding_of(placement, draft))

  walk_is_the_run(layout.menu, placement, draft, layout.menu.sites.size)
  walk_has_the_events(layout, placement, draft, layout.menu.sites.size)
}

// If each read of another placement sees the same value, its run takes the same branches.
proof fn walks_alike(
  layout: Layout,
  placement: [Size],
  draft: Draft,
  other: [Size],
  moved: Draft,
  count: Int,
) {
  spec menu = layout.menu
  spec reached = reached_in(menu, placement, draft)
  spec flags = layout.flags(other, reached)

  require 0 <= count <= menu.sites.size
  require every x, event in layout.events {
    if flags[x] and event.access is not :fence {
      value_seen(moved, rank(flags, x))
        == value_seen(draft, rank(layout.flags(placement, reached), x))
    }
  }

  decreases count

  claim start(menu, count) <= layout.events.size
  claim walk(menu, other, moved, count).registers == walk(menu, placement, draft, count).registers
  claim walk(menu, other, moved, count).events == layout.events_in(other, flags, start(menu, count))

  if count == 0 {
    initial_values_are_there(layout, other, reached, menu.litmus.locations.size)
  } else {
    walks_alike(layout, placement, draft, other, moved, count - 1)
    walk_has_the_events(layout, placement, draft, count - 1)
    site_adds_its_events(layout, other, reached, count - 1)
    prove is_site_at(layout.events, layout.owners, menu, count - 1, start(menu, count - 1))
  }
}

// Takes each event of one graph to the same event in another.
spec fn crossing(from: Embedding, to: Embedding) -> [Int] {
  opaque

  claim result.size == from.origins.size
  claim every a, x in from.origins { result[a] == to.rank_of(x) }

  from.origins.map(x => to.rank_of(x))
}

// The two embeddings have the same reads and writes, and begin with the initial values.
spec fn Layout.differ_in_fences(self, one: Embedding, other: Embedding) -> Bool {
  one.ranks.size == @events.size
    and other.ranks.size == @events.size
    and (every x, event in @events {
      event.access is :fence or (one.ranks[x] >= 0) == (other.ranks[x] >= 0)
    })
    and every x in 0..@menu.litmus.locations.size { one.rank_of(x) == x and other.rank_of(x) == x }
}

proof fn placements_differ_in_fences(layout: Layout, one: [Size], other: [Size], reached: [Bool]) {
  claim layout.differ_in_fences(layout.embedding(one, reached), layout.embedding(other, reached))

  prove every x in 0..layout.menu.litmus.locations.size {
    rank(layout.flags(one, reached), x) == x and rank(layout.flags(other, reached), x) == x
  }
}

proof fn accesses_match(
  layout: Layout,
  placement: [Size],
  draft: Draft,
  from: Embedding,
  other: [Size],
  events: [Event],
  to: Embedding,
) {
  require layout.embeds(placement, draft.events, from), layout.embeds(other, events, to)
  require layout.differ_in_fences(from, to), events.size <= layout.events.size
  require draft.write_orders.size == layout.menu.litmus.locations.size
  claim draft.is_matched_by(events, crossing(from, to), crossing(to, from))
}

// Both graphs have the same sources and orders of writes, once they're spread out.
pub spec fn choose_alike(draft: Draft, from: Embedding, moved: Draft, to: Embedding) -> Bool {
  from.spread(meaning.builtin_pairs(:reads_from, draft))
      == to.spread(meaning.builtin_pairs(:reads_from, moved))
    and from.spread(meaning.builtin_pairs(:write_order, draft))
      == to.spread(meaning.builtin_pairs(:write_order, moved))
}

proof fn moving_keeps_choices(
  graph: Graph,
  from: Embedding,
  events: List<Event>,
  to: Embedding,
  builtin: Builtin,
) {
  require graph.choices.is_matched_by(events, crossing(from, to), crossing(to, from))
  require from.ranks.size == to.ranks.size, builtin is :reads_from | :write_order

  spec moved = graph.moved(events, crossing(from, to), crossing(to, from)).choices

  claim from.spread(meaning.builtin_pairs(builtin, graph.choices))
    == to.spread(meaning.builtin_pairs(builtin, moved))

  prove every x in 0..from.ranks.size {
    every y in 0..from.ranks.size {
      meaning.relates(builtin, graph.choices, from.ranks[x], from.ranks[y])
        == meaning.relates(builtin, moved, to.ranks[x], to.ranks[y])
    }
  } by {
    graphs.choices_move(
      graph,
      events,
      crossing(from, to),
      crossing(to, from),
      builtin,
      from.ranks[x],
      from.ranks[y],
    )
  }

  pairs.same_pairs(
    from.spread(meaning.builtin_pairs(builtin, graph.choices)),
    to.spread(meaning.builtin_pairs(builtin, moved)),
  )
}

// A graph of the other placement that takes the same branches, and makes the same choices.
pub spec fn Layout.is_twin(
  self,
  placement: [Size],
  graph: Graph,
  other: [Size],
  twin: Graph,
) -> Bool {
  is_run_of(@menu.placed(other), twin.choices)
    and reached_in(@menu, other, twin.choices) == reached_in(@menu, placement, graph.choices)
    and choose_alike(
      graph.choices,
      @embedding_of(placement, graph.choices),
      twin.choices,
      @embedding_of(other, twin.choices),
    )
    and results.is_true(@menu.litmus.forbidden, twin.choices)
      == results.is_true(@menu.litmus.forbidden, graph.choices)
}

pub proof fn has_a_twin(layout: Layout, placement: [Size], graph: Graph, other: [Size]) {
  require layout.menu.is_filled_by(placement), layout.menu.is_filled_by(other)
  require is_run_of(layout.menu.placed(placement), graph.choices)
  claim any twin: Graph { layout.is_twin(placement, graph, other, twin) }

  menu = layout.menu
  reached = reached_in(menu, placement, graph.choices)
  from = layout.embedding(placement, reached)
  to = layout.embedding(other, reached)
  events = layout.events_in(other, layout.flags(other, reached), layout.events.size)
  run_is_embedded(layout, placement, graph.choices)
  placements_differ_in_fences(layout, placement, other, reached)
  accesses_match(layout, placement, graph.choices, from, other, events, to)

  twin = graph.moved(events, crossing(from, to), crossing(to, from))
  graphs.values_move(graph, events, crossing(from, to), crossing(to, from))
  prove every x, event in layout.events {
    if to.ranks[x] >= 0 and event.access is not :fence {
      value_seen(twin.choices, to.ranks[x]) == value_seen(graph.choices, from.ranks[x])
    }
  }

  prove every count in 0..menu.sites.size {
    walk(menu, other, twin.choices, count).registers
      == walk(menu, placement, graph.choices, count).registers
  } by {
    walks_alike(layout, placement, graph.choices, other, twin.choices, count)
  }

  prove reached_in(menu, other, twin.choices) == reached
  walks_alike(layout, placement, graph.choices, other, twin.choices, menu.sites.size)
  walk_is_the_run(menu, other, twin.choices, menu.sites.size)
  moving_keeps_choices(graph, from, events, to, :reads_from)
  moving_keeps_choices(graph, from, events, to, :write_order)
  graphs.results_move(graph, events, crossing(from, to), crossing(to, from), menu.litmus.forbidden)
}
