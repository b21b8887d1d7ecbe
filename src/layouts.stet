// The events of all of a test's sites, in one list. Each graph of each placement has some of them.
import ./embeddings { Embedding, rank }
import ./events { Event }
import ./fillings
import ./graphs { Draft, Graph }
import ./litmus { Instruction }
import ./meaning
import ./models { Builtin }
import ./pairs
import ./paths
import ./placements { Menu }
import ./relation { Relation }
import ./results { final_value, value_seen }
import ./runs { Run, events_of, is_run_of }

part proofs/layouts

pub type Layout {
  pub readonly menu: read Menu,
  pub readonly events: List<Event>,
  // The site that each event comes from. An initial value has none.
  pub readonly owners: List<Size?>,
}
  claim are_owners(@owners, @events, @menu), are_laid_out(@events, @owners, @menu, @menu.sites.size)

pub fn Layout.new(menu: Menu) -> Layout {
  from menu
  claim result.menu == menu

  var all = paths.initial_events(menu.litmus)
  var owners = List<Size?>.filled(all.size, none)
  for site, instruction in menu.sites {
    invariant are_owners(owners, all, menu) and are_laid_out(all, owners, menu, site)

    added = paths.accesses_of(instruction.action).map(access => Event { instruction, access })
    owners.grow_by(added.size, site)
    all.append(added)
  }

  Layout { menu, events: all, owners }
}

// Follows the graph's run to see which sites it comes to, even in a branch that's empty in it.
pub fn Layout.reached_sites(self, placement: [Size], graph: Graph) -> List<Bool> {
  proved require @menu.is_filled_by(placement)
  claim result == reached_in(@menu, placement, graph.choices)

  var reached = List<Bool>(), registers = Map<Size, Int>()
  var event_count = @menu.litmus.locations.size
  for site, instruction in @menu.sites {
    invariant reached.size == site and every done in 0..site {
      reached[done] == walk(@menu, placement, graph.choices, done).reaches(@menu.sites[done])
    }

    invariant event_count == walk(@menu, placement, graph.choices, site).events.size
    invariant every register: Size {
      registers.get(register) == walk(@menu, placement, graph.choices, site).registers.get(register)
    }

    is_reached = instruction.guards.all(guard => {
      registers.get(guard.register) is some(value) and guard.comparison.accepts(value)
    })

    reached.push(is_reached)
    if not is_reached or @menu.is_left_out(site, placement) { continue }
    if instruction.action is :load(register, _) | :swap(register, _, _) {
      registers[register] = graph.choices.value_read(event_count) else panic("a read has a source")
    }

    event_count += paths.accesses_of(instruction.action).size
  }

  reached
}

// A relation on the events of a graph that comes to these sites, as one on all the events.
pub fn Layout.spread(self, relation: Relation, placement: [Size], reached: [Bool]) -> Relation {
  proved require @menu.is_filled_by(placement)
  proved require relation.size == @embedding(placement, reached).origins.size
  claim result.pairs() == @embedding(placement, reached).spread(relation.pairs())

  var ranks = List<Size?>(), count: Size = 0
  for at, owner in @owners {
    invariant ranks.size == at and count == rank(@flags(placement, reached), at)
    invariant every done in 0..at {
      (ranks[done] else -1) == @embedding(placement, reached).ranks[done]
    }

    if owner is some(site) and (not reached[site] or @menu.is_left_out(site, placement)) {
      ranks.push(none)
    } else {
      ranks.push(count)
      count += 1
    }
  }

  moved = Relation.of(ranks.size, (x, y) => {
    ranks[x] is some(a) and ranks[y] is some(b) and relation.has(a, b)
  })

  spec embedding = @embedding(placement, reached)
  prove every x in 0..ranks.size {
    every y in 0..ranks.size {
      moved.holds(x, y) == relation.pairs().has(embedding.ranks[x], embedding.ranks[y])
    }
  }

  proof pairs.same_pairs(moved.pairs(), embedding.spread(relation.pairs()))
  moved
}
