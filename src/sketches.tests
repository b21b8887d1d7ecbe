import random { Rng }
import ./litmus_parser
import ./model_parser
import ./placements { Placement }
import ./reference
import ./samples { pick }
import ./search

// One that has few barriers is likelier to fail, and one that has many to show up a wrong family.
fn random_placement(edit rng: Rng, menu: Menu, family: [Bool]) -> Placement {
  var choices = List<List<Size>>.filled(menu.sites.size, [])
  for at, option in menu.options {
    if family[at] { choices[option.site].push(at) }
  }

  rarity = pick(edit rng, [1, 2, 6])
  var placement = Placement()
  for open in choices {
    placement.push(if rng.below(rarity) == 0 { pick(edit rng, open) } else { open[0] })
  }

  placement
}

test "every placement in a family fails as the one that it's around did" {
  set_time_limit(120s)
  var rng = random.new(each(1..=4)), offending_count = 0, graphless_count = 0
  for round in 0..300 {
    trial = reference.random_trial(edit rng, is_ring: round % 2 == 0)
    model = model_parser.parse(reference.model_source(trial.rules))
    litmus = litmus_parser.parse(trial.program.source(), model.vocabulary)
    menu = Menu.new(litmus, model)
    sketch = Sketch.of_all(menu)
    placement = random_placement(edit rng, menu, List.filled(menu.options.size, true))
    if search.find_offender(menu.test_for(placement), model) is some(graph) {
      family = sketch.narrowed_to(graph, placement)
          .family_around(placement, model, is_allowed: true)
        else panic("a sketch of one graph of one placement leaves nothing in doubt")
      offending_count += 1
      for _ in 0..20 {
        other = menu.test_for(random_placement(edit rng, menu, family))
        expect search.find_offender(other, model) is not none
      }
    }

    family = sketch.family_around(placement, model, is_allowed: false) else continue
    graphless_count += 1
    for _ in 0..20 {
      other = menu.test_for(random_placement(edit rng, menu, family))
      expect not search.allows_some_graph(other, model)
    }
  }

  expect offending_count >= 50 and graphless_count >= 10
}

const phone: Str = embed "../models/phone.model"

test "a family leaves out only the barriers that could stop its graph" {
  model = model_parser.parse(phone)
  litmus = litmus_parser.parse(`
    shared data, flag
    thread writer { write data 1  write flag 1 }
    thread reader { ready = read flag  got = read data }
    forbid ready == 1 and got == 0
    `)
  menu = Menu.new(litmus, model)
  bare = menu.cheapest_in(List.filled(menu.options.size, true)) else panic("there's a placement")
  graph = search.find_offender(menu.test_for(bare), model) else panic("nothing orders it")
  family = Sketch.of_all(menu).narrowed_to(graph, bare).family_around(bare, model, is_allowed: true)
    else panic("the graph is allowed")
  needed = menu.options_outside(family).map(at => menu.options[at])
  expect needed.map(option => (menu.sites[option.site].place, option.barrier else ""))
    == [(3, "acquire"), (4, "mb"), (4, "rmb")]
}
