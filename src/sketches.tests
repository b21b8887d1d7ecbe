import random { Rng }
import ./model_parser
import ./placements { Placement }
import ./plain/rules { declarations, model_source }
import ./search
import ./testing/inputs { parse_both, phone }
import ./testing/samples { pick }
import ./testing/trials

// One that has few barriers is likelier to fail, and one that has many to show up a wrong family.
fn random_placement(edit rng: Rng, menu: Menu, family: [Bool]) -> Placement {
  var choices = List<List<Size>>.filled(menu.sites.size, [])
  for at, option in menu.options {
    if family[at] { choices[option.site].push(at) }
  }

  rarity = pick(edit rng, [1, 2, 6])
  var placement = Placement()
  for open in choices {
    placement.push(if rng.below(rarity) == 0 { pick(edit rng, open) } else { open[0] })
  }

  placement
}

test "every placement in a family fails as the one that it's around did" {
  set_time_limit(120s)
  var rng = random.new(each(1..=4)), offending_count = 0, graphless_count = 0
  for round in 0..300 {
    trial = trials.random_trial(edit rng, is_ring: round % 2 == 0)
    (litmus, model) = parse_both(trial.program.source(), model_source(trial.rules))
    menu = Menu.new(litmus, model)
    sketch = Sketch.of_all(menu)
    placement = random_placement(edit rng, menu, List.filled(menu.options.size, true))
    if search.find_offender(menu.test_for(placement), model) is some(graph) {
      family = sketch.narrowed_to(graph, placement)
          .family_around(placement, model, is_allowed: true)
        else panic("a sketch of one graph of one placement leaves nothing in doubt")
      offending_count += 1
      for _ in 0..20 {
        other = menu.test_for(random_placement(edit rng, menu, family))
        expect search.find_offender(other, model) is not none
      }
    }

    family = sketch.family_around(placement, model, is_allowed: false) else continue
    graphless_count += 1
    for _ in 0..20 {
      other = menu.test_for(random_placement(edit rng, menu, family))
      expect not search.allows_some_graph(other, model)
    }
  }

  expect offending_count >= 50 and graphless_count >= 10
}

// Two ways to write the same part of a relation, of which the first takes pairs away.
const spellings: List<(Text, Text)> = [
  (`(some \ id) & int`, `some & (po | po^-1)`),
  (`some \ ext`, `some & int`),
  (`some \ int`, `some & ext`),
  (`some \ po`, `some & (ext | id | po^-1)`),
  (`some \ (po^-1)?`, `some & (ext | po)`),
  (`some \ po*`, `some & (ext | po^-1)`),
  (`some \ (po+ | id & int)`, `some & (ext | po^-1)`),
  (`some \ (int \ po)`, `some & (ext | po)`),
  (`some ; (id \ [F])`, `some ; [M]`),
  (`some ; [F \ wmb] ; po`, `some ; [mb] ; po`),
]

// A family that's smaller than it need be gives no wrong answer, but has the placements that it
// leaves out tried one by one.
test "a family is as large when a model takes pairs away as when it lists those that are left" {
  set_time_limit(120s)
  (taking, listing) = spellings[each(0..spellings.size)]
  var rng = random.new(1), compared_count = 0
  for round in 0..150 {
    trial = trials.random_trial(edit rng, is_ring: round % 2 == 0)
    relation = trials.random_expression(edit rng, 2).source()
    rule = pick<Str>(edit rng, ["acyclic rf | co | fr |", "acyclic", "irreflexive", "empty"])
    start = "{declarations}let some = {relation}\n{rule}"
    (litmus, one) = parse_both(trial.program.source(), "{start} {taking} as rule")
    other = model_parser.parse("{start} {listing} as rule")
    menu = Menu.new(litmus, one)
    placement = random_placement(edit rng, menu, List.filled(menu.options.size, true))
    graph = search.find_offender(menu.test_for(placement), one) else continue
    sketch = Sketch.of_all(menu).narrowed_to(graph, placement)
    expect (start, sketch.family_around(placement, one, is_allowed: true))
      == (start, sketch.family_around(placement, other, is_allowed: true))
    compared_count += 1
  }

  expect compared_count >= 20
}

test "a family leaves out only the barriers that could stop its graph" {
  text = `
    shared data, flag
    thread writer { write data 1  write flag 1 }
    thread reader { ready = read flag  got = read data }
    forbid ready == 1 and got == 0
    `
  (litmus, model) = parse_both(text, phone)
  menu = Menu.new(litmus, model)
  bare = menu.cheapest_in(List.filled(menu.options.size, true)) else panic("there's a placement")
  graph = search.find_offender(menu.test_for(bare), model) else panic("nothing orders it")
  family = Sketch.of_all(menu).narrowed_to(graph, bare).family_around(bare, model, is_allowed: true)
    else panic("the graph is allowed")
  needed = menu.options_outside(family).map(at => menu.options[at])
  expect needed.map(option => (menu.sites[option.site].place, option.barrier else ""))
    == [(3, "acquire"), (4, "mb"), (4, "rmb")]
}
