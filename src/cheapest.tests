// Compares the search with checking, in full, each placement that the plain version lists.
import random { Rng }
import ./litmus_parser
import ./plain/blanks { Kind, Stock, blanks_in, on_one_line }
import ./plain/rules { PlainRule, model_source }
import ./report
import ./testing/inputs { parse_both }
import ./testing/samples { pick }
import ./testing/trials

// Returns the cheapest placement's cost, if one works.
fn compare_with_plain(blanks: Str, stock: Stock, rules: [PlainRule]) -> Int? {
  model_text = model_source(rules, stock.declarations())
  inputs = "{blanks}\n{model_text}"
  (litmus, model) = parse_both(blanks.replace("@", "").replace("%", ""), model_text)
  found = find(litmus, model)
    .map(placed => (on_one_line(placed.source()), placements.cost_of(placed, model)))
  working = stock.fillings(blanks, found?.1 else Int.max_value()).filter(((text, _)) => {
    report.check(litmus_parser.parse(text, model.vocabulary), model).conclusion == :passed
  })

  least = working.map(((_, cost)) => cost).min()
  expect (inputs, found?.1) == (inputs, least)
  answer = try found
  expect (inputs, working.has(answer)) == (inputs, true)
  expect find(litmus, model, limit: answer.1) is none
  expect find(litmus, model, limit: answer.1 + 1) is not none
  least
}

fn random_kinds(edit rng: Rng, names: [Str]) -> List<Kind> {
  var kinds = List<Kind>()
  for name in names {
    kinds.push(Kind { name, cost: pick(edit rng, [1, 1, 2, 3, 5, 1_000_000]) })
  }

  rng.shuffle(edit kinds)
  kinds
}

// As many kinds of barrier as leave few enough placements to try them all.
fn small_stock(edit rng: Rng, blanks: Str) -> Stock {
  var stock = Stock {
    fences: random_kinds(edit rng, ["mb", "wmb"]),
    marks: random_kinds(edit rng, ["acquire", "release"]),
  }

  while F64(1 << stock.fences.size).powi(blanks.count("@"))
        * F64(1 + stock.marks.size).powi(blanks.count("%"))
      > 1100.0 {
    _ = if rng.below(2) == 0 { stock.fences.pop() } else { stock.marks.pop() }
  }

  stock
}

test "the cheapest placement is that of the plain version, under invented models" {
  set_time_limit(120s)
  var rng = random.new(each(1..=4)), costs = List<Int?>()
  for round in 0..150 {
    trial = trials.random_trial(edit rng, is_ring: round >= 50)
    blanks = blanks_in(trial.program)
    costs.push(compare_with_plain(blanks, small_stock(edit rng, blanks), trial.rules))
  }

  expect costs.count(cost => cost is none) >= 20
  expect costs.count(cost => cost is some(paid) and paid > 0) >= 20
}
