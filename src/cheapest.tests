// Compares the search with a plain version, which writes barriers into a test's text in every way
// that it can, and checks each result in full.
import random { Rng }
import ./litmus_parser
import ./reference { PlainRule }
import ./report
import ./samples { Program, pick }
import ./testing/inputs { parse_both }

data Kind { name: Text, cost: Int }

// The barriers that a model declares.
data Stock { fences: List<Kind>, marks: List<Kind> }

fn Stock.declarations(self) -> Text {
  var text = ""
  for kind in @fences { text += "fences {kind.name} = {kind.cost}\n" }
  for kind in @marks { text += "marks {kind.name} = {kind.cost}\n" }
  for name in ["mb", "wmb", "acquire", "release"] {
    if not (@fences + @marks).any(kind => kind.name == name) { text += "let {name} = R & W\n" }
  }

  text
}

fn on_one_line(text: Str) -> Text { text.words().list().join(" ") }

// The program without its barriers, with `@` wherever a fence may go, and `%` wherever a mark may.
fn blanks_in(program: Program) -> Text {
  var text = program.bare().source().replace("\n", " @ ")
  text = on_one_line(text.replace("\{", "\{ @").replace("}", "} @"))
  while text.contains("@ @") { text = text.replace("@ @", "@") }
  for word in ["else", "thread", "forbid"] { text = text.replace("@ {word}", word) }
  for word in ["read", "write", "swap"] { text = text.replace(" {word} ", " {word}% ") }
  text
}

// Each way to fill in the blanks for no more than `budget`, with its cost.
fn Stock.fillings(self, blanks: Str, budget: Int) -> List<(Text, Int)> {
  var texts: List<(Text, Int)> = [("", 0)]
  for byte in blanks.bytes {
    if byte == '@' {
      for kind in @fences {
        texts += texts.map(((text, cost)) => ("{text} fence {kind.name}", cost + kind.cost))
      }
    } else if byte == '%' {
      texts += @marks.flat_map(kind => {
        texts.map(((text, cost)) => ("{text}.{kind.name}", cost + kind.cost))
      })
    } else {
      for edit filling in texts { filling.0.push_char(Char(byte)) }
    }

    texts.retain(((_, cost)) => cost <= budget)
  }

  texts.map(((text, cost)) => (on_one_line(text), cost))
}

// Returns the cheapest placement's cost, if one works.
fn compare_with_plain(blanks: Str, stock: Stock, rules: [PlainRule]) -> Int? {
  model_text = reference.model_source(rules, stock.declarations())
  inputs = "{blanks}\n{model_text}"
  (litmus, model) = parse_both(blanks.replace("@", "").replace("%", ""), model_text)
  found = find(litmus, model)
    .map(placed => (on_one_line(placed.source()), placements.cost_of(placed, model)))
  working = stock.fillings(blanks, found?.1 else Int.max_value()).filter(((text, _)) => {
    report.check(litmus_parser.parse(text, model.vocabulary), model).conclusion == :passed
  })

  least = working.map(((_, cost)) => cost).min()
  expect (inputs, found?.1) == (inputs, least)
  answer = try found
  expect (inputs, working.has(answer)) == (inputs, true)
  expect find(litmus, model, limit: answer.1) is none
  expect find(litmus, model, limit: answer.1 + 1) is not none
  least
}

fn random_kinds(edit rng: Rng, names: [Str]) -> List<Kind> {
  var kinds = List<Kind>()
  for name in names {
    kinds.push(Kind { name, cost: pick(edit rng, [1, 1, 2, 3, 5, 1_000_000]) })
  }

  rng.shuffle(edit kinds)
  kinds
}

// As many kinds of barrier as leave few enough placements to try them all.
fn small_stock(edit rng: Rng, blanks: Str) -> Stock {
  var stock = Stock {
    fences: random_kinds(edit rng, ["mb", "wmb"]),
    marks: random_kinds(edit rng, ["acquire", "release"]),
  }

  while F64(1 << stock.fences.size).powi(blanks.count("@"))
        * F64(1 + stock.marks.size).powi(blanks.count("%"))
      > 1100.0 {
    _ = if rng.below(2) == 0 { stock.fences.pop() } else { stock.marks.pop() }
  }

  stock
}

test "the cheapest placement is that of the plain version, under invented models" {
  set_time_limit(120s)
  var rng = random.new(each(1..=4)), costs = List<Int?>()
  for round in 0..150 {
    trial = reference.random_trial(edit rng, is_ring: round >= 50)
    blanks = blanks_in(trial.program)
    costs.push(compare_with_plain(blanks, small_stock(edit rng, blanks), trial.rules))
  }

  expect costs.count(cost => cost is none) >= 20
  expect costs.count(cost => cost is some(paid) and paid > 0) >= 20
}
