import ./graphs { Choice }
import ./litmus { Test }
import ./litmus_parser
import ./model_parser
import ./paths { Paths }
import ./testing/inputs { parse_both }

// A draft of the path that has the most events.
fn longest_draft(litmus: Test) -> Draft {
  var paths = Paths.new(litmus), events = List<Event>()
  while paths.next() is some(path) {
    if path.events.size > events.size { events = path.events }
  }

  Draft.new(events, litmus.locations.size)
}

// Events 0 and 1 are the initial x and y. Thread a has events 2 and 3, and thread b has 4 and 5.
fn sample_draft() -> Draft {
  litmus = litmus_parser.parse(`
    shared x, y
    thread a { write x 1  write y 1 }
    thread b { r = read y  s = read x }
    forbid r == 1
    `)
  var draft = longest_draft(litmus)
  draft.make(Choice { question: :next_write(0), store: 2 })
  draft.make(Choice { question: :next_write(1), store: 3 })
  draft.make(Choice { question: :source(4), store: 3 })
  draft.make(Choice { question: :source(5), store: 0 })
  draft
}

const barriers: Str = "fences mb, wmb  marks strong"

// Writes each pair as two digits.
fn pairs_in(expression: Str, draft: Draft) -> Text {
  model = model_parser.parse("{barriers}  empty {expression} as rule")
  var filter = Filter.new(model, draft)
  _ = filter.meets_rules(draft, true)
  value = filter.values[model.rules[0].step]
  var pairs = List<Text>()
  for from in 0..value.size {
    for to in 0..value.size {
      if value.has(from, to) { pairs.push("{from}{to}") }
    }
  }

  pairs.join(" ")
}

test "the built-in sets and relations hold the right pairs" {
  draft = sample_draft()
  expect pairs_in("R", draft) == "44 55"
  expect pairs_in("W", draft) == "00 11 22 33"
  expect pairs_in("IW", draft) == "00 11"
  expect pairs_in("po", draft) == "23 45"
  expect pairs_in(`loc \ id`, draft) == "02 05 13 14 20 25 31 34 41 43 50 52"
  expect pairs_in("int", draft) == "00 11 22 23 32 33 44 45 54 55"
  expect pairs_in("[IW] ; ext ; [W]", draft) == "01 02 03 10 12 13"
  expect pairs_in("rf", draft) == "05 34"
  expect pairs_in("co", draft) == "02 13"
  expect pairs_in("fr", draft) == "52"
  expect pairs_in("rfi | coi | fri | po-loc", draft) == ""
  expect pairs_in("[W] ; (po | rfe)+", draft) == "05 23 24 25 34 35"
}

fn allows(model: Model, draft: Draft) -> Bool {
  var filter = Filter.new(model, draft)
  filter.meets_rules(draft, true)
}

test "a graph is allowed only if it meets every rule" {
  draft = sample_draft()
  expect allows(model_parser.parse(""), draft)
  expect allows(model_parser.parse("irreflexive po | rf | fr as a  empty rfi as b"), draft)
  expect not allows(model_parser.parse("empty rfi as a  acyclic po | rf | fr as b"), draft)
  expect not allows(model_parser.parse("irreflexive po ; rf ; po ; fr as a"), draft)
  expect not allows(model_parser.parse("empty R as a"), draft)
}

test "a barrier's name is the set of the events that have it" {
  (litmus, _) = parse_both(
    `shared x thread t { write.strong x 1  fence mb  fence wmb  r = read.strong x } forbid r == 1`,
    barriers,
  )
  draft = longest_draft(litmus)
  expect pairs_in("F", draft) == "22 33"
  expect pairs_in("strong", draft) == "11 44"
  expect pairs_in("po ; [wmb] ; po", draft) == "14 24"
  expect pairs_in("[F] ; loc", draft) == ""
}

test "a swap is a read and a write, which both have its mark and its dependencies" {
  (litmus, _) = parse_both(
    `shared x thread t { r = swap x 1  s = swap.strong x 2 after r  write x 3 after s } forbid r == 1`,
    barriers,
  )
  draft = longest_draft(litmus)
  expect pairs_in("rmw", draft) == "12 34"
  expect pairs_in("strong", draft) == "33 44"
  expect pairs_in("dep", draft) == "13 14 35"
}

test "a read controls only what's inside the branches that test it" {
  litmus = litmus_parser.parse(`
    shared x
    thread t {
      r = read x
      if r == 1 { write x 1 } else { s = read x  if s == 0 { write x 2 } }
      write x 3
    }
    forbid r == 1
    `)
  expect pairs_in("ctrl", longest_draft(litmus)) == "12 13 23"
}

test "a draft is dropped early only for a rule that more choices can't mend" {
  var draft = sample_draft()
  draft.undo(Choice { question: :source(5), store: 0 })
  hopeless = model_parser.parse("empty rf as reads-nothing")
  var strict = Filter.new(hopeless, draft)
  expect not strict.could_allow(draft)

  mendable = model_parser.parse(`empty [R] \ (rf^-1 ; rf) as reads-something`)
  var patient = Filter.new(mendable, draft)
  expect patient.could_allow(draft) and not allows(mendable, draft)
}
