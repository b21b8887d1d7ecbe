import ./litmus_parser

fn counts_for(text: Str) -> List<(Outcome, Int)> {
  explore(litmus_parser.parse(text)).outcomes.map((outcome, tally) => (outcome, tally.graph_count))
}

test "a read may see the initial value or any write to its location" {
  counts = counts_for(`
    shared x = 7, y
    thread a { write y 5  r = read x  write x 1 }
    forbid r == 1
    `)
  expect counts == [([7], 1), ([1], 1)]
}

test "writes reach memory in every order, after the initial value" {
  counts = counts_for(`
    shared x
    thread a { write x 1  write x 2 }
    thread b { write x 2 }
    forbid x == 0
    `)
  expect counts == [([2], 4), ([1], 2)]
}

test "the graphs that give the forbidden result are kept" {
  findings = explore(litmus_parser.parse(`
    shared x
    thread a { write x 1 }
    thread b { r = read x  s = read x }
    forbid r == 1 and s == 0
    `))
  expect findings.outcomes.size == 4
  expect findings.offenders.map(graph => graph.choices.sources) == [[none, none, 1, 0]]
}

expect counts_for("shared x = 3 forbid x == 3") == [([3], 1)]
