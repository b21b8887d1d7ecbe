import ./testing/inputs { parse_both }

fn explore_text(text: Str, model_text: Str = "") -> Findings {
  (litmus, model) = parse_both(text, model_text)
  explore(litmus, model)
}

// The outcomes are sorted, since they may be found in any order.
fn counts_for(text: Str, model: Str = "") -> List<(Outcome, Int)> {
  counts = explore_text(text, model).outcomes.map((outcome, tally) => (outcome, tally.graph_count))
  counts.sorted_by(((outcome, _)) => outcome.map(value => value else -1))
}

test "a read may see the initial value or any write to its location" {
  counts = counts_for(`
    shared x = 7, y
    thread a { write y 5  r = read x  write x 1 }
    forbid r == 1
    `)
  expect counts == [([1], 1), ([7], 1)]
}

test "writes reach memory in every order, after the initial value" {
  counts = counts_for(`
    shared x
    thread a { write x 1  write x 2 }
    thread b { write x 2 }
    forbid x == 0
    `)
  expect counts == [([1], 2), ([2], 4)]
}

test "the graphs that give the forbidden result are kept" {
  findings = explore_text(`
    shared x
    thread a { write x 1 }
    thread b { r = read x  s = read x }
    forbid r == 1 and s == 0
    `)
  expect findings.outcomes.size == 4
  expect findings.offenders.map(graph => graph.choices.sources) == [[none, none, 1, 0]]
}

expect counts_for("shared x = 3 forbid x == 3") == [([3], 1)]

test "the model filters the candidates" {
  text = `
    shared x
    thread a { write x 1  r = read x  write x 2 }
    forbid x == 1
    `
  expect counts_for(text).size == 6
  expect counts_for(text, "acyclic po-loc | rf | co | fr as coherence") == [([1, 2], 1)]
}

test "a branch runs only if its read saw a value that leads there" {
  text = `
    shared x, y
    thread a { write x 1  write x 2 }
    thread b { r = read x  if r == 1 { s = read y } else { write y 5 } }
    forbid s != 0 or y == 9
    `
  expect counts_for(text) == [([0, none, 5], 2), ([1, 0, 0], 2), ([2, none, 5], 2)]

  // A register that was never read is neither equal nor unequal to anything.
  expect explore_text(text).offenders.is_empty()
}

test "writes that justify each other are candidates, and it's up to the model to reject them" {
  text = `
    shared x, y
    thread a { r = read x  if r == 1 { write y 1 } }
    thread b { s = read y  if s == 1 { write x 1 } }
    forbid r == 1
    `
  expect counts_for(text) == [([0, 0], 1), ([1, 1], 1)]
  expect counts_for(text, "acyclic ctrl | rf as no-thin-air") == [([0, 0], 1)]
}

test "a barrier runs only if the model allows a graph that takes its branch" {
  text = `
    shared x
    thread a { write.m x 1
      r = read x
      if r == 0 { fence f }
      if r == 1 { fence f } else {
        s = swap.m x 2 }
      if r == 3 { fence f } }
    forbid r == 0
    `
  (rules, lines) = each(
    ("", "2 4 5 6"),
    ("acyclic po-loc | rf | co | fr as coherence", "2 5"),
    ("empty W as nothing", ""),
  )
  running = explore_text(text, "fences f  marks m  {rules}").running_barriers
  expect running.map(instruction => "{instruction.line}").sorted().join(" ") == lines
}
