// Reads the printed report back, as its user would, and compares every line and every picture with
// what the plain version finds.
import random
import ./drawing
import ./reference { Answer, Ending, Fingerprint, PlainRule, Trial, plain_answer }
import ./report
import ./samples { Check, Fork, Formula, Program, line_of, location_names, operation_on }
import ./testing/inputs { parse_both, report_for }

// `rows` has the headings and the events. An arrow is its kind, and the events that it joins.
data Picture { rows: List<Text>, arrows: List<(Text, Size, Size)> }

// `lines` has all that isn't a picture or the key to the arrows.
data Printed { lines: List<Text> = [], pictures: List<Picture> = [] }

fn squeezed(line: Str) -> Text { line.words().list().join(" ") }

// Follows one column from its ● to its point. There mustn't be a gap, or anything else in it.
fn read_arrow(kind: Str, rows: [Str], column: Size) -> (Text, Size, Size) {
  symbols = rows.map(row => row.char_list().get(column) else ' ')
  drawn = symbols.map(symbol => if symbol == '·' { " " } else { "{symbol}" }).join("").trim()
  shaft = "│".repeat(drawn.char_count() - 2)
  expect drawn == "●{shaft}▼" or drawn == "▲{shaft}●"
  from = symbols.find('●') else panic("it has no start")
  to = symbols.find_where(symbol => symbol is '▼' | '▲') else panic("it has no point")
  (kind, event_in(rows[from]), event_in(rows[to]))
}

fn event_in(row: Str) -> Size {
  number = row.words().first()?.strip_prefix("e")?.to_int() else panic("not an event: {row}")
  number - 1
}

const strokes: List<Char> = ['·', '│', '●', '▼', '▲']

fn read_picture(header: Str, rows: [Str]) -> Picture {
  var arrows = List<(Text, Size, Size)>()
  for column in 1..header.size {
    if header[column - 1] == ' ' and header[column] != ' ' {
      arrows.push(read_arrow(header[column..column + 2], rows, column))
    }
  }

  labels = rows.map(row => row.char_list().filter(c => not strokes.has(c)).map(c => "{c}").join(""))
  Picture { rows: labels.map(label => squeezed(label)), arrows: arrows.sorted() }
}

fn read_report(text: Str) -> Printed {
  without_key = text.replace(drawing.legend, "")
  lines = without_key.lines()
  var printed = Printed {}, at = 0
  while lines.get(at) is some(line) {
    at += 1
    if line.is_empty() { continue }
    printed.lines.push(squeezed(line))
    if not line.starts_with("Offending graph") and not line.starts_with("Without") { continue }
    rows = lines[at + 1..]
    count = rows.find("") else rows.size
    printed.pictures.push(read_picture(lines[at], rows[..count]))
    at += 1 + count
  }

  printed
}

data Write { location: Size, value: Int, rank: Size }

// What each of a graph's events writes, if anything. A swap's read has the same line as its write.
fn writes_in(program: Program, graph: Fingerprint) -> List<Write?> {
  List<Write?>.filled_by(graph.size, n => {
    (line, rank) = graph[n]
    if line == 0 {
      return Write { location: n, value: program.initial[n], rank }
    }

    operation = program.operations[operation_on(line)]
    if operation.kind != :store and graph[n - 1].0 != line { return none }
    Write { location: operation.location, value: operation.value, rank }
  })
}

fn next_write(writes: [Write?], n: Size) -> Size? {
  earlier = try writes[n]
  writes.find_where(
    later => later?.location == earlier.location and later?.rank == earlier.rank + 1
  )
}

// How one of the plain version's graphs should look.
fn picture_of(program: Program, graph: Fingerprint) -> Picture {
  writes = writes_in(program, graph)
  var rows: List<Text> = ["initially"], arrows = List<(Text, Size, Size)>(), thread: Size? = none
  for n, (line, source) in graph {
    if next_write(writes, n) is some(next) { arrows.push(("co", n, next)) }
    if line == 0 {
      rows.push("e{n + 1} {location_names[n]} = {program.initial[n]}")
      continue
    }

    operation = program.operations[operation_on(line)]
    if operation.thread != thread { rows.push("thread t{operation.thread}") }
    thread = operation.thread
    if graph[n - 1].0 == line {
      rows.push("e{n + 1} and the swap's write")
      continue
    }

    guards =
      operation.branches.map(branch => "if r{branch.register} {branch.taken_if().source()}: ")
    var row = "e{n + 1} {guards.join("")}{operation.source(operation_on(line))}"
    if operation.reads() {
      seen = writes[source] else panic("a read sees a write")
      row += ", sees {seen.value}"
      arrows.push(("rf", source, n))
      if next_write(writes, source) is some(next) { arrows.push(("fr", n, next)) }
    }

    rows.push(row)
  }

  Picture { rows, arrows: arrows.sorted() }
}

fn outcome_lines(program: Program, answer: Answer) -> List<Text> {
  if answer.counts.is_empty() {
    return ["Warning: the model allows no graph at all, so it excludes every result."]
  }

  var names = List<Text>()
  for at, operation in program.operations {
    if operation.reads() { names.push("r{at}") }
  }

  for location, name in location_names {
    if program.forbidden.names(location) { names.push(name) }
  }

  var lines: List<Text> = ["Allowed outcomes: {answer.counts.size}", "{names.join(" ")} (graphs)"]
  for outcome in answer.counts.keys().sorted_by(outcome => outcome.map(value => value else -9)) {
    values = outcome.map(value => if value is some(number) { "{number}" } else { "-" })
    flag = if answer.forbidden.has(outcome) { " <- forbidden" } else { "" }
    lines.push("{values.join(" ")} {answer.counts[outcome]}{flag}")
  }

  lines
}

// Whether the location's initial value, or any value that's written there, passes the check.
fn can_pass(program: Program, location: Size, check: Check) -> Bool {
  check.passes(program.initial[location]) or program.operations.any(operation => {
    operation.writes() and operation.location == location and check.passes(operation.value)
  })
}

fn formula_warnings(program: Program, formula: Formula) -> List<Text> {
  (location, check) = match formula {
    :on_register(register, check) => (program.operations[register].location, check)
    :on_location(location, check) => (location, check)
    :both(left, right) | :either(left, right) => {
      return formula_warnings(program, left) + formula_warnings(program, right)
    }
  }

  if can_pass(program, location, check) { return [] }
  ["Warning: {formula.source()} is never true, since no write gives it such a value."]
}

// `around` has every part that contains the formula, outermost first.
fn alternative_warnings(
  program: Program,
  formula: Formula,
  around: [Formula],
  endings: [Ending],
) -> List<Text> {
  parts = around + [formula]
  is_alternative = around.last() is some(:either(_, _)) and formula is not :either(_, _)
  if is_alternative and not can_all_be_true(parts, endings) {
    if not formula_warnings(program, formula).is_empty() { return [] }
    return ["Warning: {formula.source()} can never give the forbidden result."]
  }

  :both(left, right) | :either(left, right) = formula else return []
  alternative_warnings(program, left, parts, endings)
    + alternative_warnings(program, right, parts, endings)
}

fn can_all_be_true(parts: [Formula], endings: [Ending]) -> Bool {
  endings.any(ending => parts.all(part => part.is_true(ending.registers, ending.memory)))
}

fn fork_warning(program: Program, fork: Fork, endings: [Ending]) -> Text? {
  sides = [true, false].map(is_equal => Check { ..fork.check, is_equal })
  location = program.operations[fork.register].location
  if sides.first_where(side => not can_pass(program, location, side)) is some(side) {
    cause = "no write makes r{fork.register} {side.source()} true"
    return "Warning: an 'if' always goes the same way, since {cause}."
  }

  reaching = endings.filter(ending => {
    fork.outer.all(branch => branch.taken_if().passes(ending.registers[branch.register]))
  })

  [unused] = sides.filter(
    side => not reaching.any(each => side.passes(each.registers[fork.register]))
  ) else return none
  cause = "r{fork.register} {unused.source()} is never true there"
  "Warning: the 'if' on line {fork.line} always goes the same way, since {cause}."
}

// Wherever a program compares a value, its user is told if that shuts out a result or a branch
// under every model.
fn warning_lines(program: Program) -> List<Text> {
  endings = reference.plain_endings(program)
  var lines = formula_warnings(program, program.forbidden)
  if can_all_be_true([program.forbidden], endings) {
    for line in alternative_warnings(program, program.forbidden, [], endings) {
      lines.push_unique(line)
    }
  }

  for fork in program.forks() {
    if fork_warning(program, fork, endings) is some(line) { lines.push_unique(line) }
  }

  lines
}

// What should be printed. Each picture may be any one of its `choices`.
data Wanted { lines: List<Text>, choices: List<List<Picture>> = [] }

fn Wanted.add_offenders(edit self, program: Program, answer: Answer, draws_all: Bool) {
  total = answer.offenders.size
  pictures = answer.offenders.map(graph => picture_of(program, graph))
  hint = if total > 1 and not draws_all { " (--all draws the others)" } else { "" }
  for number in 1..=if draws_all { total } else { 1 } {
    @lines.push("Offending graph {number} of {total}{hint}:")
    @choices.push(pictures)
  }

  if not program.barriers().is_empty() {
    @lines.push("The barriers aren't judged, since all of them together aren't enough.")
  }
}

// The graphs that offend once the barriers of these operations are gone.
fn offenders_without(trial: Trial, removed: [Size]) -> List<Picture> {
  weaker = trial.program.without_barriers(removed)
  plain_answer(weaker, trial.rules).offenders.map(graph => picture_of(weaker, graph))
}

fn Wanted.add_verdicts(edit self, trial: Trial, answer: Answer) {
  operations = trial.program.operations
  barriers = trial.program.barriers()
  @lines.push("Barriers, each removed alone:")
  var spare = List<Size>(), titles = List<Text>()
  for index, at in barriers {
    pictures = offenders_without(trial, [at])
    verdict = if pictures.is_empty() { "unnecessary" } else { "necessary" }
    place = "line {line_of(at)}, in thread t{operations[at].thread}"
    ending = if answer.running_barriers.has(at) { "" } else { ", never runs" }
    @lines.push("{index + 1} {verdict} {operations[at].source(at)} {place}{ending}")
    if pictures.is_empty() {
      spare.push(index)
    } else {
      titles.push("Without barrier {index + 1}, the model allows this graph:")
      @choices.push(pictures)
    }
  }

  if spare.size > 1 { @add_advice(trial, barriers, spare) }
  @lines.append(titles)
}

// `spare` has positions in `barriers`.
fn Wanted.add_advice(edit self, trial: Trial, barriers: [Size], spare: [Size]) {
  var going = List<Size>()
  for index in reverse spare {
    more = [index] + going
    if offenders_without(trial, more.map(each => barriers[each])).is_empty() { going = more }
  }

  if going == spare {
    return @lines.push("The unnecessary barriers can all go at once.")
  }

  noun = if going.size == 1 { "barrier" } else { "barriers" }
  numbers = going.map(index => "{index + 1}").join(", ")
  @lines.push("Careful: an unnecessary barrier may be needed once another is gone.")
  @lines.push("The result is still excluded if you remove {noun} {numbers} and keep the rest.")
}

fn compare_report(trial: Trial, draws_all: Bool) -> Printed {
  Trial { program, rules } = trial
  (litmus, model) = parse_both(program.source(), reference.model_source(rules))
  checked = report.check(litmus, model, draws_all)
  shown = "{program.source()}\n{reference.model_source(rules)}\n{checked.text}"
  answer = plain_answer(program, rules)
  is_excluded = answer.offenders.is_empty()
  is_impossible = plain_answer(program, []).offenders.is_empty()
  checks_nothing = is_impossible or answer.counts.is_empty()
  expect (shown, checked.conclusion != :allowed) == (shown, is_excluded)
  expect (shown, checked.conclusion.checks_nothing()) == (shown, checks_nothing)

  var wanted = Wanted { lines: outcome_lines(program, answer) }
  verdict = if is_excluded { "EXCLUDED" } else { "ALLOWED" }
  wanted.lines.push("The forbidden result is {verdict}: {program.forbidden.source()}")
  wanted.lines.append(warning_lines(program))
  if is_impossible {
    wanted.lines.push(
      "Warning: no graph of this test gives the forbidden result, whatever the model."
    )
  }

  if not is_excluded {
    wanted.add_offenders(program, answer, draws_all)
  } else if program.barriers().is_empty() {
    wanted.lines.push("The test has no barriers.")
  } else if checks_nothing {
    wanted.lines.push("The barriers aren't judged, since this run checks nothing.")
  } else {
    wanted.add_verdicts(trial, answer)
  }

  printed = read_report(checked.text)
  expect (shown, printed.lines) == (shown, wanted.lines)
  for at, picture in printed.pictures {
    expect (shown, at, wanted.choices[at].has(picture)) == (shown, at, true)
  }

  if draws_all and not is_excluded { expect Set.of(printed.pictures) == Set.of(wanted.choices[0]) }
  printed
}

test "each printed outcome, verdict and picture is one that the plain version gives" {
  set_time_limit(120s)
  var rng = random.new(each(5..=8)), lines = List<Text>(), pictures = List<Picture>()
  for round in 0..400 {
    trial = reference.random_trial(edit rng, is_ring: round % 2 == 0)
    printed = compare_report(trial, draws_all: round % 3 == 0)
    lines.append(printed.lines)
    pictures.append(printed.pictures)
  }

  // Each part of a report came up.
  for start in [
    "Offending graph 2 ",
    "Without barrier 1",
    "Without barrier 3",
    "Careful",
    "The unn",
    "Warning: r",
    "Warning: an 'if'",
    "Warning: no graph",
    "Warning: the model",
    "The test has no",
    "The barriers aren't judged, since this run",
  ] {
    expect (start, lines.any(line => line.starts_with(start))) == (start, true)
  }

  for part in ["the swap's write", ": if r", " after r", "fence wmb", "sees -1"] {
    is_drawn = pictures.any(picture => picture.rows.any(row => row.contains(part)))
    expect (part, is_drawn) == (part, true)
  }
}

test "the barriers that are said never to run are those of the plain version" {
  set_time_limit(120s)
  var rng = random.new(9), rows = List<Text>()
  for _ in 0..800 {
    rules: List<PlainRule> = [reference.random_ordering(edit rng)]
    trial = Trial { program: samples.random_handshake(edit rng), rules }
    printed = compare_report(trial, draws_all: false)
    rows.append(printed.lines.filter(line => line.ends_with(", never runs")))
  }

  // Fences, marks and both verdicts came up.
  for part in ["fence ", "write.", " necessary", " unnecessary"] {
    expect (part, rows.count(row => row.contains(part)) >= 10) == (part, true)
  }
}

// The other warnings are about a run that checks nothing.
fn warnings_of_slips(printed: Str) -> List<Text> {
  read_report(printed).lines.filter(line => {
    line.starts_with("Warning")
      and not line.starts_with("Warning: the model allows")
      and not line.starts_with("Warning: no graph")
  })
}

test "a test gets the plain version's warnings, whatever its barriers, its model and the options" {
  set_time_limit(120s)
  var rng = random.new(each(1..=2)), lines = List<Text>()
  for _ in 0..300 {
    trial = reference.random_trial(edit rng, is_ring: false)
    program = samples.random_branches(edit rng)
    wanted = warning_lines(program)
    for text in [program.source(), program.bare().source()] {
      printed = report_for(text, reference.model_source(trial.rules))
      expect (text, warnings_of_slips(printed)) == (text, wanted)
    }

    // With no barriers to place, the answer comes at once.
    (bare, model) = parse_both(program.bare().source(), "acyclic po | rf | co | fr as sequential")
    expect warnings_of_slips(report.check_cheapest(bare, model).text) == wanted
    lines.append(wanted)
  }

  for part in ["no write gives", "no write makes", "never true there", "can never give"] {
    expect (part, lines.count(line => line.contains(part)) >= 30) == (part, true)
  }
}
