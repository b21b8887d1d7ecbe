// The report that a program should get: its lines, with single spaces, and its pictures.
import ./answers { Answer, Fingerprint, plain_answer }
import ./programs { Program, line_of, location_names, operation_on }
import ./rules { PlainRule }
import ./warnings { warning_lines }

// `rows` has the headings and the events. An arrow is its kind, and the events that it joins.
pub data Picture { rows: List<Text>, arrows: List<(Text, Size, Size)> }

data Write { location: Size, value: Int, rank: Size }

// What each of a graph's events writes, if anything. A swap's read has the same line as its write.
fn writes_in(program: Program, graph: Fingerprint) -> List<Write?> {
  List<Write?>.filled_by(graph.size, n => {
    (line, rank) = graph[n]
    if line == 0 {
      return Write { location: n, value: program.initial[n], rank }
    }

    operation = program.operations[operation_on(line)]
    if operation.kind != :store and graph[n - 1].0 != line { return none }
    Write { location: operation.location, value: operation.value, rank }
  })
}

fn next_write(writes: [Write?], n: Size) -> Size? {
  earlier = try writes[n]
  writes.find_where(
    later => later?.location == earlier.location and later?.rank == earlier.rank + 1
  )
}

// How one of the plain version's graphs should look.
fn picture_of(program: Program, graph: Fingerprint) -> Picture {
  writes = writes_in(program, graph)
  var rows: List<Text> = ["initially"], arrows = List<(Text, Size, Size)>(), thread: Size? = none
  for n, (line, source) in graph {
    if next_write(writes, n) is some(next) { arrows.push(("co", n, next)) }
    if line == 0 {
      rows.push("e{n + 1} {location_names[n]} = {program.initial[n]}")
      continue
    }

    operation = program.operations[operation_on(line)]
    if operation.thread != thread { rows.push("thread t{operation.thread}") }
    thread = operation.thread
    if graph[n - 1].0 == line {
      rows.push("e{n + 1} and the swap's write")
      continue
    }

    guards =
      operation.branches.map(branch => "if r{branch.register} {branch.taken_if().source()}: ")
    var row = "e{n + 1} {guards.join("")}{operation.source(operation_on(line))}"
    if operation.reads() {
      seen = writes[source] else panic("a read sees a write")
      row += ", sees {seen.value}"
      arrows.push(("rf", source, n))
      if next_write(writes, source) is some(next) { arrows.push(("fr", n, next)) }
    }

    rows.push(row)
  }

  Picture { rows, arrows: arrows.sorted() }
}

fn outcome_lines(program: Program, answer: Answer) -> List<Text> {
  if answer.counts.is_empty() {
    return ["Warning: the model allows no graph at all, so it excludes every result."]
  }

  var names = List<Text>()
  for at, operation in program.operations {
    if operation.reads() { names.push("r{at}") }
  }

  for location, name in location_names {
    if program.forbidden.names(location) { names.push(name) }
  }

  var lines: List<Text> = ["Allowed outcomes: {answer.counts.size}", "{names.join(" ")} (graphs)"]
  for outcome in answer.counts.keys().sorted_by(outcome => outcome.map(value => value else -9)) {
    values = outcome.map(value => if value is some(number) { "{number}" } else { "-" })
    flag = if answer.forbidden.has(outcome) { " <- forbidden" } else { "" }
    lines.push("{values.join(" ")} {answer.counts[outcome]}{flag}")
  }

  lines
}

// What a run should conclude and print. Each picture may be any one of its `choices`.
pub data Wanted {
  is_excluded: Bool,
  checks_nothing: Bool,
  lines: List<Text>,
  choices: List<List<Picture>> = [],
}

fn Wanted.add_offenders(edit self, program: Program, answer: Answer, draws_all: Bool) {
  total = answer.offenders.size
  pictures = answer.offenders.map(graph => picture_of(program, graph))
  hint = if total > 1 and not draws_all { " (--all draws the others)" } else { "" }
  for number in 1..=if draws_all { total } else { 1 } {
    @lines.push("Offending graph {number} of {total}{hint}:")
    @choices.push(pictures)
  }

  if not program.barriers().is_empty() {
    @lines.push("The barriers aren't judged, since all of them together aren't enough.")
  }
}

// The graphs that offend once the barriers of these operations are gone.
fn offenders_without(program: Program, rules: [PlainRule], removed: [Size]) -> List<Picture> {
  weaker = program.without_barriers(removed)
  plain_answer(weaker, rules).offenders.map(graph => picture_of(weaker, graph))
}

fn Wanted.add_verdicts(edit self, program: Program, rules: [PlainRule], answer: Answer) {
  operations = program.operations
  barriers = program.barriers()
  @lines.push("Barriers, each removed alone:")
  var spare = List<Size>(), titles = List<Text>()
  for index, at in barriers {
    pictures = offenders_without(program, rules, [at])
    verdict = if pictures.is_empty() { "unnecessary" } else { "necessary" }
    place = "line {line_of(at)}, in thread t{operations[at].thread}"
    ending = if answer.running_barriers.has(at) { "" } else { ", never runs" }
    @lines.push("{index + 1} {verdict} {operations[at].source(at)} {place}{ending}")
    if pictures.is_empty() {
      spare.push(index)
    } else {
      titles.push("Without barrier {index + 1}, the model allows this graph:")
      @choices.push(pictures)
    }
  }

  if spare.size > 1 { @add_advice(program, rules, barriers, spare) }
  @lines.append(titles)
}

// `spare` has positions in `barriers`.
fn Wanted.add_advice(
  edit self,
  program: Program,
  rules: [PlainRule],
  barriers: [Size],
  spare: [Size],
) {
  var going = List<Size>()
  for index in reverse spare {
    more = [index] + going
    if offenders_without(program, rules, more.map(each => barriers[each])).is_empty() {
      going = more
    }
  }

  if going == spare {
    return @lines.push("The unnecessary barriers can all go at once.")
  }

  noun = if going.size == 1 { "barrier" } else { "barriers" }
  numbers = going.map(index => "{index + 1}").join(", ")
  @lines.push("Careful: an unnecessary barrier may be needed once another is gone.")
  @lines.push("The result is still excluded if you remove {noun} {numbers} and keep the rest.")
}

pub fn plain_report(program: Program, rules: [PlainRule], draws_all: Bool) -> Wanted {
  answer = plain_answer(program, rules)
  is_excluded = answer.offenders.is_empty()
  is_impossible = plain_answer(program, []).offenders.is_empty()
  checks_nothing = is_impossible or answer.counts.is_empty()

  var wanted = Wanted { is_excluded, checks_nothing, lines: outcome_lines(program, answer) }
  verdict = if is_excluded { "EXCLUDED" } else { "ALLOWED" }
  wanted.lines.push("The forbidden result is {verdict}: {program.forbidden.source()}")
  wanted.lines.append(warning_lines(program))
  if is_impossible {
    wanted.lines.push(
      "Warning: no graph of this test gives the forbidden result, whatever the model."
    )
  }

  if not is_excluded {
    wanted.add_offenders(program, answer, draws_all)
  } else if program.barriers().is_empty() {
    wanted.lines.push("The test has no barriers.")
  } else if checks_nothing {
    wanted.lines.push("The barriers aren't judged, since this run checks nothing.")
  } else {
    wanted.add_verdicts(program, rules, answer)
  }

  wanted
}
