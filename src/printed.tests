// Reads the printed report back, as its user would, and compares every line and every picture with
// what the plain version finds.
import random
import ./drawing
import ./plain/reports { Picture, plain_report }
import ./plain/rules { PlainRule, model_source }
import ./plain/warnings { warning_lines }
import ./report
import ./testing/inputs { parse_both, report_for }
import ./testing/samples
import ./testing/trials { Trial }

// `lines` has all that isn't a picture or the key to the arrows.
data Printed { lines: List<Text> = [], pictures: List<Picture> = [] }

fn squeezed(line: Str) -> Text { line.words().list().join(" ") }

// Follows one column from its ● to its point. There mustn't be a gap, or anything else in it.
fn read_arrow(kind: Str, rows: [Str], column: Size) -> (Text, Size, Size) {
  symbols = rows.map(row => row.char_list().get(column) else ' ')
  drawn = symbols.map(symbol => if symbol == '·' { " " } else { "{symbol}" }).join("").trim()
  shaft = "│".repeat(drawn.char_count() - 2)
  expect drawn == "●{shaft}▼" or drawn == "▲{shaft}●"
  from = symbols.find('●') else panic("it has no start")
  to = symbols.find_where(symbol => symbol is '▼' | '▲') else panic("it has no point")
  (kind, event_in(rows[from]), event_in(rows[to]))
}

fn event_in(row: Str) -> Size {
  number = row.words().first()?.strip_prefix("e")?.to_int() else panic("not an event: {row}")
  number - 1
}

const strokes: List<Char> = ['·', '│', '●', '▼', '▲']

fn read_picture(header: Str, rows: [Str]) -> Picture {
  var arrows = List<(Text, Size, Size)>()
  for column in 1..header.size {
    if header[column - 1] == ' ' and header[column] != ' ' {
      arrows.push(read_arrow(header[column..column + 2], rows, column))
    }
  }

  labels = rows.map(row => row.char_list().filter(c => not strokes.has(c)).map(c => "{c}").join(""))
  Picture { rows: labels.map(label => squeezed(label)), arrows: arrows.sorted() }
}

fn read_report(text: Str) -> Printed {
  without_key = text.replace(drawing.legend, "")
  lines = without_key.lines()
  var printed = Printed {}, at = 0
  while lines.get(at) is some(line) {
    at += 1
    if line.is_empty() { continue }
    printed.lines.push(squeezed(line))
    if not line.starts_with("Offending graph") and not line.starts_with("Without") { continue }
    rows = lines[at + 1..]
    count = rows.find("") else rows.size
    printed.pictures.push(read_picture(lines[at], rows[..count]))
    at += 1 + count
  }

  printed
}

fn compare_report(trial: Trial, draws_all: Bool) -> Printed {
  Trial { program, rules } = trial
  (litmus, model) = parse_both(program.source(), model_source(rules))
  checked = report.check(litmus, model, draws_all)
  shown = "{program.source()}\n{model_source(rules)}\n{checked.text}"
  wanted = plain_report(program, rules, draws_all)
  expect (shown, checked.conclusion != :allowed) == (shown, wanted.is_excluded)
  expect (shown, checked.conclusion.checks_nothing()) == (shown, wanted.checks_nothing)

  printed = read_report(checked.text)
  expect (shown, printed.lines) == (shown, wanted.lines)
  for at, picture in printed.pictures {
    expect (shown, at, wanted.choices[at].has(picture)) == (shown, at, true)
  }

  if draws_all and not wanted.is_excluded {
    expect Set.of(printed.pictures) == Set.of(wanted.choices[0])
  }

  printed
}

test "each printed outcome, verdict and picture is one that the plain version gives" {
  set_time_limit(120s)
  var rng = random.new(each(5..=8)), lines = List<Text>(), pictures = List<Picture>()
  for round in 0..400 {
    trial = trials.random_trial(edit rng, is_ring: round % 2 == 0)
    printed = compare_report(trial, draws_all: round % 3 == 0)
    lines.append(printed.lines)
    pictures.append(printed.pictures)
  }

  // Each part of a report came up.
  for start in [
    "Offending graph 2 ",
    "Without barrier 1",
    "Without barrier 3",
    "Careful",
    "The unn",
    "Warning: r",
    "Warning: an 'if'",
    "Warning: no graph",
    "Warning: the model",
    "The test has no",
    "The barriers aren't judged, since this run",
  ] {
    expect (start, lines.any(line => line.starts_with(start))) == (start, true)
  }

  for part in ["the swap's write", ": if r", " after r", "fence wmb", "sees -1"] {
    is_drawn = pictures.any(picture => picture.rows.any(row => row.contains(part)))
    expect (part, is_drawn) == (part, true)
  }
}

test "the barriers that are said never to run are those of the plain version" {
  set_time_limit(120s)
  var rng = random.new(9), rows = List<Text>()
  for _ in 0..800 {
    rules: List<PlainRule> = [trials.random_ordering(edit rng)]
    trial = Trial { program: samples.random_handshake(edit rng), rules }
    printed = compare_report(trial, draws_all: false)
    rows.append(printed.lines.filter(line => line.ends_with(", never runs")))
  }

  // Fences, marks and both verdicts came up.
  for part in ["fence ", "write.", " necessary", " unnecessary"] {
    expect (part, rows.count(row => row.contains(part)) >= 10) == (part, true)
  }
}

// The other warnings are about a run that checks nothing.
fn warnings_of_slips(printed: Str) -> List<Text> {
  read_report(printed).lines.filter(line => {
    line.starts_with("Warning")
      and not line.starts_with("Warning: the model allows")
      and not line.starts_with("Warning: no graph")
  })
}

test "a test gets the plain version's warnings, whatever its barriers, its model and the options" {
  set_time_limit(120s)
  var rng = random.new(each(1..=2)), lines = List<Text>()
  for _ in 0..300 {
    trial = trials.random_trial(edit rng, is_ring: false)
    program = samples.random_branches(edit rng)
    wanted = warning_lines(program)
    for text in [program.source(), program.bare().source()] {
      printed = report_for(text, model_source(trial.rules))
      expect (text, warnings_of_slips(printed)) == (text, wanted)
    }

    // With no barriers to place, the answer comes at once.
    (bare, model) = parse_both(program.bare().source(), "acyclic po | rf | co | fr as sequential")
    expect warnings_of_slips(report.check_cheapest(bare, model).text) == wanted
    lines.append(wanted)
  }

  for part in ["no write gives", "no write makes", "never true there", "can never give"] {
    expect (part, lines.count(line => line.contains(part)) >= 30) == (part, true)
  }
}
