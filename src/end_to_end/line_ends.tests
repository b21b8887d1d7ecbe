// Rule 11: tests and models whose lines end in every way.
import random { Rng }
import server/scenarios { CommandResult }
import ../plain/rules { model_source }
import ../testing/commands { expect_run, run_on, with_tool }
import ../testing/inputs { phone }
import ../testing/samples { pick }
import ../testing/trials

test "a lone CR ends a comment" with scenarios {
  litmus = "shared x\rthread t \{ write x 1  r = read x }\rforbid r == 0 # stale\ror r == 1\r"
  printed = `
    Allowed outcomes: 1
      r  (graphs)
      1         1  <- forbidden

    The forbidden result is ALLOWED: r == 0 or r == 1

    Offending graph 1 of 1:
                                rf  co
      initially
        e1 x = 0 ···················●
      thread t                      │
        e2 write x 1 ···········●···▼
        e3 r = read x, sees 1 ··▼

    An arrow runs down or up its own column, from ● to ▼ or ▲.
      rf  from a write to a read that sees it
      co  from a write to the next one that reaches the same location
      fr  from a read to the write that overwrites what it saw
    `
  expect_run(litmus, phone, 1, printed)
}

test "a test and a model may mix their line ends, and each counts once" with scenarios {
  litmus = "# Only the model rules these out.\rshared x, y\r\nthread t \{\r  write x 1 # first\n"
    + "  r = read x\r  if r != 1 \{ fence mb }\r\r  s = read.acquire x\r}\r"
    + "forbid r == 0 or s == 0\r"
  printed = `
    Allowed outcomes: 1
      r  s  (graphs)
      1  1         1

    The forbidden result is EXCLUDED: r == 0 or s == 0

    Barriers, each removed alone:
      1  unnecessary  fence mb            line 6, in thread t, never runs
      2  unnecessary  s = read.acquire x  line 8, in thread t

    The unnecessary barriers can all go at once.
    `
  expect_run(litmus, phone.replace("\n", " # note\r"), 0, printed)
}

// Adds comments and blank lines, and sometimes a mistake, so that errors' positions come up too.
fn untidy_lines(edit rng: Rng, text: Str) -> List<Text> {
  var lines = List<Text>()
  for line in text.lines() {
    while rng.below(3) == 0 { lines.push(pick<Str>(edit rng, ["", "  ", "#", "# or } é"])) }
    lines.push(line + pick<Str>(edit rng, ["", " ", " # a note"]))
  }

  if rng.below(8) == 0 {
    lines[rng.below(lines.size)] = pick<Str>(edit rng, ["", "  oops"])
  }

  lines
}

fn joined(edit rng: Rng, lines: [Text], ends: [Str]) -> Text {
  var text = ""
  for line in lines {
    end = pick(edit rng, ends)

    // An LF just after a CR would be part of the same line end.
    text += if line.is_empty() and text.ends_with("\r") and end == "\n" { "\r" } else { line + end }
  }

  text
}

fn run_with(edit rng: Rng, litmus: [Text], model: [Text], ends: [Str]) -> CommandResult {
  litmus_text = joined(edit rng, litmus, ends)
  run_on(litmus_text, joined(edit rng, model, ends))
}

test "LF, CR LF, CR and any mix of them give the same report or error" with scenarios {
  set_time_limit(120s)
  with_tool(() => {
    var rng = random.new(1), printed = ""
    for round in 0..300 {
      trial = trials.random_trial(edit rng, is_ring: round % 2 == 0)
      litmus = untidy_lines(edit rng, trial.program.source())
      model = untidy_lines(edit rng, model_source(trial.rules))
      wanted = run_with(edit rng, litmus, model, ["\n"])
      expect run_with(edit rng, litmus, model, ["\r\n"]) == wanted
      expect run_with(edit rng, litmus, model, ["\r"]) == wanted
      expect run_with(edit rng, litmus, model, ["\n", "\r\n", "\r"]) == wanted
      printed += wanted.stdout + wanted.stderr
    }

    // Lines were numbered in reports, and in errors about both files.
    for part in [" line ", "barriers: test:", "barriers: model:"] {
      expect (part, printed.count(part) >= 5) == (part, true)
    }
  })
}
