// Runs the real main on tests and models whose lines end in every way.
import random { Rng }
import server/scenarios { CommandResult, run_command, write_file }
import ./main
import ./reference
import ./samples { pick }

// Adds comments and blank lines, and sometimes a mistake, so that errors' positions come up too.
fn untidy_lines(edit rng: Rng, text: Str) -> List<Text> {
  var lines = List<Text>()
  for line in text.lines() {
    while rng.below(3) == 0 { lines.push(pick<Str>(edit rng, ["", "  ", "#", "# or } é"])) }
    lines.push(line + pick<Str>(edit rng, ["", " ", " # a note"]))
  }

  if rng.below(8) == 0 {
    lines[rng.below(lines.size)] = pick<Str>(edit rng, ["", "  oops"])
  }

  lines
}

fn joined(edit rng: Rng, lines: [Text], ends: [Str]) -> Text {
  var text = ""
  for line in lines {
    end = pick(edit rng, ends)

    // An LF just after a CR would be part of the same line end.
    text += if line.is_empty() and text.ends_with("\r") and end == "\n" { "\r" } else { line + end }
  }

  text
}

fn run_with(edit rng: Rng, litmus: [Text], model: [Text], ends: [Str]) -> CommandResult {
  write_file("test", joined(edit rng, litmus, ends))
  write_file("model", joined(edit rng, model, ends))
  run_command("test model")
}

test "LF, CR LF, CR and any mix of them give the same report or error" with scenarios {
  set_time_limit(120s)
  scenarios.run(main.main, autostart: false, () => {
    var rng = random.new(1), printed = ""
    for round in 0..300 {
      trial = reference.random_trial(edit rng, is_ring: round % 2 == 0)
      litmus = untidy_lines(edit rng, trial.program.source())
      model = untidy_lines(edit rng, reference.model_source(trial.rules))
      wanted = run_with(edit rng, litmus, model, ["\n"])
      expect run_with(edit rng, litmus, model, ["\r\n"]) == wanted
      expect run_with(edit rng, litmus, model, ["\r"]) == wanted
      expect run_with(edit rng, litmus, model, ["\n", "\r\n", "\r"]) == wanted
      printed += wanted.stdout + wanted.stderr
    }

    // Lines were numbered in reports, and in errors about both files.
    for part in [" line ", "barriers: test:", "barriers: model:"] {
      expect (part, printed.count(part) >= 5) == (part, true)
    }
  })
}
