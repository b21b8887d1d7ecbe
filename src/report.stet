// Checks a test against a model, and words what was found.
import unicode
import ./cheapest
import ./conclusions { Conclusion, conclude }
import ./drawing
import ./fillings
import ./litmus { Instruction, Test }
import ./models { Model }
import ./necessity { Verdict }
import ./placements
import ./search { Findings }
import ./slips

pub data Report { text: Text, conclusion: Conclusion }

// Draws one of the offending graphs, or all of them if `draws_all`.
pub fn check(litmus: Test, model: Model, draws_all: Bool = false) -> Report {
  claim (result.conclusion == :allowed) == not search.is_excluded(litmus, model)
  claim (result.conclusion == :passed) == search.is_passed(litmus, model)

  // Rule 4: each graph that's drawn offends in the test, or in the test without one barrier.
  claim before drawing.draw(_, graph) {
    search.is_offender(litmus, model, graph) or any at, instruction in litmus.instructions {
      instruction.barrier is not none
        and search.is_offender(litmus.without_barrier(at), model, graph)
    }
  }

  // No barrier is called unnecessary while the forbidden result is allowed, or nothing is checked.
  claim before necessity.judge_barriers(judged, under) {
    judged == litmus and under == model and search.is_passed(litmus, model)
  }

  // Rule 10: which barriers run is a fact about the test as written.
  claim before verdict_table(listed, _, running) {
    listed == litmus and search.are_running_barriers(litmus, model, running)
  }

  findings = search.explore(litmus, model, keeps_all: draws_all)
  conclusion = conclude(
    litmus,
    model,
    is_excluded: findings.offenders.is_empty(),
    allows_some_graph: not findings.outcomes.is_empty(),
  )

  full_report(litmus, model, findings, conclusion)
}

// Gives the cheapest barriers that work, in place of the outcomes, the verdicts and the pictures.
pub fn check_cheapest(litmus: Test, model: Model) -> Report {
  claim (result.conclusion == :allowed) == not search.is_excluded(litmus, model)
  claim (result.conclusion == :passed) == search.is_passed(litmus, model)

  // Rule 9: a test that passes is the one to beat, and any placement would do for one that doesn't.
  claim before cheapest.find(tested, under, limit) {
    tested == litmus
      and under == model
      and if limit is some(to_beat) {
        search.is_passed(litmus, model) and to_beat == fillings.cost_of(litmus.instructions, model)
      } else {
        not search.is_excluded(litmus, model)
      }
  }

  // Rule 8.
  claim before Test.source(placed) {
    fillings.is_placement(litmus, model, placed) and search.is_passed(placed, model)
  }

  // Even the full report of a run that checks nothing has no verdict and no picture.
  claim necessity.judge_barriers never called and drawing.draw never called

  is_excluded = search.find_offender(litmus, model) is none
  allows_some_graph = not is_excluded or search.allows_some_graph(litmus, model)
  conclusion = conclude(litmus, model, is_excluded, allows_some_graph)
  if conclusion.checks_nothing() {
    return full_report(litmus, model, search.explore(litmus, model), conclusion)
  }

  cost = placements.cost_of(litmus, model)
  answer = match cheapest.find(litmus, model, limit: if is_excluded { cost } else { none }) {
    some(placed) => {
      "The cheapest that work cost {placements.cost_of(placed, model)}:\n\n{placed.source()}"
    }
    none if is_excluded => "Nothing cheaper works.\n"
    none => "No placement works.\n"
  }

  var sections = conclusion_sections(litmus, conclusion)
  sections.push("The test's barriers cost {cost}. {answer}")
  Report { text: sections.join("\n"), conclusion }
}

// The outcomes, the conclusion and its warnings, and then any pictures and verdicts.
fn full_report(litmus: Test, model: Model, findings: Findings, conclusion: Conclusion) -> Report {
  proved require (conclusion == :impossible) == not search.can_be_true(litmus, litmus.forbidden)
  claim result.conclusion == conclusion

  var sections = [outcome_table(litmus, findings)] + conclusion_sections(litmus, conclusion)
  if conclusion == :allowed {
    sections.append(offender_sections(litmus, findings))
  } else if not has_barriers(litmus) {
    sections.push("The test has no barriers.\n")
  } else if conclusion.checks_nothing() {
    sections.push("The barriers aren't judged, since this run checks nothing.\n")
  } else {
    sections.append(barrier_sections(litmus, model, findings.running_barriers))
  }

  Report { text: sections.join("\n"), conclusion }
}

// The ALLOWED or EXCLUDED line, and the warnings that follow it.
fn conclusion_sections(litmus: Test, conclusion: Conclusion) -> List<Text> {
  proved require (conclusion == :impossible) == not search.can_be_true(litmus, litmus.forbidden)

  fate = if conclusion == :allowed { "ALLOWED" } else { "EXCLUDED" }
  var sections: List<Text> = [
    "The forbidden result is {fate}: {litmus.describe(litmus.forbidden)}\n",
  ]
  sections.append(slips.warnings(litmus, is_impossible: conclusion == :impossible))
  if conclusion == :impossible {
    sections.push(
      "Warning: no graph of this test gives the forbidden result, whatever the model.\n"
    )
  }

  sections
}

fn has_barriers(litmus: Test) -> Bool {
  litmus.instructions.any(instruction => instruction.barrier is not none)
}

fn offender_sections(litmus: Test, findings: Findings) -> List<Text> {
  total = findings.outcomes.values().filter(tally => tally.is_forbidden).sum(t => t.graph_count)
  hint = if findings.offenders.size < total { " (--all draws the others)" } else { "" }
  var sections = List.filled_by(findings.offenders.size, at => {
    picture = indented(drawing.draw(litmus, findings.offenders[at]))
    "Offending graph {at + 1} of {total}{hint}:\n{picture}"
  })

  sections.push(drawing.legend)
  if has_barriers(litmus) {
    sections.push("The barriers aren't judged, since all of them together aren't enough.\n")
  }

  sections
}

// Barriers are numbered from 1, in the order in which they're written.
fn barrier_sections(litmus: Test, model: Model, running: Set<Instruction>) -> List<Text> {
  verdicts = necessity.judge_barriers(litmus, model)
  var sections: List<Text> = [verdict_table(litmus, verdicts, running)]
  spare_count = verdicts.count(verdict => verdict.finding is :unnecessary)
  if spare_count > 1 {
    sections.push(advice(necessity.removable_together(litmus, model, verdicts), spare_count))
  }

  for index, verdict in verdicts {
    :necessary(graph) = verdict.finding else continue
    picture = indented(drawing.draw(litmus, graph))
    sections.push("Without barrier {index + 1}, the model allows this graph:\n{picture}")
  }

  if spare_count < verdicts.size { sections.push(drawing.legend) }
  sections
}

// A barrier that never runs can still be necessary, if it's why no allowed graph takes its branch.
fn verdict_table(litmus: Test, verdicts: [Verdict], running: Set<Instruction>) -> Text {
  var rows = List<List<Text>>()
  for index, verdict in verdicts {
    instruction = litmus.instructions[verdict.at]
    remark = if running.has(instruction) { "" } else { ", never runs" }
    rows.push([
      "{index + 1}",
      if verdict.finding is :unnecessary { "unnecessary" } else { "necessary" },
      litmus.spell(instruction),
      "line {instruction.line}, in thread {litmus.threads[instruction.thread]}{remark}",
    ])
  }

  lines = unicode.format_table(rows, [:right, :left, :left, :left])
  "Barriers, each removed alone:\n{indented(lines)}"
}

fn advice(removable: [Size], spare_count: Size) -> Text {
  if removable.size == spare_count { return "The unnecessary barriers can all go at once.\n" }

  noun = if removable.size == 1 { "barrier" } else { "barriers" }
  numbers = removable.map(index => "{index + 1}").join(", ")
  """
    Careful: an unnecessary barrier may be needed once another is gone.
    The result is still excluded if you remove {noun} {numbers} and keep the rest.

    """
}

fn outcome_table(litmus: Test, findings: Findings) -> Text {
  if findings.outcomes.is_empty() {
    return "Warning: the model allows no graph at all, so it excludes every result.\n"
  }

  header = litmus.observed().map(variable => "{litmus.name_of(variable)}") + ["(graphs)", ""]
  var rows: List<List<Text>> = [header]
  for entry in findings.outcomes.entry_list().sorted_by(entry => sort_key(entry.key)) {
    var row = entry.key.map(value => if value is some(number) { "{number}" } else { "-" })
    row.push("{entry.value.graph_count}")
    row.push(if entry.value.is_forbidden { "<- forbidden" } else { "" })
    rows.push(row)
  }

  alignments = List.filled(header.size, unicode.Align.right)
  "Allowed outcomes: {findings.outcomes.size}\n" + indented(unicode.format_table(rows, alignments))
}

// A register that has no value sorts before every number.
fn sort_key(outcome: search.Outcome) -> List<(Bool, Int)> {
  outcome.map(value => if value is some(number) { (true, number) } else { (false, 0) })
}

fn indented(text: Str) -> Text {
  var shifted = ""
  for line in text.lines() { shifted += "{"  {line}".trim_end()}\n" }
  shifted
}
