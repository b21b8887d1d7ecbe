// Checks a test against a model, and words what was found.
import unicode
import ./drawing
import ./litmus { Test }
import ./models { Model }
import ./search { Findings }

pub data Report { text: Text, is_excluded: Bool }

// Draws one of the offending graphs, or all of them if `draws_all`.
pub fn check(litmus: Test, model: Model, draws_all: Bool = false) -> Report {
  findings = search.explore(litmus, model, keeps_all: draws_all)
  is_excluded = findings.offenders.is_empty()
  verdict = if is_excluded { "EXCLUDED" } else { "ALLOWED" }
  var sections: List<Text> = [
    outcome_table(litmus, findings),
    "The forbidden result is {verdict}: {litmus.describe(litmus.forbidden)}\n",
  ]
  if not is_excluded {
    sections.append(offender_sections(litmus, findings) + [drawing.legend])
  }

  Report { text: sections.join("\n"), is_excluded }
}

fn offender_sections(litmus: Test, findings: Findings) -> List<Text> {
  total = findings.outcomes.values().filter(tally => tally.is_forbidden).sum(t => t.graph_count)
  hint = if findings.offenders.size < total { " (--all draws the others)" } else { "" }
  List.filled_by(findings.offenders.size, at => {
    picture = indented(drawing.draw(litmus, findings.offenders[at]))
    "Offending graph {at + 1} of {total}{hint}:\n{picture}"
  })
}

fn outcome_table(litmus: Test, findings: Findings) -> Text {
  if findings.outcomes.is_empty() {
    return "Warning: the model allows no graph at all, so it excludes every result.\n"
  }

  header = litmus.observed().map(variable => "{litmus.name_of(variable)}") + ["(graphs)", ""]
  var rows: List<List<Text>> = [header]
  for entry in findings.outcomes.entry_list().sorted_by(entry => sort_key(entry.key)) {
    var row = entry.key.map(value => if value is some(number) { "{number}" } else { "-" })
    row.push("{entry.value.graph_count}")
    row.push(if entry.value.is_forbidden { "<- forbidden" } else { "" })
    rows.push(row)
  }

  alignments = List.filled(header.size, unicode.Align.right)
  "Allowed outcomes: {findings.outcomes.size}\n" + indented(unicode.format_table(rows, alignments))
}

// A register that has no value sorts before every number.
fn sort_key(outcome: search.Outcome) -> List<(Bool, Int)> {
  outcome.map(value => if value is some(number) { (true, number) } else { (false, 0) })
}

fn indented(text: Str) -> Text {
  var shifted = ""
  for line in text.lines() { shifted += "{"  {line}".trim_end()}\n" }
  shifted
}
