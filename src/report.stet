// Checks a test against a model, and words what was found.
import unicode
import ./litmus { Test }
import ./models { Model }
import ./search { Findings }

pub data Report { text: Text, is_excluded: Bool }

pub fn check(litmus: Test, model: Model) -> Report {
  findings = search.explore(litmus, model)
  is_excluded = findings.offenders.is_empty()
  verdict = if is_excluded { "EXCLUDED" } else { "ALLOWED" }
  sections: List<Text> = [
    outcome_table(litmus, findings),
    "The forbidden result is {verdict}: {litmus.describe(litmus.forbidden)}\n",
  ]
  Report { text: sections.join("\n"), is_excluded }
}

fn outcome_table(litmus: Test, findings: Findings) -> Text {
  if findings.outcomes.is_empty() {
    return "Warning: the model allows no graph at all, so it excludes every result.\n"
  }

  header = litmus.observed().map(variable => "{litmus.name_of(variable)}") + ["(graphs)", ""]
  var rows: List<List<Text>> = [header]
  for entry in findings.outcomes.entry_list().sorted_by(entry => sort_key(entry.key)) {
    var row = entry.key.map(value => if value is some(number) { "{number}" } else { "-" })
    row.push("{entry.value.graph_count}")
    row.push(if entry.value.is_forbidden { "<- forbidden" } else { "" })
    rows.push(row)
  }

  alignments = List.filled(header.size, unicode.Align.right)
  "Allowed outcomes: {findings.outcomes.size}\n" + indented(unicode.format_table(rows, alignments))
}

// A register that has no value sorts before every number.
fn sort_key(outcome: search.Outcome) -> List<(Bool, Int)> {
  outcome.map(value => if value is some(number) { (true, number) } else { (false, 0) })
}

fn indented(text: Str) -> Text {
  var shifted = ""
  for line in text.lines() { shifted += "{"  {line}".trim_end()}\n" }
  shifted
}
