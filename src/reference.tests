// Compares the search and the verdicts with the plain version's, on random programs under random
// invented models.
import random
import ./graphs { Graph }
import ./necessity
import ./plain/answers { Answer, Fingerprint, plain_answer }
import ./plain/programs { operation_on }
import ./plain/rules { model_source }
import ./search
import ./testing/inputs { parse_both }
import ./testing/trials { Trial, random_trial }

fn fingerprint_of(graph: Graph) -> Fingerprint {
  var picks = graph.choices.sources.map(source => source else 0)
  for order in graph.choices.write_orders {
    for rank, store in order { picks[store] = rank }
  }

  List.filled_by(picks.size, n => (graph.choices.events[n].instruction?.line else 0, picks[n]))
}

// Returns the barriers that were needed to exclude the forbidden result, and those that weren't.
fn compare_with_plain(trial: Trial) -> (List<Text>, List<Text>) {
  Trial { program, rules } = trial
  inputs = "{program.source()}\n{model_source(rules)}"
  (litmus, model) = parse_both(program.source(), model_source(rules))
  findings = search.explore(litmus, model, keeps_all: true)
  answer = Answer {
    counts: Map.of(findings.outcomes.entry_list(), entry => (entry.key, entry.value.graph_count)),
    forbidden: Set.of(findings.outcomes.filter_map((outcome, tally) => if tally.is_forbidden {
      outcome
    } else {
      none
    })),
    offenders: findings.offenders.map(graph => fingerprint_of(graph)).sorted(),
    running_barriers: Set.of(
      findings.running_barriers.map(instruction => operation_on(instruction.line))
    ),
  }

  expect (inputs, answer) == (inputs, plain_answer(program, rules))

  var needed = List<Text>(), spare = List<Text>()
  verdicts = necessity.judge_barriers(litmus, model)
  expect verdicts.size == program.barriers().size
  for verdict in verdicts {
    barrier = program.operations[verdict.at].barrier else panic("it has no barrier")
    offenders = plain_answer(program.without_barriers([verdict.at]), rules).offenders
    is_right = match verdict.finding {
      :necessary(graph) => offenders.has(fingerprint_of(graph))
      :unnecessary => offenders.is_empty()
    }

    expect (inputs, verdict.at, is_right) == (inputs, verdict.at, true)
    if offenders.is_empty() { spare.push(barrier) } else { needed.push(barrier) }
  }

  if not answer.offenders.is_empty() { return ([], []) }
  removable = necessity.removable_together(litmus, model, verdicts)
  leanest = program.without_barriers(removable.map(index => verdicts[index].at))
  expect (inputs, plain_answer(leanest, rules).offenders.size) == (inputs, 0)
  (needed, spare)
}

test "outcomes, offending graphs and verdicts are those of the plain version" {
  set_time_limit(120s)
  var rng = random.new(each(1..=4)), needed = List<Text>(), spare = List<Text>()
  for round in 0..650 {
    (more_needed, more_spare) = compare_with_plain(random_trial(edit rng, is_ring: round >= 500))
    needed.append(more_needed)
    spare.append(more_spare)
  }

  // Each kind of barrier got both verdicts, in programs whose forbidden result is excluded.
  expect needed.size >= 50
  for barrier in ["mb", "wmb", "acquire", "release"] {
    expect needed.has(barrier) and spare.has(barrier)
  }
}
