import random
import ./plain/answers { plain_answer }
import ./plain/rules { declarations }
import ./testing/inputs { parse_both }
import ./testing/samples

fn is_impossible_in(text: Str) -> Bool {
  (litmus, _) = parse_both(text, declarations)
  is_impossible(litmus)
}

test "a result is possible even if only an incoherent graph gives it" {
  expect not is_impossible_in(`shared x thread a { r = read x  write x 1 } forbid r == 1`)
  expect not is_impossible_in(`shared x thread a { r = swap x 1 } forbid r == 1`)
  expect not is_impossible_in(`shared x thread a { write x 1  write x 2 } forbid x == 1`)
}

test "a location can end with its initial value only if it's left alone, or that's written again" {
  expect not is_impossible_in(`shared x = 3 forbid x == 3`)
  expect is_impossible_in(`shared x = 3 thread a { write x 1 } forbid x == 3`)
  expect not is_impossible_in(`shared x = 3 thread a { write x 3  write x 1 } forbid x == 3`)
}

test "a branch that needs the other branch's write has no graph, though `forbid` names neither" {
  expect is_impossible_in(`
    shared x, y
    thread a { r = read x  if r == 1 { write y 1 } else { write x 1 } }
    forbid y == 1
    `)
}

test "a result is impossible just if the plain version finds no graph that gives it" {
  set_time_limit(120s)
  var rng = random.new(each(1..=2)), impossible_count = 0
  for round in 0..1000 {
    var program = samples.random_program(edit rng, 6)
    program.forbidden = samples.random_formula(edit rng, program.operations, round % 6)
    is_wanted = plain_answer(program, []).offenders.is_empty()
    expect (program.source(), is_impossible_in(program.source())) == (program.source(), is_wanted)
    if is_wanted { impossible_count += 1 }
  }

  // Both answers came up often.
  expect 200 <= impossible_count <= 800
}
