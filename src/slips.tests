import ./testing/inputs { message_passing, phone, report_for }

test "a comparison that no write could satisfy gets a warning" {
  expect not report_for(message_passing, phone).contains("Warning")
  expect report_for(message_passing.replace("ready == 1", "ready == 42"), phone)
    .contains("Warning: ready == 42 is never true, since no write gives it such a value.\n")
  expect report_for("shared x = 3 forbid x != 3", "").contains("Warning: x != 3 is never true")
}

test "an `if` with a mistyped value gets one warning" {
  (branches, is_impossible) = each(
    (`if ready == 11 { fence rmb  got = read data }`, true),
    (`if ready == 11 { fence rmb  got = read data } else { fence mb }`, true),
    (`if ready != 11 { fence rmb }  got = read data`, false),
  )
  text = report_for(
    """
      shared data, flag
      thread writer \{ write data 42  fence wmb  write flag 1 }
      thread reader \{ ready = read flag  {branches} }
      forbid ready == 1 and got == 0
      """,
    phone,
  )
  var wanted: List<Str> = [
    "Warning: an 'if' always goes the same way, since no write makes ready == 11 true.",
  ]
  if is_impossible { wanted.push(impossible.trim()) }
  expect text.lines().filter(line => line.starts_with("Warning")) == wanted
}

const impossible: Str =
  "\nWarning: no graph of this test gives the forbidden result, whatever the model.\n"

test "a forbidden result that no graph gives gets a warning, though each comparison could be true" {
  text = each(
    `shared x thread a { write x 1 } thread b { r = read x  fence mb } forbid r == 1 and r == 0`,
    `shared x thread a { r = read x  if r == 0 { write x 1 } else { write x 2 } } forbid x == 0`,
    `
      shared x
      thread a { write x 1 }
      thread b { r = read x  if r == 1 { s = read x } else { t = read x } }
      forbid s == 0 and t == 1
      `,
  )
  expect report_for(text, phone).contains(impossible)
}

fn warnings_in(test_text: Str) -> List<Text> {
  report_for(test_text, phone).lines().filter_map(line => "{try line.strip_prefix("Warning: ")}")
}

test "each `if` that's reached and goes one way is warned of once, by the line of its first word" {
  expect warnings_in(`
    shared x
    thread t { write x 1  r = read x
      if r == 1 { if r == 1 { } if r == 1 { fence mb } if r != 0 { }
        if r == 7 { }
        if
          r == 0 { if r == 1 { } if r != 8 { } }
      } else { if r == 1 { } }
    }
    forbid r == 0
    `)
    == [
      "the 'if' on line 3 always goes the same way, since r != 1 is never true there.",
      "the 'if' on line 3 always goes the same way, since r == 0 is never true there.",
      "an 'if' always goes the same way, since no write makes r == 7 true.",
      "the 'if' on line 5 always goes the same way, since r == 0 is never true there.",
      "an 'if' always goes the same way, since no write makes r == 8 true.",
      "the 'if' on line 7 always goes the same way, since r == 1 is never true there.",
    ]
}

test "an `if` goes one way if the only write that could turn it is in its other branch" {
  expect warnings_in(`shared x thread t { r = read x  if r == 0 { write x 1 } } forbid x == 1`)
    == ["the 'if' on line 1 always goes the same way, since r != 0 is never true there."]

  // Only the model stops a value from coming out of thin air.
  expect warnings_in(`shared x thread t { r = read x  if r == 1 { write x 1 } } forbid x == 1`)
    == []
}

// The alternatives that are warned of, if `a`, `b` and `c` can each be 0 or 1.
fn idle_in(forbidden: Str) -> List<Text> {
  threads = `shared x thread t { write x 1  a = read x  b = read x  c = read x }`
  warnings_in("{threads} forbid {forbidden}")
    .filter_map(line => "{try line.strip_suffix(" can never give the forbidden result.")}")
}

test "an alternative is judged along with every part that contains it" {
  expect idle_in("a == 1 or b == 1 and (a == 0 or c == 1)") == []
  expect idle_in("a == 1 and (b == 1 and (a == 0 or b == 0 or c == 1) or c == 0)")
    == ["a == 0", "b == 0"]
  expect idle_in("(a == 0 or b == 0) and (a == 1 or x == 0)") == ["a == 0", "x == 0"]
}

test "an `or` inside an `or` adds its own alternatives, and only the outermost are named" {
  expect idle_in("(x == 0 or a == 1 and a == 0) or b == 1") == ["x == 0", "a == 1 and a == 0"]
  expect idle_in("b == 1 or ((a == 1) and (x == 0 or a == 0))") == ["a == 1 and (x == 0 or a == 0)"]
}

test "alternatives are named in written order, and only once" {
  expect idle_in("a == 1 and (a == 0 or b == 1) or x == 0 or b == 1 and (a == 1 or x == 0)")
    == ["a == 0", "x == 0"]
}

test "no alternative is named for a comparison that's warned of, or for an impossible result" {
  expect idle_in("a == 1 or b == 7 and (x == 0 or c == 1)") == []
  expect idle_in("a == 1 or b == 1 and (b == 0 or c == 7)") == []
  expect idle_in("a == 1 and (b == 7 or x == 0 or c == 1)") == ["x == 0"]
  expect idle_in("a == 1 and a == 0 or x == 0") == []
}
