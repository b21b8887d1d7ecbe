// The warnings of typing slips, in whole reports. src/slips.tests has the finer points.
import server/scenarios
import ../testing/commands { expect_run }
import ../testing/inputs { phone, sequential }

test "a comparison is warned of each time, and nothing inside its alternative is" with scenarios {
  litmus = `
    shared x
    thread a { write x 1 }
    thread b { r = read x  s = read x }
    forbid r == 1 and s == 0 or r == 1 and s == 7 and (r == 0 or s == 1) or s == 7
    `
  printed = `
    Allowed outcomes: 3
      r  s  (graphs)
      0  0         1
      0  1         1
      1  1         1

    The forbidden result is EXCLUDED: r == 1 and s == 0 or r == 1 and s == 7 and (r == 0 or s == 1) or s == 7

    Warning: s == 7 is never true, since no write gives it such a value.

    Warning: s == 7 is never true, since no write gives it such a value.

    The test has no barriers.
    `
  expect_run(litmus, sequential, 0, printed)
}

test "a slip beside an `or` gets a warning" with scenarios {
  litmus = `
    shared data, flag
    thread a { write data 1  fence wmb  write flag 1  own = read data }
    thread b { ready = read flag  fence rmb  got = read data }
    forbid ready == 1 and ready == 0 or own == 0
    `
  printed = `
    Allowed outcomes: 3
      own  ready  got  (graphs)
        1      0    0         1
        1      0    1         1
        1      1    1         1

    The forbidden result is EXCLUDED: ready == 1 and ready == 0 or own == 0

    Warning: ready == 1 and ready == 0 can never give the forbidden result.

    Barriers, each removed alone:
      1  unnecessary  fence wmb  line 2, in thread a
      2  unnecessary  fence rmb  line 3, in thread b

    The unnecessary barriers can all go at once.
    `
  expect_run(litmus, phone, 0, printed)
}

test "--cheapest warns of alternatives too, after the comparisons and not again for those"
    with scenarios {
  litmus = `
    shared data, flag
    thread a { write data 1  fence wmb  write flag 1  own = read data }
    thread b { ready = read flag  fence rmb  got = read data }
    forbid ready == 1 and (ready == 0 or data == 0 or own == 0) or got == 7 and own == 1
    `
  printed = `
    The forbidden result is EXCLUDED: ready == 1 and (ready == 0 or data == 0 or own == 0) or got == 7 and own == 1

    Warning: got == 7 is never true, since no write gives it such a value.

    Warning: ready == 0 can never give the forbidden result.

    Warning: data == 0 can never give the forbidden result.

    The test's barriers cost 7. The cheapest that work cost 0:

    shared data, flag
    thread a {
      write data 1
      write flag 1
      own = read data
    }
    thread b {
      ready = read flag
      got = read data
    }
    forbid ready == 1 and (ready == 0 or data == 0 or own == 0) or got == 7 and own == 1
    `
  expect_run(litmus, phone, 0, printed, options: "--cheapest")
}

test "an empty `if` with a mistyped value gets its warning" with scenarios {
  litmus = `
    shared x
    thread t { write x 1  r = read x  if r == 11 { } }
    forbid r == 0
    `
  printed = `
    Allowed outcomes: 1
      r  (graphs)
      1         1

    The forbidden result is EXCLUDED: r == 0

    Warning: an 'if' always goes the same way, since no write makes r == 11 true.

    The test has no barriers.
    `
  expect_run(litmus, phone, 0, printed)
}

test "an `if` that contradicts the one around it gets a warning" with scenarios {
  litmus = `
    shared data, flag, bad
    thread a { write data 1  fence wmb  write flag 1
               own = read data  if own == 0 { write bad 1 } }
    thread b { ready = read flag  fence rmb  got = read data
               if ready == 1 { if ready == 0 { write bad 1 } } }
    forbid bad == 1
    `
  printed = `
    Allowed outcomes: 3
      own  ready  got  bad  (graphs)
        1      0    0    0         1
        1      0    1    0         1
        1      1    1    0         1

    The forbidden result is EXCLUDED: bad == 1

    Warning: the 'if' on line 5 always goes the same way, since ready == 0 is never true there.

    Barriers, each removed alone:
      1  unnecessary  fence wmb  line 2, in thread a
      2  unnecessary  fence rmb  line 4, in thread b

    The unnecessary barriers can all go at once.
    `
  expect_run(litmus, phone, 0, printed)
}
