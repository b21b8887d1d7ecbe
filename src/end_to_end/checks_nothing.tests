// Rules 6 and 7: runs that check nothing, and some that only look as if they might.
import server/scenarios
import ../testing/commands { expect_run }

const weak_model: Str = `
  fences mb
  marks acquire
  acyclic po-loc | rf | co | fr as coherence
  acyclic po ; [mb] ; po | [acquire] ; po | ctrl ; [W] | rfe | co | fr as ordering
  empty rmw & (fre ; coe) as atomic-swap
  `

test "a register that's typed for another checks nothing" with scenarios {
  litmus = `
    shared x, y
    thread left {
      write x 1
      fence mb
      r0 = read y
    }
    thread right {
      write y 1
      fence mb
      r1 = read x
    }
    forbid r0 == 1 and r0 == 0
    `
  printed = `
    Allowed outcomes: 3
      r0  r1  (graphs)
       0   1         1
       1   0         1
       1   1         1

    The forbidden result is EXCLUDED: r0 == 1 and r0 == 0

    Warning: no graph of this test gives the forbidden result, whatever the model.

    The barriers aren't judged, since this run checks nothing.
    `
  expect_run(litmus, weak_model, 4, printed)
}

test "an initial value that's always overwritten checks nothing, with no barriers either"
    with scenarios {
  litmus = `
    shared flag
    thread a {
      r0 = read flag
      if r0 == 0 {
        write flag 1
      } else {
        write flag 2
      }
    }
    forbid flag == 0
    `
  printed = `
    Allowed outcomes: 1
      r0  flag  (graphs)
       0     1         1

    The forbidden result is EXCLUDED: flag == 0

    Warning: no graph of this test gives the forbidden result, whatever the model.

    The test has no barriers.
    `
  expect_run(litmus, weak_model, 4, printed)
}

test "registers from opposite branches check nothing" with scenarios {
  litmus = `
    shared data, flag
    thread writer {
      write data 42
      fence mb
      write flag 1
    }
    thread reader {
      ready = read.acquire flag
      if ready == 1 {
        got = read data
      } else {
        again = read flag
      }
    }
    forbid got == 0 and again == 1
    `
  printed = `
    Allowed outcomes: 3
      ready  got  again  (graphs)
          0    -      0         1
          0    -      1         1
          1   42      -         1

    The forbidden result is EXCLUDED: got == 0 and again == 1

    Warning: no graph of this test gives the forbidden result, whatever the model.

    The barriers aren't judged, since this run checks nothing.
    `
  expect_run(litmus, weak_model, 4, printed)
}

test "a mistyped value in an `if` checks nothing" with scenarios {
  litmus = `
    shared data, flag
    thread writer {
      write data 42
      fence mb
      write flag 1
    }
    thread reader {
      ready = read.acquire flag
      if ready == 11 {
        got = read data
      }
    }
    forbid got == 0
    `
  printed = `
    Allowed outcomes: 2
      ready  got  (graphs)
          0    -         1
          1    -         1

    The forbidden result is EXCLUDED: got == 0

    Warning: an 'if' always goes the same way, since no write makes ready == 11 true.

    Warning: no graph of this test gives the forbidden result, whatever the model.

    The barriers aren't judged, since this run checks nothing.
    `
  expect_run(litmus, weak_model, 4, printed)
}

test "a model that allows no graph checks nothing" with scenarios {
  litmus = `
    shared x, y
    thread left {
      write x 1
      fence mb
      r0 = read y
    }
    thread right {
      write y 1
      fence mb
      r1 = read x
    }
    forbid r0 == 0 and r1 == 0
    `
  model = `
    fences mb
    acyclic po* | rf | co | fr as sequential
    `
  printed = `
    Warning: the model allows no graph at all, so it excludes every result.

    The forbidden result is EXCLUDED: r0 == 0 and r1 == 0

    The barriers aren't judged, since this run checks nothing.
    `
  expect_run(litmus, model, 4, printed)
}

test "six swaps are quickly found to check nothing" with scenarios {
  litmus = `
    shared lock
    thread t0 {
      was0 = swap.acquire lock 1
    }
    thread t1 {
      was1 = swap.acquire lock 1
    }
    thread t2 {
      was2 = swap.acquire lock 1
    }
    thread t3 {
      was3 = swap.acquire lock 1
    }
    thread t4 {
      was4 = swap.acquire lock 1
    }
    thread t5 {
      was5 = swap.acquire lock 1
    }
    forbid was5 == 0 and was5 == 1
    `
  printed = `
    Allowed outcomes: 6
      was0  was1  was2  was3  was4  was5  (graphs)
         0     1     1     1     1     1       120
         1     0     1     1     1     1       120
         1     1     0     1     1     1       120
         1     1     1     0     1     1       120
         1     1     1     1     0     1       120
         1     1     1     1     1     0       120

    The forbidden result is EXCLUDED: was5 == 0 and was5 == 1

    Warning: no graph of this test gives the forbidden result, whatever the model.

    The barriers aren't judged, since this run checks nothing.
    `
  expect_run(litmus, weak_model, 4, printed)
}

test "a result that only coherence excludes passes, even with a warning" with scenarios {
  litmus = `
    shared x
    thread writer {
      write x 1
    }
    thread reader {
      r0 = read x
      fence mb
      r1 = read x
    }
    forbid r0 == 1 and r1 == 0 or r1 == 5
    `
  printed = `
    Allowed outcomes: 3
      r0  r1  (graphs)
       0   0         1
       0   1         1
       1   1         1

    The forbidden result is EXCLUDED: r0 == 1 and r1 == 0 or r1 == 5

    Warning: r1 == 5 is never true, since no write gives it such a value.

    Barriers, each removed alone:
      1  unnecessary  fence mb  line 7, in thread reader
    `
  expect_run(litmus, weak_model, 0, printed)
}

test "a result that only comes out of thin air passes" with scenarios {
  litmus = `
    shared x, y
    thread a {
      r0 = read x
      if r0 == 1 {
        write y 1
      }
    }
    thread b {
      r1 = read y
      if r1 == 1 {
        write x 1
      }
    }
    forbid r0 == 1 and r1 == 1
    `
  printed = `
    Allowed outcomes: 1
      r0  r1  (graphs)
       0   0         1

    The forbidden result is EXCLUDED: r0 == 1 and r1 == 1

    The test has no barriers.
    `
  expect_run(litmus, weak_model, 0, printed)
}
