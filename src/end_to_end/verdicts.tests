// The verdict on each barrier, and when its row says that it never runs.
import server/scenarios
import ../testing/commands { expect_run }
import ../testing/inputs { phone, sc }

test "a barrier is unnecessary even if the model allows no graph without it" with scenarios {
  litmus = `
    shared x
    thread t { write x 1  fence mb  r = read x }
    forbid r == 0
    `
  model = `
    fences mb
    acyclic po | rf | co | fr as sequential
    empty [R] \ (po^-1 ; [mb] ; po) as reads-are-fenced
    `
  printed = `
    Allowed outcomes: 1
      r  (graphs)
      1         1

    The forbidden result is EXCLUDED: r == 0

    Barriers, each removed alone:
      1  unnecessary  fence mb  line 2, in thread t
    `
  expect_run(litmus, model, 0, printed)
}

test "the barriers on a slow path that nobody takes never run" with scenarios {
  litmus = `
    shared lock, data
    thread owner {
      was = swap.acquire lock 1
      if was == 0 {
        write data 1
      } else {
        fence mb
        again = swap.acquire lock 2
      }
    }
    thread watcher {
      first = read data
      second = read data
    }
    forbid first == 1 and second == 0
    `
  printed = `
    Allowed outcomes: 3
      was  again  first  second  (graphs)
        0      -      0       0         1
        0      -      0       1         1
        0      -      1       1         1

    The forbidden result is EXCLUDED: first == 1 and second == 0

    Barriers, each removed alone:
      1  unnecessary  was = swap.acquire lock 1    line 3, in thread owner
      2  unnecessary  fence mb                     line 7, in thread owner, never runs
      3  unnecessary  again = swap.acquire lock 2  line 8, in thread owner, never runs

    The unnecessary barriers can all go at once.
    `
  expect_run(litmus, phone, 0, printed)
}

test "a barrier never runs, even if it would once another is gone" with scenarios {
  litmus = `
    shared data, flag, error
    thread writer {
      write data 42
      fence wmb
      write flag 1
    }
    thread reader {
      ready = read flag
      if ready == 1 {
        fence rmb
        got = read data
        if got == 0 {
          write.release error 1
        }
      }
    }
    forbid error == 1
    `
  printed = `
    Allowed outcomes: 2
      ready  got  error  (graphs)
          0    -      0         1
          1   42      0         1

    The forbidden result is EXCLUDED: error == 1

    Barriers, each removed alone:
      1  necessary    fence wmb              line 4, in thread writer
      2  necessary    fence rmb              line 10, in thread reader
      3  unnecessary  write.release error 1  line 13, in thread reader, never runs

    Without barrier 1, the model allows this graph:
                                                                rf  rf  co  co  co  fr
      initially
        e1  data = 0 ···············································●···●
        e2  flag = 0 ···············································│···│···●
        e3  error = 0 ··············································│···│···│···●
      thread writer                                                 │   │   │   │
        e4  write data 42 ··········································│···▼···│···│···▲
        e5  write flag 1 ·······································●···│·······▼   │   │
      thread reader                                             │   │           │   │
        e6  ready = read flag, sees 1 ··························▼   │           │   │
        e7  if ready == 1: fence rmb                                │           │   │
        e8  if ready == 1: got = read data, sees 0 ·················▼···········│···●
        e9  if ready == 1: if got == 0: write.release error 1 ··················▼

    Without barrier 2, the model allows this graph:
                                                                rf  rf  co  co  co  fr
      initially
        e1  data = 0 ···············································●···●
        e2  flag = 0 ···············································│···│···●
        e3  error = 0 ··············································│···│···│···●
      thread writer                                                 │   │   │   │
        e4  write data 42 ··········································│···▼···│···│···▲
        e5  fence wmb                                               │       │   │   │
        e6  write flag 1 ·······································●···│·······▼   │   │
      thread reader                                             │   │           │   │
        e7  ready = read flag, sees 1 ··························▼   │           │   │
        e8  if ready == 1: got = read data, sees 0 ·················▼···········│···●
        e9  if ready == 1: if got == 0: write.release error 1 ··················▼

    An arrow runs down or up its own column, from ● to ▼ or ▲.
      rf  from a write to a read that sees it
      co  from a write to the next one that reaches the same location
      fr  from a read to the write that overwrites what it saw
    `
  expect_run(litmus, phone, 0, printed)
}

const twin_fences: Str = `
  shared data, flag
  thread writer {
    write data 42
    write flag 1
  }
  thread reader {
    ready = read flag
    got = read data
    if ready == 1 {
      if got == 0 {
        fence mb
      } else {
        fence mb
      }
    }
    later = read data
  }
  forbid got == 42 and later == 0
  `

test "a barrier never runs if the model rejects its branch" with scenarios {
  printed = `
    Allowed outcomes: 4
      ready  got  later  (graphs)
          0    0      0         1
          0    0     42         1
          0   42     42         1
          1   42     42         1

    The forbidden result is EXCLUDED: got == 42 and later == 0

    Barriers, each removed alone:
      1  unnecessary  fence mb  line 11, in thread reader, never runs
      2  unnecessary  fence mb  line 13, in thread reader

    The unnecessary barriers can all go at once.
    `
  expect_run(twin_fences, sc, 0, printed)
}

test "the same barrier runs under a model that allows its branch" with scenarios {
  printed = `
    Allowed outcomes: 6
      ready  got  later  (graphs)
          0    0      0         1
          0    0     42         1
          0   42     42         1
          1    0      0         1
          1    0     42         1
          1   42     42         1

    The forbidden result is EXCLUDED: got == 42 and later == 0

    Barriers, each removed alone:
      1  unnecessary  fence mb  line 11, in thread reader
      2  unnecessary  fence mb  line 13, in thread reader

    The unnecessary barriers can all go at once.
    `
  expect_run(twin_fences, phone, 0, printed)
}

test "barriers that are spelled alike on one line are told apart" with scenarios {
  litmus = `
    shared data, flag
    thread writer {
      write data 42
      fence wmb
      write.release flag 1
    }
    thread reader {
      ready = read flag
      if ready == 2 { fence rmb } else { fence rmb }
      got = read data after ready
    }
    forbid ready == 1 and got == 0
    `
  printed = `
    Allowed outcomes: 3
      ready  got  (graphs)
          0    0         1
          0   42         1
          1   42         1

    The forbidden result is EXCLUDED: ready == 1 and got == 0

    Warning: an 'if' always goes the same way, since no write makes ready == 2 true.

    Barriers, each removed alone:
      1  unnecessary  fence wmb             line 4, in thread writer
      2  unnecessary  write.release flag 1  line 5, in thread writer
      3  unnecessary  fence rmb             line 9, in thread reader, never runs
      4  unnecessary  fence rmb             line 9, in thread reader

    Careful: an unnecessary barrier may be needed once another is gone.
    The result is still excluded if you remove barriers 2, 3, 4 and keep the rest.
    `
  expect_run(litmus, phone, 0, printed)
}

test "a run that judges no barrier doesn't say that one never runs" with scenarios {
  litmus = `
    shared data, flag
    thread writer {
      write data 42
      write flag 1
    }
    thread reader {
      ready = read flag
      if ready == 1 {
        fence rmb
        got = read data
        if ready == 0 {
          fence mb
        }
      }
    }
    forbid got == 0
    `
  printed = `
    Allowed outcomes: 3
      ready  got  (graphs)
          0    -         1
          1    0         1  <- forbidden
          1   42         1

    The forbidden result is ALLOWED: got == 0

    Warning: the 'if' on line 11 always goes the same way, since ready == 0 is never true there.

    Offending graph 1 of 1:
                                                    rf  rf  co  co  fr
      initially
        e1 data = 0 ····································●···●
        e2 flag = 0 ····································│···│···●
      thread writer                                     │   │   │
        e3 write data 42 ·······························│···▼···│···▲
        e4 write flag 1 ····························●···│·······▼   │
      thread reader                                 │   │           │
        e5 ready = read flag, sees 1 ···············▼   │           │
        e6 if ready == 1: fence rmb                     │           │
        e7 if ready == 1: got = read data, sees 0 ······▼···········●

    An arrow runs down or up its own column, from ● to ▼ or ▲.
      rf  from a write to a read that sees it
      co  from a write to the next one that reaches the same location
      fr  from a read to the write that overwrites what it saw

    The barriers aren't judged, since all of them together aren't enough.
    `
  expect_run(litmus, phone, 1, printed)
}

test "a barrier that never runs is necessary, if the result is allowed without it" with scenarios {
  litmus = `
    shared x, y
    thread a { r = read x  if r == 1 { fence mb }  write y 1 }
    thread b { s = read y  if s == 1 { write x 1 } }
    forbid r == 1
    `
  printed = `
    Allowed outcomes: 2
      r  s  (graphs)
      0  0         1
      0  1         1

    The forbidden result is EXCLUDED: r == 1

    Barriers, each removed alone:
      1  necessary  fence mb  line 2, in thread a, never runs

    Without barrier 1, the model allows this graph:
                                  rf  rf  co  co
      initially
        e1 x = 0 ·························●
        e2 y = 0 ·························│···●
      thread a                            │   │
        e3 r = read x, sees 1 ····▲       │   │
        e4 write y 1 ·············│···●···│···▼
      thread b                    │   │   │
        e5 s = read y, sees 1 ····│···▼   │
        e6 if s == 1: write x 1 ··●·······▼

    An arrow runs down or up its own column, from ● to ▼ or ▲.
      rf  from a write to a read that sees it
      co  from a write to the next one that reaches the same location
      fr  from a read to the write that overwrites what it saw
    `
  expect_run(litmus, phone, 0, printed)
}
