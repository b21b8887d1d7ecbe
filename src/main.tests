// These tests run the real main on a simulated machine.
import server/scenarios { CommandResult, run_command, start_command, write_file }
import ./testing/commands { expect_run, with_tool }
import ./testing/inputs { kernel, phone, sc, sequential, store_buffering }

fn refused(message: Str) -> CommandResult {
  CommandResult { exit_code: 2, stderr: "barriers: {message}\n" }
}

test "it exits with 0 if the forbidden result is excluded, and 1 if it's allowed" with scenarios {
  with_tool(() => {
    excluded = run_command(each("unfenced sc", "store-buffering tso"))
    expect excluded.exit_code == 0
    expect excluded.stdout.contains("The forbidden result is EXCLUDED: r0 == 0 and r1 == 0\n")
    allowed = run_command("unfenced tso")
    expect allowed.exit_code == 1
    expect allowed.stdout.contains("The forbidden result is ALLOWED: r0 == 0 and r1 == 0\n")
  })
}

test "bad input is reported with its file and position" with scenarios {
  with_tool(() => {
    write_file("typo", "\u{feff}# a comment\r\nacyclic rff as a")
    write_file("deep", "let a = " + "(".repeat(1000))
    expect run_command("store-buffering typo") == refused("typo:2:9: 'rff' isn't defined")
    expect run_command("store-buffering deep") == refused("deep: it's nested too deeply")
    expect run_command("missing sc") == refused("missing: no such file or folder")
    expect run_command("sc").exit_code == 2
    expect run_command("--help").stdout.contains("usage")
  })
}

test "a reader that goes away ends the tool with 141" with scenarios {
  with_tool(() => {
    process = start_command("store-buffering sc")
    process.close_output()
    expect process.wait_for_exit(1m) == 141
  })
}

test "--all draws every offending graph" with scenarios {
  with_tool(() => {
    write_file("race", `shared x thread a { write x 1 } thread b { write x 1 } forbid x == 1`)
    first = run_command("race sc").stdout
    expect first.contains("Offending graph 1 of 2 (--all draws the others):\n")
    expect first.count("initially") == 1
    all = run_command("--all race sc").stdout
    expect all.contains("Offending graph 2 of 2:\n") and all.count("initially") == 2
  })
}

const plain_model: Str = `
  fences mb
  marks acquire
  acyclic po-loc | rf | co | fr as coherence
  acyclic po ; [mb] ; po | [acquire] ; po | ctrl ; [W] | rfe | co | fr as ordering
  empty rmw & (fre ; coe) as atomic-swap
  `

test "a register that's typed for another checks nothing" with scenarios {
  litmus = `
    shared x, y
    thread left {
      write x 1
      fence mb
      r0 = read y
    }
    thread right {
      write y 1
      fence mb
      r1 = read x
    }
    forbid r0 == 1 and r0 == 0
    `
  printed = `
    Allowed outcomes: 3
      r0  r1  (graphs)
       0   1         1
       1   0         1
       1   1         1

    The forbidden result is EXCLUDED: r0 == 1 and r0 == 0

    Warning: no graph of this test gives the forbidden result, whatever the model.

    The barriers aren't judged, since this run checks nothing.
    `
  expect_run(litmus, plain_model, 4, printed)
}

test "an initial value that's always overwritten checks nothing, with no barriers either"
    with scenarios {
  litmus = `
    shared flag
    thread a {
      r0 = read flag
      if r0 == 0 {
        write flag 1
      } else {
        write flag 2
      }
    }
    forbid flag == 0
    `
  printed = `
    Allowed outcomes: 1
      r0  flag  (graphs)
       0     1         1

    The forbidden result is EXCLUDED: flag == 0

    Warning: no graph of this test gives the forbidden result, whatever the model.

    The test has no barriers.
    `
  expect_run(litmus, plain_model, 4, printed)
}

test "registers from opposite branches check nothing" with scenarios {
  litmus = `
    shared data, flag
    thread writer {
      write data 42
      fence mb
      write flag 1
    }
    thread reader {
      ready = read.acquire flag
      if ready == 1 {
        got = read data
      } else {
        again = read flag
      }
    }
    forbid got == 0 and again == 1
    `
  printed = `
    Allowed outcomes: 3
      ready  got  again  (graphs)
          0    -      0         1
          0    -      1         1
          1   42      -         1

    The forbidden result is EXCLUDED: got == 0 and again == 1

    Warning: no graph of this test gives the forbidden result, whatever the model.

    The barriers aren't judged, since this run checks nothing.
    `
  expect_run(litmus, plain_model, 4, printed)
}

test "a mistyped value in an `if` checks nothing" with scenarios {
  litmus = `
    shared data, flag
    thread writer {
      write data 42
      fence mb
      write flag 1
    }
    thread reader {
      ready = read.acquire flag
      if ready == 11 {
        got = read data
      }
    }
    forbid got == 0
    `
  printed = `
    Allowed outcomes: 2
      ready  got  (graphs)
          0    -         1
          1    -         1

    The forbidden result is EXCLUDED: got == 0

    Warning: an 'if' always goes the same way, since no write makes ready == 11 true.

    Warning: no graph of this test gives the forbidden result, whatever the model.

    The barriers aren't judged, since this run checks nothing.
    `
  expect_run(litmus, plain_model, 4, printed)
}

test "a model that allows no graph checks nothing" with scenarios {
  litmus = `
    shared x, y
    thread left {
      write x 1
      fence mb
      r0 = read y
    }
    thread right {
      write y 1
      fence mb
      r1 = read x
    }
    forbid r0 == 0 and r1 == 0
    `
  model = `
    fences mb
    acyclic po* | rf | co | fr as sequential
    `
  printed = `
    Warning: the model allows no graph at all, so it excludes every result.

    The forbidden result is EXCLUDED: r0 == 0 and r1 == 0

    The barriers aren't judged, since this run checks nothing.
    `
  expect_run(litmus, model, 4, printed)
}

test "six swaps are quickly found to check nothing" with scenarios {
  litmus = `
    shared lock
    thread t0 {
      was0 = swap.acquire lock 1
    }
    thread t1 {
      was1 = swap.acquire lock 1
    }
    thread t2 {
      was2 = swap.acquire lock 1
    }
    thread t3 {
      was3 = swap.acquire lock 1
    }
    thread t4 {
      was4 = swap.acquire lock 1
    }
    thread t5 {
      was5 = swap.acquire lock 1
    }
    forbid was5 == 0 and was5 == 1
    `
  printed = `
    Allowed outcomes: 6
      was0  was1  was2  was3  was4  was5  (graphs)
         0     1     1     1     1     1       120
         1     0     1     1     1     1       120
         1     1     0     1     1     1       120
         1     1     1     0     1     1       120
         1     1     1     1     0     1       120
         1     1     1     1     1     0       120

    The forbidden result is EXCLUDED: was5 == 0 and was5 == 1

    Warning: no graph of this test gives the forbidden result, whatever the model.

    The barriers aren't judged, since this run checks nothing.
    `
  expect_run(litmus, plain_model, 4, printed)
}

test "a result that only coherence excludes passes, even with a warning" with scenarios {
  litmus = `
    shared x
    thread writer {
      write x 1
    }
    thread reader {
      r0 = read x
      fence mb
      r1 = read x
    }
    forbid r0 == 1 and r1 == 0 or r1 == 5
    `
  printed = `
    Allowed outcomes: 3
      r0  r1  (graphs)
       0   0         1
       0   1         1
       1   1         1

    The forbidden result is EXCLUDED: r0 == 1 and r1 == 0 or r1 == 5

    Warning: r1 == 5 is never true, since no write gives it such a value.

    Barriers, each removed alone:
      1  unnecessary  fence mb  line 7, in thread reader
    `
  expect_run(litmus, plain_model, 0, printed)
}

test "a result that only comes out of thin air passes" with scenarios {
  litmus = `
    shared x, y
    thread a {
      r0 = read x
      if r0 == 1 {
        write y 1
      }
    }
    thread b {
      r1 = read y
      if r1 == 1 {
        write x 1
      }
    }
    forbid r0 == 1 and r1 == 1
    `
  printed = `
    Allowed outcomes: 1
      r0  r1  (graphs)
       0   0         1

    The forbidden result is EXCLUDED: r0 == 1 and r1 == 1

    The test has no barriers.
    `
  expect_run(litmus, plain_model, 0, printed)
}

test "the barriers on a slow path that nobody takes never run" with scenarios {
  litmus = `
    shared lock, data
    thread owner {
      was = swap.acquire lock 1
      if was == 0 {
        write data 1
      } else {
        fence mb
        again = swap.acquire lock 2
      }
    }
    thread watcher {
      first = read data
      second = read data
    }
    forbid first == 1 and second == 0
    `
  printed = `
    Allowed outcomes: 3
      was  again  first  second  (graphs)
        0      -      0       0         1
        0      -      0       1         1
        0      -      1       1         1

    The forbidden result is EXCLUDED: first == 1 and second == 0

    Barriers, each removed alone:
      1  unnecessary  was = swap.acquire lock 1    line 3, in thread owner
      2  unnecessary  fence mb                     line 7, in thread owner, never runs
      3  unnecessary  again = swap.acquire lock 2  line 8, in thread owner, never runs

    The unnecessary barriers can all go at once.
    `
  expect_run(litmus, phone, 0, printed)
}

test "a barrier never runs, even if it would once another is gone" with scenarios {
  litmus = `
    shared data, flag, error
    thread writer {
      write data 42
      fence wmb
      write flag 1
    }
    thread reader {
      ready = read flag
      if ready == 1 {
        fence rmb
        got = read data
        if got == 0 {
          write.release error 1
        }
      }
    }
    forbid error == 1
    `
  printed = `
    Allowed outcomes: 2
      ready  got  error  (graphs)
          0    -      0         1
          1   42      0         1

    The forbidden result is EXCLUDED: error == 1

    Barriers, each removed alone:
      1  necessary    fence wmb              line 4, in thread writer
      2  necessary    fence rmb              line 10, in thread reader
      3  unnecessary  write.release error 1  line 13, in thread reader, never runs

    Without barrier 1, the model allows this graph:
                                                                rf  rf  co  co  co  fr
      initially
        e1  data = 0 ···············································●···●
        e2  flag = 0 ···············································│···│···●
        e3  error = 0 ··············································│···│···│···●
      thread writer                                                 │   │   │   │
        e4  write data 42 ··········································│···▼···│···│···▲
        e5  write flag 1 ·······································●···│·······▼   │   │
      thread reader                                             │   │           │   │
        e6  ready = read flag, sees 1 ··························▼   │           │   │
        e7  if ready == 1: fence rmb                                │           │   │
        e8  if ready == 1: got = read data, sees 0 ·················▼···········│···●
        e9  if ready == 1: if got == 0: write.release error 1 ··················▼

    Without barrier 2, the model allows this graph:
                                                                rf  rf  co  co  co  fr
      initially
        e1  data = 0 ···············································●···●
        e2  flag = 0 ···············································│···│···●
        e3  error = 0 ··············································│···│···│···●
      thread writer                                                 │   │   │   │
        e4  write data 42 ··········································│···▼···│···│···▲
        e5  fence wmb                                               │       │   │   │
        e6  write flag 1 ·······································●···│·······▼   │   │
      thread reader                                             │   │           │   │
        e7  ready = read flag, sees 1 ··························▼   │           │   │
        e8  if ready == 1: got = read data, sees 0 ·················▼···········│···●
        e9  if ready == 1: if got == 0: write.release error 1 ··················▼

    An arrow runs down or up its own column, from ● to ▼ or ▲.
      rf  from a write to a read that sees it
      co  from a write to the next one that reaches the same location
      fr  from a read to the write that overwrites what it saw
    `
  expect_run(litmus, phone, 0, printed)
}

const twin_fences: Str = `
  shared data, flag
  thread writer {
    write data 42
    write flag 1
  }
  thread reader {
    ready = read flag
    got = read data
    if ready == 1 {
      if got == 0 {
        fence mb
      } else {
        fence mb
      }
    }
    later = read data
  }
  forbid got == 42 and later == 0
  `

test "a barrier never runs if the model rejects its branch" with scenarios {
  printed = `
    Allowed outcomes: 4
      ready  got  later  (graphs)
          0    0      0         1
          0    0     42         1
          0   42     42         1
          1   42     42         1

    The forbidden result is EXCLUDED: got == 42 and later == 0

    Barriers, each removed alone:
      1  unnecessary  fence mb  line 11, in thread reader, never runs
      2  unnecessary  fence mb  line 13, in thread reader

    The unnecessary barriers can all go at once.
    `
  expect_run(twin_fences, sc, 0, printed)
}

test "the same barrier runs under a model that allows its branch" with scenarios {
  printed = `
    Allowed outcomes: 6
      ready  got  later  (graphs)
          0    0      0         1
          0    0     42         1
          0   42     42         1
          1    0      0         1
          1    0     42         1
          1   42     42         1

    The forbidden result is EXCLUDED: got == 42 and later == 0

    Barriers, each removed alone:
      1  unnecessary  fence mb  line 11, in thread reader
      2  unnecessary  fence mb  line 13, in thread reader

    The unnecessary barriers can all go at once.
    `
  expect_run(twin_fences, phone, 0, printed)
}

test "barriers that are spelled alike on one line are told apart" with scenarios {
  litmus = `
    shared data, flag
    thread writer {
      write data 42
      fence wmb
      write.release flag 1
    }
    thread reader {
      ready = read flag
      if ready == 2 { fence rmb } else { fence rmb }
      got = read data after ready
    }
    forbid ready == 1 and got == 0
    `
  printed = `
    Allowed outcomes: 3
      ready  got  (graphs)
          0    0         1
          0   42         1
          1   42         1

    The forbidden result is EXCLUDED: ready == 1 and got == 0

    Warning: an 'if' always goes the same way, since no write makes ready == 2 true.

    Barriers, each removed alone:
      1  unnecessary  fence wmb             line 4, in thread writer
      2  unnecessary  write.release flag 1  line 5, in thread writer
      3  unnecessary  fence rmb             line 9, in thread reader, never runs
      4  unnecessary  fence rmb             line 9, in thread reader

    Careful: an unnecessary barrier may be needed once another is gone.
    The result is still excluded if you remove barriers 2, 3, 4 and keep the rest.
    `
  expect_run(litmus, phone, 0, printed)
}

test "a run that judges no barrier doesn't say that one never runs" with scenarios {
  litmus = `
    shared data, flag
    thread writer {
      write data 42
      write flag 1
    }
    thread reader {
      ready = read flag
      if ready == 1 {
        fence rmb
        got = read data
        if ready == 0 {
          fence mb
        }
      }
    }
    forbid got == 0
    `
  printed = `
    Allowed outcomes: 3
      ready  got  (graphs)
          0    -         1
          1    0         1  <- forbidden
          1   42         1

    The forbidden result is ALLOWED: got == 0

    Warning: the 'if' on line 11 always goes the same way, since ready == 0 is never true there.

    Offending graph 1 of 1:
                                                    rf  rf  co  co  fr
      initially
        e1 data = 0 ····································●···●
        e2 flag = 0 ····································│···│···●
      thread writer                                     │   │   │
        e3 write data 42 ·······························│···▼···│···▲
        e4 write flag 1 ····························●···│·······▼   │
      thread reader                                 │   │           │
        e5 ready = read flag, sees 1 ···············▼   │           │
        e6 if ready == 1: fence rmb                     │           │
        e7 if ready == 1: got = read data, sees 0 ······▼···········●

    An arrow runs down or up its own column, from ● to ▼ or ▲.
      rf  from a write to a read that sees it
      co  from a write to the next one that reaches the same location
      fr  from a read to the write that overwrites what it saw

    The barriers aren't judged, since all of them together aren't enough.
    `
  expect_run(litmus, phone, 1, printed)
}

test "a barrier that never runs is necessary, if the result is allowed without it" with scenarios {
  litmus = `
    shared x, y
    thread a { r = read x  if r == 1 { fence mb }  write y 1 }
    thread b { s = read y  if s == 1 { write x 1 } }
    forbid r == 1
    `
  printed = `
    Allowed outcomes: 2
      r  s  (graphs)
      0  0         1
      0  1         1

    The forbidden result is EXCLUDED: r == 1

    Barriers, each removed alone:
      1  necessary  fence mb  line 2, in thread a, never runs

    Without barrier 1, the model allows this graph:
                                  rf  rf  co  co
      initially
        e1 x = 0 ·························●
        e2 y = 0 ·························│···●
      thread a                            │   │
        e3 r = read x, sees 1 ····▲       │   │
        e4 write y 1 ·············│···●···│···▼
      thread b                    │   │   │
        e5 s = read y, sees 1 ····│···▼   │
        e6 if s == 1: write x 1 ··●·······▼

    An arrow runs down or up its own column, from ● to ▼ or ▲.
      rf  from a write to a read that sees it
      co  from a write to the next one that reaches the same location
      fr  from a read to the write that overwrites what it saw
    `
  expect_run(litmus, phone, 0, printed)
}

test "a seqlock gets the cheapest barriers that work" with scenarios {
  litmus = `
    shared seq, lo, hi
    thread writer {
      write seq 1
      write lo 1
      write hi 1
      write seq 2
    }
    thread reader {
      s0 = read seq
      a = read lo
      b = read hi
      s1 = read seq
    }
    forbid (s0 == 0 and s1 == 0 and (a != 0 or b != 0)) or (s0 == 2 and s1 == 2 and (a != 1 or b != 1))
    `
  printed = `
    The forbidden result is ALLOWED: s0 == 0 and s1 == 0 and (a != 0 or b != 0) or s0 == 2 and s1 == 2 and (a != 1 or b != 1)

    The test's barriers cost 0. The cheapest that work cost 14:

    shared seq, lo, hi
    thread writer {
      write seq 1
      fence wmb
      write lo 1
      write hi 1
      fence wmb
      write seq 2
    }
    thread reader {
      s0 = read seq
      fence rmb
      a = read lo
      b = read hi
      fence rmb
      s1 = read seq
    }
    forbid s0 == 0 and s1 == 0 and (a != 0 or b != 0) or s0 == 2 and s1 == 2 and (a != 1 or b != 1)
    `
  expect_run(litmus, phone, 1, printed, options: "--cheapest")
}

test "a full fence gives way to a cheaper one, after the warnings" with scenarios {
  litmus = `
    # Publishing a pointer.
    shared field = -1
    shared pointer = 0

    thread updater { write field 7  fence mb  write pointer 1 }

    thread reader {
      p = read.acquire pointer   # the address
      value = read field after p
    }
    forbid p == 1 and (value != 7 or value == 5)
    `
  printed = `
    The forbidden result is EXCLUDED: p == 1 and (value != 7 or value == 5)

    Warning: value == 5 is never true, since no write gives it such a value.

    The test's barriers cost 15. The cheapest that work cost 3:

    shared field = -1, pointer
    thread updater {
      write field 7
      fence wmb
      write pointer 1
    }
    thread reader {
      p = read pointer
      value = read field after p
    }
    forbid p == 1 and (value != 7 or value == 5)
    `
  expect_run(litmus, phone, 0, printed, options: "--cheapest")
}

test "a test that has the cheapest barriers is told so" with scenarios {
  litmus = `
    shared x, y
    thread left {
      write x 1
      fence mb
      r0 = read y
    }
    thread right {
      write y 1
      fence mb
      r1 = read x
    }
    forbid r0 == 0 and r1 == 0
    `
  printed = `
    The forbidden result is EXCLUDED: r0 == 0 and r1 == 0

    The test's barriers cost 20. Nothing cheaper works.
    `
  expect_run(litmus, phone, 0, printed, options: "--cheapest")
}

test "one fence before an `if` is cheaper than one in each branch" with scenarios {
  litmus = `
    shared data, flag
    thread writer {
      write data 42
      write.release flag 1
      write flag 2
    }
    thread reader {
      ready = read flag
      if ready == 1 {
        fence rmb
        early = read data
      } else {
        if ready == 2 {
          fence rmb
          late = read data
        }
      }
    }
    forbid early == 0 or late == 0
    `
  printed = `
    The forbidden result is EXCLUDED: early == 0 or late == 0

    The test's barriers cost 14. The cheapest that work cost 7:

    shared data, flag
    thread writer {
      write data 42
      fence wmb
      write flag 1
      write flag 2
    }
    thread reader {
      ready = read flag
      fence rmb
      if ready == 1 {
        early = read data
      } else {
        if ready == 2 {
          late = read data
        }
      }
    }
    forbid early == 0 or late == 0
    `
  expect_run(litmus, phone, 0, printed, options: "--cheapest")
}

test "a lock gets marks, if they're cheap" with scenarios {
  litmus = `
    shared lock, owner
    thread t1 {
      was1 = swap lock 1
      if was1 == 0 {
        r1 = read owner
        write owner 1
        write lock 0
      }
    }
    thread t2 {
      was2 = swap lock 1
      if was2 == 0 {
        r2 = read owner
        write owner 2
        write lock 0
      }
    }
    thread t3 {
      was3 = swap lock 1
      if was3 == 0 {
        r3 = read owner
        write owner 3
        write lock 0
      }
    }
    forbid r1 == 0 and r2 == 0 or r1 == 0 and r3 == 0 or r2 == 0 and r3 == 0
    `
  printed = `
    The forbidden result is ALLOWED: r1 == 0 and r2 == 0 or r1 == 0 and r3 == 0 or r2 == 0 and r3 == 0

    The test's barriers cost 0. The cheapest that work cost 12:

    shared lock, owner
    thread t1 {
      was1 = swap.acquire lock 1
      if was1 == 0 {
        r1 = read owner
        write owner 1
        write.release lock 0
      }
    }
    thread t2 {
      was2 = swap.acquire lock 1
      if was2 == 0 {
        r2 = read owner
        write owner 2
        write.release lock 0
      }
    }
    thread t3 {
      was3 = swap.acquire lock 1
      if was3 == 0 {
        r3 = read owner
        write owner 3
        write.release lock 0
      }
    }
    forbid r1 == 0 and r2 == 0 or r1 == 0 and r3 == 0 or r2 == 0 and r3 == 0
    `
  model = phone.replace("acquire = 5, release = 6", "acquire = 2, release = 2")
  expect_run(litmus, model, 1, printed, options: "--cheapest")
}

test "no placement mends a broken algorithm" with scenarios {
  litmus = `
    shared f0, f1, turn
    thread a {
      write turn 1
      write f0 1
      fence mb
      o0 = read f1
      t0 = read turn
    }
    thread b {
      write turn 0
      write f1 1
      fence mb
      o1 = read f0
      t1 = read turn
    }
    forbid (o0 == 0 or t0 == 0) and (o1 == 0 or t1 == 1)
    `
  printed = `
    The forbidden result is ALLOWED: (o0 == 0 or t0 == 0) and (o1 == 0 or t1 == 1)

    The test's barriers cost 20. No placement works.
    `
  expect_run(litmus, phone, 1, printed, options: "--cheapest")
}

test "the cheapest placement may have to leave out barriers that do harm" with scenarios {
  litmus = `
    shared x, y
    thread left {
      write x 1
      fence mb
      r0 = read y
    }
    thread right {
      write y 1
      fence mb
      fence lazy
      r1 = read x
    }
    forbid r0 == 0 and r1 == 0
    `
  printed = `
    The forbidden result is ALLOWED: r0 == 0 and r1 == 0

    The test's barriers cost 7. The cheapest that work cost 6:

    shared x, y
    thread left {
      write x 1
      fence mb
      r0 = read y
    }
    thread right {
      write y 1
      fence mb
      r1 = read x
    }
    forbid r0 == 0 and r1 == 0
    `
  model = `
    fences mb = 3, lazy, halt
    acyclic (po ; [mb] ; po) \ (po ; [lazy] ; po) | rf | co | fr as ordering
    empty halt as never-halts
    `
  expect_run(litmus, model, 1, printed, options: "--cheapest")
}

test "a test that needs no barriers is printed without them" with scenarios {
  printed = `
    The forbidden result is EXCLUDED: r == 0

    The test's barriers cost 26. The cheapest that work cost 0:

    shared x
    thread t {
      write x 1
      r = read x
    }
    forbid r == 0
    `
  litmus = `shared x thread t { write.release x 1  fence mb  fence mb  r = read x } forbid r == 0`
  expect_run(litmus, phone, 0, printed, options: "--cheapest")
}

test "nothing cheaper works, if the test passes in a way that no placement can" with scenarios {
  printed = `
    The forbidden result is EXCLUDED: r0 == 0 and r1 == 0

    The test's barriers cost 4. Nothing cheaper works.
    `
  model = `fences mb  acyclic po ; [mb] ; po ; [mb] ; po | rf | co | fr as ordering`
  litmus = store_buffering.replace("fence mb", "fence mb fence mb")
  expect_run(litmus, model, 0, printed, options: "--cheapest")
}

test "a barrier whose name is a keyword of tests is never put in" with scenarios {
  printed = `
    The forbidden result is EXCLUDED: r0 == 0 and r1 == 0

    The test's barriers cost 20. Nothing cheaper works.
    `
  model = `
    fences mb = 10, write
    marks after
    acyclic po ; [mb | write] ; po | [after] ; po | rf | co | fr as ordering
    `
  expect_run(store_buffering, model, 0, printed, options: "--cheapest")
}

test "--cheapest doesn't say that a barrier never runs" with scenarios {
  litmus = `
    shared data, flag, error
    thread writer {
      write data 42
      fence wmb
      write flag 1
    }
    thread reader {
      ready = read flag
      got = read data after ready
      if ready == 1 {
        if got == 0 {
          write.release error 1
        }
      }
    }
    forbid error == 1
    `
  printed = `
    The forbidden result is EXCLUDED: error == 1

    The test's barriers cost 9. The cheapest that work cost 3:

    shared data, flag, error
    thread writer {
      write data 42
      fence wmb
      write flag 1
    }
    thread reader {
      ready = read flag
      got = read data after ready
      if ready == 1 {
        if got == 0 {
          write error 1
        }
      }
    }
    forbid error == 1
    `
  expect_run(litmus, phone, 0, printed, options: "--cheapest")
}

test "--cheapest changes nothing in a run that checks nothing" with scenarios {
  with_tool(() => {
    write_file("impossible", store_buffering.replace("r1 == 0", "r0 == 5"))
    write_file("halting", "fences mb  empty mb as never")
    files = each("impossible sc", "store-buffering halting")
    expect run_command(files).exit_code == 4
    expect run_command("--cheapest {files}") == run_command(files)
  })
}

test "a cost of 0 is bad input, with or without --cheapest" with scenarios {
  with_tool(() => {
    write_file("free", "fences mb = 10, rmb = 4, wmb = 0")
    expect run_command("{each("", "--cheapest ")}store-buffering free")
      == refused("free:1:32: a cost has to be a whole number from 1 to 1000000")
  })
}

test "--cheapest with --all is bad input" with scenarios {
  with_tool(() => {
    both = run_command("--cheapest --all store-buffering sc")
    expect both.exit_code == 2 and both.stdout.is_empty()
    expect both.stderr.contains("--all and --cheapest can't be used together")
  })
}

test "a lone CR ends a comment" with scenarios {
  litmus = "shared x\rthread t \{ write x 1  r = read x }\rforbid r == 0 # stale\ror r == 1\r"
  printed = `
    Allowed outcomes: 1
      r  (graphs)
      1         1  <- forbidden

    The forbidden result is ALLOWED: r == 0 or r == 1

    Offending graph 1 of 1:
                                rf  co
      initially
        e1 x = 0 ···················●
      thread t                      │
        e2 write x 1 ···········●···▼
        e3 r = read x, sees 1 ··▼

    An arrow runs down or up its own column, from ● to ▼ or ▲.
      rf  from a write to a read that sees it
      co  from a write to the next one that reaches the same location
      fr  from a read to the write that overwrites what it saw
    `
  expect_run(litmus, phone, 1, printed)
}

test "a test and a model may mix their line ends, and each counts once" with scenarios {
  litmus = "# Only the model rules these out.\rshared x, y\r\nthread t \{\r  write x 1 # first\n"
    + "  r = read x\r  if r != 1 \{ fence mb }\r\r  s = read.acquire x\r}\r"
    + "forbid r == 0 or s == 0\r"
  printed = `
    Allowed outcomes: 1
      r  s  (graphs)
      1  1         1

    The forbidden result is EXCLUDED: r == 0 or s == 0

    Barriers, each removed alone:
      1  unnecessary  fence mb            line 6, in thread t, never runs
      2  unnecessary  s = read.acquire x  line 8, in thread t

    The unnecessary barriers can all go at once.
    `
  expect_run(litmus, phone.replace("\n", " # note\r"), 0, printed)
}

test "an empty `if` with a mistyped value gets its warning" with scenarios {
  litmus = `
    shared x
    thread t { write x 1  r = read x  if r == 11 { } }
    forbid r == 0
    `
  printed = `
    Allowed outcomes: 1
      r  (graphs)
      1         1

    The forbidden result is EXCLUDED: r == 0

    Warning: an 'if' always goes the same way, since no write makes r == 11 true.

    The test has no barriers.
    `
  expect_run(litmus, phone, 0, printed)
}

test "an `if` that contradicts the one around it gets a warning" with scenarios {
  litmus = `
    shared data, flag, bad
    thread a { write data 1  fence wmb  write flag 1
               own = read data  if own == 0 { write bad 1 } }
    thread b { ready = read flag  fence rmb  got = read data
               if ready == 1 { if ready == 0 { write bad 1 } } }
    forbid bad == 1
    `
  printed = `
    Allowed outcomes: 3
      own  ready  got  bad  (graphs)
        1      0    0    0         1
        1      0    1    0         1
        1      1    1    0         1

    The forbidden result is EXCLUDED: bad == 1

    Warning: the 'if' on line 5 always goes the same way, since ready == 0 is never true there.

    Barriers, each removed alone:
      1  unnecessary  fence wmb  line 2, in thread a
      2  unnecessary  fence rmb  line 4, in thread b

    The unnecessary barriers can all go at once.
    `
  expect_run(litmus, phone, 0, printed)
}

test "a slip beside an `or` gets a warning" with scenarios {
  litmus = `
    shared data, flag
    thread a { write data 1  fence wmb  write flag 1  own = read data }
    thread b { ready = read flag  fence rmb  got = read data }
    forbid ready == 1 and ready == 0 or own == 0
    `
  printed = `
    Allowed outcomes: 3
      own  ready  got  (graphs)
        1      0    0         1
        1      0    1         1
        1      1    1         1

    The forbidden result is EXCLUDED: ready == 1 and ready == 0 or own == 0

    Warning: ready == 1 and ready == 0 can never give the forbidden result.

    Barriers, each removed alone:
      1  unnecessary  fence wmb  line 2, in thread a
      2  unnecessary  fence rmb  line 3, in thread b

    The unnecessary barriers can all go at once.
    `
  expect_run(litmus, phone, 0, printed)
}

test "--cheapest warns of alternatives too, after the comparisons and not again for those"
    with scenarios {
  litmus = `
    shared data, flag
    thread a { write data 1  fence wmb  write flag 1  own = read data }
    thread b { ready = read flag  fence rmb  got = read data }
    forbid ready == 1 and (ready == 0 or data == 0 or own == 0) or got == 7 and own == 1
    `
  printed = `
    The forbidden result is EXCLUDED: ready == 1 and (ready == 0 or data == 0 or own == 0) or got == 7 and own == 1

    Warning: got == 7 is never true, since no write gives it such a value.

    Warning: ready == 0 can never give the forbidden result.

    Warning: data == 0 can never give the forbidden result.

    The test's barriers cost 7. The cheapest that work cost 0:

    shared data, flag
    thread a {
      write data 1
      write flag 1
      own = read data
    }
    thread b {
      ready = read flag
      got = read data
    }
    forbid ready == 1 and (ready == 0 or data == 0 or own == 0) or got == 7 and own == 1
    `
  expect_run(litmus, phone, 0, printed, options: "--cheapest")
}

test "two readers that disagree get their fences quickly, under the kernel's model" with scenarios {
  litmus = `
    shared x, y
    thread a { write x 1 }  thread b { write y 1 }
    thread c { p = read x  q = read y }  thread d { r = read y  s = read x }
    forbid p == 1 and q == 0 and r == 1 and s == 0
    `
  printed = `
    The forbidden result is ALLOWED: p == 1 and q == 0 and r == 1 and s == 0

    The test's barriers cost 0. The cheapest that work cost 20:

    shared x, y
    thread a {
      write x 1
    }
    thread b {
      write y 1
    }
    thread c {
      p = read x
      fence mb
      q = read y
    }
    thread d {
      r = read y
      fence mb
      s = read x
    }
    forbid p == 1 and q == 0 and r == 1 and s == 0
    `
  expect_run(litmus, kernel, 1, printed, options: "--cheapest")
}

test "store buffering round three threads gets its fences quickly too" with scenarios {
  litmus = `
    shared x, y, z
    thread a { write x 1 p = read y } thread b { write y 1 q = read z } thread c { write z 1 r = read x }
    forbid p == 0 and q == 0 and r == 0
    `
  printed = `
    The forbidden result is ALLOWED: p == 0 and q == 0 and r == 0

    The test's barriers cost 0. The cheapest that work cost 30:

    shared x, y, z
    thread a {
      write x 1
      fence mb
      p = read y
    }
    thread b {
      write y 1
      fence mb
      q = read z
    }
    thread c {
      write z 1
      fence mb
      r = read x
    }
    forbid p == 0 and q == 0 and r == 0
    `
  expect_run(litmus, kernel, 1, printed, options: "--cheapest")
}

test "a fence that the model lacks is bad input, as is a register that may be unread"
    with scenarios {
  unknown = `
    shared x
    thread t { write x 1  fence rmb  r = read x }
    forbid r == 0
    `
  unread = `
    shared x
    thread t {
      r = read x
      if r == 0 { inner = read x }
      write x 1 after inner
    }
    forbid r == 1
    `
  with_tool(() => {
    write_file("unknown", unknown)
    write_file("unread", unread)
    write_file("model", sequential)
    expect run_command("unknown model")
      == refused("unknown:2:29: 'rmb' isn't a fence in the model, which has mb")
    expect run_command("unread model") == refused(
      "unread:5:19: 'inner' isn't a register that this thread is sure to have read by now"
    )
  })
}

test "values may take all of 64 bits, and are sorted as numbers" with scenarios {
  litmus = `
    shared x = -9223372036854775808
    thread a { write x 10  write x 9  write x 9223372036854775807 }
    thread b { r = read x }
    forbid x == 10
    `
  printed = `
    Allowed outcomes: 4
                         r                    x  (graphs)
      -9223372036854775808  9223372036854775807         1
                         9  9223372036854775807         1
                        10  9223372036854775807         1
       9223372036854775807  9223372036854775807         1

    The forbidden result is EXCLUDED: x == 10

    The test has no barriers.
    `
  expect_run(litmus, sequential, 0, printed)
}

test "--all draws a swap that's split, if the model doesn't make it atomic" with scenarios {
  litmus = `
    shared x
    thread a { r = swap x 1 }
    thread b { write x 2 }
    forbid r == 0 and x == 1
    `
  printed = `
    Allowed outcomes: 3
      r  x  (graphs)
      0  1         1  <- forbidden
      0  2         1
      2  1         1

    The forbidden result is ALLOWED: r == 0 and x == 1

    Offending graph 1 of 1:
                                    rf  co  co  fr
      initially
        e1 x = 0 ···················●···●
      thread a                      │   │
        e2 r = swap x 1, sees 0 ····▼···│·······●
        e3   and the swap's write ······│···▲   │
      thread b                          │   │   │
        e4 write x 2 ···················▼···●···▼

    An arrow runs down or up its own column, from ● to ▼ or ▲.
      rf  from a write to a read that sees it
      co  from a write to the next one that reaches the same location
      fr  from a read to the write that overwrites what it saw
    `
  expect_run(litmus, sequential, 1, printed, options: "--all")
}

test "a barrier is unnecessary even if the model allows no graph without it" with scenarios {
  litmus = `
    shared x
    thread t { write x 1  fence mb  r = read x }
    forbid r == 0
    `
  model = `
    fences mb
    acyclic po | rf | co | fr as sequential
    empty [R] \ (po^-1 ; [mb] ; po) as reads-are-fenced
    `
  printed = `
    Allowed outcomes: 1
      r  (graphs)
      1         1

    The forbidden result is EXCLUDED: r == 0

    Barriers, each removed alone:
      1  unnecessary  fence mb  line 2, in thread t
    `
  expect_run(litmus, model, 0, printed)
}

test "no placement works, if only fences out of the model's order would" with scenarios {
  litmus = `
    shared x
    thread t { write x 1  r = read x }
    forbid r == 0
    `
  model = `
    fences a, b
    acyclic po ; [b] ; po ; [a] ; po | rf | co | fr as ordering
    `
  printed = `
    The forbidden result is ALLOWED: r == 0

    The test's barriers cost 0. No placement works.
    `
  expect_run(litmus, model, 1, printed, options: "--cheapest")
}

test "a comparison is warned of each time, and nothing inside its alternative is" with scenarios {
  litmus = `
    shared x
    thread a { write x 1 }
    thread b { r = read x  s = read x }
    forbid r == 1 and s == 0 or r == 1 and s == 7 and (r == 0 or s == 1) or s == 7
    `
  printed = `
    Allowed outcomes: 3
      r  s  (graphs)
      0  0         1
      0  1         1
      1  1         1

    The forbidden result is EXCLUDED: r == 1 and s == 0 or r == 1 and s == 7 and (r == 0 or s == 1) or s == 7

    Warning: s == 7 is never true, since no write gives it such a value.

    Warning: s == 7 is never true, since no write gives it such a value.

    The test has no barriers.
    `
  expect_run(litmus, sequential, 0, printed)
}
