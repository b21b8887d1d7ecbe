// The answers that --cheapest gives. test/cheapest.sh has the large cases.
import server/scenarios { run_command, write_file }
import ../testing/commands { expect_run, refused, with_tool }
import ../testing/inputs { kernel, phone, store_buffering }

test "a seqlock gets the cheapest barriers that work" with scenarios {
  litmus = `
    shared seq, lo, hi
    thread writer {
      write seq 1
      write lo 1
      write hi 1
      write seq 2
    }
    thread reader {
      s0 = read seq
      a = read lo
      b = read hi
      s1 = read seq
    }
    forbid (s0 == 0 and s1 == 0 and (a != 0 or b != 0)) or (s0 == 2 and s1 == 2 and (a != 1 or b != 1))
    `
  printed = `
    The forbidden result is ALLOWED: s0 == 0 and s1 == 0 and (a != 0 or b != 0) or s0 == 2 and s1 == 2 and (a != 1 or b != 1)

    The test's barriers cost 0. The cheapest that work cost 14:

    shared seq, lo, hi
    thread writer {
      write seq 1
      fence wmb
      write lo 1
      write hi 1
      fence wmb
      write seq 2
    }
    thread reader {
      s0 = read seq
      fence rmb
      a = read lo
      b = read hi
      fence rmb
      s1 = read seq
    }
    forbid s0 == 0 and s1 == 0 and (a != 0 or b != 0) or s0 == 2 and s1 == 2 and (a != 1 or b != 1)
    `
  expect_run(litmus, phone, 1, printed, options: "--cheapest")
}

test "a full fence gives way to a cheaper one, after the warnings" with scenarios {
  litmus = `
    # Publishing a pointer.
    shared field = -1
    shared pointer = 0

    thread updater { write field 7  fence mb  write pointer 1 }

    thread reader {
      p = read.acquire pointer   # the address
      value = read field after p
    }
    forbid p == 1 and (value != 7 or value == 5)
    `
  printed = `
    The forbidden result is EXCLUDED: p == 1 and (value != 7 or value == 5)

    Warning: value == 5 is never true, since no write gives it such a value.

    The test's barriers cost 15. The cheapest that work cost 3:

    shared field = -1, pointer
    thread updater {
      write field 7
      fence wmb
      write pointer 1
    }
    thread reader {
      p = read pointer
      value = read field after p
    }
    forbid p == 1 and (value != 7 or value == 5)
    `
  expect_run(litmus, phone, 0, printed, options: "--cheapest")
}

test "one fence before an `if` is cheaper than one in each branch" with scenarios {
  litmus = `
    shared data, flag
    thread writer {
      write data 42
      write.release flag 1
      write flag 2
    }
    thread reader {
      ready = read flag
      if ready == 1 {
        fence rmb
        early = read data
      } else {
        if ready == 2 {
          fence rmb
          late = read data
        }
      }
    }
    forbid early == 0 or late == 0
    `
  printed = `
    The forbidden result is EXCLUDED: early == 0 or late == 0

    The test's barriers cost 14. The cheapest that work cost 7:

    shared data, flag
    thread writer {
      write data 42
      fence wmb
      write flag 1
      write flag 2
    }
    thread reader {
      ready = read flag
      fence rmb
      if ready == 1 {
        early = read data
      } else {
        if ready == 2 {
          late = read data
        }
      }
    }
    forbid early == 0 or late == 0
    `
  expect_run(litmus, phone, 0, printed, options: "--cheapest")
}

test "a lock gets marks, if they're cheap" with scenarios {
  litmus = `
    shared lock, owner
    thread t1 {
      was1 = swap lock 1
      if was1 == 0 {
        r1 = read owner
        write owner 1
        write lock 0
      }
    }
    thread t2 {
      was2 = swap lock 1
      if was2 == 0 {
        r2 = read owner
        write owner 2
        write lock 0
      }
    }
    thread t3 {
      was3 = swap lock 1
      if was3 == 0 {
        r3 = read owner
        write owner 3
        write lock 0
      }
    }
    forbid r1 == 0 and r2 == 0 or r1 == 0 and r3 == 0 or r2 == 0 and r3 == 0
    `
  printed = `
    The forbidden result is ALLOWED: r1 == 0 and r2 == 0 or r1 == 0 and r3 == 0 or r2 == 0 and r3 == 0

    The test's barriers cost 0. The cheapest that work cost 12:

    shared lock, owner
    thread t1 {
      was1 = swap.acquire lock 1
      if was1 == 0 {
        r1 = read owner
        write owner 1
        write.release lock 0
      }
    }
    thread t2 {
      was2 = swap.acquire lock 1
      if was2 == 0 {
        r2 = read owner
        write owner 2
        write.release lock 0
      }
    }
    thread t3 {
      was3 = swap.acquire lock 1
      if was3 == 0 {
        r3 = read owner
        write owner 3
        write.release lock 0
      }
    }
    forbid r1 == 0 and r2 == 0 or r1 == 0 and r3 == 0 or r2 == 0 and r3 == 0
    `
  model = phone.replace("acquire = 5, release = 6", "acquire = 2, release = 2")
  expect_run(litmus, model, 1, printed, options: "--cheapest")
}

test "the cheapest placement may have to leave out barriers that do harm" with scenarios {
  litmus = `
    shared x, y
    thread left {
      write x 1
      fence mb
      r0 = read y
    }
    thread right {
      write y 1
      fence mb
      fence lazy
      r1 = read x
    }
    forbid r0 == 0 and r1 == 0
    `
  printed = `
    The forbidden result is ALLOWED: r0 == 0 and r1 == 0

    The test's barriers cost 7. The cheapest that work cost 6:

    shared x, y
    thread left {
      write x 1
      fence mb
      r0 = read y
    }
    thread right {
      write y 1
      fence mb
      r1 = read x
    }
    forbid r0 == 0 and r1 == 0
    `
  model = `
    fences mb = 3, lazy, halt
    acyclic (po ; [mb] ; po) \ (po ; [lazy] ; po) | rf | co | fr as ordering
    empty halt as never-halts
    `
  expect_run(litmus, model, 1, printed, options: "--cheapest")
}

test "a test that needs no barriers is printed without them" with scenarios {
  printed = `
    The forbidden result is EXCLUDED: r == 0

    The test's barriers cost 26. The cheapest that work cost 0:

    shared x
    thread t {
      write x 1
      r = read x
    }
    forbid r == 0
    `
  litmus = `shared x thread t { write.release x 1  fence mb  fence mb  r = read x } forbid r == 0`
  expect_run(litmus, phone, 0, printed, options: "--cheapest")
}

test "--cheapest doesn't say that a barrier never runs" with scenarios {
  litmus = `
    shared data, flag, error
    thread writer {
      write data 42
      fence wmb
      write flag 1
    }
    thread reader {
      ready = read flag
      got = read data after ready
      if ready == 1 {
        if got == 0 {
          write.release error 1
        }
      }
    }
    forbid error == 1
    `
  printed = `
    The forbidden result is EXCLUDED: error == 1

    The test's barriers cost 9. The cheapest that work cost 3:

    shared data, flag, error
    thread writer {
      write data 42
      fence wmb
      write flag 1
    }
    thread reader {
      ready = read flag
      got = read data after ready
      if ready == 1 {
        if got == 0 {
          write error 1
        }
      }
    }
    forbid error == 1
    `
  expect_run(litmus, phone, 0, printed, options: "--cheapest")
}

test "two readers that disagree get their fences quickly, under the kernel's model" with scenarios {
  litmus = `
    shared x, y
    thread a { write x 1 }  thread b { write y 1 }
    thread c { p = read x  q = read y }  thread d { r = read y  s = read x }
    forbid p == 1 and q == 0 and r == 1 and s == 0
    `
  printed = `
    The forbidden result is ALLOWED: p == 1 and q == 0 and r == 1 and s == 0

    The test's barriers cost 0. The cheapest that work cost 20:

    shared x, y
    thread a {
      write x 1
    }
    thread b {
      write y 1
    }
    thread c {
      p = read x
      fence mb
      q = read y
    }
    thread d {
      r = read y
      fence mb
      s = read x
    }
    forbid p == 1 and q == 0 and r == 1 and s == 0
    `
  expect_run(litmus, kernel, 1, printed, options: "--cheapest")
}

test "store buffering round three threads gets its fences quickly too" with scenarios {
  litmus = `
    shared x, y, z
    thread a { write x 1 p = read y } thread b { write y 1 q = read z } thread c { write z 1 r = read x }
    forbid p == 0 and q == 0 and r == 0
    `
  printed = `
    The forbidden result is ALLOWED: p == 0 and q == 0 and r == 0

    The test's barriers cost 0. The cheapest that work cost 30:

    shared x, y, z
    thread a {
      write x 1
      fence mb
      p = read y
    }
    thread b {
      write y 1
      fence mb
      q = read z
    }
    thread c {
      write z 1
      fence mb
      r = read x
    }
    forbid p == 0 and q == 0 and r == 0
    `
  expect_run(litmus, kernel, 1, printed, options: "--cheapest")
}

test "a test that has the cheapest barriers is told so" with scenarios {
  litmus = `
    shared x, y
    thread left {
      write x 1
      fence mb
      r0 = read y
    }
    thread right {
      write y 1
      fence mb
      r1 = read x
    }
    forbid r0 == 0 and r1 == 0
    `
  printed = `
    The forbidden result is EXCLUDED: r0 == 0 and r1 == 0

    The test's barriers cost 20. Nothing cheaper works.
    `
  expect_run(litmus, phone, 0, printed, options: "--cheapest")
}

test "nothing cheaper works, if the test passes in a way that no placement can" with scenarios {
  printed = `
    The forbidden result is EXCLUDED: r0 == 0 and r1 == 0

    The test's barriers cost 4. Nothing cheaper works.
    `
  model = `fences mb  acyclic po ; [mb] ; po ; [mb] ; po | rf | co | fr as ordering`
  litmus = store_buffering.replace("fence mb", "fence mb fence mb")
  expect_run(litmus, model, 0, printed, options: "--cheapest")
}

test "a barrier whose name is a keyword of tests is never put in" with scenarios {
  printed = `
    The forbidden result is EXCLUDED: r0 == 0 and r1 == 0

    The test's barriers cost 20. Nothing cheaper works.
    `
  model = `
    fences mb = 10, write
    marks after
    acyclic po ; [mb | write] ; po | [after] ; po | rf | co | fr as ordering
    `
  expect_run(store_buffering, model, 0, printed, options: "--cheapest")
}

test "no placement mends a broken algorithm" with scenarios {
  litmus = `
    shared f0, f1, turn
    thread a {
      write turn 1
      write f0 1
      fence mb
      o0 = read f1
      t0 = read turn
    }
    thread b {
      write turn 0
      write f1 1
      fence mb
      o1 = read f0
      t1 = read turn
    }
    forbid (o0 == 0 or t0 == 0) and (o1 == 0 or t1 == 1)
    `
  printed = `
    The forbidden result is ALLOWED: (o0 == 0 or t0 == 0) and (o1 == 0 or t1 == 1)

    The test's barriers cost 20. No placement works.
    `
  expect_run(litmus, phone, 1, printed, options: "--cheapest")
}

test "no placement works, if only fences out of the model's order would" with scenarios {
  litmus = `
    shared x
    thread t { write x 1  r = read x }
    forbid r == 0
    `
  model = `
    fences a, b
    acyclic po ; [b] ; po ; [a] ; po | rf | co | fr as ordering
    `
  printed = `
    The forbidden result is ALLOWED: r == 0

    The test's barriers cost 0. No placement works.
    `
  expect_run(litmus, model, 1, printed, options: "--cheapest")
}

test "--cheapest changes nothing in a run that checks nothing" with scenarios {
  with_tool(() => {
    write_file("impossible", store_buffering.replace("r1 == 0", "r0 == 5"))
    write_file("halting", "fences mb  empty mb as never")
    files = each("impossible sc", "store-buffering halting")
    expect run_command(files).exit_code == 4
    expect run_command("--cheapest {files}") == run_command(files)
  })
}

test "a cost of 0 is bad input, with or without --cheapest" with scenarios {
  with_tool(() => {
    write_file("free", "fences mb = 10, rmb = 4, wmb = 0")
    expect run_command("{each("", "--cheapest ")}store-buffering free")
      == refused("free:1:32: a cost has to be a whole number from 1 to 1000000")
  })
}

test "--cheapest with --all is bad input" with scenarios {
  with_tool(() => {
    both = run_command("--cheapest --all store-buffering sc")
    expect both.exit_code == 2 and both.stdout.is_empty()
    expect both.stderr.contains("--all and --cheapest can't be used together")
  })
}
