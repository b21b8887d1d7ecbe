// The exit codes, --all and bad input. src/end_to_end/ has the other tests that run the real main.
import server/scenarios { run_command, start_command, write_file }
import ./testing/commands { expect_run, refused, run_on, with_tool }
import ./testing/inputs { sequential }

test "it exits with 0 if the forbidden result is excluded, and 1 if it's allowed" with scenarios {
  with_tool(() => {
    excluded = run_command(each("unfenced sc", "store-buffering tso"))
    expect excluded.exit_code == 0
    expect excluded.stdout.contains("The forbidden result is EXCLUDED: r0 == 0 and r1 == 0\n")
    allowed = run_command("unfenced tso")
    expect allowed.exit_code == 1
    expect allowed.stdout.contains("The forbidden result is ALLOWED: r0 == 0 and r1 == 0\n")
  })
}

test "values may take all of 64 bits, and are sorted as numbers" with scenarios {
  litmus = `
    shared x = -9223372036854775808
    thread a { write x 10  write x 9  write x 9223372036854775807 }
    thread b { r = read x }
    forbid x == 10
    `
  printed = `
    Allowed outcomes: 4
                         r                    x  (graphs)
      -9223372036854775808  9223372036854775807         1
                         9  9223372036854775807         1
                        10  9223372036854775807         1
       9223372036854775807  9223372036854775807         1

    The forbidden result is EXCLUDED: x == 10

    The test has no barriers.
    `
  expect_run(litmus, sequential, 0, printed)
}

test "--all draws every offending graph" with scenarios {
  with_tool(() => {
    write_file("race", `shared x thread a { write x 1 } thread b { write x 1 } forbid x == 1`)
    first = run_command("race sc").stdout
    expect first.contains("Offending graph 1 of 2 (--all draws the others):\n")
    expect first.count("initially") == 1
    all = run_command("--all race sc").stdout
    expect all.contains("Offending graph 2 of 2:\n") and all.count("initially") == 2
  })
}

test "--all draws a swap that's split, if the model doesn't make it atomic" with scenarios {
  litmus = `
    shared x
    thread a { r = swap x 1 }
    thread b { write x 2 }
    forbid r == 0 and x == 1
    `
  printed = `
    Allowed outcomes: 3
      r  x  (graphs)
      0  1         1  <- forbidden
      0  2         1
      2  1         1

    The forbidden result is ALLOWED: r == 0 and x == 1

    Offending graph 1 of 1:
                                    rf  co  co  fr
      initially
        e1 x = 0 ···················●···●
      thread a                      │   │
        e2 r = swap x 1, sees 0 ····▼···│·······●
        e3   and the swap's write ······│···▲   │
      thread b                          │   │   │
        e4 write x 2 ···················▼···●···▼

    An arrow runs down or up its own column, from ● to ▼ or ▲.
      rf  from a write to a read that sees it
      co  from a write to the next one that reaches the same location
      fr  from a read to the write that overwrites what it saw
    `
  expect_run(litmus, sequential, 1, printed, options: "--all")
}

test "bad input is reported with its file and position" with scenarios {
  with_tool(() => {
    write_file("typo", "\u{feff}# a comment\r\nacyclic rff as a")
    write_file("deep", "let a = " + "(".repeat(1000))
    expect run_command("store-buffering typo") == refused("typo:2:9: 'rff' isn't defined")
    expect run_command("store-buffering deep") == refused("deep: it's nested too deeply")
    expect run_command("missing sc") == refused("missing: no such file or folder")
    expect run_command("sc").exit_code == 2
    expect run_command("--help").stdout.contains("usage")
  })
}

test "a fence that the model lacks is bad input, as is a register that may be unread"
    with scenarios {
  unknown = `
    shared x
    thread t { write x 1  fence rmb  r = read x }
    forbid r == 0
    `
  unread = `
    shared x
    thread t {
      r = read x
      if r == 0 { inner = read x }
      write x 1 after inner
    }
    forbid r == 1
    `
  with_tool(() => {
    expect run_on(unknown, sequential)
      == refused("test:2:29: 'rmb' isn't a fence in the model, which has mb")
    expect run_on(unread, sequential)
      == refused("test:5:19: 'inner' isn't a register that this thread is sure to have read by now")
  })
}

test "a reader that goes away ends the tool with 141" with scenarios {
  with_tool(() => {
    process = start_command("store-buffering sc")
    process.close_output()
    expect process.wait_for_exit(1m) == 141
  })
}
