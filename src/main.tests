// These tests run the real main on a simulated machine.
import server/scenarios { CommandResult, run_command, start_command, write_file }

const store_buffering: Str = embed "../examples/store-buffering.litmus"
const sc: Str = embed "../models/sc.model"
const tso: Str = embed "../models/tso.model"

fn with_tool(scene: fn()) {
  scenarios.run(main, autostart: false, () => {
    write_file("store-buffering", store_buffering)
    write_file("unfenced", store_buffering.replace("fence mb", ""))
    write_file("sc", sc)
    write_file("tso", tso)
    scene()
  })
}

fn refused(message: Str) -> CommandResult {
  CommandResult { exit_code: 2, stderr: "barriers: {message}\n" }
}

test "it exits with 0 if the forbidden result is excluded, and 1 if it's allowed" with scenarios {
  with_tool(() => {
    excluded = run_command(each("unfenced sc", "store-buffering tso"))
    expect excluded.exit_code == 0
    expect excluded.stdout.contains("The forbidden result is EXCLUDED: r0 == 0 and r1 == 0\n")
    allowed = run_command("unfenced tso")
    expect allowed.exit_code == 1
    expect allowed.stdout.contains("The forbidden result is ALLOWED: r0 == 0 and r1 == 0\n")
  })
}

test "bad input is reported with its file and position" with scenarios {
  with_tool(() => {
    write_file("typo", "\u{feff}# a comment\r\nacyclic rff as a")
    write_file("deep", "let a = " + "(".repeat(1000))
    expect run_command("store-buffering typo") == refused("typo:2:9: 'rff' isn't defined")
    expect run_command("store-buffering deep") == refused("deep: it's nested too deeply")
    expect run_command("missing sc") == refused("missing: no such file or folder")
    expect run_command("sc").exit_code == 2
    expect run_command("--help").stdout.contains("usage")
  })
}

test "a reader that goes away ends the tool with 141" with scenarios {
  with_tool(() => {
    process = start_command("store-buffering sc")
    process.close_output()
    expect process.wait_for_exit(1m) == 141
  })
}

test "--all draws every offending graph" with scenarios {
  with_tool(() => {
    write_file("race", `shared x thread a { write x 1 } thread b { write x 1 } forbid x == 1`)
    first = run_command("race sc").stdout
    expect first.contains("Offending graph 1 of 2 (--all draws the others):\n")
    expect first.count("initially") == 1
    all = run_command("--all race sc").stdout
    expect all.contains("Offending graph 2 of 2:\n") and all.count("initially") == 2
  })
}
