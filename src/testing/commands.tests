// Runs the real main on a simulated machine.
import server/scenarios { CommandResult, run_command, write_file }
import ../main
import ./inputs { sc, store_buffering, tso }

// The scene runs on a machine that has these four files.
pub fn with_tool(scene: fn()) {
  scenarios.run(main.main, autostart: false, () => {
    write_file("store-buffering", store_buffering)
    write_file("unfenced", store_buffering.replace("fence mb", ""))
    write_file("sc", sc)
    write_file("tso", tso)
    scene()
  })
}

// Call this in a scene.
pub fn run_on(litmus: Str, model: Str, options: Str = "") -> CommandResult {
  write_file("test", litmus)
  write_file("model", model)
  run_command("{options} test model")
}

// What a run gives for bad input.
pub fn refused(message: Str) -> CommandResult {
  CommandResult { exit_code: 2, stderr: "barriers: {message}\n" }
}

// `printed` is the whole output but its last line end. If that ends with a placement, then it's fed
// back too, and has to pass and be the cheapest.
pub fn expect_run(litmus: Str, model: Str, exit_code: Int, printed: Str, options: Str = "") {
  with_tool(() => {
    expect run_on(litmus, model, options) == CommandResult { exit_code, stdout: "{printed}\n" }
    if printed.cut_text(":\n\n").1 is some(placed) {
      again = run_on(placed, model, "--cheapest")
      expect again.exit_code == 0 and again.stdout.ends_with(" Nothing cheaper works.\n")
    }
  })
}
