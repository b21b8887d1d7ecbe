// barriers [--all | --cheapest] TEST MODEL
//
// Reads the two files and prints the report. No other module uses a port.
import cli
import io
import scan
import system
import ./litmus_parser
import ./model_parser
import ./report
import ./search

// Lists the outcomes that a memory model allows for a few short threads, and says which barriers
// are necessary. Exits with 0 if the test's forbidden result is excluded, 1 if it's allowed, and 4
// if the run checks nothing, because no graph gives that result or the model allows no graph.
data Options {
  test_file: cli.File,
  model_file: cli.File,
  all: Bool,       // draw every offending graph, and not just the first
  cheapest: Bool,  // find the cheapest barriers that work, by the model's costs
} where not (all and cheapest), "--all and --cheapest can't be used together"

Options is cli.Cli { test_file as "TEST", model_file as "MODEL" }

type BadInput { message: Text }

fn load<T: Owned>(file: cli.File, parse: fn(Str) -> T fails scan.ParseError | TooDeep) -> T {
  text = io.read_text(file.path()) catch e { fail BadInput { message: "{e.unquoted()}" } }

  // The parsers know only LF as a line end.
  parse(text.trim_prefix("\u{feff}").replace("\r\n", "\n").replace("\r", "\n")) catch failure {
    message = match failure {
      scan.ParseError(e) => "{file.text()}:{e.line}:{e.column}: {e.message}"
      TooDeep(_) => "{file.text()}: it's nested too deeply"
    }

    fail BadInput { message }
  }
}

fn run(options: Options) -> report.Report {
  model = load(options.model_file, text => model_parser.parse(text))
  litmus = load(options.test_file, text => litmus_parser.parse(text, model.vocabulary))
  if options.cheapest { return report.check_cheapest(litmus, model) }
  report.check(litmus, model, draws_all: options.all)
}

fn main() -> u8 {
  // Only a test that passes exits with 0, apart from `--help`.
  claim if result == 0 and cli.report never called {
    (any report.check(litmus, model, _) returned _ { search.is_passed(litmus, model) })
      or any report.check_cheapest(litmus, model) returned _ { search.is_passed(litmus, model) }
  }

  options = cli.read<Options>("barriers") catch e { return cli.report(e) }
  checked = run(options) catch e {
    return io.report(2, "barriers: {system.unquoted_line(e.message)}")
  }

  io.with_stdout(add => add(checked.text)) catch e {
    return io.report(3, "barriers: the output is incomplete: {e}")
  }

  match checked.conclusion {
    :passed => 0
    :allowed => 1
    :impossible | :no_graph => 4
  }
}
