import ./litmus_parser
import ./model_parser

fn report_for(test_text: Str, model_text: Str) -> Text {
  model = model_parser.parse(model_text)
  check(litmus_parser.parse(test_text, model.vocabulary), model).text
}

test "outcomes are sorted by value, and the forbidden ones are marked" {
  text = report_for(`shared x = 9 thread t { write x 10 write x -1 r = read x } forbid r == 9`, "")
  expect text.starts_with(`
    Allowed outcomes: 3
       r  (graphs)
      -1         2
       9         2  <- forbidden
      10         2

    The forbidden result is ALLOWED: r == 9
    `)
}

test "a model that allows nothing gets a warning" {
  expect report_for("shared x forbid x == 0", "empty W as none-at-all")
    .starts_with("Warning: the model allows no graph at all")
}
