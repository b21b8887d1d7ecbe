import ./litmus_parser
import ./model_parser
import ./search

fn first_offender_in(text: Str) -> Text {
  litmus = litmus_parser.parse(text)
  draw(litmus, search.explore(litmus, model_parser.parse("")).offenders[0])
}

test "each arrow has its own column, and points down or up" {
  picture = first_offender_in(`
    shared x
    thread a { write x 1  write x 2 }
    thread b { r = read x }
    forbid r == 2 and x == 1
    `)
  expect picture == `
                              rf  co  co  fr
    initially
      e1 x = 0 ···················●
    thread a                      │
      e2 write x 1 ···············│···▲···▲
      e3 write x 2 ···········●···▼···●   │
    thread b                  │           │
      e4 r = read x, sees 2 ··▼···········●

    `
}

test "a graph may have no arrows" {
  expect first_offender_in("shared x = 3 forbid x == 3") == "\ninitially\n  e1 x = 3\n"
}
