// README.md's examples run as it shows them.
import server/scenarios
import ../testing/commands { expect_run, run_on, with_tool }
import ../testing/inputs { message_passing, phone }

const readme: Str = embed "../../README.md"

// The first fenced block after these words, without its last line end.
fn block_after(words: Str) -> Text {
  (_, some(below)) = readme.cut_text(words) else panic("README.md doesn't say '{words}'")
  (_, some(block)) = below.cut_text("```text\n") else panic("no block follows '{words}'")
  block.cut_text("\n```").0
}

test "the first test is the supplied one, and gets both of the reports that are shown"
    with scenarios {
  litmus = block_after("## Checking a test")
  expect "{litmus}\n" == message_passing
  (words, options) = each(("That prints", ""), ("## Finding the cheapest", "--cheapest"))
  expect_run(litmus, phone, 0, block_after(words), options)
}

test "the sample test passes with no warning, also under the sample model" with scenarios {
  with_tool(() => {
    model = each("{phone}", block_after("## Writing a model"))
    checked = run_on(block_after("## Writing a test"), model)
    expect checked.exit_code == 0 and not checked.stdout.contains("Warning")
  })
}
