import ./testing/inputs { parse_both, phone, tso }

// The lines of the unnecessary barriers, and of those that can go together.
fn spare_lines(test_text: Str, model_text: Str) -> (List<Int>, List<Int>) {
  (litmus, model) = parse_both(test_text, model_text)
  expect find_offender(litmus, model) is none
  verdicts = judge_barriers(litmus, model)
  alone = verdicts.filter(verdict => verdict.finding is :unnecessary)
  together = removable_together(litmus, model, verdicts).map(index => verdicts[index])
  (
    alone.map(verdict => litmus.instructions[verdict.at].line),
    together.map(verdict => litmus.instructions[verdict.at].line),
  )
}

test "two fences that cover for each other are each unnecessary, but can't both go" {
  text = `
    shared x, y
    thread a { write.release x 1
      fence mb
      fence mb
      r = read y }
    thread b { write y 1  fence mb  s = read x }
    forbid r == 0 and s == 0
    `
  expect spare_lines(text, tso) == ([2, 3, 4], [2, 4])
}

test "a barrier is removed alone, even if the model forbids more without the others" {
  model = `
    fences f
    # A read can't see an initial value, unless there's exactly one fence before it.
    empty ([IW] ; rf) \ (ext ; [f] ; po) as needs-a-fence
    empty [f] ; po ; [f] ; po ; rf^-1 ; [IW] as not-two
    `
  text = `
    shared x
    thread a { fence f
      fence f
      r = read x }
    thread b { write x 1 }
    forbid r == 0
    `
  expect spare_lines(text, model) == ([], [])
}

const publish: Str = embed "../examples/publish.litmus"
const spinlock: Str = embed "../examples/spinlock.litmus"

test "a dependency makes the reader's fence unnecessary" {
  expect spare_lines(publish, phone) == ([12], [12])
  expect spare_lines(publish.replace(" after p", ""), phone) == ([], [])
}

test "taking a lock is atomic even without its marks" {
  expect spare_lines(spinlock, phone) == ([5, 9], [5, 9])
}

const ring_buffer: Str = embed "../examples/ring-buffer.litmus"

test "a branch orders a later write, so the acquire before it is unnecessary" {
  expect spare_lines(ring_buffer, phone) == ([11], [11])
}
