import random
import ./plain/rules { declarations }
import ./testing/inputs { parse_both }
import ./testing/samples

const vocabulary = Vocabulary {
  fences: [Barrier { name: "mb", cost: 1 }, Barrier { name: "wmb", cost: 1 }],
  marks: [Barrier { name: "strong", cost: 1 }],
}

fn problem_in(text: Str) -> Text {
  _ = parse(text, vocabulary) catch scan.ParseError(e) { return "{e.line}:{e.column}: {e.message}" }
  "none"
}

test "a test is read into its locations, threads and instructions" {
  parsed = parse(`
    shared x, y = -5  # a comment
    thread writer { write y 1 }
    thread reader {
      r0 = read x
    }
    forbid r0 != 0
    `)
  expect parsed == Test {
    locations: [Location { name: "x", initial: 0 }, Location { name: "y", initial: -5 }],
    threads: ["writer", "reader"],
    registers: ["r0"],
    instructions: [
      Instruction { thread: 0, line: 2, place: 0, action: :store(1, 1) },
      Instruction { thread: 1, line: 4, place: 2, action: :load(0, 0) },
    ],
    places: [
      Place { thread: 0, guards: [], next: :access },
      Place { thread: 0, guards: [], next: :block_end },
      Place { thread: 1, guards: [], next: :access },
      Place { thread: 1, guards: [], next: :block_end },
    ],
    forbidden: :compare(:register(0), Comparison { wants_equal: false, value: 0 }),
  }
}

test "'and' binds more tightly than 'or'" {
  loose = parse("shared x forbid x == 1 or x == 2 and x == 3")
  expect loose.forbidden is :any_of([:compare(_, _), :all_of(_)])
  grouped = parse("shared x forbid ((x == 1) or x == 2) and x != 3")
  expect grouped.describe(grouped.forbidden) == "(x == 1 or x == 2) and x != 3"
}

test "an outcome has every register, and the locations that the forbidden result names" {
  parsed = parse("shared x, y thread t \{ a = read x b = read x } forbid y == 1 and b == 0")
  expect parsed.observed().map(variable => "{parsed.name_of(variable)}") == ["a", "b", "y"]
}

test "an instruction is spelled as it was written" {
  written = each(
    "fence wmb",
    "write x -1",
    "write.strong x 1",
    "r = read x",
    "r = read.strong x",
    "r = swap.strong x 2 after a, b",
  )
  parsed =
    parse("shared x thread t \{ a = read x  b = swap x 1  {written} } forbid x == 0", vocabulary)
  expect parsed.spell(parsed.instructions[2]) == written
}

test "a test is written out with every `if` and `else`, even empty ones" {
  written = `
    shared x = 0, y = -5  # a comment
    thread idle { }
    shared z
    thread t { fence wmb fence mb  a = swap.strong x 1
      if a == 1 { } if a == 1 { fence mb } else { }

      if a != 2 { } else { b = read y after a  if b == -5 { write z 1 } fence wmb } fence mb
    }
    forbid (a == 1 or (b == 2)) and (z != 0)
    `
  printed = `
    shared x, y = -5, z
    thread idle {
    }
    thread t {
      fence wmb
      fence mb
      a = swap.strong x 1
      if a == 1 {
      }
      if a == 1 {
        fence mb
      } else {
      }
      if a != 2 {
      } else {
        b = read y after a
        if b == -5 {
          write z 1
        }
        fence wmb
      }
      fence mb
    }
    forbid (a == 1 or b == 2) and z != 0
    `
  expect parse(each(written, printed), vocabulary).source() == "{printed}\n"
}

test "writing a test out changes only its layout" {
  var rng = random.new(1)
  for _ in 0..500 {
    written = samples.random_program(edit rng, 1 + rng.below(12)).source()
    (parsed, _) = parse_both(written, declarations)
    expect parsed.source().words().list() == written.words().list()
  }
}

test "a barrier has to be one that the model declares" {
  expect problem_in(`thread t { fence rmb }`)
    == "1:18: 'rmb' isn't a fence in the model, which has mb, wmb"
  expect problem_in(`shared x thread t { write.mb x 1 }`)
    == "1:27: 'mb' isn't a mark in the model, which has strong"
}

test "an instruction can only depend on an earlier read in its own thread" {
  text = each(
    `shared x thread t { r = read x after r }`,
    `shared x thread t { r = read x } thread u { write x 1 after r }`,
    `shared x thread t { a = read x  if a == 1 { r = read x } else { write x 1 after r } }`,
    `shared x thread t { a = read x  if a == 1 { r = read x }  if r == 1 { } }`,
    `shared r thread t { write r 1 after r }`,
  )
  expect problem_in(text)
    .ends_with("'r' isn't a register that this thread is sure to have read by now")
}

test "a mistake is reported where it is" {
  expect problem_in("") == "1:1: expected 'shared', 'thread' or 'forbid'"
  expect problem_in("shared x, x") == "1:11: 'x' is already a shared location"
  expect problem_in("shared read")
    == "1:8: expected a location's name, but found the keyword 'read'"
  expect problem_in("shared x = 9223372036854775808")
    == "1:12: expected a decimal number that fits in 64 bits"
  expect problem_in(`thread t { } thread t { }`) == "1:21: 't' is already a thread"
  expect problem_in(`thread t { write x 1 }`)
    == "1:18: 'x' isn't a location that's declared by 'shared'"
  expect problem_in(`thread t { wirte x 1 }`)
    == "1:12: 'wirte' isn't an instruction, and has no '=' after it"
  expect problem_in(`shared x thread t { r = read x r = read x }`)
    == "1:32: 'r' is already a register, and each read needs its own"
  expect problem_in(`shared x thread t { r = read x`) == "1:31: expected an instruction or '}'"
  expect problem_in("shared x\nforbid y == 1") == "2:8: 'y' isn't a register or a location"
  expect problem_in("shared x forbid x = 1") == "1:19: expected '==' or '!='"
  expect problem_in("shared x forbid (x == 1") == "1:24: expected ')'"
  expect problem_in("shared x forbid x == 1 forbid x == 2")
    == "1:24: expected 'and', 'or' or the end of the test"
}

expect parse("forbid " + "(".repeat(10_000)) fails TooDeep {}
