// Rule 5: misspells each word of a test and of a model in turn.
import scan
import ./testing/inputs { parse_both, phone }

const every_part = `
  shared data, flag = 1, idle
  thread writer { write data 42  fence wmb  old = swap.release flag 2 }
  thread reader {
    ready = read.acquire flag
    first = read data after ready
    if ready == 2 { fence rmb  write data 3 after ready, first } else { fence mb }
  }
  forbid ready == 2 and (first != 42 or data == 0)
  `

fn is_name_byte(byte: u8) -> Bool { byte.is_letter() or byte.is_digit() or byte is '_' | '-' }

// Each word outside the comments, with the text in which `misspell` has changed just that word.
fn misspellings(text: Str, misspell: fn(Str) -> Text) -> List<(Text, Text)> {
  code = text.lines().map(line => line.cut('#').0).join("\n")
  var found = List<(Text, Text)>(), start = 0
  for end in 0..=code.size {
    if code.get(end) is some(byte) and is_name_byte(byte) { continue }
    word = code[start..end]
    if not word.is_empty() {
      found.push((word, "{code[..start]}{misspell(word)}{code[end..]}"))
    }

    start = end + 1
  }

  found
}

fn is_accepted(test_text: Str, model_text: Str) -> Bool {
  _ = parse_both(test_text, model_text) catch scan.ParseError(_) { return false }
  true
}

test "a misspelled word is an error, unless it's a name that nothing refers to" {
  (before, after) = each(("", "q"), ("q", ""), ("", "-q"), ("_", ""))
  expect is_accepted(every_part, phone)

  in_test = misspellings(every_part, word => "{before}{word}{after}")
  expect in_test.filter(((_, text)) => is_accepted(text, phone)).map(((word, _)) => word)
    == ["idle", "writer", "old", "reader"]

  in_model = misspellings(phone, word => "{before}{word}{after}")
  expect in_model.filter(((_, text)) => is_accepted(every_part, text)).map(((word, _)) => word)
    == ["coherence", "ordering", "atomic-swap"]
}
