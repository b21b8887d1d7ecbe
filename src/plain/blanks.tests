// The plain way to list a program's placements, which writes barriers into its text in every way
// that it can.
import ./programs { Program }

pub data Kind { name: Text, cost: Int }

// The barriers that a model declares.
pub data Stock { fences: List<Kind>, marks: List<Kind> }

pub fn Stock.declarations(self) -> Text {
  var text = ""
  for kind in @fences { text += "fences {kind.name} = {kind.cost}\n" }
  for kind in @marks { text += "marks {kind.name} = {kind.cost}\n" }
  for name in ["mb", "wmb", "acquire", "release"] {
    if not (@fences + @marks).any(kind => kind.name == name) { text += "let {name} = R & W\n" }
  }

  text
}

pub fn on_one_line(text: Str) -> Text { text.words().list().join(" ") }

// The program without its barriers, with `@` wherever a fence may go, and `%` wherever a mark may.
pub fn blanks_in(program: Program) -> Text {
  var text = program.bare().source().replace("\n", " @ ")
  text = on_one_line(text.replace("\{", "\{ @").replace("}", "} @"))
  while text.contains("@ @") { text = text.replace("@ @", "@") }
  for word in ["else", "thread", "forbid"] { text = text.replace("@ {word}", word) }
  for word in ["read", "write", "swap"] { text = text.replace(" {word} ", " {word}% ") }
  text
}

// Each way to fill in the blanks for no more than `budget`, with its cost.
pub fn Stock.fillings(self, blanks: Str, budget: Int) -> List<(Text, Int)> {
  var texts: List<(Text, Int)> = [("", 0)]
  for byte in blanks.bytes {
    if byte == '@' {
      for kind in @fences {
        texts += texts.map(((text, cost)) => ("{text} fence {kind.name}", cost + kind.cost))
      }
    } else if byte == '%' {
      texts += @marks.flat_map(kind => {
        texts.map(((text, cost)) => ("{text}.{kind.name}", cost + kind.cost))
      })
    } else {
      for edit filling in texts { filling.0.push_char(Char(byte)) }
    }

    texts.retain(((_, cost)) => cost <= budget)
  }

  texts.map(((text, cost)) => (on_one_line(text), cost))
}
