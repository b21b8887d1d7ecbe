// The tests and models that several test files use, and the steps that read them.
import ../litmus { Test }
import ../litmus_parser
import ../model_parser
import ../models { Model }
import ../report

pub const message_passing: Str = embed "../../examples/message-passing.litmus"
pub const store_buffering: Str = embed "../../examples/store-buffering.litmus"

pub const sc: Str = embed "../../models/sc.model"
pub const tso: Str = embed "../../models/tso.model"
pub const phone: Str = embed "../../models/phone.model"
pub const kernel: Str = embed "../../test/kernel.model"

// Unlike sc.model, this has one barrier, and its swaps aren't atomic.
pub const sequential: Str = "fences mb\nacyclic po | rf | co | fr as sequential\n"

// The model comes first, since it declares the barriers that the test may use.
pub fn parse_both(test_text: Str, model_text: Str) -> (Test, Model) {
  model = model_parser.parse(model_text)
  (litmus_parser.parse(test_text, model.vocabulary), model)
}

pub fn report_for(test_text: Str, model_text: Str) -> Text {
  (litmus, model) = parse_both(test_text, model_text)
  report.check(litmus, model).text
}
