// A model's rules as the plain version has them. They reach the checker only as text.

pub type Expression = named(Text) | postfix(Text, Expression) | infix(Text, Expression, Expression)
pub data PlainRule { demand: Text, expression: Expression }

pub fn Expression.source(self) -> Text {
  match self {
    :named(name) => name
    :postfix(operator, inner) => inner.source() + operator
    :infix(operator, left, right) => "({left.source()} {operator} {right.source()})"
  }
}

// A model with every barrier that a program may have, and no rules.
pub const declarations: Str = "fences mb, wmb marks acquire, release\n"

pub fn model_source(rules: [PlainRule], barriers: Str = declarations) -> Text {
  var text = "{barriers}"
  for at, rule in rules {
    text += "{rule.demand} {rule.expression.source()} as rule{at}\n"
  }

  text
}
