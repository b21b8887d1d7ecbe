// Reads a memory model. README.md describes the language.
import scan { Scanner }
import ./models { Barrier, Binary, Builtin, Cost, Demand, Model, Rule, Step, Unary, Vocabulary }
import ./source { Name, eat_keyword, expect_symbol, expected, next_offset }

const keywords: List<Text> = ["fences", "marks", "let", "acyclic", "irreflexive", "empty", "as"]

// Every model begins with these.
const shorthands = `
  let M = R | W
  let po-loc = po & loc
  let fr = rf^-1 ; co
  let rfe = rf & ext
  let rfi = rf & int
  let coe = co & ext
  let coi = co & int
  let fre = fr & ext
  let fri = fr & int
  `

// An expression that has been read, and the step that works it out.
data Term { step: Size, is_set: Bool }

type Parser {
  names: Map<Text, Term> = Map(),
  vocabulary: Vocabulary = Vocabulary {},
  steps: List<Step> = [],
  rules: List<Rule> = [],
}

pub fn parse(text: Str) -> Model {
  var parser = Parser {}
  for builtin in Builtin.all {
    parser.names[builtin.word] = parser.add_step(:builtin(builtin), builtin.is_set)
  }

  parser.read_statements(shorthands)
  parser.read_statements(text)
  Model { vocabulary: parser.vocabulary, steps: parser.steps, rules: parser.rules }
}

fn Parser.add_step(edit self, step: Step, is_set: Bool) -> Term {
  @steps.push(step)
  Term { step: @steps.size - 1, is_set }
}

fn Parser.read_statements(edit self, text: Str) {
  var input = source.scanner_for(text)
  while input.skip_to_token() is not none {
    if eat_keyword(edit input, "let") {
      name = @read_new_name(edit input)
      expect_symbol(edit input, "=")
      @names[name.text] = @read_expression(edit input)
    } else if eat_keyword(edit input, "fences") {
      declared = @read_barriers(edit input)
      @vocabulary.fences.append(declared)
    } else if eat_keyword(edit input, "marks") {
      declared = @read_barriers(edit input)
      @vocabulary.marks.append(declared)
    } else {
      @read_rule(edit input)
    }
  }
}

fn Parser.read_new_name(self, edit input: Scanner) -> Name {
  name = source.read_name(edit input, "a name", keywords)
  if @names.has(name.text) {
    fail input.error_at(name.offset, "'{name.text}' is already defined")
  }

  name
}

// Each barrier's name stands for the set of the events that have it.
fn Parser.read_barriers(edit self, edit input: Scanner) -> List<Barrier> {
  var declared = List<Barrier>()
  loop {
    name = @read_new_name(edit input)
    @names[name.text] = @add_step(:barrier(name.text), true)
    cost = if input.eat_token("=") { read_cost(edit input) } else { 1 }
    declared.push(Barrier { name: name.text, cost })
    if not input.eat_token(",") { return declared }
  }
}

fn read_cost(edit input: Scanner) -> Cost {
  offset = next_offset(edit input)
  number = input.eat_word(source.name_bytes).to_int()
  if number is some(whole) and Cost.of(whole) is some(cost) and is_at_name_or_end(input) {
    return cost
  }

  fail input.error_at(offset, "a cost has to be a whole number from 1 to {models.max_cost}")
}

// Only another barrier or statement may follow a cost, so `1.5` and `1,000` aren't read as 1.
fn is_at_name_or_end(take input: Scanner) -> Bool {
  _ = input.eat_token(",")
  next = input.skip_to_token() else return true
  next.is_letter() or next == '_'
}

fn read_demand(edit input: Scanner) -> Demand {
  for demand in Demand.all {
    if eat_keyword(edit input, demand.name) { return demand }
  }

  fail expected(edit input, "'fences', 'marks', 'let', 'acyclic', 'irreflexive' or 'empty'")
}

fn Parser.read_rule(edit self, edit input: Scanner) {
  demand = read_demand(edit input)
  start = next_offset(edit input)
  term = @read_expression(edit input)
  if term.is_set and demand != :empty { fail needs_relations(input, start, demand.name) }
  source.expect_keyword(edit input, "as")
  name = source.read_name(edit input, "the rule's name", keywords)
  if @rules.any(rule => rule.name == name.text) {
    fail input.error_at(name.offset, "'{name.text}' is already a rule")
  }

  @rules.push(Rule { name: name.text, demand, step: term.step })
}

fn needs_relations(input: Scanner, offset: Size, operator: Str) -> scan.ParseError {
  input.error_at(offset, "'{operator}' needs a relation, so put the set in brackets, as in [W]")
}

fn Parser.read_expression(edit self, edit input: Scanner) -> Term {
  max_depth 200  // This keeps the stack from overflowing.

  @read_binary(edit input, 0)
}

// Reads operands that are joined by operator number `level` of `Binary`, or by tighter ones.
fn Parser.read_binary(edit self, edit input: Scanner, level: Size) -> Term {
  operator = Binary.all.get(level) else return @read_unary(edit input)
  var left = @read_binary(edit input, level + 1)
  loop {
    offset = next_offset(edit input)
    if not input.eat_token(operator.symbol) { return left }
    right = @read_binary(edit input, level + 1)
    if left.is_set != right.is_set or (left.is_set and operator == :sequence) {
      fail needs_relations(input, offset, operator.symbol)
    }

    left = @add_step(:binary(operator, left.step, right.step), left.is_set)
  }
}

fn eat_unary(edit input: Scanner) -> Unary? {
  for operator in Unary.all {
    if input.eat_token(operator.symbol) { return operator }
  }

  none
}

fn Parser.read_unary(edit self, edit input: Scanner) -> Term {
  var term = @read_operand(edit input)
  loop {
    offset = next_offset(edit input)
    operator = eat_unary(edit input) else return term
    if term.is_set { fail needs_relations(input, offset, operator.symbol) }
    term = @add_step(:unary(operator, term.step), false)
  }
}

fn Parser.read_operand(edit self, edit input: Scanner) -> Term {
  start = next_offset(edit input)
  if input.eat_token("(") {
    inner = @read_expression(edit input)
    expect_symbol(edit input, ")")
    return inner
  }

  if input.eat_token("[") {
    members = @read_expression(edit input)
    if not members.is_set {
      fail input.error_at(start, "only a set of events can go in brackets")
    }

    expect_symbol(edit input, "]")
    return Term { step: members.step, is_set: false }
  }

  name = source.read_name(edit input, "a relation or a set", keywords)
  @names.get(name.text) else fail input.error_at(name.offset, "'{name.text}' isn't defined")
}
