// Why a fixed step's value can be kept, and why a draft that breaks a rule can be dropped.
part of filter

spec fn holds_builtin(relation: Relation, builtin: Builtin, draft: Draft) -> Bool {
  relation.size == draft.events.size and every a in 0..relation.size {
    every b in 0..relation.size {
      relation.holds(a, b) == meaning.relates(builtin, draft, a, b)
    }
  }
}

// A step's pairs, if its operands have these values.
spec fn applied(step: Step, values: [Relation], draft: Draft) -> Pairs {
  require step.uses_only_before(values.size)

  match step {
    :builtin(builtin) => meaning.builtin_pairs(builtin, draft)
    :barrier(name) => meaning.barrier_pairs(name, draft.events)
    :unary(operator, operand) => meaning.unary_pairs(operator, values[operand].pairs())
    :binary(operator, left, right) =>
      meaning.binary_pairs(operator, values[left].pairs(), values[right].pairs())
  }
}

proof fn step_is_applied(steps: [Step], at: Int, draft: Draft) {
  require 0 <= at < steps.size, steps[at].uses_only_before(at)
  claim step_pairs(steps, at, draft) == match steps[at] {
    :builtin(builtin) => meaning.builtin_pairs(builtin, draft)
    :barrier(name) => meaning.barrier_pairs(name, draft.events)
    :unary(operator, operand) => meaning.unary_pairs(operator, step_pairs(steps, operand, draft))
    :binary(operator, left, right) => meaning.binary_pairs(
      operator,
      step_pairs(steps, left, draft),
      step_pairs(steps, right, draft),
    )
  }
}

// Whether it's safe to give the step this trend, if its operands have these.
spec fn is_trend(trend: Trend, step: Step, trends: [Trend]) -> Bool {
  require step.uses_only_before(trends.size)

  trend == :may_shrink or match step {
    :builtin(builtin) => trend == :grows or builtin is not :reads_from | :write_order
    :barrier(_) => true
    :unary(_, operand) => trends[operand] == :fixed or trends[operand] == trend
    :binary(operator, left, right) => {
      (trends[left] == :fixed or trends[left] == trend)
        and (trends[right] == :fixed or trends[right] == trend and operator != :difference)
    }
  }
}

spec fn are_trends(trends: [Trend], steps: [Step]) -> Bool {
  trends.size <= steps.size and every at, trend in trends {
    steps[at].uses_only_before(at) and is_trend(trend, steps[at], trends)
  }
}

spec fn are_plans(plans: [List<Size>], model: Model) -> Bool {
  plans.size == model.rules.size
    and every index, plan in plans { models.is_plan(model.steps, plan, model.rules[index].step) }
}

spec fn Filter.is_up_to_date(self, is_current: [Bool], draft: Draft) -> Bool {
  is_current.size == @values.size and every step in 0..is_current.size {
    if is_current[step] {
      @values[step].pairs() == step_pairs(@model.steps, step, draft)
    } else {
      @trends[step] != :fixed
    }
  }
}

proof fn fixed_step_is_the_same(steps: [Step], trends: [Trend], at: Int, one: Draft, other: Draft) {
  require are_trends(trends, steps), 0 <= at < trends.size, trends[at] == :fixed
  require one.events == other.events
  decreases at
  claim step_pairs(steps, at, one) == step_pairs(steps, at, other)

  if steps[at] is :unary(_, operand) { fixed_step_is_the_same(steps, trends, operand, one, other) }
  if steps[at] is :binary(_, left, right) {
    fixed_step_is_the_same(steps, trends, left, one, other)
    fixed_step_is_the_same(steps, trends, right, one, other)
  }
}

proof fn fixed_values_are_current(filter: Filter, is_current: [Bool], draft: Draft) {
  require draft.events == filter.first_draft.events, is_current.size == filter.trends.size
  require every step in 0..is_current.size { is_current[step] == (filter.trends[step] == :fixed) }
  claim filter.is_up_to_date(is_current, draft)

  steps = filter.model.steps
  prove every step in 0..is_current.size {
    if is_current[step] {
      step_pairs(steps, step, draft) == step_pairs(steps, step, filter.first_draft)
    }
  } by {
    fixed_step_is_the_same(steps, filter.trends, step, draft, filter.first_draft)
  }
}

proof fn step_grows(steps: [Step], trends: [Trend], at: Int, draft: Draft, later: Draft) {
  require are_trends(trends, steps), 0 <= at < trends.size, trends[at] != :may_shrink
  require draft.can_become(later)
  decreases at
  claim step_pairs(steps, at, later).includes(step_pairs(steps, at, draft))

  if steps[at] is :builtin(builtin) {
    prove every a: Int, b: Int {
      if meaning.relates(builtin, draft, a, b) { meaning.relates(builtin, later, a, b) }
    }
  }

  if steps[at] is :unary(operator, operand) {
    step_grows(steps, trends, operand, draft, later)
    unary_grows(operator, step_pairs(steps, operand, draft), step_pairs(steps, operand, later))
  }

  if steps[at] is :binary(operator, left, right) {
    step_grows(steps, trends, left, draft, later)
    step_grows(steps, trends, right, draft, later)
    if operator == :difference { fixed_step_is_the_same(steps, trends, right, draft, later) }
    binary_grows(
      operator,
      step_pairs(steps, left, draft),
      step_pairs(steps, left, later),
      step_pairs(steps, right, draft),
      step_pairs(steps, right, later),
    )
  }
}

pub proof fn unary_grows(operator: models.Unary, less: Pairs, more: Pairs) {
  require more.includes(less)
  claim meaning.unary_pairs(operator, more).includes(meaning.unary_pairs(operator, less))

  pairs.unary_operators_grow(less, more)
}

proof fn binary_grows(
  operator: models.Binary,
  less: Pairs,
  more: Pairs,
  right_less: Pairs,
  right_more: Pairs,
) {
  require more.includes(less), right_more.includes(right_less), less.size() == right_less.size()
  require operator != :difference or right_less == right_more
  claim meaning.binary_pairs(operator, more, right_more)
    .includes(meaning.binary_pairs(operator, less, right_less))

  pairs.binary_operators_grow(less, more, right_less, right_more)
}

pub proof fn more_pairs_mend_nothing(demand: Demand, less: Pairs, more: Pairs) {
  require more.includes(less), not meaning.is_met(demand, less)
  claim not meaning.is_met(demand, more)

  pairs.unary_operators_grow(less, more)
}

proof fn broken_rule_stays_broken(model: Model, trends: [Trend], index: Int, draft: Draft) {
  require are_trends(trends, model.steps), 0 <= index < model.rules.size

  spec rule = model.rules[index]

  require rule.step < trends.size and trends[rule.step] != :may_shrink
  require not obeys(model, rule, draft)

  claim every later: Draft {
    if draft.can_become(later) { not is_allowed(model, later) }
  } by {
    step_grows(model.steps, trends, rule.step, draft, later)
    more_pairs_mend_nothing(
      rule.demand,
      step_pairs(model.steps, rule.step, draft),
      step_pairs(model.steps, rule.step, later),
    )
  }
}
