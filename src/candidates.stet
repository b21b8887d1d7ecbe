// Decides whether any candidate graph of a test gives its forbidden result, whatever the model.
//
// With no rule to drop drafts by, there are far too many graphs to go through. But then nothing
// ties one choice to another either: on a given path, each variable can end with any of its values,
// whatever the others end with. So this tries values, and builds no graph.
import ./graphs { Draft, Question }
import ./litmus { Condition, Test, Variable }
import ./paths { Path, Paths }

pub fn is_impossible(litmus: Test) -> Bool {
  var ways = Paths.new(litmus), dead_ends = Map<Variable, Int>()
  while ways.next() is some(path) {
    draft = Draft.new(path.events, litmus.locations.size)
    var candidates = Candidates { path, draft }
    if candidates.exist() and candidates.can_meet(litmus.forbidden, edit dead_ends) { return false }
  }

  true
}

// The candidate graphs of one path.
type Candidates {
  path: Path,
  // It has made no choice.
  draft: Draft,
  // Conditions that none of them meets.
  hopeless: Set<Condition> = Set(),
}

// A path may assume something of a read that none of its own writes bears out.
fn Candidates.exist(self) -> Bool {
  @path.assumed.all(each => not @values_for(:source(each.load)).is_empty())
}

// The values of the writes that could answer the question.
fn Candidates.values_for(self, question: Question) -> List<Int?> {
  var values = List<Int?>()
  for choice in @draft.choices_for(question) {
    if @path.permits(@draft, choice) { values.push_unique(@draft.stored_value(choice.store)) }
  }

  values
}

// Each value that the variable ends with in some graph. A read that's skipped leaves none.
fn Candidates.final_values(self, variable: Variable) -> List<Int?> {
  match variable {
    :register(register) => {
      load = @draft.events.find_where(e => e.access is :load(filled, _) and filled == register)
        else return [none]
      @values_for(:source(load))
    }
    :location(location) => {
      // Any write can come last, but the initial value only stays if there's none.
      if @draft.value_of(variable) is some(initial) { return [initial] }
      @values_for(:next_write(location))
    }
  }
}

// `dead_ends` counts how often each variable has had no value that would do.
fn Candidates.can_meet(
  edit self,
  condition: Condition,
  edit dead_ends: Map<Variable, Int>,
) -> Bool {
  if condition is :all_of([]) { return true }
  if condition is :any_of(parts) {
    for part in parts {
      if @can_meet(part, edit dead_ends) { return true }
    }

    return false
  }

  if @hopeless.has(condition) { return false }
  variable = @next_variable(condition, dead_ends)
  for value in @final_values(variable) {
    if @can_meet(given(condition, variable, value), edit dead_ends) { return true }
  }

  @hopeless.add(condition)
  dead_ends.increment(variable)
  false
}

// Any variable would do, so which is picked can only affect the speed. It's one that leaves no
// choice, or else the one with most dead ends. So once a contradiction has been met, it's tried
// first, and not again under every combination of values that have nothing to do with it.
fn Candidates.next_variable(self, condition: Condition, dead_ends: Map<Variable, Int>) -> Variable {
  if condition is :all_of(parts) {
    for part in parts {
      :compare(variable, comparison) = part else continue
      values = @final_values(variable)
      if values.count(value => value is some(number) and comparison.accepts(number)) <= 1 {
        return variable
      }
    }
  }

  named = condition.comparisons().map(((variable, _)) => variable)
  named.max_by(variable => dead_ends.get(variable) else 0) else panic("it compares something")
}

// What's left of the condition once the variable's value is known. That's an empty `all_of` if it's
// now true, and an empty `any_of` if it's false.
fn given(condition: Condition, variable: Variable, value: Int?) -> Condition {
  var left = List<Condition>()
  match condition {
    :compare(named, comparison) => {
      if named != variable { return condition }
      if value is some(number) and comparison.accepts(number) { :all_of([]) } else { :any_of([]) }
    }
    :all_of(parts) => {
      for part in parts {
        rest = given(part, variable, value)
        if rest is :any_of([]) { return rest }
        if rest is :all_of(inner) { left.extend(inner) } else { left.push(rest) }
      }

      if left is [only] { only } else { :all_of(left) }
    }
    :any_of(parts) => {
      for part in parts {
        rest = given(part, variable, value)
        if rest is :all_of([]) { return rest }
        if rest is :any_of(inner) { left.extend(inner) } else { left.push(rest) }
      }

      if left is [only] { only } else { :any_of(left) }
    }
  }
}
