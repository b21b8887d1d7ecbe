// Decides whether any candidate graph of a test makes a condition true, whatever the model.
//
// With no rule to drop drafts by, there are far too many graphs to go through. But then nothing
// ties one choice to another either: on a given path, each variable can end with any of its values,
// whatever the others end with. So this tries values, and builds no graph.
import ./graphs { Choice, Draft, Graph, Question, is_load, reads_same_location }
import ./litmus { Condition, Test, Variable }
import ./paths { Path, Paths }
import ./results { final_value, is_true, value_written }
import ./runs
import ./search { can_be_true }

part proofs/candidates

pub fn is_impossible(litmus: Test) -> Bool {
  // Rule 6.
  claim result == not can_be_true(litmus, litmus.forbidden)

  not which_can_be_true(litmus, [litmus.forbidden], whole => whole)[0]
}

// There can be very many paths, so this goes through them once for all the items. Their conditions
// can be long, so it makes only one at a time.
pub fn which_can_be_true<T>(litmus: Test, items: [T], condition: fn(T) -> Condition) -> List<Bool> {
  claim result.size == items.size
  claim every at, item in items { result[at] == can_be_true(litmus, condition(item)) }

  var is_met = List.filled(items.size, false)
  var ways = Paths.new(litmus), dead_ends = Map<Variable, Int>()
  while is_met.has(false) and ways.next() is some(path) {
    invariant every at, item in items {
      if is_met[at] {
        can_be_true(litmus, condition(item))
      } else {
        every graph: Graph {
          if runs.is_run_of(litmus, graph.choices) and is_true(condition(item), graph.choices) {
            ways.lead_to(graph.choices)
          }
        }
      }
    }

    draft = Draft.new(path.events, litmus.locations.size)
    candidates = Candidates { path, draft }
    proof has_the_runs(candidates, litmus)
    if not candidates.exist() { continue }
    var hopeless = Set<Condition>()
    spec before = is_met
    for at, item in items {
      invariant every each in 0..items.size {
        is_met[each] == (before[each] or each < at and candidates.give(condition(items[each])))
      }

      if is_met[at] { continue }
      is_met[at] = candidates.can_meet(condition(item), edit hopeless, edit dead_ends)
    }
  }

  is_met
}

// The candidate graphs of one path.
type Candidates { path: Path, draft: Draft }
  claim @draft.is_new()
  claim every each in @path.assumed { is_load(@draft.events, each.load) }

// A path may assume something of a read that none of its own writes bears out.
fn Candidates.exist(self) -> Bool {
  claim result == @have_one() by { exist_if_reads_can(self) }

  for load, event in @draft.events {
    if event.is_load() and @values_for(:source(load)).is_empty() { return false }
  }

  true
}

// The values of the writes that could answer the question.
fn Candidates.values_for(self, question: Question) -> List<Int?> {
  proved require @draft.is_open(question)
  claim every value in result {
    any store: Size {
      @offer(question, store) and value == value_written(@draft, store)
    }
  }

  claim every store: Size {
    if @offer(question, store) { result.has(value_written(@draft, store)) }
  }

  var values = List<Int?>()
  for choice in @draft.choices_for(question) {
    invariant every value in values {
      any store: Size {
        @offer(question, store) and value == value_written(@draft, store)
      }
    }

    if @path.permits(@draft, choice) { values.push_unique(@draft.stored_value(choice.store)) }
  }

  values
}

// Each value that the variable ends with in some graph. A read that's skipped leaves none.
fn Candidates.final_values(self, variable: Variable) -> List<Int?> {
  claim every graph: Graph {
    if @have(graph) { result.has(final_value(graph.choices, variable)) }
  }

  claim every value in result { @can_set(variable, value) }

  match variable {
    :register(register) => {
      load = @draft.events.find_where(e => e.access is :load(filled, _) and filled == register)
        else return [none]
      proof read_is_free(self, register, load)
      @values_for(:source(load))
    }
    :location(location) => {
      // Any write can come last, but the initial value only stays if there's none.
      if @draft.value_of(variable) is some(initial) { return [initial] }
      proof last_write_is_free(self, location)
      @values_for(:next_write(location))
    }
  }
}

// `hopeless` has conditions that none of these graphs meets, and `dead_ends` counts how often each
// variable has had no value that would do.
fn Candidates.can_meet(
  self,
  condition: Condition,
  edit hopeless: Set<Condition>,
  edit dead_ends: Map<Variable, Int>,
) -> Bool {
  proved require @have_one() and every known in hopeless { not @give(known) }
  claim result == @give(condition)
  claim every known in hopeless { not @give(known) }

  if condition is :all_of([]) { return true }
  if condition is :any_of(parts) {
    for part in parts {
      if @can_meet(part, edit hopeless, edit dead_ends) { return true }
    }

    return false
  }

  if hopeless.has(condition) { return false }
  variable = @next_variable(condition, dead_ends)
  values = @final_values(variable)
  for at, value in values {
    invariant every tried in values[..at] { not @give_with(condition, variable, tried) }

    rest = given(condition, variable, value)
    proof one_value_at_a_time(self, condition, variable, value, rest)
    if @can_meet(rest, edit hopeless, edit dead_ends) { return true }
  }

  prove not @give(condition)
  hopeless.add(condition)
  dead_ends.increment(variable)
  false
}

// Any variable would do, so which is picked can only affect the speed. It's one that leaves no
// choice, or else the one with most dead ends. So once a contradiction has been met, it's tried
// first, and not again under every combination of values that have nothing to do with it.
fn Candidates.next_variable(self, condition: Condition, dead_ends: Map<Variable, Int>) -> Variable {
  if condition is :all_of(parts) {
    for part in parts {
      :compare(variable, comparison) = part else continue
      values = @final_values(variable)
      if values.count(value => value is some(number) and comparison.accepts(number)) <= 1 {
        return variable
      }
    }
  }

  named = condition.comparisons().map(((variable, _)) => variable)
  named.max_by(variable => dead_ends.get(variable) else 0) else panic("it compares something")
}

// What's left of the condition once the variable's value is known. That's an empty `all_of` if it's
// now true, and an empty `any_of` if it's false.
fn given(condition: Condition, variable: Variable, value: Int?) -> Condition {
  claim is_rest_of(condition, variable, value, result)

  var left = List<Condition>()
  match condition {
    :compare(named, comparison) => {
      if named != variable { return condition }
      if value is some(number) and comparison.accepts(number) { :all_of([]) } else { :any_of([]) }
    }
    :all_of(parts) => {
      for at, part in parts {
        invariant every before: Draft, after: Draft {
          if is_set(before, variable, value, after) {
            (every each in left { is_true(each, before) })
              == every each in parts[..at] { is_true(each, after) }
          }
        }

        rest = given(part, variable, value)
        if rest is :any_of([]) { return rest }
        if rest is :all_of(inner) { left.extend(inner) } else { left.push(rest) }
      }

      if left is [only] { only } else { :all_of(left) }
    }
    :any_of(parts) => {
      for at, part in parts {
        invariant every before: Draft, after: Draft {
          if is_set(before, variable, value, after) {
            (any each in left { is_true(each, before) })
              == any each in parts[..at] { is_true(each, after) }
          }
        }

        rest = given(part, variable, value)
        if rest is :all_of([]) { return rest }
        if rest is :any_of(inner) { left.extend(inner) } else { left.push(rest) }
      }

      if left is [only] { only } else { :any_of(left) }
    }
  }
}
