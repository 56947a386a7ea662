// What it means for a check to run on an input, where every appearance of a check gives the same
// answer. None of this is compiled.

import ./condition { Condition }
import ./flow { Flow, flow_into, flow_of, flow_of_group }
import ./layout { names_in, names_in_each }
import ./reach { Scenario, has_path_to }

pub spec data Input { passing: List<Text> }

pub spec fn runs_on(check: Str, flow: Flow, input: Input) -> Bool {
  match flow {
    :done(_) => false
    :check(name, on_pass, on_fail) => name == check
      or if input.passing.has(name) {
        runs_on(check, on_pass, input)
      } else {
        runs_on(check, on_fail, input)
      }
  }
}

// The check runs on some input to which these guards give the same answers as they do to this one.
pub spec fn runs_on_one_like(check: Str, flow: Flow, input: Input, guards: [Text]) -> Bool {
  any other: Input {
    runs_on(check, flow, other)
      and every guard in guards { other.passing.has(guard) == input.passing.has(guard) }
  }
}

// An input's path is allowed by any scenario that's made of its answers.
pub proof fn run_is_a_path(check: Str, flow: Flow, fixed: SpecSet<Text>, input: Input) {
  claim if runs_on(check, flow, input) { has_path_to(check, flow, :given(fixed, input)) }

  if flow is :check(_, on_pass, on_fail) {
    run_is_a_path(check, on_pass, fixed, input)
    run_is_a_path(check, on_fail, fixed, input)
  }
}

// Once every repeated check has a fixed answer, each path is taken by some input.
pub proof fn path_has_an_input(check: Str, tree: Condition, fixed: SpecSet<Text>, input: Input) {
  require has_path_to(check, flow_of(tree), :given(fixed, input))
  require every name in names_in(tree) { fixed.has(name) or names_in(tree).count_of(name) <= 1 }
  claim any other: Input {
    runs_on(check, flow_of(tree), other)
      and every name in fixed.keys() { other.passing.has(name) == input.passing.has(name) }
  }

  prove every name in checks_in(flow_of(tree)) {
    fixed.has(name) or most_runs(name, flow_of(tree)) <= 1
  } by {
    runs_at_most_as_it_appears(name, tree, :done(true), :done(false))
  }

  steered_input_runs(check, flow_of(tree), fixed, input)
}

spec fn checks_in(flow: Flow) -> [Text] {
  :check(name, on_pass, on_fail) = flow else return []
  [name] + checks_in(on_pass) + checks_in(on_fail)
}

// The most times that one path runs a check.
spec fn most_runs(check: Str, flow: Flow) -> Int {
  claim result >= 0 and (result > 0) == checks_in(flow).has(check)

  :check(name, on_pass, on_fail) = flow else return 0
  max(most_runs(check, on_pass), most_runs(check, on_fail)) + if name == check { 1 } else { 0 }
}

proof fn runs_at_most_as_it_appears(name: Str, tree: Condition, on_pass: Flow, on_fail: Flow) {
  claim most_runs(name, flow_into(tree, on_pass, on_fail))
    <= names_in(tree).count_of(name) + max(most_runs(name, on_pass), most_runs(name, on_fail))

  match tree {
    :check(_) => {}
    :negated(inner) => runs_at_most_as_it_appears(name, inner, on_fail, on_pass)
    :all(parts) => first_run_at_most_as_they_appear(name, parts, parts.size, true, on_pass, on_fail)
    :any(parts) =>
      first_run_at_most_as_they_appear(name, parts, parts.size, false, on_fail, on_pass)
  }
}

proof fn first_run_at_most_as_they_appear(
  name: Str,
  parts: [Condition],
  count: Int,
  is_all: Bool,
  on_finish: Flow,
  on_stop: Flow,
) {
  require 0 <= count <= parts.size

  spec rest = flow_of_group(parts, count, is_all, on_finish, on_stop)
  claim most_runs(name, flow_of_group(parts, 0, is_all, on_finish, on_stop))
    <= names_in_each(parts[..count]).count_of(name)
      + max(most_runs(name, rest), most_runs(name, on_stop))

  if count > 0 {
    first_run_at_most_as_they_appear(name, parts, count - 1, is_all, on_finish, on_stop)
    if is_all {
      runs_at_most_as_it_appears(name, parts[count - 1], rest, on_stop)
    } else {
      runs_at_most_as_it_appears(name, parts[count - 1], on_stop, rest)
    }
  }
}

// Changes the answers that aren't fixed, so that the input follows a path to the check.
spec fn steered(check: Str, flow: Flow, fixed: SpecSet<Text>, input: Input) -> Input {
  claim every name in fixed.keys() { result.passing.has(name) == input.passing.has(name) }

  :check(name, on_pass, on_fail) = flow else return input
  scenario: Scenario = :given(fixed, input)
  if scenario.allows(name, true) and (has_path_to(check, on_pass, scenario) or fixed.has(name)) {
    Input { passing: steered(check, on_pass, fixed, input).passing + [name] }
  } else {
    Input { passing: steered(check, on_fail, fixed, input).passing.filter(other => other != name) }
  }
}

proof fn steered_input_runs(check: Str, flow: Flow, fixed: SpecSet<Text>, input: Input) {
  require has_path_to(check, flow, :given(fixed, input))
  require every name in checks_in(flow) { fixed.has(name) or most_runs(name, flow) <= 1 }
  claim runs_on(check, flow, steered(check, flow, fixed, input))

  if flow is :check(name, on_pass, on_fail) and name != check {
    whole = steered(check, flow, fixed, input)
    if whole.passing.has(name) {
      steered_input_runs(check, on_pass, fixed, input)
      only_its_own_checks_matter(check, on_pass, whole, steered(check, on_pass, fixed, input))
    } else {
      steered_input_runs(check, on_fail, fixed, input)
      only_its_own_checks_matter(check, on_fail, whole, steered(check, on_fail, fixed, input))
    }
  }
}

proof fn only_its_own_checks_matter(check: Str, flow: Flow, a: Input, b: Input) {
  require every name in checks_in(flow) { a.passing.has(name) == b.passing.has(name) }
  claim runs_on(check, flow, a) == runs_on(check, flow, b)

  if flow is :check(_, on_pass, on_fail) {
    only_its_own_checks_matter(check, on_pass, a, b)
    only_its_own_checks_matter(check, on_fail, a, b)
  }
}
