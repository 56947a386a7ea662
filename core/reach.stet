// What it means for guards to keep a check from running. None of this is compiled.

import ./checks { Note }
import ./condition { Condition }
import ./flow { Flow, flow_into, flow_is_faithful, flow_of, flow_of_group, follow }
import ./inputs { Input }
import ./layout { names_in }
import ./meaning { History, World, run, run_check }

// Picks out the runs that haven't got past any of a note's guards, or those in which some checks
// only give the answers that they do on one input. Any other check may give either answer, each
// time that it appears.
pub spec type Scenario = without(Note) | given(SpecSet<Text>, Input)

pub spec fn Scenario.allows(self, name: Str, answer: Bool) -> Bool {
  match self {
    :without(note) => not note.guards.has(name)
    :given(fixed, input) => not fixed.has(name) or input.passing.has(name) == answer
  }
}

// The scenario only restricts these guards.
pub spec fn Scenario.is_about(self, guards: [Text]) -> Bool {
  match self {
    :without(note) => every guard in note.guards { guards.has(guard) }
    :given(fixed, _) => every guard in fixed.keys() { guards.has(guard) }
  }
}

// Some path that the scenario allows leads to the check.
pub spec fn has_path_to(check: Str, flow: Flow, scenario: Scenario) -> Bool {
  match flow {
    :done(_) => false
    :check(name, on_pass, on_fail) => name == check
      or (scenario.allows(name, true) and has_path_to(check, on_pass, scenario))
      or (scenario.allows(name, false) and has_path_to(check, on_fail, scenario))
  }
}

// One of the first `count` checks of a history gave an answer that the scenario doesn't allow.
pub spec fn has_left(scenario: Scenario, history: History, count: Int, world: World) -> Bool {
  any at, name in history.names {
    at < count and not scenario.allows(name, world.passing.has((name, at)))
  }
}

pub spec fn only_runs_outside(
  scenario: Scenario,
  check: Str,
  history: History,
  world: World,
) -> Bool {
  every at, name in history.names {
    if name == check { has_left(scenario, history, at, world) }
  }
}

// If no path leads to a check, it only runs after one of the scenario's guards has run, and given
// some other answer. Those guards have to be recorded for the history to show that.
pub proof fn no_path_means_no_run(check: Str, tree: Condition, scenario: Scenario, world: World) {
  require not has_path_to(check, flow_of(tree), scenario)
  require is_recorded(scenario, world)
  claim only_runs_outside(scenario, check, run(tree, world, History { names: [] }).history, world)

  flow_is_faithful(tree, world, History { names: [] })
  stays_outside(check, flow_of(tree), scenario, world, History { names: [] })
}

pub spec fn is_recorded(scenario: Scenario, world: World) -> Bool {
  match scenario {
    :without(note) => every guard in note.guards { world.effects.has(guard) }
    :given(fixed, _) => every guard in fixed.keys() { world.effects.has(guard) }
  }
}

proof fn stays_outside(check: Str, flow: Flow, scenario: Scenario, world: World, history: History) {
  require is_recorded(scenario, world), only_runs_outside(scenario, check, history, world)
  require has_left(scenario, history, history.names.size, world)
    or not has_path_to(check, flow, scenario)
  claim only_runs_outside(scenario, check, follow(flow, world, history).history, world)

  if flow is :check(name, on_pass, on_fail) {
    step = run_check(name, world, history)
    if step.answer {
      stays_outside(check, on_pass, scenario, world, step.history)
    } else {
      stays_outside(check, on_fail, scenario, world, step.history)
    }
  }
}

pub proof fn no_path_means_guarded(tree: Condition) {
  claim every world: World, note: Note {
    has_path = has_path_to(note.check, flow_of(tree), :without(note))
    history = run(tree, world, History { names: [] }).history
    if is_recorded(:without(note), world) and not has_path { history.keeps(note) }
  } by {
    no_path_means_no_run(note.check, tree, :without(note), world)
  }
}

// The rest of this file says the same of a tree's branches, which is how the code sees it.

pub spec fn can_give(tree: Condition, answer: Bool, scenario: Scenario) -> Bool {
  match tree {
    :check(name) => scenario.allows(name, answer)
    :negated(inner) => can_give(inner, not answer, scenario)
    :all(parts) | :any(parts) => {
      is_all = tree is :all(_)
      if answer == is_all {
        can_get_past(parts, parts.size, is_all, scenario)
      } else {
        can_stop(parts, parts.size, is_all, scenario)
      }
    }
  }
}

// A group can carry on past its first `count` parts.
pub spec fn can_get_past(parts: [Condition], count: Int, is_all: Bool, scenario: Scenario) -> Bool {
  every at in 0..min(count, parts.size) { can_give(parts[at], is_all, scenario) }
}

// A group can be stopped by one of its first `count` parts.
pub spec fn can_stop(parts: [Condition], count: Int, is_all: Bool, scenario: Scenario) -> Bool {
  any at in 0..min(count, parts.size) {
    can_get_past(parts, at, is_all, scenario) and can_give(parts[at], not is_all, scenario)
  }
}

pub spec fn reaches(tree: Condition, check: Str, scenario: Scenario) -> Bool {
  match tree {
    :check(name) => name == check
    :negated(inner) => reaches(inner, check, scenario)
    :all(parts) | :any(parts) => reaches_within(parts, parts.size, tree is :all(_), check, scenario)
  }
}

// A group can reach the check in one of its first `count` parts.
pub spec fn reaches_within(
  parts: [Condition],
  count: Int,
  is_all: Bool,
  check: Str,
  scenario: Scenario,
) -> Bool {
  any at in 0..min(count, parts.size) {
    can_get_past(parts, at, is_all, scenario) and reaches(parts[at], check, scenario)
  }
}

pub proof fn one_part_further(parts: [Condition], count: Int, is_all: Bool) {
  require 0 <= count < parts.size
  claim every scenario: Scenario {
    can_get_past(parts, count + 1, is_all, scenario)
      == (can_get_past(parts, count, is_all, scenario) and can_give(parts[count], is_all, scenario))
  }

  claim every scenario: Scenario {
    can_stop(parts, count + 1, is_all, scenario)
      == (can_stop(parts, count, is_all, scenario)
        or (can_get_past(parts, count, is_all, scenario)
          and can_give(parts[count], not is_all, scenario)))
  }

  claim every check: Text, scenario: Scenario {
    reaches_within(parts, count + 1, is_all, check, scenario)
      == (reaches_within(parts, count, is_all, check, scenario)
        or (can_get_past(parts, count, is_all, scenario)
          and reaches(parts[count], check, scenario)))
  }
}

pub proof fn only_reaches_its_own(tree: Condition) {
  claim every check: Text, scenario: Scenario {
    if reaches(tree, check, scenario) { names_in(tree).has(check) }
  }

  match tree {
    :check(_) => {}
    :negated(inner) => only_reaches_its_own(inner)
    :all(parts) | :any(parts) => {
      prove every part in parts, check: Text, scenario: Scenario {
        if reaches(part, check, scenario) { names_in(part).has(check) }
      } by {
        only_reaches_its_own(part)
      }
    }
  }
}

pub proof fn paths_are_reaches(tree: Condition) {
  claim every check: Text, scenario: Scenario {
    has_path_to(check, flow_of(tree), scenario) == reaches(tree, check, scenario)
  } by {
    paths_into(tree, :done(true), :done(false), check, scenario)
  }
}

proof fn paths_into(tree: Condition, on_pass: Flow, on_fail: Flow, check: Str, scenario: Scenario) {
  claim has_path_to(check, flow_into(tree, on_pass, on_fail), scenario)
    == (reaches(tree, check, scenario)
      or (can_give(tree, true, scenario) and has_path_to(check, on_pass, scenario))
      or (can_give(tree, false, scenario) and has_path_to(check, on_fail, scenario)))

  match tree {
    :check(_) => {}
    :negated(inner) => paths_into(inner, on_fail, on_pass, check, scenario)
    :all(parts) => paths_into_first(parts, parts.size, true, on_pass, on_fail, check, scenario)
    :any(parts) => paths_into_first(parts, parts.size, false, on_fail, on_pass, check, scenario)
  }
}

proof fn paths_into_first(
  parts: [Condition],
  count: Int,
  is_all: Bool,
  on_finish: Flow,
  on_stop: Flow,
  check: Str,
  scenario: Scenario,
) {
  require 0 <= count <= parts.size

  spec rest = flow_of_group(parts, count, is_all, on_finish, on_stop)
  claim has_path_to(check, flow_of_group(parts, 0, is_all, on_finish, on_stop), scenario)
    == (reaches_within(parts, count, is_all, check, scenario)
      or (can_get_past(parts, count, is_all, scenario) and has_path_to(check, rest, scenario))
      or (can_stop(parts, count, is_all, scenario) and has_path_to(check, on_stop, scenario)))

  if count > 0 {
    paths_into_first(parts, count - 1, is_all, on_finish, on_stop, check, scenario)
    if is_all {
      paths_into(parts[count - 1], rest, on_stop, check, scenario)
    } else {
      paths_into(parts[count - 1], on_stop, rest, check, scenario)
    }
  }
}
