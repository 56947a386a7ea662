// The checks that one tree uses, by name.

import ./checks { Check, Estimate, Guarding, Problem, estimate_for }
import ./condition { Condition }
import ./contested { Roles, contested_in, watched }
import ./flow { flow_of }
import ./inputs { Input, runs_on_one_like }
import ./layout { names_in }
import ./reach { Scenario, reaches }

// `agreeing` has the checks that are repeated and have no side effects. They're in the order of the
// caller's list, so that a cost is rounded in the same way whichever order of the tree it's for.
pub type Catalog {
  pub readonly estimates: Map<Text, Estimate> = Map(),
  pub readonly guards: Map<Text, List<Text>> = Map(),
  pub readonly guard_names: Set<Text> = Set(),
  pub readonly effects: Set<Text> = Set(),
  pub readonly contested: Set<Text> = Set(),
  pub readonly agreeing: List<Text> = [],
}
  claim every _, guards in @guards {
    every guard in guards { @guard_names.has(guard) }
  }

// A check that the tree doesn't use may have no runs yet, so its evidence isn't looked at. Nor
// are its guards, which would hold back the checks that are used.
pub fn Catalog.new(tree: Condition, checks: [Check]) -> Catalog fails Problem {
  claim if succeeds {
    every check in checks {
      if check.has_side_effects { result.effects.has(check.name) }
    }
  }

  claim if succeeds {
    every check in checks {
      if names_in(tree).has(check.name) { result.guards.get(check.name) == check.guards }
    }
  }

  claim if succeeds {
    every name, guards in result.guards {
      any check in checks { check.name == name and check.guards == guards }
    }
  }

  claim if succeeds {
    result.has_estimates_from(checks) and describes_each(checks, names_in(tree))
  }

  claim if succeeds { result.settles_paths(tree) }
  claim if succeeds { result.agreeing == agreeing_among(names_in(tree), checks) }
  claim if fails problem { is_badly_described(problem, names_in(tree), checks) }

  var catalog = Catalog {}, positions = Map<Text, Size>()
  for at, check in checks {
    invariant every name, position in positions { position < at and checks[position].name == name }
    invariant every i in 0..at { positions.get(checks[i].name) == i }

    if positions.has(check.name) { fail :described_twice(check.name) }
    positions[check.name] = at
    if check.has_side_effects { catalog.effects.add(check.name) }
  }

  names = tree.names()
  used = Set.of(names)
  var guarded = Set<Text>()
  for name in used {
    invariant every done, guards in catalog.guards { guards.is_empty() or guarded.has(done) }
    invariant catalog.has_estimates_from(checks)
    invariant every done in used {
      _rest.has(done) or any check in checks { check.name == done and check.evidence.is_usable() }
    }

    invariant every check in checks {
      if used.has(check.name) and not _rest.has(check.name) {
        catalog.guards.get(check.name) == check.guards
      }
    }

    invariant every done, guards in catalog.guards {
      any check in checks { check.name == done and check.guards == guards }
    }

    check = checks[positions.get(name) else fail :not_described(name)]
    catalog.estimates[name] = check.estimate()
    catalog.guards[name] = check.guards
    catalog.guard_names.extend(check.guards)
    if not check.guards.is_empty() { guarded.add(name) }
  }

  repeated = repeats_among(names)
  catalog.agreeing = checks
    .filter(check => repeated.has(check.name) and not check.has_side_effects)
    .map(check => check.name)
  catalog.contested = contested_in(tree, Roles { repeated, guards: catalog.guard_names, guarded })
  catalog
}

fn repeats_among(names: [Text]) -> Set<Text> {
  claim every name: Text { result.has(name) == (names.count_of(name) > 1) }

  var seen = Set<Text>(), repeated = Set<Text>()
  for at, name in names {
    invariant every other: Text {
      seen.has(other) == (names[..at].count_of(other) > 0)
        and repeated.has(other) == (names[..at].count_of(other) > 1)
    }

    if not seen.add(name) { repeated.add(name) }
  }

  repeated
}

pub fn Catalog.estimate(self, name: Str) -> Estimate {
  @estimates.get(name) else panic("a catalog has every check of its tree")
}

pub fn Catalog.guards_of(self, name: Str) -> [Text] {
  @guards.get(name) else panic("a catalog has every check of its tree")
}

pub fn Catalog.is_guard(self, name: Str) -> Bool { @guard_names.has(name) }

pub fn Catalog.is_contested(self, name: Str) -> Bool { @contested.has(name) }

pub spec fn Catalog.has_note(self, guarding: Guarding) -> Bool {
  @guards.get(guarding.check) is some(guards) and guards.has(guarding.guard)
}

pub spec fn Catalog.has_estimates_from(self, checks: [Check]) -> Bool {
  every name, estimate in @estimates { identical(estimate, estimate_for(name, checks)) }
}

// The scenario is only about guards of this check, and perhaps the answers of contested checks.
pub spec fn Catalog.covers(self, check: Str, scenario: Scenario) -> Bool {
  noted = @guards.get(check) else return false
  :given(fixed, _) = scenario else return scenario.is_about(noted)
  noted.size > 0 and every name in fixed.keys() { noted.has(name) or @contested.has(name) }
}

// If there's a path to a guarded check once its guards and the contested checks have answered, some
// real input runs it on those answers from its guards.
pub spec fn Catalog.settles_paths(self, tree: Condition) -> Bool {
  every check, guards in @guards, input: Input {
    if guards.size > 0 and reaches(tree, check, :given(watched(guards, @contested), input)) {
      runs_on_one_like(check, flow_of(tree), input, guards)
    }
  }
}

pub spec fn agreeing_among(names: [Text], checks: [Check]) -> [Text] {
  checks
    .filter(check => names.count_of(check.name) > 1 and not check.has_side_effects)
    .map(check => check.name)
}

pub proof fn the_same_checks_agree(moved: [Text], given: [Text], checks: [Check]) {
  require is_permutation(moved, given)
  claim agreeing_among(moved, checks) == agreeing_among(given, checks)
}

// No name is described twice, and each of these has a cost and a pass rate that are possible.
pub spec fn describes_each(checks: [Check], names: [Text]) -> Bool {
  (every at, check in checks {
    every other in checks[..at] { other.name != check.name }
  })
    and every name in names {
      any check in checks { check.name == name and check.evidence.is_usable() }
    }
}

// The problem names a check that really is described wrongly.
pub spec fn is_badly_described(problem: Problem, names: [Text], checks: [Check]) -> Bool {
  match problem {
    :not_described(name) => names.has(name) and every check in checks { check.name != name }
    :described_twice(name) => any at, check in checks {
      check.name == name and any other in checks[..at] { other.name == name }
    }
    :bad_cost(name) | :bad_pass_rate(name) | :never_ran(name) => names.has(name)
      and any check in checks { check.name == name and not check.evidence.is_usable() }
    :unguarded(_) | :cost_overflow => false
  }
}
