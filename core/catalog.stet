// The checks that one tree uses, by name.

import ./checks { Check, Counts, Estimate, Note, Problem, estimate_for }
import ./condition { Condition }
import ./contested { Roles, contested_in, watched }
import ./flow { flow_of }
import ./inputs { Input, runs_on_one_like }
import ./layout { names_in, nothing_crosses }
import ./meaning { are_equivalent }
import ./notes { Notes }
import ./reach { Scenario, reaches }

// `guards` has an entry for each check that has notes, with every guard that they name.
//
// `agreeing` has the checks that are repeated and have no side effects. They're in the order of the
// caller's list, so that a cost is rounded in the same way whichever order of the tree it's for.
//
// `unmeasured` has the checks that got no reading on any sample.
pub type Catalog {
  pub readonly estimates: Map<Text, Estimate> = Map(),
  pub readonly guards: Map<Text, List<Text>> = Map(),
  pub readonly notes: Notes = Notes(),
  pub readonly guard_names: Set<Text> = Set(),
  pub readonly effects: Set<Text> = Set(),
  pub readonly contested: Set<Text> = Set(),
  pub readonly agreeing: List<Text> = [],
  pub readonly unmeasured: Set<Text> = Set(),
}
  claim every _, guards in @guards {
    every guard in guards { @guard_names.has(guard) }
  }

// Where costs come from. With samples, a check needn't be described, and its evidence is ignored.
pub type Source = evidence | samples

// A check that the tree doesn't use may have no runs yet, so its evidence isn't looked at. Nor
// are its guards, which would hold back the checks that are used.
pub fn Catalog.new(tree: Condition, checks: [Check], source: Source = :evidence) -> Catalog
    fails Problem {
  claim if succeeds {
    every check in checks {
      if check.has_side_effects { result.effects.has(check.name) }
    }
  }

  claim if succeeds {
    every name in result.effects {
      any check in checks { check.name == name and check.has_side_effects }
    }
  }

  claim if succeeds {
    every check in checks {
      if names_in(tree).has(check.name) { result.has_guards_of(check) }
    }
  }

  claim if succeeds { result.has_only_notes_from(checks) }

  spec evidenced = if source is :evidence { names_in(tree) } else { [] }
  claim if succeeds {
    result.has_estimates_from(checks) and describes_each(checks, evidenced)
  }

  claim if succeeds { result.settles_paths(tree) }
  claim if succeeds { result.agreeing == agreeing_among(names_in(tree), checks) }
  claim if fails problem { is_badly_described(problem, evidenced, checks) }

  var catalog = Catalog {}, positions = Map<Text, Size>()
  for at, check in checks {
    invariant every name, position in positions { position < at and checks[position].name == name }
    invariant every i in 0..at { positions.get(checks[i].name) == i }

    if positions.has(check.name) { fail :described_twice(check.name) }
    positions[check.name] = at
    if check.has_side_effects { catalog.effects.add(check.name) }
  }

  names = tree.names()
  used = Set.of(names)
  for name in used {
    invariant catalog.has_estimates_from(checks)
    invariant every done in used {
      source is :samples
        or _rest.has(done)
        or any check in checks { check.name == done and check.evidence.is_usable() }
    }

    invariant every check in checks {
      if used.has(check.name) and not _rest.has(check.name) { catalog.has_guards_of(check) }
    }

    invariant catalog.has_only_notes_from(checks)

    position = positions.get(name) else {
      if source is :samples { continue }
      fail :not_described(name)
    }

    check = checks[position]
    if source is :evidence { catalog.estimates[name] = check.estimate() }
    catalog.add_guards(check)
  }

  repeated = repeats_among(names)
  catalog.agreeing = checks
    .filter(check => repeated.has(check.name) and not check.has_side_effects)
    .map(check => check.name)
  guarded = Set.of(catalog.guards.keys())
  catalog.contested = contested_in(tree, Roles { repeated, guards: catalog.guard_names, guarded })
  catalog
}

fn Catalog.add_guards(edit self, check: Check) {
  claim @has_guards_of(check)
  claim every other: Check {
    if other.name != check.name and (old self).has_guards_of(other) { @has_guards_of(other) }
  }

  claim every note: Note {
    (old @notes).has(note) or check.has_note(note) or not @notes.has(note)
  }

  if check.guards.is_empty() and check.guard_lists.is_empty() { return }

  for at, guard in check.guards {
    invariant every note: Note {
      @notes.has(note)
        == ((old @notes).has(note)
          or (note.check == check.name and note.guards is [only] and check.guards[..at].has(only)))
    }

    @notes.add([guard], check.name)
  }

  spec plain = @notes
  for at, guards in check.guard_lists {
    invariant every note: Note {
      @notes.has(note)
        == (plain.has(note)
          or (note.check == check.name and check.guard_lists[..at].has(note.guards)))
    }

    @notes.add(guards, check.name)
  }

  guards = check.guards + check.guard_lists.flat_map(list => list)
  @guard_names.extend(guards)
  @guards[check.name] = guards
}

fn repeats_among(names: [Text]) -> Set<Text> {
  claim every name: Text { result.has(name) == (names.count_of(name) > 1) }

  var seen = Set<Text>(), repeated = Set<Text>()
  for at, name in names {
    invariant every other: Text {
      seen.has(other) == (names[..at].count_of(other) > 0)
        and repeated.has(other) == (names[..at].count_of(other) > 1)
    }

    if not seen.add(name) { repeated.add(name) }
  }

  repeated
}

// Returns the catalog with each check's mean cost and pass rate on some samples.
pub fn Catalog.with_counts(self, counts: Map<Text, Counts>) -> Catalog {
  var estimates = Map<Text, Estimate>(), unmeasured = Set<Text>()
  for name, seen in counts {
    if seen.runs == 0 { unmeasured.add(name) }

    // A check that has no reading adds nothing to what a chosen order costs on these samples.
    runs = F64(max(seen.runs, 1))
    estimates[name] = Estimate { cost: seen.total_cost / runs, pass_rate: F64(seen.passes) / runs }
  }

  Catalog { ..self, estimates, unmeasured }
}

pub fn Catalog.estimate(self, name: Str) -> Estimate {
  @estimates.get(name) else panic("a catalog has every check of its tree")
}

pub fn Catalog.is_guard(self, name: Str) -> Bool { @guard_names.has(name) }

pub fn Catalog.is_contested(self, name: Str) -> Bool { @contested.has(name) }

pub spec fn Catalog.has_guards_of(self, check: Check) -> Bool {
  (not check.is_guarded()
      or (@guards.get(check.name) is some(guards) and guards == check.every_guard()))
    and every note: Note {
      if check.has_note(note) { @notes.has(note) }
    }
}

pub spec fn Catalog.has_only_notes_from(self, checks: [Check]) -> Bool {
  every note: Note {
    if @notes.has(note) {
      any check in checks { check.has_note(note) }
    }
  }
}

pub spec fn Catalog.has_estimates_from(self, checks: [Check]) -> Bool {
  every name, estimate in @estimates { identical(estimate, estimate_for(name, checks)) }
}

// The scenario is only about guards of this check, and perhaps the answers of contested checks.
pub spec fn Catalog.covers(self, check: Str, scenario: Scenario) -> Bool {
  noted = @guards.get(check) else return false
  :given(fixed, _) = scenario else return scenario.is_about(noted)
  every name in fixed.keys() { noted.has(name) or @contested.has(name) }
}

// One order can stand in for another.
pub spec fn Catalog.allows(self, moved: Condition, given: Condition) -> Bool {
  are_equivalent(moved, given, @effects)
    and nothing_crosses(names_in(moved), names_in(given), @effects)
    and @keeps_protection(moved, given)
}

// A reordered tree opens no path that the guards' answers ruled out, and none that skips a note.
pub spec fn Catalog.keeps_protection(self, moved: Condition, given: Condition) -> Bool {
  (every check: Text, scenario: Scenario {
    if scenario is :given(_, _) and @covers(check, scenario) and reaches(moved, check, scenario) {
      reaches(given, check, scenario)
    }
  })
    and every note: Note {
      if @notes.has(note)
          and @covers(note.check, :without(note))
          and reaches(moved, note.check, :without(note)) {
        reaches(given, note.check, :without(note))
      }
    }
}

// If there's a path to a guarded check once its guards and the contested checks have answered, some
// real input runs it on those answers from its guards.
pub spec fn Catalog.settles_paths(self, tree: Condition) -> Bool {
  every check, guards in @guards, input: Input {
    if reaches(tree, check, :given(watched(guards, @contested), input)) {
      runs_on_one_like(check, flow_of(tree), input, guards)
    }
  }
}

pub spec fn agreeing_among(names: [Text], checks: [Check]) -> [Text] {
  checks
    .filter(check => names.count_of(check.name) > 1 and not check.has_side_effects)
    .map(check => check.name)
}

pub proof fn the_same_checks_agree(moved: [Text], given: [Text], checks: [Check]) {
  require is_permutation(moved, given)
  claim agreeing_among(moved, checks) == agreeing_among(given, checks)
}

// No name is described twice, and each of these has a cost and a pass rate that are possible.
pub spec fn describes_each(checks: [Check], names: [Text]) -> Bool {
  (every at, check in checks {
    every other in checks[..at] { other.name != check.name }
  })
    and every name in names {
      any check in checks { check.name == name and check.evidence.is_usable() }
    }
}

// The problem names a check that really is described wrongly.
pub spec fn is_badly_described(problem: Problem, names: [Text], checks: [Check]) -> Bool {
  match problem {
    :not_described(name) => names.has(name) and every check in checks { check.name != name }
    :described_twice(name) => any at, check in checks {
      check.name == name and any other in checks[..at] { other.name == name }
    }
    :bad_cost(name) | :bad_pass_rate(name) | :never_ran(name) => names.has(name)
      and any check in checks { check.name == name and not check.evidence.is_usable() }
    :unguarded(_) | :unguarded_by_any(_) | :cost_overflow | :no_samples | :not_in_tree(_) => false
  }
}
