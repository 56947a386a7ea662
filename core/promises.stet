// What every plan promises about its tree, however the order was chosen. None of this is compiled.

import ./catalog { Catalog }
import ./checks { Check, Note }
import ./condition { Condition }
import ./contested { watched }
import ./flow { flow_of }
import ./inputs { Input, run_is_a_path, runs_on, runs_on_one_like }
import ./layout { names_in }
import ./meaning { History, World, run }
import ./notes { guards_are_known }
import ./reach {
  Scenario, has_path_to, is_recorded, no_path_means_guarded, only_reaches_its_own,
  paths_are_reaches, reaches,
}

pub spec fn keeps_promises(moved: Condition, given: Condition, checks: [Check]) -> Bool {
  opaque
  runs_alike(moved, given, checks)
    and runs_guards_first(moved, checks)
    and skips_no_note(given, checks)
    and skips_no_note(moved, checks)
    and opens_no_paths(moved, given, checks)
    and lets_no_new_answers_in(moved, given, checks)
    and keeps_checks(names_in(moved), names_in(given), checks)
}

// The answer and the side effects are the same, whatever those effects do to later checks.
spec fn runs_alike(moved: Condition, given: Condition, checks: [Check]) -> Bool {
  every world: World, history: History {
    if notes_cover(checks, world) { run(moved, world, history) == run(given, world, history) }
  }
}

// A guard runs before its check, and so does one from each list. A history has only the checks in
// `world.effects`, so this covers worlds in which every check is recorded.
spec fn runs_guards_first(tree: Condition, checks: [Check]) -> Bool {
  every world: World, note: Note {
    history = run(tree, world, History { names: [] }).history
    if is_noted(note, checks) and is_recorded(:without(note), world) { history.keeps(note) }
  }
}

// No path skips a note, even if it would take two appearances that disagree.
spec fn skips_no_note(tree: Condition, checks: [Check]) -> Bool {
  every note: Note { not can_be_skipped(note, tree, checks) }
}

// If some answers from its guards left no path to a check, they still leave none.
spec fn opens_no_paths(moved: Condition, given: Condition, checks: [Check]) -> Bool {
  every check in checks, scenario: Scenario {
    if check.is_guarded()
        and scenario is :given(_, _)
        and scenario.is_about(check.every_guard())
        and not has_path_to(check.name, flow_of(given), scenario) {
      not has_path_to(check.name, flow_of(moved), scenario)
    }
  }
}

// The same goes for inputs, on which every appearance of a check gives the same answer.
spec fn lets_no_new_answers_in(moved: Condition, given: Condition, checks: [Check]) -> Bool {
  every check in checks, input: Input {
    if check.is_guarded() and runs_on(check.name, flow_of(moved), input) {
      runs_on_one_like(check.name, flow_of(given), input, check.every_guard())
    }
  }
}

// No check is lost, added or repeated, and none moves across one that has side effects.
spec fn keeps_checks(moved: [Text], given: [Text], checks: [Check]) -> Bool {
  is_permutation(moved, given) and every at, name in given {
    if is_marked(name, checks) {
      moved.get(at) == name and is_permutation(moved[..at], given[..at])
    }
  }
}

// Every check that has side effects has been marked.
spec fn notes_cover(checks: [Check], world: World) -> Bool {
  every name in world.effects { is_marked(name, checks) }
}

spec fn is_marked(name: Str, checks: [Check]) -> Bool {
  any check in checks { check.name == name and check.has_side_effects }
}

spec fn is_noted(note: Note, checks: [Check]) -> Bool {
  any check in checks { check.has_note(note) }
}

pub spec fn can_be_skipped(note: Note, tree: Condition, checks: [Check]) -> Bool {
  is_noted(note, checks) and has_path_to(note.check, flow_of(tree), :without(note))
}

pub proof fn promises_are_kept(
  moved: Condition,
  flat: Condition,
  given: Condition,
  checks: [Check],
  catalog: Catalog,
) {
  require flow_of(flat) == flow_of(given), names_in(flat) == names_in(given)
  require every world: World, history: History {
    run(flat, world, history) == run(given, world, history)
  }

  require every check in checks {
    (not check.has_side_effects or catalog.effects.has(check.name))
      and (not names_in(given).has(check.name) or catalog.notes.has_guards_of(check))
  }

  require catalog.settles_paths(given), catalog.notes.are_met_by(flat)
  require catalog.allows(moved, flat)
  claim keeps_promises(moved, given, checks)

  paths_are_reaches(flat)
  paths_are_reaches(moved)
  only_reaches_its_own(flat)
  only_reaches_its_own(moved)
  no_path_means_guarded(moved)
  notes_stay_met(moved, flat, checks, catalog)
  notes_stay_met(flat, flat, checks, catalog)
  no_new_inputs(moved, flat, given, checks, catalog)
  prove every check in checks, scenario: Scenario {
    if names_in(given).has(check.name)
        and check.is_guarded()
        and scenario.is_about(check.every_guard()) {
      catalog.covers(check.name, scenario)
    }
  } by {
    guards_are_known(catalog.notes, check)
  }
}

proof fn notes_stay_met(moved: Condition, flat: Condition, checks: [Check], catalog: Catalog) {
  require every check in checks {
    if names_in(moved).has(check.name) { catalog.notes.has_guards_of(check) }
  }

  require catalog.notes.are_met_by(flat)
  require catalog.keeps_protection(moved, flat)

  claim every check in checks, note: Note {
    if check.has_note(note) { not reaches(moved, note.check, :without(note)) }
  } by {
    only_reaches_its_own(moved)
  }
}

proof fn no_new_inputs(
  moved: Condition,
  flat: Condition,
  given: Condition,
  checks: [Check],
  catalog: Catalog,
) {
  require flow_of(flat) == flow_of(given), catalog.settles_paths(given)
  require every check in checks {
    if names_in(moved).has(check.name) { catalog.notes.has_guards_of(check) }
  }

  require catalog.keeps_protection(moved, flat)

  claim every check in checks, input: Input {
    if check.is_guarded() and runs_on(check.name, flow_of(moved), input) {
      runs_on_one_like(check.name, flow_of(given), input, check.every_guard())
    }
  } by {
    guards_are_known(catalog.notes, check)
    fixed = watched(check.every_guard(), catalog.contested)
    paths_are_reaches(moved)
    paths_are_reaches(flat)
    paths_are_reaches(given)
    only_reaches_its_own(moved)
    run_is_a_path(check.name, flow_of(moved), fixed, input)
    prove reaches(moved, check.name, :given(fixed, input))
    prove catalog.covers(check.name, :given(fixed, input))
  }
}
