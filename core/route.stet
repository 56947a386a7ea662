// Gets a tree ready to be measured on samples, or refuses its notes before any call.

import ./catalog { Catalog }
import ./checks { Check, Problem }
import ./condition { Condition }
import ./flatten { flatten }
import ./guards { refuse_unguarded }
import ./layout { names_in }
import ./listing { describes_each, positions_in }
import ./marks { Marks, are_marks, marks_of }
import ./precedence { Rules, rules_for }
import ./protection { protects }
import ./reach { Scenario, paths_are_reaches }
import ./usage { Usage }

// A flat tree that skips no guard, with what it takes to measure it safely. This is a type's claim
// and not a `proved require`, which each program that calls a generic function would prove again.
pub type Route {
  pub readonly tree: Condition,
  pub readonly catalog: Catalog,
  pub readonly rules: List<Rules>,
  pub readonly marks: Marks,
}
  claim is_ready(@tree, @catalog, @rules, @marks)

pub fn Route.new(given: Condition, checks: [Check]) -> Route fails Problem {
  claim if succeeds {
    describes_each(checks, []) and loses_no_note(checks, names_in(given))
  }

  claim if fails :not_in_tree(name) { is_first_stray(name, checks, names_in(given)) }

  _ = positions_in(checks)  // This refuses a name that's listed twice.
  usage = Usage(given)
  catalog = Catalog(given, usage, checks)
  tree = flatten(given)
  proof paths_are_reaches(given)
  proof paths_are_reaches(tree)
  refuse_unguarded(tree, catalog.notes)
  refuse_stray_notes(usage, checks)

  rules = rules_for(tree, catalog)
  marks = marks_of(tree, catalog.effects)
  Route { tree, catalog, rules, marks }
}

// Where checks needn't be listed, a note on a name that isn't in the tree could be a misspelling.
// It can't be if each of the tree's checks has an entry of its own.
fn refuse_stray_notes(usage: Usage, checks: [Check]) fails Problem {
  claim succeeds == loses_no_note(checks, usage.names)
  claim if fails problem {
    problem is :not_in_tree(name) and is_first_stray(name, checks, usage.names)
  }

  if Set.of(checks.map(check => check.name)).has_all(usage.used) { return }

  for at, check in checks {
    invariant loses_no_note(checks[..at], usage.names)

    has_notes = check.has_side_effects or check.guards.size > 0 or check.guard_lists.size > 0
    if has_notes and not usage.used.has(check.name) { fail :not_in_tree(check.name) }
  }
}

// The rules and the marks are this tree's, and it skips no guard.
spec fn is_ready(tree: Condition, catalog: Catalog, rules: [Rules], marks: Marks) -> Bool {
  catalog.notes.are_met_by(tree)
    and catalog.settles_paths(tree)
    and are_marks(marks, tree, catalog.effects)
    and every check: Text, scenario: Scenario {
      if catalog.covers(check, scenario) { protects(rules, tree, check, scenario) }
    }
}

// No note can have been meant for a check that goes without it. Either the tree's checks all have
// entries of their own, or each entry for another name has no notes.
pub spec fn loses_no_note(checks: [Check], names: [Text]) -> Bool {
  (every name in names {
    any check in checks { check.name == name }
  })
    or every check in checks {
      names.has(check.name) or not (check.is_guarded() or check.has_side_effects)
    }
}

// A note could be lost, and this is the first name in the list that has one and isn't in the tree.
pub spec fn is_first_stray(name: Str, checks: [Check], names: [Text]) -> Bool {
  not loses_no_note(checks, names) and any at, check in checks {
    check.name == name
      and loses_no_note(checks[..at], names)
      and not loses_no_note(checks[..=at], names)
  }
}
