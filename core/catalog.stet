// What the caller's notes ask of any order of one tree.

import ./checks { Check, Note }
import ./condition { Condition }
import ./contested { Roles, contested_in, lists_repeats, watched }
import ./flow { flow_of }
import ./inputs { Input, runs_on_one_like }
import ./layout { names_in, nothing_crosses }
import ./meaning { are_equivalent }
import ./notes { Notes, guards_are_known }
import ./reach { Scenario, reaches }
import ./usage { Usage }

// `notes` has the guards, `effects` the checks that are marked as having side effects, and
// `contested` the repeats that could be passing a guard's answer on.
pub type Catalog {
  pub readonly notes: Notes,
  pub readonly effects: Set<Text>,
  pub readonly contested: Set<Text>,
}

// The guards of a check that the tree doesn't use are left out, since they would hold back the
// checks that it does use.
pub fn Catalog.new(tree: Condition, usage: Usage, checks: [Check]) -> Catalog {
  proved require usage.names == names_in(tree)
  claim every check in checks {
    if check.has_side_effects { result.effects.has(check.name) }
  }

  claim every name in result.effects {
    any check in checks { check.name == name and check.has_side_effects }
  }

  claim every check in checks {
    if names_in(tree).has(check.name) { result.notes.has_guards_of(check) }
  }

  claim result.notes.come_from(checks)
  claim result.settles_paths(tree)

  var notes = Notes(), effects = Set<Text>()
  for check in checks {
    if check.has_side_effects { effects.add(check.name) }
    if usage.used.has(check.name) { notes.add_guards(check) }
  }

  roles = Roles {
    repeated: usage.repeated,
    guards: Set.of(notes.by_guard.keys()),
    guarded: Set.of(notes.by_check.keys()),
  }

  contested = contested_in(tree, roles)
  prove every check: Check {
    if notes.has_guards_of(check) and check.is_guarded() {
      roles.guarded.has(check.name)
        and every guard in check.every_guard() { roles.guards.has(guard) }
    }
  } by {
    guards_are_known(notes, check)
  }

  Catalog { notes, effects, contested }
}

pub fn Catalog.is_contested(self, name: Str) -> Bool { @contested.has(name) }

// The scenario is only about guards of this check, and perhaps the answers of contested checks.
pub spec fn Catalog.covers(self, check: Str, scenario: Scenario) -> Bool {
  @notes.is_guarded(check) and match scenario {
    :without(note) => every guard in note.guards { @notes.is_guard_of(guard, check) }
    :given(fixed, _) => every name in fixed.keys() {
      @notes.is_guard_of(name, check) or @contested.has(name)
    }
  }
}

// One order can stand in for another.
pub spec fn Catalog.allows(self, moved: Condition, given: Condition) -> Bool {
  are_equivalent(moved, given, @effects)
    and nothing_crosses(names_in(moved), names_in(given), @effects)
    and @keeps_protection(moved, given)
}

// A reordered tree opens no path that the guards' answers ruled out, and none that skips a note.
pub spec fn Catalog.keeps_protection(self, moved: Condition, given: Condition) -> Bool {
  (every check: Text, scenario: Scenario {
    if scenario is :given(_, _) and @covers(check, scenario) and reaches(moved, check, scenario) {
      reaches(given, check, scenario)
    }
  })
    and every note: Note {
      if @notes.has(note)
          and @covers(note.check, :without(note))
          and reaches(moved, note.check, :without(note)) {
        reaches(given, note.check, :without(note))
      }
    }
}

// If there's a path to a guarded check once its guards and the contested checks have answered, some
// real input runs it on those answers from its guards.
pub spec fn Catalog.settles_paths(self, tree: Condition) -> Bool {
  every check: Check, input: Input {
    guards = check.every_guard()
    if @notes.has_guards_of(check)
        and check.is_guarded()
        and reaches(tree, check.name, :given(watched(guards, @contested), input)) {
      runs_on_one_like(check.name, flow_of(tree), input, guards)
    }
  }
}
