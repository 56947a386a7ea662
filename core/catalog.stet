// What the caller's notes ask of any order of one tree.

import ./checks { Check, Note }
import ./condition { Condition }
import ./contested { Roles, contested_in, watched }
import ./flow { flow_of }
import ./inputs { Input, runs_on_one_like }
import ./layout { names_in, nothing_crosses }
import ./meaning { are_equivalent }
import ./notes { Notes }
import ./reach { Scenario, reaches }
import ./usage { Usage }

// `guards` has an entry for each check that has notes, with every guard that they name.
pub type Catalog {
  pub readonly guards: Map<Text, List<Text>> = Map(),
  pub readonly notes: Notes = Notes(),
  pub readonly guard_names: Set<Text> = Set(),
  pub readonly effects: Set<Text> = Set(),
  pub readonly contested: Set<Text> = Set(),
}
  claim every _, guards in @guards {
    every guard in guards { @guard_names.has(guard) }
  }

// The guards of a check that the tree doesn't use are left out, since they would hold back the
// checks that it does use.
pub fn Catalog.new(tree: Condition, usage: Usage, checks: [Check]) -> Catalog {
  proved require usage.names == names_in(tree)
  claim every check in checks {
    if check.has_side_effects { result.effects.has(check.name) }
  }

  claim every name in result.effects {
    any check in checks { check.name == name and check.has_side_effects }
  }

  claim every check in checks {
    if names_in(tree).has(check.name) { result.has_guards_of(check) }
  }

  claim result.has_only_notes_from(checks)
  claim result.settles_paths(tree)

  var catalog = Catalog {}
  for check in checks {
    if check.has_side_effects { catalog.effects.add(check.name) }
    if usage.used.has(check.name) { catalog.add_guards(check) }
  }

  guarded = Set.of(catalog.guards.keys())
  roles = Roles { repeated: usage.repeated, guards: catalog.guard_names, guarded }
  catalog.contested = contested_in(tree, roles)
  catalog
}

fn Catalog.add_guards(edit self, check: Check) {
  claim @has_guards_of(check)
  claim every other: Check {
    if other.name != check.name and (old self).has_guards_of(other) { @has_guards_of(other) }
  }

  claim every note: Note {
    (old @notes).has(note) or check.has_note(note) or not @notes.has(note)
  }

  if check.guards.is_empty() and check.guard_lists.is_empty() { return }

  for at, guard in check.guards {
    invariant every note: Note {
      @notes.has(note)
        == ((old @notes).has(note)
          or (note.check == check.name and note.guards is [only] and check.guards[..at].has(only)))
    }

    @notes.add([guard], check.name)
  }

  spec plain = @notes
  for at, guards in check.guard_lists {
    invariant every note: Note {
      @notes.has(note)
        == (plain.has(note)
          or (note.check == check.name and check.guard_lists[..at].has(note.guards)))
    }

    @notes.add(guards, check.name)
  }

  guards = check.guards + check.guard_lists.flat_map(list => list)
  @guard_names.extend(guards)
  @guards[check.name] = guards
}

pub fn Catalog.is_guard(self, name: Str) -> Bool { @guard_names.has(name) }

pub fn Catalog.is_contested(self, name: Str) -> Bool { @contested.has(name) }

pub spec fn Catalog.has_guards_of(self, check: Check) -> Bool {
  (not check.is_guarded()
      or (@guards.get(check.name) is some(guards) and guards == check.every_guard()))
    and every note: Note {
      if check.has_note(note) { @notes.has(note) }
    }
}

pub spec fn Catalog.has_only_notes_from(self, checks: [Check]) -> Bool {
  every note: Note {
    if @notes.has(note) {
      any check in checks { check.has_note(note) }
    }
  }
}

// The scenario is only about guards of this check, and perhaps the answers of contested checks.
pub spec fn Catalog.covers(self, check: Str, scenario: Scenario) -> Bool {
  noted = @guards.get(check) else return false
  :given(fixed, _) = scenario else return scenario.is_about(noted)
  every name in fixed.keys() { noted.has(name) or @contested.has(name) }
}

// One order can stand in for another.
pub spec fn Catalog.allows(self, moved: Condition, given: Condition) -> Bool {
  are_equivalent(moved, given, @effects)
    and nothing_crosses(names_in(moved), names_in(given), @effects)
    and @keeps_protection(moved, given)
}

// A reordered tree opens no path that the guards' answers ruled out, and none that skips a note.
pub spec fn Catalog.keeps_protection(self, moved: Condition, given: Condition) -> Bool {
  (every check: Text, scenario: Scenario {
    if scenario is :given(_, _) and @covers(check, scenario) and reaches(moved, check, scenario) {
      reaches(given, check, scenario)
    }
  })
    and every note: Note {
      if @notes.has(note)
          and @covers(note.check, :without(note))
          and reaches(moved, note.check, :without(note)) {
        reaches(given, note.check, :without(note))
      }
    }
}

// If there's a path to a guarded check once its guards and the contested checks have answered, some
// real input runs it on those answers from its guards.
pub spec fn Catalog.settles_paths(self, tree: Condition) -> Bool {
  every check, guards in @guards, input: Input {
    if reaches(tree, check, :given(watched(guards, @contested), input)) {
      runs_on_one_like(check, flow_of(tree), input, guards)
    }
  }
}
