// Decides whether every guard is sure to run before the check that it protects. It shares nothing
// with the code that reorders, so it can judge that code's result as well as the caller's tree.

import ./checks { Guarding, Note, Problem }
import ./condition { Condition }
import ./notes { Entry, Notes }
import ./reach {
  Scenario, can_get_past, can_give, can_stop, one_part_further, reaches, reaches_within,
}

// The lists that are sure to have had a guard run when a branch passes and when it fails, and the
// notes in it that count on one having run before the branch began. Empty groups can leave a branch
// with only one answer that it can give.
type Coverage {
  can_pass: Bool,
  can_fail: Bool,
  on_pass: Set<Size>,
  on_fail: Set<Size>,
  unmet: Set<Entry>,
}

pub fn refuse_unguarded(tree: Condition, notes: Notes) fails Problem {
  note = first_unguarded(tree, notes) else return
  if note.guards is [guard] { fail :unguarded(Guarding { guard, check: note.check }) }
  fail :unguarded_by_any(note)
}

// Returns a note whose check could run without any of its guards, if there is one. It goes by the
// tree's shape, as if each appearance of a check could give either answer.
pub fn first_unguarded(tree: Condition, notes: Notes) -> Note? {
  claim if result is none { notes.are_met_by(tree) }

  // It raises no false alarm.
  claim if result is some(note) {
    notes.has(note) and reaches(tree, note.check, :without(note))
  }

  for entry in coverage_of(tree, notes).unmet { return notes.note_for(entry) }
  prove every check, numbers in notes.by_check {
    every list in numbers {
      entry = Entry { list, check }
      notes.has_entry(entry) and not reaches(tree, check, :without(notes.note_for(entry)))
    }
  }

  none
}

fn coverage_of(tree: Condition, notes: Notes) -> Coverage {
  claim describes(result, tree, notes)

  match tree {
    :check(name) => {
      var ran = Set<Size>(), unmet = Set<Entry>()
      if notes.by_guard.get(name) is some(lists) { ran.extend(lists) }
      if notes.by_check.get(name) is some(lists) {
        for list in lists { unmet.add(Entry { list, check: name }) }
      }

      Coverage { can_pass: true, can_fail: true, on_pass: ran, on_fail: ran, unmet }
    }
    :negated(inner) => negated(coverage_of(inner, notes))
    :all(parts) => coverage_of_all(parts, are_negated: false, notes)
    :any(parts) => negated(coverage_of_all(parts, are_negated: true, notes))
  }
}

fn negated(take coverage: Coverage) -> Coverage {
  Coverage { can_pass, can_fail, on_pass, on_fail, unmet } = take coverage
  Coverage { can_pass: can_fail, can_fail: can_pass, on_pass: on_fail, on_fail: on_pass, unmet }
}

fn coverage_of_all(parts: [Condition], are_negated: Bool, notes: Notes) -> Coverage {
  claim describes_first(result, parts, parts.size, are_negated, notes)

  var can_pass = true, can_fail = false
  var on_pass = Set<Size>(), on_fail = Set<Size>(), unmet = Set<Entry>()

  // A list that's in `on_pass` stays in `on_fail` for good, so only the others are looked at again.
  var unsettled = List<Size>()
  for at, part in parts {
    invariant every list in on_fail { on_pass.has(list) or unsettled.has(list) }
    invariant describes_first(
      Coverage { can_pass, can_fail, on_pass, on_fail, unmet },
      parts,
      at,
      are_negated,
      notes,
    )

    proof one_part_further(parts, at, not are_negated)
    if not can_pass { continue }

    plain = coverage_of(part, notes)
    next = if are_negated { negated(plain) } else { plain }
    spec before = unmet
    unmet.add_all(next.unmet.filter(entry => not on_pass.has(entry.list)))
    prove every entry: Entry {
      unmet.has(entry)
        == (before.has(entry) or (next.unmet.has(entry) and not on_pass.has(entry.list)))
    }

    // The group can fail at any part, so a guard has to have run whichever one that is.
    if next.can_fail and can_fail {
      unsettled.retain(list => not on_pass.has(list))
      remove_each(edit on_fail, unsettled.filter(list => not next.on_fail.has(list)))
      unsettled.retain(list => next.on_fail.has(list))
    } else if next.can_fail {
      can_fail = true
      unsettled = next.on_fail.keys()
      on_fail = next.on_fail
      on_fail.add_all(on_pass)
    }

    can_pass = next.can_pass
    on_pass.add_all(next.on_pass)
  }

  Coverage { can_pass, can_fail, on_pass, on_fail, unmet }
}

// Unlike `Set.remove_all`, this takes no time for the lists that stay.
fn remove_each(edit lists: Set<Size>, removed: [Size]) {
  claim every list: Size {
    lists.has(list) == ((old lists).has(list) and not removed.has(list))
  }

  for list in removed { lists.swap_remove(list) }
}

// A branch's coverage says just what's true.
spec fn describes(coverage: Coverage, tree: Condition, notes: Notes) -> Bool {
  every entry: Entry {
    scenario = without(entry, notes)
    agrees(
      coverage,
      entry,
      notes,
      can_pass: can_give(tree, true, scenario),
      can_fail: can_give(tree, false, scenario),
      is_reached: reaches(tree, entry.check, scenario),
    )
  }
}

spec fn describes_first(
  coverage: Coverage,
  parts: [Condition],
  count: Int,
  are_negated: Bool,
  notes: Notes,
) -> Bool {
  every entry: Entry {
    scenario = without(entry, notes)
    agrees(
      coverage,
      entry,
      notes,
      can_pass: can_get_past(parts, count, not are_negated, scenario),
      can_fail: can_stop(parts, count, not are_negated, scenario),
      is_reached: reaches_within(parts, count, not are_negated, entry.check, scenario),
    )
  }
}

spec fn without(entry: Entry, notes: Notes) -> Scenario {
  :without(Note { guards: notes.lists.get(entry.list) else [], check: entry.check })
}

// The last three arguments say what a branch can do without running any guard in the list.
spec fn agrees(
  coverage: Coverage,
  entry: Entry,
  notes: Notes,
  can_pass: Bool,
  can_fail: Bool,
  is_reached: Bool,
) -> Bool {
  if not notes.has_entry(entry) { return not coverage.unmet.has(entry) }

  can_pass == (coverage.can_pass and not coverage.on_pass.has(entry.list))
    and can_fail == (coverage.can_fail and not coverage.on_fail.has(entry.list))
    and is_reached == coverage.unmet.has(entry)
}
