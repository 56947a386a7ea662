// Decides whether every guard is sure to run before the check that it protects. It shares nothing
// with the code that reorders, so it can judge that code's result as well as the caller's tree.

import ./catalog { Catalog }
import ./checks { Guarding }
import ./condition { Condition }
import ./reach {
  Scenario, can_get_past, can_give, can_stop, one_part_further, reaches, reaches_within,
}

// The guards that are sure to have run when a branch passes and when it fails, and the checks in it
// that count on a guard having run before the branch began. Empty groups can leave a branch with
// only one answer that it can give.
type Coverage {
  can_pass: Bool,
  can_fail: Bool,
  on_pass: Set<Text>,
  on_fail: Set<Text>,
  unmet: Set<Guarding>,
}

// Returns a check that could run without its guard, if there is one. It goes by the tree's shape,
// as if each appearance of a check could give either answer.
pub fn first_unguarded(tree: Condition, catalog: Catalog) -> Guarding? {
  claim if result is none {
    every guarding: Guarding {
      if catalog.has_note(guarding) { not reaches(tree, guarding.check, :without(guarding.guard)) }
    }
  }

  // It raises no false alarm.
  claim if result is some(guarding) {
    catalog.has_note(guarding) and reaches(tree, guarding.check, :without(guarding.guard))
  }

  for guarding in coverage_of(tree, catalog).unmet { return guarding }
  none
}

fn coverage_of(tree: Condition, catalog: Catalog) -> Coverage {
  claim describes(result, tree, catalog)

  match tree {
    :check(name) => {
      var ran = Set<Text>(), unmet = Set<Guarding>()
      if catalog.is_guard(name) { ran.add(name) }
      for guard in catalog.guards_of(name) { unmet.add(Guarding { guard, check: name }) }
      Coverage { can_pass: true, can_fail: true, on_pass: ran, on_fail: ran, unmet }
    }
    :negated(inner) => negated(coverage_of(inner, catalog))
    :all(parts) => coverage_of_all(parts, are_negated: false, catalog)
    :any(parts) => negated(coverage_of_all(parts, are_negated: true, catalog))
  }
}

fn negated(take coverage: Coverage) -> Coverage {
  Coverage { can_pass, can_fail, on_pass, on_fail, unmet } = take coverage
  Coverage { can_pass: can_fail, can_fail: can_pass, on_pass: on_fail, on_fail: on_pass, unmet }
}

fn coverage_of_all(parts: [Condition], are_negated: Bool, catalog: Catalog) -> Coverage {
  claim describes_first(result, parts, parts.size, are_negated, catalog)

  var can_pass = true, can_fail = false
  var on_pass = Set<Text>(), on_fail = Set<Text>(), unmet = Set<Guarding>()
  for at, part in parts {
    invariant describes_first(
      Coverage { can_pass, can_fail, on_pass, on_fail, unmet },
      parts,
      at,
      are_negated,
      catalog,
    )

    proof one_part_further(parts, at, not are_negated)
    if not can_pass { continue }

    plain = coverage_of(part, catalog)
    next = if are_negated { negated(plain) } else { plain }
    spec before = unmet
    unmet.add_all(next.unmet.filter(guarding => not on_pass.has(guarding.guard)))
    prove every guarding: Guarding {
      unmet.has(guarding)
        == (before.has(guarding) or (next.unmet.has(guarding) and not on_pass.has(guarding.guard)))
    }

    // The group can fail at any part, so a guard has to have run whichever one that is.
    if next.can_fail and can_fail {
      on_fail.retain(guard => on_pass.has(guard) or next.on_fail.has(guard))
    } else if next.can_fail {
      can_fail = true
      on_fail = next.on_fail
      on_fail.add_all(on_pass)
    }

    can_pass = next.can_pass
    on_pass.add_all(next.on_pass)
  }

  Coverage { can_pass, can_fail, on_pass, on_fail, unmet }
}

// A branch's coverage says just what's true.
spec fn describes(coverage: Coverage, tree: Condition, catalog: Catalog) -> Bool {
  every guarding: Guarding {
    scenario: Scenario = :without(guarding.guard)
    agrees(
      coverage,
      guarding,
      catalog,
      can_pass: can_give(tree, true, scenario),
      can_fail: can_give(tree, false, scenario),
      is_reached: reaches(tree, guarding.check, scenario),
    )
  }
}

spec fn describes_first(
  coverage: Coverage,
  parts: [Condition],
  count: Int,
  are_negated: Bool,
  catalog: Catalog,
) -> Bool {
  every guarding: Guarding {
    scenario: Scenario = :without(guarding.guard)
    agrees(
      coverage,
      guarding,
      catalog,
      can_pass: can_get_past(parts, count, not are_negated, scenario),
      can_fail: can_stop(parts, count, not are_negated, scenario),
      is_reached: reaches_within(parts, count, not are_negated, guarding.check, scenario),
    )
  }
}

// The last three arguments say what a branch can do without running the guard.
spec fn agrees(
  coverage: Coverage,
  guarding: Guarding,
  catalog: Catalog,
  can_pass: Bool,
  can_fail: Bool,
  is_reached: Bool,
) -> Bool {
  if not catalog.has_note(guarding) { return not coverage.unmet.has(guarding) }

  can_pass == (coverage.can_pass and not coverage.on_pass.has(guarding.guard))
    and can_fail == (coverage.can_fail and not coverage.on_fail.has(guarding.guard))
    and is_reached == coverage.unmet.has(guarding)
}
