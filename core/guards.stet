// Decides whether every guard is sure to run before the check that it protects. It shares nothing
// with the code that reorders, so it can judge that code's result as well as the caller's tree.

import ./catalog { Catalog }
import ./checks { Guarding }
import ./condition { Condition }
import ./layout { has_no_empty_group }
import ./reach {
  Scenario, can_get_past, can_give, can_stop, one_part_further, reaches, reaches_within,
}

// The guards that are sure to have run when a branch passes and when it fails, and the checks in it
// that count on a guard having run before the branch began.
type Coverage { on_pass: Set<Text>, on_fail: Set<Text>, unmet: Set<Guarding> }

// Returns a check that could run without its guard, if there is one. It goes by the tree's shape,
// as if each appearance of a check could give either answer.
pub fn first_unguarded(tree: Condition, catalog: Catalog) -> Guarding? {
  claim if result is none {
    every guarding: Guarding {
      if catalog.has_note(guarding) { not reaches(tree, guarding.check, :without(guarding.guard)) }
    }
  }

  // It raises no false alarm, except that it takes an empty group to be able to give either answer.
  claim if result is some(guarding) {
    catalog.has_note(guarding)
      and (reaches(tree, guarding.check, :without(guarding.guard)) or not has_no_empty_group(tree))
  }

  for guarding in coverage_of(tree, catalog).unmet { return guarding }
  none
}

fn coverage_of(tree: Condition, catalog: Catalog) -> Coverage {
  claim describes(result, tree, has_no_empty_group(tree), catalog)

  match tree {
    :check(name) => {
      var ran = Set<Text>(), unmet = Set<Guarding>()
      if catalog.is_guard(name) { ran.add(name) }
      for guard in catalog.guards_of(name) { unmet.add(Guarding { guard, check: name }) }
      Coverage { on_pass: ran, on_fail: ran, unmet }
    }
    :negated(inner) => negated(coverage_of(inner, catalog))
    :all(parts) => coverage_of_all(parts, are_negated: false, catalog)
    :any(parts) => negated(coverage_of_all(parts, are_negated: true, catalog))
  }
}

fn negated(take coverage: Coverage) -> Coverage {
  Coverage { on_pass, on_fail, unmet } = take coverage
  Coverage { on_pass: on_fail, on_fail: on_pass, unmet }
}

fn coverage_of_all(parts: [Condition], are_negated: Bool, catalog: Catalog) -> Coverage {
  claim describes_first(result, parts, parts.size, are_negated, catalog)

  var on_pass = Set<Text>(), on_fail = Set<Text>(), unmet = Set<Guarding>()
  for at, part in parts {
    invariant describes_first(Coverage { on_pass, on_fail, unmet }, parts, at, are_negated, catalog)
    invariant at > 0 or (on_pass.is_empty() and unmet.is_empty())

    proof one_part_further(parts, at, not are_negated)
    plain = coverage_of(part, catalog)
    next = if are_negated { negated(plain) } else { plain }
    spec before = unmet
    unmet.add_all(next.unmet.filter(guarding => not on_pass.has(guarding.guard)))
    prove every guarding: Guarding {
      unmet.has(guarding)
        == (before.has(guarding) or (next.unmet.has(guarding) and not on_pass.has(guarding.guard)))
    }

    prove every guarding: Guarding {
      if unmet.has(guarding) and every other in parts { has_no_empty_group(other) } {
        reaches_within(parts, at + 1, not are_negated, guarding.check, :without(guarding.guard))
      }
    }

    // The group can fail at any part, so a guard has to have run whichever one that is.
    if at == 0 {
      on_fail = next.on_fail
    } else {
      on_fail.retain(guard => on_pass.has(guard) or next.on_fail.has(guard))
    }

    on_pass.add_all(next.on_pass)
  }

  Coverage { on_pass, on_fail, unmet }
}

// What a branch's coverage says is true. If `is_exact`, it also says all that's true.
spec fn describes(coverage: Coverage, tree: Condition, is_exact: Bool, catalog: Catalog) -> Bool {
  every guarding: Guarding {
    scenario: Scenario = :without(guarding.guard)
    agrees(
      coverage,
      guarding,
      is_exact,
      catalog,
      can_pass: can_give(tree, true, scenario),
      can_fail: can_give(tree, false, scenario),
      is_reached: reaches(tree, guarding.check, scenario),
    )
  }
}

spec fn describes_first(
  coverage: Coverage,
  parts: [Condition],
  count: Int,
  are_negated: Bool,
  catalog: Catalog,
) -> Bool {
  every guarding: Guarding {
    scenario: Scenario = :without(guarding.guard)
    is_exact = count > 0 and every part in parts { has_no_empty_group(part) }
    agrees(
      coverage,
      guarding,
      is_exact,
      catalog,
      can_pass: can_get_past(parts, count, not are_negated, scenario),
      can_fail: can_stop(parts, count, not are_negated, scenario),
      is_reached: reaches_within(parts, count, not are_negated, guarding.check, scenario),
    )
  }
}

// The last three arguments say what a branch can do without running the guard.
spec fn agrees(
  coverage: Coverage,
  guarding: Guarding,
  is_exact: Bool,
  catalog: Catalog,
  can_pass: Bool,
  can_fail: Bool,
  is_reached: Bool,
) -> Bool {
  if not catalog.has_note(guarding) { return not coverage.unmet.has(guarding) }

  may_pass = not coverage.on_pass.has(guarding.guard)
  may_fail = not coverage.on_fail.has(guarding.guard)
  is_unmet = coverage.unmet.has(guarding)
  if is_exact {
    return may_pass == can_pass and may_fail == can_fail and is_unmet == is_reached
  }

  (may_pass or not can_pass) and (may_fail or not can_fail) and (is_unmet or not is_reached)
}
