// Decides whether every guard is sure to run before the check that it protects. It shares nothing
// with the code that reorders, so it can judge that code's result as well as the caller's tree.

import ./catalog { Catalog }
import ./checks { Guarding }
import ./condition { Condition }
import ./meaning { History, Outcome, World, negated_if, run, run_first }

// The guards that are sure to have run when a branch passes and when it fails, and the checks in it
// that count on a guard having run before the branch began.
type Coverage { on_pass: Set<Text>, on_fail: Set<Text>, unmet: Set<Guarding> }

// Returns a check that could run without its guard, if there is one. It goes by the tree's shape,
// as if each appearance of a check could give either answer.
pub fn first_unguarded(tree: Condition, catalog: Catalog) -> Guarding? {
  claim if result is none {
    every world: World, guarding: Guarding {
      if catalog.has_note(guarding) and world.effects.has(guarding.guard) {
        run(tree, world, History { names: [] }).history.keeps(guarding)
      }
    }
  }

  for guarding in coverage_of(tree, catalog).unmet { return guarding }
  none
}

fn coverage_of(tree: Condition, catalog: Catalog) -> Coverage {
  claim every world: World, history: History, guarding: Guarding {
    is_right(result, history, run(tree, world, history), world, guarding, catalog)
  }

  match tree {
    :check(name) => {
      var ran = Set<Text>(), unmet = Set<Guarding>()
      if catalog.is_guard(name) { ran.add(name) }
      for guard in catalog.guards_of(name) { unmet.add(Guarding { guard, check: name }) }
      Coverage { on_pass: ran, on_fail: ran, unmet }
    }
    :negated(inner) => negated(coverage_of(inner, catalog))
    :all(parts) => coverage_of_all(parts, are_negated: false, catalog)
    :any(parts) => negated(coverage_of_all(parts, are_negated: true, catalog))
  }
}

fn negated(take coverage: Coverage) -> Coverage {
  Coverage { on_pass, on_fail, unmet } = take coverage
  Coverage { on_pass: on_fail, on_fail: on_pass, unmet }
}

fn coverage_of_all(parts: [Condition], are_negated: Bool, catalog: Catalog) -> Coverage {
  claim describes_first(result, parts, parts.size, are_negated, catalog)

  var on_pass = Set<Text>(), on_fail = Set<Text>(), unmet = Set<Guarding>()
  for at, part in parts {
    invariant describes_first(Coverage { on_pass, on_fail, unmet }, parts, at, are_negated, catalog)

    plain = coverage_of(part, catalog)
    next = if are_negated { negated(plain) } else { plain }
    unmet.add_all(next.unmet.filter(guarding => not on_pass.has(guarding.guard)))

    // The group can fail at any part, so a guard has to have run whichever one that is.
    if at == 0 {
      on_fail = next.on_fail
    } else {
      on_fail.retain(guard => on_pass.has(guard) or next.on_fail.has(guard))
    }

    on_pass.add_all(next.on_pass)
  }

  Coverage { on_pass, on_fail, unmet }
}

// What a branch's coverage says about one guard is true of one run of that branch.
spec fn is_right(
  coverage: Coverage,
  before: History,
  outcome: Outcome,
  world: World,
  guarding: Guarding,
  catalog: Catalog,
) -> Bool {
  guard = guarding.guard
  if not world.effects.has(guard) { return true }

  had_run = before.names.has(guard)
  is_sure = if outcome.answer { coverage.on_pass.has(guard) } else { coverage.on_fail.has(guard) }
  is_met = catalog.has_note(guarding) and (had_run or not coverage.unmet.has(guarding))
  (if had_run or is_sure { outcome.history.names.has(guard) })
    and (if is_met and before.keeps(guarding) { outcome.history.keeps(guarding) })
}

spec fn describes_first(
  coverage: Coverage,
  parts: [Condition],
  count: Int,
  are_negated: Bool,
  catalog: Catalog,
) -> Bool {
  every world: World, history: History, guarding: Guarding {
    outcome = negated_if(are_negated, run_first(parts, count, not are_negated, world, history))
    is_right(coverage, history, outcome, world, guarding, catalog)
  }
}
