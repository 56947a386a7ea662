// Decides whether every guard is sure to run before the check that it protects. It shares nothing
// with the code that reorders, so it can judge that code's result as well as the caller's tree.

import ./catalog { Catalog }
import ./checks { Guarding }
import ./condition { Condition }

// The guards that are sure to have run when a branch passes and when it fails, and the checks in it
// that count on a guard having run before the branch began.
type Coverage { on_pass: Set<Text>, on_fail: Set<Text>, unmet: Set<Guarding> }

// Returns a check that could run without its guard, if there is one. It goes by the tree's shape,
// as if each appearance of a check could give either answer.
pub fn first_unguarded(tree: Condition, catalog: Catalog) -> Guarding? {
  for guarding in coverage_of(tree, catalog).unmet { return guarding }
  none
}

fn coverage_of(tree: Condition, catalog: Catalog) -> Coverage {
  match tree {
    :check(name) => {
      var ran = Set<Text>(), unmet = Set<Guarding>()
      if catalog.is_guard(name) { ran.add(name) }
      for guard in catalog.guards_of(name) { unmet.add(Guarding { guard, check: name }) }
      Coverage { on_pass: ran, on_fail: ran, unmet }
    }
    :negated(inner) => negated(coverage_of(inner, catalog))
    :all(parts) => coverage_of_all(parts, are_negated: false, catalog)
    :any(parts) => negated(coverage_of_all(parts, are_negated: true, catalog))
  }
}

fn negated(take coverage: Coverage) -> Coverage {
  Coverage { on_pass, on_fail, unmet } = take coverage
  Coverage { on_pass: on_fail, on_fail: on_pass, unmet }
}

fn coverage_of_all(parts: [Condition], are_negated: Bool, catalog: Catalog) -> Coverage {
  var on_pass = Set<Text>(), on_fail = Set<Text>(), unmet = Set<Guarding>()
  for at, part in parts {
    plain = coverage_of(part, catalog)
    next = if are_negated { negated(plain) } else { plain }
    for guarding in next.unmet {
      if not on_pass.has(guarding.guard) { unmet.add(guarding) }
    }

    // The group can fail at any part, so a guard has to have run whichever one that is.
    if at == 0 {
      on_fail = next.on_fail
    } else {
      on_fail.retain(guard => on_pass.has(guard) or next.on_fail.has(guard))
    }

    on_pass.add_all(next.on_pass)
  }

  Coverage { on_pass, on_fail, unmet }
}
